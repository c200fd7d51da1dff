# What the scripts here share. They read it with `.`, and it isn't run by itself.

# A failed check is reported here, wherever the program's own output was sent.
exec 3>&2

# Usage: exits_with CODE ARGUMENTS...
exits_with() {
  expected=$1 code=0
  shift
  "$PROGRAM" "$@" || code=$?
  test "$code" = "$expected" || { echo "verse $* exited with $code" >&3; exit 1; }
}

# Usage: refused CODE WORDS ARGUMENTS...
# The program prints nothing, and says WORDS on standard error, which is left in the file err.
refused() {
  expected=$1 words=$2
  shift 2
  exits_with "$expected" "$@" > out 2> err
  test ! -s out
  grep -q -e "$words" err
}
