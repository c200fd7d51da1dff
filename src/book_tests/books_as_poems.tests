// A book isn't a poem: which files count as books, and where one is still allowed.
import server/scenarios { CommandResult, read_file_bytes, run_command, write_file }
import /src/fixtures { refusal, saved_file }
import ./helpers { bytes_of, check_not_bound, forge, packed_entry, passed_over, with_book }

test "a book isn't taken for a poem, whatever its model" with scenarios {
  with_book(() => {
    write_file("raf/alt/siir.txt", saved_file("books/v1.folk.book"))
    write_file(".gizli", bytes_of("a.book"))
    check_not_bound("--from a.book a.book", 2, "a.book is a book, and not a poem")
    check_not_bound("siirler .gizli", 2, ".gizli is a book, and not a poem")
    check_not_bound("siirler raf", 2, `"alt/siir.txt" in raf is a book, and not a poem`)

    book = each("a.book", "raf/alt/siir.txt")
    expect run_command("learn -o new.model ek/mani.txt {book}")
      == refusal(2, "{book} is a book, and not a poem")
    expect read_file_bytes("new.model") is none
  })
}

test "a file is a book only if it begins with a whole and sound header" with scenarios {
  with_book(() => {
    book = bytes_of("a.book")
    write_file("header", book[..26])
    check_not_bound("header", 2, "header is a book, and not a poem")

    var bad_checksum = copy book
    bad_checksum[25] ^= 1
    text = concat(["SLB1 diye başlayan bir şiir de şiirdir,\nkitap değildir\n"])
    write_file("raf/other", each(text, copy book[..25], bad_checksum, ['\n'] + book))
    expect run_command("bind -m m.model -o b.book raf/other") == CommandResult {}
    expect run_command("bind -m m.model -o c.book raf") == CommandResult {}
    expect run_command("learn -o new.model raf/other").exit_code == 0
  })
}

test "a book may still be passed over, packed, or carried over inside another" with scenarios {
  with_book(() => {
    book = bytes_of("a.book")
    write_file("ek/.a.book", book)
    expect run_command("bind -m m.model -o b.book ek")
      == CommandResult { stderr: passed_over("ek", [".a.book"]) }

    expect run_command("pack -m m.model a.book -o packed") == CommandResult {}
    expect run_command("unpack -m m.model packed -o unpacked") == CommandResult {}
    expect bytes_of("unpacked") == book

    forge("outer.book", [packed_entry("inner", book)])
    expect run_command("bind -m n.model -o c.book --from outer.book --from-model m.model")
      == CommandResult {}
    expect run_command("read c.book inner -m n.model -o back") == CommandResult {}
    expect bytes_of("back") == book
  })
}
