// A poem on standard input would be empty if another file had been read from there first. So such a
// command line is refused, before anything is read.
part of main

fn check_stdin(command: Command) {
  match command {
    :pack(poem, options) | :unpack(poem, options) | :split(poem, options) => {
      if comes_from_stdin(poem) { refuse_stdin("--model", options.model) }
    }
    :learn(poems, options) => if poems.any(is_stdin) { refuse_stdin("--vowels", options.vowels) }
    :bind(poems, options) => if poems.any(is_stdin) {
      refuse_stdin("--model", options.model)
      refuse_stdin("--from", options.from)
      refuse_stdin("--from-model", options.from_model)
    }
    :pieces(_) | :list(_, _) | :read(_, _, _) | :unbind(_, _) => {}
  }
}

fn refuse_stdin(option: Str, named: cli.File?) {
  if named is some(file) and is_stdin(file) {
    fail BadRequest {
      message: "{option} {file.text()} and a poem can't both come from standard input",
    }
  }
}

// Besides by its own names, standard input is meant by a dash, or by naming no file.
fn comes_from_stdin(poem: cli.FileOrDash?) -> Bool {
  file = poem?.file() else return true
  is_stdin(file)
}

fn is_stdin(file: cli.File) -> Bool { file.text() is "/dev/stdin" | "/dev/fd/0" }
