// Reads and writes the files that a command line names.
part of main

fn read_model(file: cli.File) -> SavedModel {
  bytes = io.reader(file.path()).read_all()
  model_file.read(bytes) catch e { fail BadInput { message: "{file.text()} {e.message}" } }
}

fn read_book(file: cli.File, saved: SavedModel) -> Book {
  bytes = io.reader(file.path()).read_all()
  books.read(bytes, saved.id) catch e { fail BadInput { message: "{file.text()} {e.message}" } }
}

// Reads one of POEMS. `label` is what a message calls it.
fn read_unless_book(path: Path, label: Str) -> List<u8> {
  bytes = io.reader(path).read_all()
  if book_file.begins_with_header(bytes) {
    fail BadRequest { message: "{label} is a book, and not a poem" }
  }

  bytes
}

fn read_input(file: cli.FileOrDash?) -> List<u8> { io.reader_or_stdin(file?.path()).read_all() }

fn write_output(options: OutputOptions, bytes: [u8]) {
  if options.out is some(file) { io.save_new(file.path(), bytes) } else { io.write_stdout(bytes) }
}
