// Reads and writes the files that a command line names.
part of main

fn read_model(file: cli.File) -> SavedModel {
  bytes = io.reader(file.path()).read_all()
  model_file.read(bytes) catch e { fail BadInput { message: "{file.text()} {e.message}" } }
}

fn read_book(file: cli.File, saved: SavedModel) -> Book {
  bytes = io.reader(file.path()).read_all()
  books.read(bytes, saved.id) catch e { fail BadInput { message: "{file.text()} {e.message}" } }
}

// Reads one of POEMS. `label` is what a message calls it.
fn read_unless_book(path: Path, label: Str) -> List<u8> {
  bytes = io.reader(path).read_all()
  if book_file.begins_with_header(bytes) {
    fail BadRequest { message: "{label} is a book, and not a poem" }
  }

  bytes
}

fn read_input(file: cli.FileOrDash?) -> List<u8> { io.reader_or_stdin(file?.path()).read_all() }

fn write_output(options: OutputOptions, bytes: [u8]) {
  if options.out is some(file) { io.save_new(file.path(), bytes) } else { io.write_stdout(bytes) }
}

const tree_options = system.TreeOptions {
  max_total_bytes: system.no_limit,
  max_entries: system.no_limit,
  max_name_bytes: system.no_limit,
  max_depth: system.no_limit,
  mode: 0o666,
}

// Makes a new folder of the files that `fill` adds, each by its name and its bytes. The folder
// appears whole, except that a file which is named like a draft is saved just afterward.
fn save_folder<E>(folder: Path, fill: fn(fn([u8], [u8]) fails error.Error) fails E | error.Error) {
  var left_over = List<(Text, List<u8>)>()
  file_trees.save_tree_with(folder, tree_options, tree => fill((name, bytes) => {
    below = system.decode_file_name(name)
    if is_named_like_draft(below) {
      left_over.push((below, bytes))
    } else {
      tree.add_file(below, add => add(bytes))
    }
  }))

  for (below, bytes) in left_over { io.save_new("{folder}/{below}", bytes) }
}

// A tree refuses the names that it uses for its own drafts, but a poem may have one.
fn is_named_like_draft(name: Str) -> Bool { name.lower_ascii().starts_with(".partial-tree-") }
