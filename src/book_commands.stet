// The commands that make and read books.
part of main

data BindOptions {
  model: cli.File,  // the model to pack the poems with
  out: cli.File,    // a new file for the book
}

data ListOptions {
  model: cli.File,  // the model that the book was bound with
}

data UnbindOptions {
  model: cli.File,  // the model that the book was bound with
  out: cli.File,    // a new folder for the poems
}

BindOptions is cli.Cli { model as "-m --model", out as "-o --out" }
ListOptions is cli.Cli { model as "-m --model" }
UnbindOptions is cli.Cli { model as "-m --model", out as "-o --out FOLDER" }

fn bind(poems: [cli.File], options: BindOptions) {
  saved = read_model(options.model)
  var entries = List<Entry>()
  for given in poems { entries.append(gather(given, saved)) }

  file = books.write(entries, saved.id) catch failure {
    message = match failure {
      books.BadName(bad) => "the name {quoted(bad.name)} {bad.fault.message}"
      books.Empty(_) => "the book would be empty: there's no poem in POEMS"
    }

    fail BadRequest { message }
  }

  io.save_new(options.out.path(), file)
}

// Packs a file, or the files below a folder.
fn gather(given: cli.File, saved: SavedModel) -> List<Entry> {
  if io.stat(given.path())?.kind != :folder {
    return [pack_file(given.path(), names.without_folders(given.setting().path_text()), saved)]
  }

  var entries = List<Entry>()
  for found in io.walk(given.path(), enter: below => not names.is_hidden(below)) {
    if names.is_hidden(found.name) or found.stat.kind == :folder { continue }
    if found.stat.kind != :file {
      fail BadRequest { message: "\"{found.name}\" in {given.text()} is a link or a special file" }
    }

    entries.push(pack_file(found.path, found.name, saved))
  }

  entries
}

fn pack_file(path: Path, name: Str, saved: SavedModel) -> Entry {
  poem = io.reader(path).read_all()
  Entry { name: system.raw_name_bytes(name), body: packing.pack_body(saved, poem) }
}

fn list_poems(file: cli.File, options: ListOptions) {
  saved = read_model(options.model)
  var lines = List<u8>()
  is_sound = read_book(file, saved).unpack_each(saved.model, (name, poem) => {
    lines.append(concat(["{poem.size}\t", name, "\n"]))
  })

  io.write_stdout(lines)
  if not is_sound { fail damaged(file) }
}

fn read_poem(file: cli.File, name: Str, saved: SavedModel) -> List<u8> {
  book = read_book(file, saved)
  entry = book.find(system.raw_name_bytes(name)) else {
    // The name may be one that was lost.
    if book.is_damaged { fail damaged(file) }
    fail BadRequest { message: "{file.text()} has no poem named \"{name}\"" }
  }

  packing.unpack_body(saved.model, entry.body) catch _ { fail damaged(file) }
}

const tree_options = system.TreeOptions {
  max_total_bytes: system.no_limit,
  max_entries: system.no_limit,
  max_name_bytes: system.no_limit,
  max_depth: system.no_limit,
  mode: 0o666,
}

fn unbind(file: cli.File, options: UnbindOptions) {
  saved = read_model(options.model)
  book = read_book(file, saved)
  folder = options.out.path()
  var is_sound = true, left_over = List<(Text, List<u8>)>()
  file_trees.save_tree_with(folder, tree_options, tree => {
    is_sound = book.unpack_each(saved.model, (name, poem) => {
      below = system.decode_file_name(name)

      // A tree refuses the names that it uses for its own drafts, but a poem may have one.
      if below.lower_ascii().starts_with(".partial-tree-") {
        left_over.push((below, poem))
      } else {
        tree.add_file(below, add => add(poem))
      }
    })
  })

  for (below, poem) in left_over { io.save_new("{folder}/{below}", poem) }
  if not is_sound { fail damaged(file) }
}

fn read_book(file: cli.File, saved: SavedModel) -> Book {
  bytes = io.reader(file.path()).read_all()
  books.read(bytes, saved.id) catch e { fail BadInput { message: "{file.text()} {e.message}" } }
}

fn damaged(book: cli.File) -> BadInput {
  BadInput { message: "{book.text()} is damaged, and may have lost poems" }
}

fn quoted(name: [u8]) -> Text { "\"{system.decode_file_name(name)}\"" }
