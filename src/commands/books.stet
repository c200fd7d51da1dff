// The commands that make and read books.
part of main

data BindOptions {
  model: cli.File,        // the model to pack the poems with
  out: cli.File,          // a new file for the book
  from: cli.File?,        // an older book, whose poems are taken too
  from_model: cli.File?,  // the older book's model, if it's another
  drop: List<Text>,       // a poem of the older book to leave out
}

data ListOptions {
  model: cli.File,  // the model that the book was bound with
}

data UnbindOptions {
  model: cli.File,  // the model that the book was bound with
  out: cli.File,    // a new folder for the poems
}

BindOptions is cli.Cli {
  model as "-m --model", out as "-o --out", drop as "--drop NAME"
}

ListOptions is cli.Cli { model as "-m --model" }
UnbindOptions is cli.Cli { model as "-m --model", out as "-o --out FOLDER" }

fn bind(poems: [cli.File], options: BindOptions) {
  if options.from is none {
    if not options.drop.is_empty() { fail BadRequest { message: "--drop needs --from" } }
    if options.from_model is not none { fail BadRequest { message: "--from-model needs --from" } }
  }

  saved = read_model(options.model)
  var entries = carry_over(options, saved), notices = ""
  for given in poems { entries.append(gather(given, saved, edit notices)) }

  // These come before the book, so that no book ever lacks a poem without a word.
  if not notices.is_empty() and Stderr.write(notices) is not :done {
    fail BadRequest { message: "standard error can't be written" }
  }

  file = books.write(entries, saved.id) catch failure {
    message = match failure {
      books.BadName(bad) =>
        "the name {quoted(system.decode_file_name(bad.name))} {bad.fault.message}"
      books.Empty(_) => "the book would be empty: neither POEMS nor --from gives it a poem"
    }

    fail BadRequest { message }
  }

  io.save_new(options.out.path(), file)
}

// Packs the older book's poems anew, except for those that are dropped.
fn carry_over(options: BindOptions, saved: SavedModel) -> List<Entry> {
  file = options.from else return []
  older = if options.from_model is some(other) { read_model(other) } else { saved }
  book = read_book(file, older)
  dropped = Set.of(options.drop.map(name => system.raw_name_bytes(name)))

  var entries = List<Entry>()
  is_sound = book.unpack_each(older.model, (name, poem) => {
    if not dropped.has(name) {
      entries.push(Entry { name, body: packing.pack_body(saved, poem) })
    }
  })

  if not is_sound { fail damaged(file) }
  for name in dropped {
    if book.find(name) is none {
      missing = quoted(system.decode_file_name(name))
      fail BadRequest { message: "--drop: {file.text()} has no poem named {missing}" }
    }
  }

  entries
}

// Packs a file, or the files below a folder, and adds a line for each thing that it passes over.
fn gather(given: cli.File, saved: SavedModel, edit notices: Text) -> List<Entry> {
  // A book is never bound as if it were one poem.
  claim before packing.pack_body(_, poem) { not book_file.begins_with_header(poem) }

  if io.stat(given.path())?.kind != :folder {
    poem = read_unless_book(given.path(), given.text())
    return [pack_entry(names.without_folders(given.setting().path_text()), poem, saved)]
  }

  var entries = List<Entry>()
  for found in io.walk(given.path(), enter: below => not names.is_hidden(below)) {
    label = "{quoted(found.name)} in {given.text()}"
    if names.is_hidden(found.name) {
      notices.add("{message_line("passed over {label}, since it begins with a dot")}\n")
    } else if found.stat.kind == :file {
      entries.push(pack_entry(found.name, read_unless_book(found.path, label), saved))
    } else if found.stat.kind != :folder {
      fail BadRequest { message: "{label} is a link or a special file" }
    }
  }

  entries
}

fn pack_entry(name: Str, poem: [u8], saved: SavedModel) -> Entry {
  Entry { name: system.raw_name_bytes(name), body: packing.pack_body(saved, poem) }
}

fn list_poems(file: cli.File, options: ListOptions) {
  saved = read_model(options.model)
  var lines = List<u8>()
  is_sound = read_book(file, saved).unpack_each(saved.model, (name, poem) => {
    lines.append(concat(["{poem.size}\t", name, "\n"]))
  })

  io.write_stdout(lines)
  if not is_sound { fail damaged(file) }
}

fn read_poem(file: cli.File, name: Str, saved: SavedModel) -> List<u8> {
  book = read_book(file, saved)
  found = book.look_up(system.raw_name_bytes(name))
  if found.size > 1 {
    fail Ambiguous { name, full_names: found.map(entry => entry.name) }
  }

  entry = found.first() else {
    // The name may be one that was lost.
    if book.is_damaged { fail damaged(file) }
    fail BadRequest { message: "{file.text()} has no poem named {quoted(name)}" }
  }

  packing.unpack_body(saved.model, entry.body) catch _ { fail damaged(file) }
}

const tree_options = system.TreeOptions {
  max_total_bytes: system.no_limit,
  max_entries: system.no_limit,
  max_name_bytes: system.no_limit,
  max_depth: system.no_limit,
  mode: 0o666,
}

fn unbind(file: cli.File, options: UnbindOptions) {
  saved = read_model(options.model)
  book = read_book(file, saved)
  folder = options.out.path()
  var is_sound = true, left_over = List<(Text, List<u8>)>()
  file_trees.save_tree_with(folder, tree_options, tree => {
    is_sound = book.unpack_each(saved.model, (name, poem) => {
      below = system.decode_file_name(name)

      // A tree refuses the names that it uses for its own drafts, but a poem may have one.
      if below.lower_ascii().starts_with(".partial-tree-") {
        left_over.push((below, poem))
      } else {
        tree.add_file(below, add => add(poem))
      }
    })
  })

  for (below, poem) in left_over { io.save_new("{folder}/{below}", poem) }
  if not is_sound { fail damaged(file) }
}
