// The commands that read a book: list, read and unbind.
part of main

data ListOptions {
  model: cli.File,  // the model that the book was bound with
}

data UnbindOptions {
  model: cli.File,  // the model that the book was bound with
  out: cli.File,    // a new folder for the poems
}

ListOptions is cli.Cli { model as "-m --model" }
UnbindOptions is cli.Cli { model as "-m --model", out as "-o --out FOLDER" }

fn list_poems(file: cli.File, options: ListOptions) {
  saved = read_model(options.model)
  var lines = List<u8>()
  is_sound = read_book(file, saved).unpack_each(saved.model, (name, poem) => {
    lines.append(concat(["{poem.size}\t", name, "\n"]))
  })

  io.write_stdout(lines)
  if not is_sound { fail damaged(file) }
}

fn read_poem(file: cli.File, name: Str, saved: SavedModel) -> List<u8> {
  book = read_book(file, saved)
  found = book.look_up(system.raw_name_bytes(name))
  if found.size > 1 {
    fail Ambiguous { name, full_names: found.map(entry => entry.name) }
  }

  entry = found.first() else {
    // The name may be one that was lost.
    if book.is_damaged { fail damaged(file) }
    fail BadRequest { message: "{file.text()} has no poem named {quoted(name)}" }
  }

  packing.unpack_body(saved.model, entry.body) catch _ { fail damaged(file) }
}

fn unbind(file: cli.File, options: UnbindOptions) {
  saved = read_model(options.model)
  book = read_book(file, saved)
  var is_sound = true
  save_folder(options.out.path(), add => {
    is_sound = book.unpack_each(saved.model, (name, poem) => add(name, poem))
  })

  if not is_sound { fail damaged(file) }
}
