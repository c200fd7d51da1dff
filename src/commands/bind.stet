// The command that makes a book.
part of main

data BindOptions {
  model: cli.File,        // the model to pack the poems with
  out: cli.File,          // a new file for the book
  from: cli.File?,        // an older book, whose poems are taken too
  from_model: cli.File?,  // the older book's model, if it's another
  drop: List<Text>,       // a poem of the older book to leave out
}

BindOptions is cli.Cli {
  model as "-m --model", out as "-o --out", drop as "--drop NAME"
}

fn bind(poems: [cli.File], options: BindOptions) {
  if options.from is none {
    if not options.drop.is_empty() { fail BadRequest { message: "--drop needs --from" } }
    if options.from_model is not none { fail BadRequest { message: "--from-model needs --from" } }
  }

  saved = read_model(options.model)
  var entries = carry_over(options, saved)
  gathered = gather(poems, saved)
  entries.append(take gathered.entries)

  // This comes before the book, so that no book ever lacks a poem without a word.
  report_passed_over(gathered.passed_over)

  file = books.write(entries, saved.id) catch failure {
    message = match failure {
      books.BadName(bad) =>
        "the name {quoted(system.decode_file_name(bad.name))} {bad.fault.message}"
      books.Empty(_) => "the book would be empty: neither POEMS nor --from gives it a poem"
    }

    fail BadRequest { message }
  }

  io.save_new(options.out.path(), file)
}

// Packs the older book's poems anew, except for those that are dropped.
fn carry_over(options: BindOptions, saved: SavedModel) -> List<Entry> {
  file = options.from else return []
  older = if options.from_model is some(other) { read_model(other) } else { saved }
  book = read_book(file, older)
  dropped = Set.of(options.drop.map(name => system.raw_name_bytes(name)))

  var entries = List<Entry>()
  is_sound = book.unpack_each(older.model, (name, poem) => {
    if not dropped.has(name) { entries.push(pack_entry(name, poem, saved)) }
  })

  if not is_sound { fail damaged(file) }
  for name in dropped {
    if book.find(name) is none {
      missing = quoted(system.decode_file_name(name))
      fail BadRequest { message: "--drop: {file.text()} has no poem named {missing}" }
    }
  }

  entries
}

// Something that's among POEMS, or below a folder there. `name` is what a book would call it, and
// `label` is what a message calls it.
data Found { kind: FoundKind, path: Path, name: Text, label: Text }
type FoundKind = poem | hidden | special

data Gathered { entries: List<Entry> = [], passed_over: List<Found> = [] }

// Packs the poems among POEMS, and stops at the first thing that can't be bound.
fn gather(poems: [cli.File], saved: SavedModel) -> Gathered {
  // A book is never bound as if it were one poem.
  claim before packing.pack_body(_, poem) { not book_file.begins_with_header(poem) }

  var gathered = Gathered {}
  for given in poems {
    for found in find_files(given) {
      match found.kind {
        :poem => {
          poem = read_unless_book(found.path, found.label)
          gathered.entries.push(pack_entry(system.raw_name_bytes(found.name), poem, saved))
        }
        :hidden => gathered.passed_over.push(found)
        :special => fail BadRequest { message: "{found.label} is a link or a special file" }
      }
    }
  }

  gathered
}

// Lists what's below a folder. Anything else that's given is a poem, even if it's hidden or a link.
fn find_files(given: cli.File) -> List<Found> {
  if io.stat(given.path())?.kind != :folder {
    name = names.without_folders(given.setting().path_text())
    return [Found { kind: :poem, path: given.path(), name, label: given.text() }]
  }

  var files = List<Found>()
  for below in io.walk(given.path(), enter: folder => not names.is_hidden(folder)) {
    kind: FoundKind = match below.stat.kind {
      _ if names.is_hidden(below.name) => :hidden
      :file => :poem
      :folder => continue
      else => :special
    }

    label = "{quoted(below.name)} in {given.text()}"
    files.push(Found { kind, path: below.path, name: below.name, label })
  }

  files
}

fn pack_entry(take name: List<u8>, poem: [u8], saved: SavedModel) -> Entry {
  Entry { name, body: packing.pack_body(saved, poem) }
}

// The lines are written all at once, so that a reader such as `grep -q` can't close the pipe
// between two of them.
fn report_passed_over(hidden: [Found]) {
  var lines = ""
  for found in hidden {
    line = message_line("passed over {found.label}, since it begins with a dot")
    lines.add("{line}\n")
  }

  if not lines.is_empty() and Stderr.write(lines) is not :done {
    fail BadRequest { message: "standard error can't be written" }
  }
}
