// The `verse` command. This is the only module that reads or writes anything.
part book_commands

import cli
import error
import file_trees
import io
import system
import ./book_file
import ./books { Book, Entry }
import ./display
import ./estimate { Cost, units_per_bit }
import ./harmony { Harmony }
import ./learning { Learned, Samples }
import ./model_file { SavedModel }
import ./names
import ./packing
import ./vocabulary { blank_count }
import ./vowel_classes

// No file is ever replaced or removed. Losing a model would lose every poem that was packed with
// it.
claim never uses files except [
  files.read,
  io.save_new,
  file_trees.save_tree_with,
  file_trees.TreeWriter.add_file,
]

claim before file_trees.save_tree_with(_, options, _) {
  not options.replace_target and not options.allow_empty_target
}

// Nothing is ever learned from a book's packed bytes.
claim before Samples.add(_, poem) { not book_file.begins_with_header(poem) }

// Packs Turkish poems, using stems and suffixes that it learns from samples.
type Command =
  | learn(poems: Poems, LearnOptions)          // make a model from sample poems, one in each file
  | pack(poem: cli.FileOrDash?, Options)       // pack a poem
  | unpack(packed: cli.FileOrDash?, Options)   // get a poem back
  | split(poem: cli.FileOrDash?, Options)      // show how a poem's words are split
  | pieces(Options)                            // list a model's stems and suffixes
  | bind(poems: List<cli.File>, BindOptions)   // make a book from files and folders of poems
  | list(book: cli.File, ListOptions)          // list a book's poems, with their sizes
  | read(book: cli.File, name: Text, Options)  // get one poem, by its full or short name
  | unbind(book: cli.File, UnbindOptions)      // write a book's poems to a new folder

type Poems = List<cli.File> where it.size > 0

data LearnOptions {
  vowels: cli.File?,  // the vowel classes, if not the Turkish ones
  out: cli.File,      // a new file for the model
}

data Options {
  model: cli.File,  // the model that `learn` made
  out: cli.File?,   // a new file to write, in place of standard output
}

Command is cli.Cli
LearnOptions is cli.Cli { out as "-o --out" }
Options is cli.Cli { model as "-m --model", out as "-o --out" }

// A file could be read, but what it holds is no good.
data BadInput { message: Text }

// The command line asks for something that can't be done.
data BadRequest { message: Text }

// A short name fits several poems.
data Ambiguous { name: Text, full_names: List<List<u8>> }

fn main() -> u8 {
  command = cli.read<Command>("verse", reject_repeats: true) catch e { return cli.report(e) }
  run(command) catch failure {
    return match failure {
      BadInput(bad) => io.report(1, "verse: {system.unquoted_line(bad.message)}")
      BadRequest(bad) => io.report(2, "verse: {system.unquoted_line(bad.message)}")
      Ambiguous(ambiguous) => report_ambiguous(ambiguous)
      io.Error(e) => io.report(2, "verse: {e}")
      error.Error(e) => io.report(2, "verse: {e}")
    }
  }

  0
}

fn run(command: Command) {
  check_stdin(command)
  match command {
    :learn(poems, options) => learn(poems, options)
    :pack(poem, options) =>
      write_output(options, packing.pack(read_model(options.model), read_input(poem)))
    :unpack(packed, options) =>
      write_output(options, unpack(read_model(options.model), read_input(packed)))
    :split(poem, options) =>
      write_output(options, display.split_poem(read_model(options.model).model, read_input(poem)))
    :pieces(options) => write_output(options, display.list_pieces(read_model(options.model).model))
    :bind(poems, options) => bind(poems, options)
    :list(book, options) => list_poems(book, options)
    :read(book, name, options) =>
      write_output(options, read_poem(book, name, read_model(options.model)))
    :unbind(book, options) => unbind(book, options)
  }
}

// A poem on standard input would be empty if another file had been read from there first.
fn check_stdin(command: Command) {
  match command {
    :pack(poem, options) | :unpack(poem, options) | :split(poem, options) => {
      if poem?.file() is some(file) and not is_stdin(file) { return }
      refuse_stdin("--model", options.model)
    }
    :learn(poems, options) => if poems.any(is_stdin) { refuse_stdin("--vowels", options.vowels) }
    :bind(poems, options) => if poems.any(is_stdin) {
      refuse_stdin("--model", options.model)
      refuse_stdin("--from", options.from)
      refuse_stdin("--from-model", options.from_model)
    }
    :pieces(_) | :list(_, _) | :read(_, _, _) | :unbind(_, _) => {}
  }
}

fn refuse_stdin(option: Str, named: cli.File?) {
  if named is some(file) and is_stdin(file) {
    fail BadRequest {
      message: "{option} {file.text()} and a poem can't both come from standard input",
    }
  }
}

fn is_stdin(file: cli.File) -> Bool { file.text() is "/dev/stdin" | "/dev/fd/0" }

fn learn(poems: [cli.File], options: LearnOptions) {
  // No model is written that would then be refused.
  claim before io.save_new(_, file) { model_file.read(file) returned _ }

  var samples = Samples(read_vowel_classes(options.vowels))
  for poem in poems { samples.add(read_unless_book(poem.path(), poem.text())) }
  learned = samples.learn() catch _ {
    fail BadInput { message: "the samples have more words than a model can count" }
  }

  file = model_file.write(learned.model)
  _ = model_file.read(file) catch e {
    fail BadInput { message: "the model of these samples {e.message}" }
  }

  io.save_new(options.out.path(), file)
  io.write_stdout(summary(learned, file.size))
}

fn summary(learned: Learned, file_size: Int) -> Text {
  pieces = learned.model.vocabulary.pieces[blank_count..]
  stems = pieces.count(piece => piece.role == :stem).with_noun("stem", "stems")
  suffixes = pieces.count(piece => piece.role == :suffix).with_noun("suffix", "suffixes")
  whole = in_bytes(learned.whole_estimate)
  split = in_bytes(learned.split_estimate)
  "estimated size of the words: {whole} bytes whole, {split} bytes split\n"
    + "model: {stems} and {suffixes} in {file_size} bytes\n"
}

fn in_bytes(cost: Cost) -> Int { cost.ceil_div(8 * units_per_bit) }

fn unpack(saved: SavedModel, packed: [u8]) -> List<u8> {
  packing.unpack(saved, packed) catch _ {
    fail BadInput { message: "the packed poem is damaged, or wasn't packed with this model" }
  }
}

fn read_vowel_classes(named: cli.File?) -> Harmony {
  file = named else return vowel_classes.turkish()
  bytes = io.reader(file.path()).read_all()
  vowel_classes.parse(bytes) catch e {
    fail BadInput { message: "{file.text()}, line {e.number}: {e.problem.message}" }
  }
}

fn read_model(file: cli.File) -> SavedModel {
  bytes = io.reader(file.path()).read_all()
  model_file.read(bytes) catch e { fail BadInput { message: "{file.text()} {e.message}" } }
}

// Reads one of POEMS. `label` is what a message calls it.
fn read_unless_book(path: Path, label: Str) -> List<u8> {
  bytes = io.reader(path).read_all()
  if book_file.begins_with_header(bytes) {
    fail BadRequest { message: "{label} is a book, and not a poem" }
  }

  bytes
}

fn read_input(file: cli.FileOrDash?) -> List<u8> { io.reader_or_stdin(file?.path()).read_all() }

fn write_output(options: Options, bytes: [u8]) {
  if options.out is some(file) { io.save_new(file.path(), bytes) } else { io.write_stdout(bytes) }
}
