// The `verse` command: its command line, and what it runs for each. This module, with its parts in
// commands/, is the only one that reads or writes anything.
part commands/learn, commands/bind, commands/books
part commands/stdin, commands/files, commands/messages

import cli
import error
import file_trees
import io
import system
import ./book_file
import ./books { Book, Entry }
import ./display
import ./estimate { Cost, units_per_bit }
import ./harmony { Harmony }
import ./learning { Learned, Samples }
import ./model_file { SavedModel }
import ./names
import ./packing
import ./vocabulary { blank_count }
import ./vowel_classes

// No file is ever replaced or removed. Losing a model would lose every poem that was packed with
// it.
claim never uses files except [
  files.read,
  io.save_new,
  file_trees.save_tree_with,
  file_trees.TreeWriter.add_file,
]

claim before file_trees.save_tree_with(_, options, _) {
  not options.replace_target and not options.allow_empty_target
}

// Nothing is ever learned from a book's packed bytes.
claim before Samples.add(_, poem) { not book_file.begins_with_header(poem) }

// Packs Turkish poems, using stems and suffixes that it learns from samples.
type Command =
  | learn(poems: Poems, LearnOptions)  // make a model from sample poems, one in each file
  | pack(poem: cli.FileOrDash?, OutputOptions)  // pack a poem
  | unpack(packed: cli.FileOrDash?, OutputOptions)  // get a poem back
  | split(poem: cli.FileOrDash?, OutputOptions)  // show how a poem's words are split
  | pieces(OutputOptions)  // list a model's stems and suffixes
  | bind(poems: List<cli.File>, BindOptions)  // make a book from files and folders of poems
  | list(book: cli.File, ListOptions)  // list a book's poems, with their sizes
  | read(book: cli.File, name: Text, OutputOptions)  // get one poem, by its full or short name
  | unbind(book: cli.File, UnbindOptions)  // write a book's poems to a new folder

type Poems = List<cli.File> where it.size > 0

// The options of pack, unpack, split, pieces and read, which each print or save one result.
data OutputOptions {
  model: cli.File,  // the model that `learn` made
  out: cli.File?,   // a new file to write, in place of standard output
}

Command is cli.Cli
OutputOptions is cli.Cli { model as "-m --model", out as "-o --out" }

fn main() -> u8 {
  command = cli.read<Command>("verse", reject_repeats: true) catch e { return cli.report(e) }
  run(command) catch failure {
    return match failure {
      BadInput(bad) => io.report(1, message_line(bad.message))
      BadRequest(bad) => io.report(2, message_line(bad.message))
      Ambiguous(ambiguous) => report_ambiguous(ambiguous)
      io.Error(e) => io.report(2, "verse: {e}")
      error.Error(e) => io.report(2, "verse: {e}")
    }
  }

  0
}

fn run(command: Command) {
  check_stdin(command)
  match command {
    :learn(poems, options) => learn(poems, options)
    :pack(poem, options) =>
      write_output(options, packing.pack(read_model(options.model), read_input(poem)))
    :unpack(packed, options) =>
      write_output(options, unpack(read_model(options.model), read_input(packed)))
    :split(poem, options) =>
      write_output(options, display.split_poem(read_model(options.model).model, read_input(poem)))
    :pieces(options) => write_output(options, display.list_pieces(read_model(options.model).model))
    :bind(poems, options) => bind(poems, options)
    :list(book, options) => list_poems(book, options)
    :read(book, name, options) =>
      write_output(options, read_poem(book, name, read_model(options.model)))
    :unbind(book, options) => unbind(book, options)
  }
}

fn unpack(saved: SavedModel, packed: [u8]) -> List<u8> {
  packing.unpack(saved, packed) catch _ {
    fail BadInput { message: "the packed poem is damaged, or wasn't packed with this model" }
  }
}
