// How a command fails, and how it words what it says on standard error.
part of main

// A file could be read, but what it holds is no good.
data BadInput { message: Text }

// The command line asks for something that can't be done.
data BadRequest { message: Text }

// A short name fits several poems.
data Ambiguous { name: Text, full_names: List<List<u8>> }

fn damaged(book: cli.File) -> BadInput {
  BadInput { message: "{book.text()} is damaged, and may have lost poems" }
}

// A name may hold line breaks or other control characters, which `unquoted_line` escapes. That
// keeps each message to one line.
fn message_line(message: Str) -> LogLine { "verse: {system.unquoted_line(message)}" }

fn quoted(name: Str) -> Text { "\"{name}\"" }

// Unlike `quoted`, this also escapes the name's own quotes and backslashes, since it makes a
// LogLine.
fn quoted_and_escaped(name: Str) -> LogLine { "\"{system.unquoted_line(name)}\"" }

fn report_ambiguous(ambiguous: Ambiguous) -> u8 {
  Log.line("verse: ambiguous name: {quoted_and_escaped(ambiguous.name)} fits these poems:")

  // The names are given exactly as `list` gives them. A log line would cut them short.
  _ = Stderr.write(ambiguous.full_names.flat_map(name => name + ['\n']))
  2
}
