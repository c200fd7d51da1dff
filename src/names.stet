// The names of a book's poems. Each is a path below a folder, such as yunus/ilim.txt. `bind` and
// the book's readers go by the same rules, so a reader accepts just the names that `bind` could
// write.

// No file that `bind` can open has a longer path, or a longer name of its own.
const max_path_bytes = 4096
const max_part_chars = 255

pub table Fault | message: Str {
  not_utf8      | "isn't UTF-8"
  has_control   | "has a control character"
  not_a_path    | "isn't one that a poem's file could have"
  repeated      | "would be shared by two poems"
  is_folder     | "is a folder in another poem's name"
}

// What's wrong with a name by itself, if anything.
pub fn fault(name: [u8]) -> Fault? {
  claim if result is none { stays_inside(name) }
  claim never panics
  claim terminates

  text = name.utf8() else return :not_utf8
  if text.has_controls() { return :has_control }
  if name.size > max_path_bytes { return :not_a_path }

  // Only a file that's given by itself can begin with a dot, and it's named without its folders.
  has_folders = name.has('/')
  for part in text.split('/') {
    if part is "" | "." | ".." or part.char_count() > max_part_chars { return :not_a_path }
    if has_folders and is_hidden(part) { return :not_a_path }
  }

  none
}

// How the name at `at` clashes with another in a sorted list, if it does.
pub fn clash(sorted: [List<u8>], at: Int) -> Fault? {
  require 0 <= at < sorted.size

  claim if is_in_order(sorted) {
    (result is none)
      == every other in 0..sorted.size { other == at or not clashes(sorted[at], sorted[other]) }
  }

  name = sorted[at]
  if sorted.get(at - 1) == name or sorted.get(at + 1) == name { return :repeated }

  // What's in a folder needn't come next: a, a-b and a/b are in order.
  folder = name + ['/']
  first = try sorted.get(sorted.partition_point(other => other < folder))
  if first.starts_with(folder) { :is_folder } else { none }
}

// Whether `short` is `name` without any of its leading folders, or its final .txt, or both. It may
// also be the whole name.
pub fn is_short_for(short: [u8], name: [u8]) -> Bool {
  claim result == fits(short, name)

  if short.is_empty() { return false }
  ends_with_parts(name, short)
    or (name.strip_suffix(".txt") is some(bare) and ends_with_parts(bare, short))
}

fn ends_with_parts(path: [u8], parts: [u8]) -> Bool {
  path.strip_suffix(parts) is some(folders) and (folders.is_empty() or folders.ends_with("/"))
}

// Spells each Turkish letter that has a mark as its plain letter and a combining mark, as a Mac may
// store it. So a name's spellings all give the same bytes.
pub fn decomposed(name: [u8]) -> List<u8> {
  text = name.utf8() else return copy name
  var spelled = ""
  for letter in text.chars {
    if letter_and_mark(letter) is some(pair) {
      spelled.add(pair)
    } else {
      spelled.push_char(letter)
    }
  }

  spelled.into_bytes()
}

table letter_and_mark(letter: Char) -> Str? {
  'ç'  => "c\u{327}"
  'Ç'  => "C\u{327}"
  'ş'  => "s\u{327}"
  'Ş'  => "S\u{327}"
  'ğ'  => "g\u{306}"
  'Ğ'  => "G\u{306}"
  'ö'  => "o\u{308}"
  'Ö'  => "O\u{308}"
  'ü'  => "u\u{308}"
  'Ü'  => "U\u{308}"
  'â'  => "a\u{302}"
  'Â'  => "A\u{302}"
  'î'  => "i\u{302}"
  'Î'  => "I\u{302}"
  'û'  => "u\u{302}"
  'Û'  => "U\u{302}"
  'İ'  => "I\u{307}"
  else => none
}

// Whether a path can only lead down from a folder. A zero byte would cut it short.
pub spec fn stays_inside(path: [u8]) -> Bool {
  not path.has(0) and every part in path.parts('/') { part != "" and part != "." and part != ".." }
}

// Whether `short` is what's left of `name` from the start of one of its parts, with or without a
// final .txt.
pub spec fn fits(short: [u8], name: [u8]) -> Bool {
  short.size > 0 and any start in 0..name.size {
    (start == 0 or name[start - 1] == '/')
      and (name[start..] == short or name[start..] == short + ".txt".bytes)
  }
}

pub spec fn clashes(name: [u8], other: [u8]) -> Bool {
  name == other or (name + ['/']).is_prefix_of(other)
}

pub spec fn is_in_order(sorted: [List<u8>]) -> Bool {
  every a in 0..sorted.size {
    every b in a..sorted.size { sorted[a] <= sorted[b] }
  }
}

pub fn without_folders(path: Str) -> Str { path.cut_last('/').1 else path }

pub fn is_hidden(path: Str) -> Bool { without_folders(path).starts_with(".") }
