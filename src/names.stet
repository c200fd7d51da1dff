// Which names a book's poems may have. Each is a path below a folder, such as yunus/ilim.txt.
// `bind` and the book's readers go by the same rules, so a reader accepts just the names that
// `bind` could write. short_names.stet says what else a poem may be called.

// No file that `bind` can open has a longer path, or a longer name of its own.
const max_path_bytes = 4096
const max_part_chars = 255

pub table Fault | message: Str {
  not_utf8      | "isn't UTF-8"
  has_control   | "has a control character"
  not_a_path    | "isn't one that a poem's file could have"
  repeated      | "would be shared by two poems"
  is_folder     | "is a folder in another poem's name"
}

// What's wrong with a name by itself, if anything.
pub fn fault(name: [u8]) -> Fault? {
  claim if result is none { stays_inside(name) }
  claim never panics
  claim terminates

  text = name.utf8() else return :not_utf8
  if text.has_controls() { return :has_control }
  if name.size > max_path_bytes { return :not_a_path }

  // Only a file that's given by itself can begin with a dot, and it's named without its folders.
  has_folders = name.has('/')
  for part in text.split('/') {
    if part is "" | "." | ".." or part.char_count() > max_part_chars { return :not_a_path }
    if has_folders and is_hidden(part) { return :not_a_path }
  }

  none
}

// How the name at `at` clashes with another in a sorted list, if it does.
pub fn clash(sorted: [List<u8>], at: Int) -> Fault? {
  require 0 <= at < sorted.size

  claim if is_in_order(sorted) {
    (result is none)
      == every other in 0..sorted.size { other == at or not clashes(sorted[at], sorted[other]) }
  }

  name = sorted[at]
  if sorted.get(at - 1) == name or sorted.get(at + 1) == name { return :repeated }

  // What's in a folder needn't come next: a, a-b and a/b are in order.
  folder = name + ['/']
  first = try sorted.get(sorted.partition_point(other => other < folder))
  if first.starts_with(folder) { :is_folder } else { none }
}

// Whether a path can only lead down from a folder. A zero byte would cut it short.
pub spec fn stays_inside(path: [u8]) -> Bool {
  not path.has(0) and every part in path.parts('/') { part != "" and part != "." and part != ".." }
}

pub spec fn clashes(name: [u8], other: [u8]) -> Bool {
  name == other or (name + ['/']).is_prefix_of(other)
}

pub spec fn is_in_order(sorted: [List<u8>]) -> Bool {
  every a in 0..sorted.size {
    every b in a..sorted.size { sorted[a] <= sorted[b] }
  }
}

pub fn without_folders(path: Str) -> Str { path.cut_last('/').1 else path }

pub fn is_hidden(path: Str) -> Bool { without_folders(path).starts_with(".") }
