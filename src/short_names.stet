// Which full names a short name fits. It may leave off any of the leading folders, the final .txt,
// both or neither. In either name, a Turkish letter that has a mark may be spelled whole, or as its
// plain letter and a combining mark. `ShortName.fits` is this rule as code, and `is_short_for` is
// its spec.

// A name is compared with each of a book's, so its letters are taken apart just once.
pub type ShortName { pub readonly given: List<u8>, spelled: List<u8> }
  claim @spelled == decomposed(@given)

pub fn ShortName.new(given: [u8]) -> ShortName { ShortName { given, spelled: decomposed(given) } }

pub fn ShortName.fits(self, full_name: [u8]) -> Bool {
  claim result == is_short_for(@given, full_name)

  if @spelled.is_empty() { return false }
  name = decomposed(full_name)
  ends_with_parts(name, @spelled)
    or (name.strip_suffix(".txt") is some(bare) and ends_with_parts(bare, @spelled))
}

fn ends_with_parts(path: [u8], parts: [u8]) -> Bool {
  path.strip_suffix(parts) is some(folders) and (folders.is_empty() or folders.ends_with("/"))
}

// Spells each Turkish letter that has a mark as its plain letter and a combining mark, as a Mac may
// store it. So a name's spellings all give the same bytes.
fn decomposed(name: [u8]) -> List<u8> {
  text = name.utf8() else return copy name
  var spelled = ""
  for letter in text.chars {
    if letter_and_mark(letter) is some(pair) {
      spelled.add(pair)
    } else {
      spelled.push_char(letter)
    }
  }

  spelled.into_bytes()
}

table letter_and_mark(letter: Char) -> Str? {
  'ç'  => "c\u{327}"
  'Ç'  => "C\u{327}"
  'ş'  => "s\u{327}"
  'Ş'  => "S\u{327}"
  'ğ'  => "g\u{306}"
  'Ğ'  => "G\u{306}"
  'ö'  => "o\u{308}"
  'Ö'  => "O\u{308}"
  'ü'  => "u\u{308}"
  'Ü'  => "U\u{308}"
  'â'  => "a\u{302}"
  'Â'  => "A\u{302}"
  'î'  => "i\u{302}"
  'Î'  => "I\u{302}"
  'û'  => "u\u{302}"
  'Û'  => "U\u{302}"
  'İ'  => "I\u{307}"
  else => none
}

// With their letters taken apart, the short name is what's left of the full one from the start of
// one of its parts, with or without a final .txt. This shares only `decomposed` with the code, and
// a test compares that with Unicode's own rules.
pub spec fn is_short_for(given: [u8], full_name: [u8]) -> Bool {
  short = decomposed(given)
  name = decomposed(full_name)
  short.size > 0 and any start in 0..name.size {
    (start == 0 or name[start - 1] == '/')
      and (name[start..] == short or name[start..] == short + ".txt".bytes)
  }
}
