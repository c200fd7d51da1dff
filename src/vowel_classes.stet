// Reads a file of vowel classes, such as turkish.vowels.
import ./capitals { is_capital }
import ./harmony { Class, Harmony, Rule, Vowel }
import ./symbols

const turkish_classes: [u8] = embed "turkish.vowels"

pub table Problem | message: Str {
  bad_form        | "expected a line such as `A: e after e i ö ü`"
  bad_class       | "a class's name is one capital from A to Z"
  bad_vowel       | "a vowel is one small letter"
  repeated        | "this class already has a vowel after one of these"
  overlap         | "the classes overlap: another takes this vowel after one of these"
}

pub data BadLine { number: Int, problem: Problem }

pub fn turkish() -> Harmony {
  parse(turkish_classes) catch _ { panic("the built-in vowel classes are valid") }
}

pub fn parse(file: [u8]) -> Harmony {
  claim if succeeds { result.version == :v2 }

  // Endings fold alike with any classes that are accepted, by `harmony.endings_fold_alike`.
  claim if succeeds { result.is_unambiguous() }

  var classes = Harmony(:v2)
  for index, line in (file.strip_prefix("\u{feff}") else file).lines() {
    (content, _comment) = line.cut('#')
    if content.trim().is_empty() { continue }
    add_line(edit classes, content) catch problem { fail BadLine { number: index + 1, problem } }
  }

  classes
}

fn add_line(edit classes: Harmony, line: [u8]) {
  (name, some(rest)) = line.cut(':') else fail Problem.bad_form
  words = rest.words().list()
  if words.size < 3 or words[1] != "after".bytes { fail Problem.bad_form }

  class = parse_class(name.trim()) else fail Problem.bad_class
  vowel = parse_vowel(words[0]) else fail Problem.bad_vowel
  for word in words[2..] {
    previous = parse_vowel(word) else fail Problem.bad_vowel
    rule = Rule { class, previous, vowel }
    if classes.overlaps(rule) { fail Problem.overlap }
    if not classes.add(rule) { fail Problem.repeated }
  }
}

fn parse_class(word: [u8]) -> Class? {
  [letter] = word else return none
  Class.of(u32(letter))
}

fn parse_vowel(word: [u8]) -> Vowel? {
  [letter] = symbols.from_bytes(word) else return none
  if symbols.is_letter(letter) and not is_capital(letter) { Vowel.of(letter) } else { none }
}
