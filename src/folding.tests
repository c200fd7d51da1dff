import crc
import ./symbols { from_bytes }
import ./vowel_classes { turkish }

fn in_version_1(classes: Harmony) -> Harmony {
  var earlier = Harmony(:v1)
  for rule in classes.rules() { _ = earlier.add(rule) }
  earlier
}

fn folds_to(poem: Str, expected: Str) -> Bool {
  folded = fold(poem, turkish())
  folded == from_bytes(expected) and unfold(folded, turkish()) == poem.bytes
}

test "endings that differ only by harmony fold to the same symbols" {
  expect folds_to("evlerde kuşlarda", "evlArdA kuşlArdA")
  expect folds_to("kızımız elimiz yolumuz gözümüz", "kızImIz elImIz yolImIz gözImIz")
}

test "a vowel that breaks harmony stays, and the next one follows it" {
  expect folds_to("saatlerde", "saAtlerdA")
  expect folds_to("geliyorum", "gelIyorIm")
  expect folds_to("rüzgârlar", "rüzgârlAr")
}

test "harmony passes an apostrophe, and starts again in each word" {
  expect folds_to("van'da muş’ta", "van'dA muş’tA")
  expect folds_to("al al\nal", "al al\nal")
}

test "capitals take part in harmony" {
  expect fold("ILIK", turkish()) == [capitals.all_capitals] + from_bytes("ılIk")
  expect fold("İLIK", turkish()) == [capitals.all_capitals] + from_bytes("ilık")
}

test "harmony passes an apostrophe after a word's first capital" {
  expect fold("O'NUN", turkish()) == [capitals.all_capitals] + from_bytes("o'nIn")
  expect fold("A’DAN", turkish()) == [capitals.all_capitals] + from_bytes("a’dAn")
  expect fold("O'nun", turkish()) == [capitals.one_capital] + from_bytes("o'nIn")
}

test "a vowel that no rule follows is passed over, as Finnish needs" {
  finnish = vowel_classes.parse("A: a after a o u\nA: ä after ä ö y")
  expect fold("kotissa äidissä", finnish) == from_bytes("kotissA äidissA")
}

// Turkish harmony as a grammar gives it, without the rules in turkish.vowels.
fn plain_fold(text: Str) -> Text {
  var folded = "", previous: Char? = none
  for letter in text.chars {
    folded.push_char(if previous is some(vowel) { plain_class(vowel, letter) } else { letter })
    if is_among(letter, "aeıioöuüâîû") { previous = letter }
    if is_among(letter, " \n-,1") { previous = none }
  }

  folded
}

fn plain_class(previous: Char, letter: Char) -> Char {
  is_front = is_among(previous, "eiöüî")
  is_rounded = is_among(previous, "oöuüû")
  low: Char = if is_front { 'e' } else { 'a' }
  high = "ıuiü".char_list()[2 * Int(is_front) + Int(is_rounded)]
  if letter == low { 'A' } else if letter == high { 'I' } else { letter }
}

fn is_among(letter: Char, letters: Str) -> Bool { letters.char_list().has(letter) }

test "every pair of vowels folds as Turkish grammar says, whatever is between them" {
  between = each("", "l", "ğş", "'d", "’n", " ", "\n", "-", "1")
  for first in "aeıioöuüâîû".chars {
    for second in "aeıioöuüâîû".chars {
      word = "k{first}{between}{second}r"
      expect folds_to(word, plain_fold(word))
    }
  }
}

test "any text folds as Turkish grammar says" (picks: List<u8>) {
  letters = "aeıioöuüâîûlğş'’ \n-,1".char_list()
  var text = ""
  for pick in picks { text.push_char(letters[Int(pick) % letters.size]) }
  expect folds_to(text, plain_fold(text))
}

// The same text in small letters, and with some of them as capitals.
fn in_two_cases(picks: [(u8, Bool)]) -> (Text, Text) {
  small_letters = "aeıioöuüâîûlğşß'’ \n-1".char_list()
  capital_letters = "AEIİOÖUÜÂÎÛLĞŞß'’ \n-1".char_list()
  var small = "", mixed = ""
  for (pick, is_capital) in picks {
    at = Int(pick) % small_letters.size
    small.push_char(small_letters[at])
    mixed.push_char(if is_capital { capital_letters[at] } else { small_letters[at] })
  }

  (small, mixed)
}

test "capitals make no difference to which vowels fold" (picks: List<(u8, Bool)>) {
  (small, mixed) = in_two_cases(picks)
  folded = fold(mixed, turkish())
  expect folded.filter(symbol => symbol < first_mark) == from_bytes(plain_fold(small))
  expect unfold(folded, turkish()) == mixed.bytes
}

// The text in small letters, with a hyphen wherever a change of case restarts harmony in version 1.
fn small_with_restarts(text: Str) -> Text {
  var small = "", is_after_small = false, capitals_before = 0
  for letter in text.chars {
    if "AEIİOL".char_list().find(letter) is some(at) {
      if is_after_small { small.push('-') }
      small.push_char("aeıiol".char_list()[at])
      is_after_small = false
      capitals_before += 1
      continue
    }

    if is_among(letter, "aeıiol") and capitals_before >= 2 { small.push('-') }
    small.push_char(letter)
    if is_among(letter, "aeıiol ") {
      is_after_small = letter != ' '
      capitals_before = 0
    }
  }

  small
}

test "in version 1, capitals change a word's folding only where its case changes" (
  picks: List<u8>,
) {
  letters = "AEIİOLaeıiol'’ß\u{327} ".char_list()
  var text = ""
  for pick in picks { text.push_char(letters[Int(pick) % letters.size]) }

  classes = in_version_1(turkish())
  folded = fold(text, classes)
  expect folded.filter(symbol => symbol < first_mark)
    == from_bytes(plain_fold(small_with_restarts(text)).replace("-", ""))
  expect unfold(folded, classes) == text.bytes
}

test "in version 1, where two classes take the same vowel, the one that's listed first has it" {
  var hungarian = in_version_1(vowel_classes.parse("A: a after a\nA: e after e\nO: o after a"))
  expect hungarian.add(harmony.Rule { class: 0x4f, previous: 0x65, vowel: 0x65 })  // O: e after e
  expect fold("falhoz kerthez", hungarian) == from_bytes("falhOz kerthAz")
}

test "in version 1, harmony starts again where a word goes from all capitals to small letters" {
  expect fold("VAN'da", in_version_1(turkish()))
    == [capitals.all_capitals] + from_bytes("van'") + [capitals.no_capitals] + from_bytes("da")
}

test "any bytes come back" (poem: List<u8>) {
  classes = each(turkish(), in_version_1(turkish()))
  expect unfold(fold(poem, classes), classes) == poem
}

// Which symbols have capitals, and which end a word, is part of the packed format. No saved poem
// could hold them all, so this pins a checksum of what each version makes of them.
test "every symbol unfolds as it always has" {
  var folded = List<Symbol>()
  after = from_bytes("A ")
  for symbol in 0..symbols.symbol_count {
    folded.extend([capitals.all_capitals, symbols.of_char('e'), Symbol(symbol)])
    folded.extend(after)
  }

  classes = vowel_classes.parse("A: e after e")
  expect crc.crc32(0, unfold(folded, in_version_1(classes))) == 4_290_764_871
  expect crc.crc32(0, unfold(folded, classes)) == 2_141_039_067
}
