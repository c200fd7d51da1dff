import crc
import ./symbols { from_bytes }
import ./vowel_classes { turkish }

fn folds_to(poem: Str, expected: Str) -> Bool {
  folded = fold(poem, turkish())
  folded == from_bytes(expected) and unfold(folded, turkish()) == poem.bytes
}

test "endings that differ only by harmony fold to the same symbols" {
  expect folds_to("evlerde kuşlarda", "evlArdA kuşlArdA")
  expect folds_to("kızımız elimiz yolumuz gözümüz", "kızImIz elImIz yolImIz gözImIz")
}

test "a vowel that breaks harmony stays, and the next one follows it" {
  expect folds_to("saatlerde", "saAtlerdA")
  expect folds_to("geliyorum", "gelIyorIm")
  expect folds_to("rüzgârlar", "rüzgârlAr")
}

test "harmony passes an apostrophe, and starts again in each word" {
  expect folds_to("van'da muş’ta", "van'dA muş’tA")
  expect folds_to("al al\nal", "al al\nal")
}

test "capitals take part in harmony" {
  expect fold("ILIK", turkish()) == [capitals.all_capitals] + from_bytes("ılIk")
  expect fold("İLIK", turkish()) == [capitals.all_capitals] + from_bytes("ilık")
}

test "a vowel that no rule follows is passed over, as Finnish needs" {
  finnish = vowel_classes.parse("A: a after a o u\nA: ä after ä ö y")
  expect fold("kotissa äidissä", finnish) == from_bytes("kotissA äidissA")
}

test "any bytes come back" (poem: List<u8>) {
  expect unfold(fold(poem, turkish()), turkish()) == poem
}

// Which symbols have capitals, and which end a word, is part of the packed format. No saved poem
// could hold them all, so this pins a checksum of what version 1 makes of each.
test "every symbol unfolds as it did in version 1" {
  var folded = List<Symbol>()
  after = from_bytes("A ")
  for symbol in 0..symbols.symbol_count {
    folded.extend([capitals.all_capitals, symbols.of_char('e'), Symbol(symbol)])
    folded.extend(after)
  }

  expect crc.crc32(0, unfold(folded, vowel_classes.parse("A: e after e"))) == 4_290_764_871
}
