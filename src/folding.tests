import ./symbols { from_bytes }
import ./vowel_classes { turkish }

fn folds_to(poem: Str, expected: Str) -> Bool {
  folded = fold(poem, turkish())
  folded == from_bytes(expected) and unfold(folded, turkish()) == poem.bytes
}

test "endings that differ only by harmony fold to the same symbols" {
  expect folds_to("evlerde kuşlarda", "evlArdA kuşlArdA")
  expect folds_to("kızımız elimiz yolumuz gözümüz", "kızImIz elImIz yolImIz gözImIz")
}

test "a vowel that breaks harmony stays, and the next one follows it" {
  expect folds_to("saatlerde", "saAtlerdA")
  expect folds_to("geliyorum", "gelIyorIm")
  expect folds_to("rüzgârlar", "rüzgârlAr")
}

test "harmony passes an apostrophe, and starts again in each word" {
  expect folds_to("van'da muş’ta", "van'dA muş’tA")
  expect folds_to("al al\nal", "al al\nal")
}

test "capitals take part in harmony" {
  expect fold("ILIK", turkish()) == [capitals.all_capitals] + from_bytes("ılIk")
  expect fold("İLIK", turkish()) == [capitals.all_capitals] + from_bytes("ilık")
}

test "a vowel that no rule follows is passed over, as Finnish needs" {
  finnish = vowel_classes.parse("A: a after a o u\nA: ä after ä ö y")
  expect fold("kotissa äidissä", finnish) == from_bytes("kotissA äidissA")
}

test "any bytes come back" (poem: List<u8>) {
  expect unfold(fold(poem, turkish()), turkish()) == poem
}
