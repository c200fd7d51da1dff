import ./fixtures { model_of, sample_poems, saved_file }

fn saved_model(poems: [Text]) -> SavedModel { model_file.read(model_file.write(model_of(poems))) }

fn small_model() -> SavedModel {
  saved_model(["Güller, gül yollar yol.\nIşık İzmir'de\n".repeat(9)])
}

// This tries the coded form too, where `pack` would store the poem as it is.
fn check_round_trip(saved: SavedModel, poem: [u8]) {
  expect unpack(saved, pack(saved, poem)) == poem
  expect decode(saved.model, encode(saved.model, poem)) == poem
}

test "awkward poems come back exactly" {
  saved = saved_model(if each(true, false) { sample_poems() } else { [] })
  poems: List<Text> = [
    "",
    "\n",
    "bir\r\niki\rüç\n\n\ndört \t\u{2028}",
    "ILIK ılık İLİK ilik Ilık İlik ıLIk Iİıi",
    "i\u{307} I\u{307} gu\u{308}ller",
    "saatlerde kalpler hâlâ geliyorken akşamki kitaplarımız",
    "İSTANBUL'DA TRT'de Van’dan 'gül' lAr evlArdA",
    "\u{feff}🌹 گل 玫瑰 Роза \u{0}",
    "la".repeat(200) + " ".repeat(200) + "A'".repeat(200),
  ]

  for poem in poems { check_round_trip(saved, poem) }
}

test "any bytes come back" (poem: List<u8>) { check_round_trip(small_model(), poem) }

fn text_of(picks: [u8]) -> Text {
  fragments = "gül,yol,ler,lar,I,İ,ı,i,', ,\n,Ş,x".split(',').list()
  picks.map(pick => fragments[Int(pick) % fragments.size]).join("")
}

test "any poem comes back with any model" (sample: List<u8>, poem: List<u8>) {
  saved = saved_model([text_of(sample).repeat(3), text_of(sample.reversed())])
  check_round_trip(saved, text_of(sample))
  check_round_trip(saved, text_of(poem))
}

test "a poem that wasn't among the samples packs to under 60% of its size" {
  var others = sample_poems()
  poem = others.remove(each(0..others.size))
  expect pack(saved_model(others), poem).size * 100 < poem.size * 60
}

test "a poem that the model doesn't suit is stored as it is" {
  packed = pack(small_model(), "Роза")
  expect packed.size == 13 and packed[0] == 0xff and packed[1..9] == "Роза".bytes
}

test "damage, and the wrong model, are refused" {
  saved = small_model()
  packed = pack(saved, each("Güller yollarda.\n", "Роза"))
  expect unpack(saved_model(["gül"]), packed) fails Mismatch {}
  expect unpack(saved, packed + [0]) fails Mismatch {}
  for at in 0..packed.size {
    var changed = copy packed
    changed[at] ^= 1
    expect unpack(saved, changed) fails Mismatch {}
    expect unpack(saved, packed[..at]) fails Mismatch {}
  }
}

test "a forged body with a good checksum doesn't crash or hang" (body: List<u8>) {
  saved = small_model()
  _ = unpack(saved, checksum.seal(body, saved.id)) catch _ { return }
}

// golden/README.md says what each one covers.
const saved_in_both_versions: List<(Text, Text)> = [
  ("folk", "harmony"),
  ("folk", "capitals"),
  ("folk", "bytes"),
  ("folk", "long-runs"),
  ("folk", "stored"),
  ("folk", "empty"),
  ("large", "refrain"),
  ("finnish", "classes"),
  ("blank", "spelled"),
]

test "saved poems from version 1 come back, whichever part of the format they use" {
  (model, poem) = each(saved_in_both_versions + [("hungarian", "overlap"), ("small", "words")])
  check_saved_poem("v1/{model}", poem)
}

test "saved poems from version 2 come back, whichever part of the format they use" {
  (model, poem) = each(saved_in_both_versions + [("folk", "case-changes")])
  check_saved_poem("v2/{model}", poem)
}

// If this fails, files that people already have can't be read. Give the new format a new version.
fn check_saved_poem(model: Str, poem: Str) {
  saved = model_file.read(saved_file("{model}.model"))
  packed = saved_file("{model}.{poem}.verse")
  text = saved_file("{model}.{poem}.txt")
  expect unpack(saved, packed) == text

  // It's still packed to the same bytes, which earlier copies of the program can read.
  expect pack(saved, text) == packed

  // A poem that was stored as it is says nothing about the coding.
  expect (packed[0] == stored_mark) == (poem == "stored" or poem == "empty")
}
