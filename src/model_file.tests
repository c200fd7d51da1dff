import ./fixtures { model_of, sample_poems, saved_file }
import ./learning { Samples }

fn check_round_trip(model: Model) {
  loaded = read(write(model)).model
  expect loaded.harmony == model.harmony and loaded.vocabulary == model.vocabulary
  expect loaded.speller == model.speller and loaded.chain == model.chain
}

test "the samples' model comes back, and is under half their size" {
  model = model_of(sample_poems())
  check_round_trip(model)
  expect write(model).size < sample_poems().sum(poem => Int(poem.size)) / 2
}

test "any model comes back" (poems: List<Text>) { check_round_trip(model_of(poems)) }

test "a model of any bytes and any vowel classes comes back" (
  version: Version,
  rules: List<Rule>,
  poems: List<List<u8>>,
) {
  var classes = Harmony(version)
  for rule in rules { _ = classes.add(rule) }

  var samples = Samples(classes)
  for poem in poems { samples.add(poem) }
  check_round_trip(samples.learn().model)
}

fn small_file() -> List<u8> { write(model_of(["Güller, gül yollar yol.\n".repeat(20)])) }

test "a file that's cut short or has a changed byte is refused" {
  file = small_file()
  for at in 0..file.size {
    var changed = copy file
    changed[at] ^= 0x10
    for bad in [changed[..], file[..at]] {
      if at < "SLV2".size {
        expect read(bad) fails :not_a_model
      } else {
        expect read(bad) fails :damaged
      }
    }
  }
}

test "a forged file with a good checksum doesn't crash the reader" (position: u16, byte: u8) {
  var content = small_file()
  content.truncate(content.size - checksum.size)
  content[Int(position) % content.size] = byte
  _ = read(checksum.seal(content, seed: 0)) catch _ { return }
}

test "an alphabet that the speller has no room for is refused" {
  var encoder = Encoder()
  put_harmony(edit encoder, Harmony(:v2))
  put_alphabet(edit encoder, List.filled_by(max_alphabet_size + 1, at => Symbol(at)))
  expect read(checksum.seal(concat(["SLV2", encoder.finish()]), seed: 0)) fails :damaged
}

test "a version 2 model that's forged to have overlapping classes is refused" {
  earlier = saved_file("v1/hungarian.model")
  body = earlier["SLV1".size..earlier.size - checksum.size]
  expect read(checksum.seal(concat(["SLV2", body]), seed: 0)) fails :damaged
}

// A model of 2,001 stems, each of which lists up to 2,000 followers, until there are `total`.
fn file_with_followers(version: Version, total: Int) -> List<u8> {
  var stems = Vocabulary()
  for at in 0..2001 { _ = stems.intern(:stem, [Symbol(0x100 + at)]) }

  roles = stems.pieces.map(piece => piece.role)
  counts = List.filled_by(roles.size + 1, at => {
    size = (total - 2000 * at).clamp(0, 2000)
    Counts { followers: List.filled_by(size, piece => Follower { piece, count: 1 }) }
  })

  chain = Chain(roles, counts)
  write(Model { harmony: Harmony(version), vocabulary: stems, counts, speller: Speller([]), chain })
}

test "a model may list 4,000,000 followers" {
  set_time_limit(120s)
  saved = read(file_with_followers(each(Version.all), 4_000_000))
  expect saved.model.counts.sum(counts => Int(counts.followers.size)) == 4_000_000
}

test "a model with one more is too large" {
  set_time_limit(120s)
  expect read(file_with_followers(each(Version.all), 4_000_001)) fails :too_large
}
