// The format of a model file:
//
//   4 bytes   "SLV1" or "SLV2", for the version of both this format and a packed poem's
//   the body  range-coded: the rules of harmony, the alphabet, the vocabulary and the counts
//   4 bytes   a checksum of all the rest, which is also the model's id
//
// Each list starts with its size. A piece is written as how many symbols it shares with the one
// before, and then the others. The speller learns each piece as soon as it's been written or read.
import crc
import ./chain { Chain, Counts, Follower }
import ./checksum
import ./harmony { Class, Harmony, Rule, Vowel }
import ./model { Model }
import ./numbers { Series }
import ./range_coder { Decoder, Encoder, Malformed }
import ./speller { Speller, max_alphabet_size }
import ./symbols { Symbol }
import ./versions { Version }
import ./vocabulary { Role, Vocabulary, blank_count }

// In all of a model's lists together. A follower can take far less than a bit of the file, so
// without a limit, a small file could fill the memory.
const max_followers = 4_000_000

pub table Unreadable | message: Str {
  not_a_model        | "isn't a model that this version can read"
  damaged            | "is a damaged model"
  too_large          | "is too large: a model may list at most 4,000,000 followers"
}

pub data SavedModel { model: Model, id: u32 }

pub fn write(model: Model) -> List<u8> {
  var encoder = Encoder()
  put_harmony(edit encoder, model.harmony)
  put_alphabet(edit encoder, model.speller.alphabet)
  put_vocabulary(edit encoder, model.vocabulary, Speller(model.speller.alphabet))
  put_counts(edit encoder, model.counts)
  checksum.seal(concat([model.harmony.version.magic, encoder.finish()]), seed: 0)
}

pub fn read(file: [u8]) -> SavedModel {
  claim if checksum.unseal(file, seed: 0) is none { fails }
  claim if succeeds and checksum.unseal(file, seed: 0) is some(content) {
    result.id == crc.crc32(0, content)
  }

  claim if succeeds { follower_count(result.model.counts) <= 4_000_000 }

  version =
    Version.all.first_where(known => file.starts_with(known.magic)) else fail Unreadable.not_a_model
  body = checksum.unseal(file, seed: 0)?.strip_prefix(version.magic) else fail Unreadable.damaged
  model = get_model(body, version) catch failure {
    fail if failure is Unreadable(reason) { reason } else { Unreadable.damaged }
  }

  SavedModel { model, id: file.load_le32(file.size - checksum.size) }
}

fn get_model(body: [u8], version: Version) -> Model {
  var decoder = Decoder(body)
  harmony = get_harmony(edit decoder, version)
  var speller = Speller(get_alphabet(edit decoder))
  vocabulary = get_vocabulary(edit decoder, edit speller)
  counts = get_counts(edit decoder, vocabulary.pieces.size + 1)
  decoder.finish()

  chain = Chain(vocabulary.pieces.map(piece => piece.role), counts)
  Model { harmony, vocabulary, counts, speller, chain }
}

fn put_harmony(edit encoder: Encoder, harmony: Harmony) {
  var series = Series()
  rules = harmony.rules()
  series.put(edit encoder, rules.size)
  for rule in rules {
    series.put(edit encoder, rule.class)
    series.put(edit encoder, rule.previous)
    series.put(edit encoder, rule.vowel)
  }
}

fn get_harmony(edit decoder: Decoder, version: Version) -> Harmony {
  var series = Series(), harmony = Harmony(version)
  for _ in 0..series.get(edit decoder) {
    class = Class.of(series.get(edit decoder)) else fail Malformed {}
    previous = Vowel.of(series.get(edit decoder)) else fail Malformed {}
    vowel = Vowel.of(series.get(edit decoder)) else fail Malformed {}
    if not harmony.add(Rule { class, previous, vowel }) { fail Malformed {} }
  }

  harmony
}

fn put_alphabet(edit encoder: Encoder, alphabet: [Symbol]) {
  var list = RisingLists {}
  list.put(edit encoder, alphabet.map(symbol => Int(symbol)))
}

fn get_alphabet(edit decoder: Decoder) -> List<Symbol> {
  var list = RisingLists {}
  alphabet = list.get(edit decoder, limit: symbols.symbol_count)
  if alphabet.size > max_alphabet_size { fail Malformed {} }
  alphabet.map(symbol => Symbol(symbol))
}

fn put_vocabulary(edit encoder: Encoder, vocabulary: Vocabulary, take speller: Speller) {
  var series = Series()
  for role in Role.all {
    pieces = vocabulary.pieces[blank_count..].filter(piece => piece.role == role)
    series.put(edit encoder, pieces.size)
    for at, piece in pieces {
      known = if at == 0 { 0 } else { piece.symbols.common_prefix(pieces[at - 1].symbols).size }
      series.put(edit encoder, known)
      speller.put(edit encoder, role, piece.symbols, known)
      speller.learn(piece)
    }
  }
}

fn get_vocabulary(edit decoder: Decoder, edit speller: Speller) -> Vocabulary {
  var series = Series(), vocabulary = Vocabulary()
  for role in Role.all {
    var previous = List<Symbol>()
    for _ in 0..series.get(edit decoder) {
      known = previous.slice(0, series.get(edit decoder)) else fail Malformed {}
      text = speller.get(edit decoder, role, known)
      if text <= previous { fail Malformed {} }

      piece = vocabulary.intern(role, text)
      speller.learn(vocabulary.pieces[piece])
      previous = text
    }
  }

  vocabulary
}

// Each kind of number in the counts has a series of its own.
type CountSeries {
  bases: Series = Series(),
  followers: RisingLists = RisingLists {},
  follower_counts: Series = Series(),
  fallbacks: Series = Series(),
}

fn put_counts(edit encoder: Encoder, all_counts: [Counts]) {
  var series = CountSeries {}
  for counts in all_counts {
    series.bases.put(edit encoder, counts.base)
    series.followers.put(edit encoder, counts.followers.map(follower => follower.piece))
    for follower in counts.followers { series.follower_counts.put(edit encoder, follower.count) }

    // With no followers, everything falls back, so how often doesn't matter.
    if not counts.followers.is_empty() { series.fallbacks.put(edit encoder, counts.fallback) }
  }
}

fn get_counts(edit decoder: Decoder, size: Int) -> List<Counts> {
  claim if succeeds { follower_count(result) <= max_followers }

  var series = CountSeries {}, all_counts = List<Counts>(), listed = 0
  for _ in 0..size {
    invariant listed == follower_count(all_counts) and listed <= max_followers

    base = series.bases.get(edit decoder)

    // One list has each piece at most once, so it takes less memory than the vocabulary has.
    pieces = series.followers.get(edit decoder, limit: size)
    listed += pieces.size
    if listed > max_followers { fail Unreadable.too_large }

    followers =
      pieces.map(piece => Follower { piece, count: series.follower_counts.get(edit decoder) })
    fallback = if followers.is_empty() { 0 } else { series.fallbacks.get(edit decoder) }
    all_counts.push(Counts { base, followers, fallback })
  }

  all_counts
}

spec fn follower_count(all_counts: [Counts]) -> Int {
  all_counts.sum(counts => counts.followers.size)
}

// Codes lists of numbers that rise, by how many each one skips.
type RisingLists { sizes: Series = Series(), skips: Series = Series() }

fn RisingLists.put(edit self, edit encoder: Encoder, list: [Int]) {
  @sizes.put(edit encoder, list.size)
  var lowest = 0
  for number in list {
    @skips.put(edit encoder, number - lowest)
    lowest = number + 1
  }
}

fn RisingLists.get(edit self, edit decoder: Decoder, limit: Int) -> List<Int> {
  claim if succeeds {
    every number in result { 0 <= number < limit }
  }

  var list = List<Int>(), lowest = 0
  for _ in 0..@sizes.get(edit decoder) {
    number = lowest + @skips.get(edit decoder)
    if number >= limit { fail Malformed {} }
    list.push(number)
    lowest = number + 1
  }

  list
}
