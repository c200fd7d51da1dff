import ./folding
import ./vowel_classes

fn search_of(text: Str) -> Search {
  folded = folding.fold(text, vowel_classes.turkish())
  var counts = Map<List<Symbol>, Int>()
  for token in tokens.split(folded) {
    if token.is_word { counts.increment(token.symbols) }
  }

  Search(counts)
}

fn learned_splits(text: Str) -> List<Text> {
  var search = search_of(text)
  search.run()
  search.splits()
}

fn Search.splits(self) -> List<Text> {
  @words.map(word => word.pieces.map(piece => @spelling(piece)).join("-"))
}

fn Search.spelling(self, piece: PieceId) -> Text {
  symbols.to_bytes(@vocabulary.pieces[piece].symbols).utf8_lossy()
}

// The size in bits, worked out from the words' splits alone.
fn Search.plain_bits(self) -> F64 {
  var uses = Map<PieceId, Int>(), bits = 0.0
  for word in @words {
    for piece in word.pieces { uses.get_or_insert(piece, 0) += word.count }
  }

  total = uses.values().sum()
  for piece, count in uses {
    bits += F64(listing_cost(@vocabulary.pieces[piece].symbols.size)) / 1024.0
    bits += F64(count) * (F64(total) / F64(count)).log2()
  }

  bits
}

test "one suffix serves both sides of the harmony" {
  splits = learned_splits("çiçek çiçekler yaprak yapraklar deniz denizler bulut bulutlar")
  expect splits.filter(split => split.has('-'))
    == ["çiçAk-lAr", "yaprAk-lAr", "denIz-lAr", "bulIt-lAr"]
}

test "a suffix is found even if no stem appears without it" {
  splits = learned_splits("çiçeklerden yapraklardan denizlerden bulutlardan")
  expect splits == ["çiçAk-lArdAn", "yaprAk-lArdAn", "denIz-lArdAn", "bulIt-lArdAn"]
}

test "a stem is found even if it never appears alone" {
  splits = learned_splits("karanfiller karanfilim karanfilden")
  expect splits == ["karAnfil-lAr", "karAnfil-Im", "karAnfil-dAn"]
}

test "a chain of suffixes is learned link by link" {
  var text = ""
  for stem in ["çiçek", "deniz", "şiir", "ev"] {
    for ending in ["", "ler", "imiz", "den"] { text.add("{stem}{ending} ") }
  }

  splits = learned_splits(text + "yaprak yapraklarımızdan")
  expect splits.last() == "yaprAk-lAr-ImIz-dAn"
}

test "a suffix that was cut off in two steps is joined again" {
  var search = search_of("kuşlar yollar güller dağlar")
  for index, word in copy search.words {
    text = word.symbols
    pieces = [(Role.stem, text[..3]), (Role.suffix, text[3..4]), (Role.suffix, text[4..])].map(
      ((role, part)) => search.intern(role, part)
    )
    search.estimate.apply(Change { piece: word.pieces[0], uses: -1 })
    for piece in pieces { search.estimate.apply(Change { piece, uses: 1 }) }
    search.words[index].pieces = pieces
  }

  check_move(edit search, (edit state) => state.join_neighbors())
  expect search.splits() == ["kuş-lAr", "yol-lAr", "gül-lAr", "dağ-lAr"]
}

test "words with nothing in common stay whole" {
  expect learned_splits("çiçek yaprak su") == ["çiçAk", "yaprAk", "su"]
  expect learned_splits("") == []
}

type Stem = ev | okul | deniz | saat | kitap
type Ending = ler | lar | de | da | im | um | ken
type Repeats = Int where 1 <= it <= 9
data Sample { stem: Stem, endings: List<Ending>, repeats: Repeats }

fn text_of(samples: [Sample]) -> Text {
  var text = ""
  for sample in samples {
    endings = sample.endings.map(ending => ending.name).join("")
    text.add("{sample.stem.name}{endings} ".repeat(sample.repeats))
  }

  text
}

// Makes a move, and judges it without trusting the search's own counts.
fn check_move(edit search: Search, move: fn(edit Search)) {
  before = copy search
  move(edit search)
  if search.words != before.words { expect search.estimate.total() < before.estimate.total() }

  // Each term of the estimate is rounded to the nearest unit.
  rounding = F64(search.vocabulary.pieces.size) / 2.0
  expect (search.plain_bits() * 1024.0 - F64(search.estimate.total())).abs() <= rounding
  for word in search.words {
    pieces = word.pieces.map(piece => search.vocabulary.pieces[piece])
    expect pieces.flat_map(piece => piece.symbols) == word.symbols
    expect pieces[0].role == :stem and pieces[1..].all(piece => piece.role == :suffix)
  }
}

test "each move keeps the words, and an estimate that matches their splits" (
  samples: List<Sample>,
) {
  var search = search_of(text_of(samples))
  for word in 0..search.words.size { check_move(edit search, (edit state) => state.resplit(word)) }
  for side in Side.all {
    check_move(edit search, (edit state) => state.split_shared(side))
  }

  check_move(edit search, (edit state) => state.join_neighbors())
  check_move(edit search, (edit state) => state.run())
}

test "a piece can be both half of a cut and a candidate for one" {
  var search = search_of("evler evlerler evlerlerler denizler denizlerler ler lerler lerlerler")
  side = each(Side.all)
  check_move(edit search, (edit state) => state.split_shared(side))
}

// The splits that save nothing, since the size would be no greater with that word left whole.
fn Search.unpaid_splits(self) -> List<Text> {
  var unpaid = List<Text>()
  for at, word in @words {
    if word.pieces.size == 1 { continue }

    var other = copy self
    other.words[at].pieces = [other.intern(:stem, word.symbols)]
    if other.plain_bits() <= @plain_bits() { unpaid.push(@splits()[at]) }
  }

  unpaid
}

test "a split that later moves have made a loss isn't kept" {
  counts: List<(Text, Int)> = [
    ("gözde", 6),
    ("gönülden", 5),
    ("gönülleri", 1),
    ("ev", 9),
    ("gönül", 4),
    ("evin", 3),
    ("evleri", 5),
    ("kuşları", 3),
    ("gözümüz", 4),
    ("deniz", 3),
    ("kuşda", 3),
  ]

  var search = search_of(counts.map(((word, count)) => "{word} ".repeat(count)).join(""))
  search.run()
  expect search.unpaid_splits() == []
  expect search.splits().has("ev-lArI")
}

test "a split that only ties with the whole word isn't kept" {
  var search = search_of("ev ".repeat(126) + "evler ".repeat(25))
  whole = search.estimate.total()
  suffix = search.intern(:suffix, symbols.from_bytes("lAr"))
  pieces = [search.words[0].pieces[0], suffix]
  for change in search.words[1].changes_to(pieces) { search.estimate.apply(change) }
  search.words[1].pieces = pieces
  expect search.splits() == ["ev", "ev-lAr"] and search.estimate.total() == whole

  search.run()
  expect search.splits() == ["ev", "evlAr"] and search.estimate.total() == whole
}
