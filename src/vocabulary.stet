// The pieces that poems are made of, numbered in the order that they were added.
import ./symbols { Symbol, symbol_count }

// A word is a stem and then any number of suffixes, and a gap is always one piece.
pub type Role = stem | suffix | gap

pub data Piece { role: Role, symbols: List<Symbol> }
pub type PieceId = Int

// `trie` maps a node and a symbol to the piece that ends there, if one does. Each role has a root,
// and the other nodes are numbered by their positions in the map.
pub type Vocabulary { pub readonly pieces: List<Piece>, trie: Map<Int, PieceId?> }

// Every vocabulary starts with a blank for each role: an empty piece, which says that something
// unfamiliar is spelled out in its place.
pub const blank_count = Role.all.size

pub fn Role.blank(self) -> PieceId { Int(self) }

pub fn is_blank(piece: PieceId) -> Bool { piece < blank_count }

// The role of a piece that begins `start` symbols into a word.
pub fn role_at(start: Int) -> Role {
  if start == 0 { :stem } else { :suffix }
}

pub fn Vocabulary.new() -> Vocabulary {
  Vocabulary { pieces: Role.all.map(role => Piece { role, symbols: [] }), trie: Map() }
}

// Returns the piece's number, and adds the piece if it's new.
pub fn Vocabulary.intern(edit self, role: Role, symbols: [Symbol]) -> PieceId {
  require not symbols.is_empty()

  var node = root(role)
  for symbol in symbols { node = @trie.position_or_insert(edge(node, symbol), none) }
  if @trie.value_at(node) is some(known) { return known }

  @trie.value_at(node) = @pieces.size
  @pieces.push(Piece { role, symbols })
  @pieces.size - 1
}

pub fn Vocabulary.find(self, role: Role, symbols: [Symbol]) -> PieceId? {
  require not symbols.is_empty()

  var node = root(role)
  for symbol in symbols { node = try @trie.position(edge(node, symbol)) }
  @trie.value_at(node)
}

// Calls `visit` with the number and size of each piece that `text` starts with, shortest first.
pub fn Vocabulary.each_prefix(self, role: Role, text: [Symbol], visit: fn(PieceId, Int)) {
  var node = root(role)
  for at, symbol in text {
    node = @trie.position(edge(node, symbol)) else return
    if @trie.value_at(node) is some(piece) { visit(piece, at + 1) }
  }
}

fn root(role: Role) -> Int { -1 - Int(role) }

fn edge(node: Int, symbol: Symbol) -> Int { node * symbol_count + symbol }
