// The pieces that poems are made of, numbered in the order that they were added.
part proofs/trie

import ./symbols { Symbol, symbol_count }

// A word is a stem and then any number of suffixes, and a gap is always one piece.
pub type Role = stem | suffix | gap

pub data Piece { role: Role, symbols: List<Symbol> }
pub type PieceId = Int

// `trie` maps a node and a symbol to the piece that ends there, if one does. Each role has a root,
// and the other nodes are numbered by their positions in the map.
pub type Vocabulary { pub readonly pieces: List<Piece>, trie: Map<Int, PieceId?> }
  claim @pieces.size >= blank_count
  claim every number, piece in @pieces {
    if number < blank_count {
      piece.symbols.size == 0 and Int(piece.role) == number
    } else {
      piece.symbols.size > 0
    }
  }

  claim is_index_of(@trie, @pieces)

// Every vocabulary starts with a blank for each role: an empty piece, which says that something
// unfamiliar is spelled out in its place.
pub const blank_count = Role.all.size

pub fn Role.blank(self) -> PieceId { Int(self) }

pub fn is_blank(piece: PieceId) -> Bool { piece < blank_count }

// The role of a piece that begins `start` symbols into a word.
pub fn role_at(start: Int) -> Role {
  if start == 0 { :stem } else { :suffix }
}

pub fn Vocabulary.new() -> Vocabulary {
  claim result.pieces.size == blank_count

  Vocabulary { pieces: Role.all.map(role => Piece { role, symbols: [] }), trie: Map() }
}

// Returns the piece's number, and adds the piece if it's new.
pub fn Vocabulary.intern(edit self, role: Role, symbols: [Symbol]) -> PieceId {
  require not symbols.is_empty()

  claim @names(result, role, symbols)
  claim @pieces == old @pieces
    or (result == old @pieces.size and @pieces == old @pieces + [@pieces[result]])

  var node = root(role)
  for at, symbol in symbols {
    invariant is_index_of(@trie, @pieces) and node_for(@trie, role, symbols[..at]) == node

    spec before = @trie
    node = @trie.position_or_insert(edge(node, symbol), none)
    proof paths_are_kept(before, @trie, @pieces, role, symbols[..at])
  }

  if @trie.value_at(node) is some(known) {
    proof one_path_to(node, @trie, role, symbols, @pieces[known].role, @pieces[known].symbols)
    return known
  }

  spec before = @trie
  @trie.value_at(node) = @pieces.size
  proof paths_are_kept(before, @trie, @pieces, role, symbols)
  @pieces.push(Piece { role, symbols })
  @pieces.size - 1
}

pub fn Vocabulary.find(self, role: Role, symbols: [Symbol]) -> PieceId? {
  require not symbols.is_empty()

  claim if result is some(piece) { @names(piece, role, symbols) }
  claim every piece in 0..@pieces.size {
    if @names(piece, role, symbols) { result == piece }
  }

  var node = root(role)
  for at, symbol in symbols {
    proof prefixes_have_nodes(@trie, role, symbols, at + 1)
    node = try @trie.position(edge(node, symbol))
  }

  proof node_has_its_piece(self, node, role, symbols)
  @trie.value_at(node)
}

// Calls `visit` with the number and size of each piece that `text` starts with, shortest first.
pub fn Vocabulary.each_prefix(self, role: Role, text: [Symbol], visit: fn(PieceId, Int)) {
  var node = root(role)
  for at, symbol in text {
    invariant node_for(@trie, role, text[..at]) == node

    node = @trie.position(edge(node, symbol)) else return
    proof node_has_its_piece(self, node, role, text[..at + 1])
    if @trie.value_at(node) is some(piece) { visit(piece, at + 1) }
  }
}

fn root(role: Role) -> Int { -1 - Int(role) }

fn edge(node: Int, symbol: Symbol) -> Int { node * symbol_count + symbol }

// `piece` is the number of the piece with this role and these symbols.
pub spec fn Vocabulary.names(self, piece: PieceId, role: Role, symbols: [Symbol]) -> Bool {
  0 <= piece < @pieces.size and @pieces[piece].role == role and @pieces[piece].symbols == symbols
}

pub proof fn no_piece_is_listed_twice(vocabulary: Vocabulary, a: PieceId, b: PieceId) {
  require 0 <= a < b < vocabulary.pieces.size

  claim vocabulary.pieces[a] != vocabulary.pieces[b]
}
