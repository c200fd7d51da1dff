// Why the trie finds each piece, and no other.
part of vocabulary

type Trie = Map<Int, PieceId?>

// The node that these symbols lead to, from their role's root.
spec fn node_for(trie: Trie, role: Role, symbols: [Symbol]) -> Int? {
  claim if result is some(node) {
    -blank_count <= node < trie.size and (node < 0) == (symbols.size == 0)
  }

  last = symbols.last() else return root(role)
  parent = node_for(trie, role, symbols[..symbols.size - 1]) else return none
  trie.position(parent * symbol_count + last)
}

// Each piece's symbols lead to a node that has its number, and no other node has one.
spec fn is_index_of(trie: Trie, pieces: [Piece]) -> Bool {
  (every piece in blank_count..pieces.size {
    node_for(trie, pieces[piece].role, pieces[piece].symbols) is some(node)
      and trie.value_at(node) == piece
  })
    and every node in 0..trie.size {
      if trie.value_at(node) is some(piece) {
        blank_count <= piece < pieces.size
          and node_for(trie, pieces[piece].role, pieces[piece].symbols) == node
      }
    }
}

spec fn keeps_nodes(before: Trie, after: Trie) -> Bool {
  before.size <= after.size
    and every node in 0..before.size { after.key_at(node) == before.key_at(node) }
}

proof fn path_is_kept(before: Trie, after: Trie, role: Role, symbols: [Symbol]) {
  require keeps_nodes(before, after)

  claim if node_for(before, role, symbols) is some(node) { node_for(after, role, symbols) == node }

  if symbols.size > 0 {
    path_is_kept(before, after, role, symbols[..symbols.size - 1])
  }
}

proof fn paths_are_kept(before: Trie, after: Trie, pieces: [Piece], role: Role, symbols: [Symbol]) {
  require keeps_nodes(before, after)

  claim if node_for(before, role, symbols) is some(node) { node_for(after, role, symbols) == node }
  claim every piece in pieces {
    if node_for(before, piece.role, piece.symbols) is some(node) {
      node_for(after, piece.role, piece.symbols) == node
    }
  } by {
    path_is_kept(before, after, piece.role, piece.symbols)
  }
}

proof fn one_path_to(
  node: Int,
  trie: Trie,
  role: Role,
  a: [Symbol],
  other_role: Role,
  b: [Symbol],
) {
  require node_for(trie, role, a) == node, node_for(trie, other_role, b) == node
  decreases a.size

  claim role == other_role and a == b

  if a.size > 0 and node_for(trie, role, a[..a.size - 1]) is some(parent) {
    one_path_to(parent, trie, role, a[..a.size - 1], other_role, b[..b.size - 1])
  }
}

proof fn prefixes_have_nodes(trie: Trie, role: Role, symbols: [Symbol], size: Int) {
  require 0 <= size <= symbols.size

  claim if node_for(trie, role, symbols) is not none {
    node_for(trie, role, symbols[..size]) is not none
  }

  if size < symbols.size {
    prefixes_have_nodes(trie, role, symbols[..symbols.size - 1], size)
  }
}

proof fn node_has_its_piece(vocabulary: Vocabulary, node: Int, role: Role, symbols: [Symbol]) {
  require symbols.size > 0, node_for(vocabulary.trie, role, symbols) == node

  claim if vocabulary.trie.value_at(node) is some(piece) { vocabulary.names(piece, role, symbols) }

  if vocabulary.trie.value_at(node) is some(number) {
    piece = vocabulary.pieces[number]
    one_path_to(node, vocabulary.trie, role, symbols, piece.role, piece.symbols)
  }
}
