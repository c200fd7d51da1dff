// All that the packer and the unpacker share.
import ./chain { Chain, Counts }
import ./harmony { Harmony }
import ./speller { Speller }
import ./vocabulary { Vocabulary }

pub data Model {
  harmony: Harmony,
  vocabulary: Vocabulary,  // After the blanks, its pieces are sorted by role and then by spelling.
  counts: List<Counts>,
  speller: Speller,  // This has learned the vocabulary,
  chain: Chain,      // and this is made from the counts.
} where chain.edge() == vocabulary.pieces.size
