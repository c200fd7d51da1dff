// The format of a packed poem:
//
//   the body  range-coded: each piece, from the one before it, and then the edge. A blank is
//             followed by its spelling
//   4 bytes   a checksum of the body, seeded with the model's id
//
// A coded body never starts with 0xff. If coding would make a poem larger, the body is that byte
// and then the poem itself.
import ./checksum
import ./folding
import ./model { Model }
import ./model_file { SavedModel }
import ./range_coder { Decoder, Encoder, Share }
import ./segmenter { Segments }
import ./symbols { Symbol }
import ./vocabulary { is_blank }

const stored_mark = 0xff
const not_stored = Share { start: 0, end: stored_mark, total: 256 }

// The file is damaged, or was packed with another model. One checksum covers both, since a short
// poem can't spare the bytes for two.
pub data Mismatch {}

pub fn pack(saved: SavedModel, poem: [u8]) -> List<u8> {
  claim unpacks_to(saved, result, poem)
  claim result.size <= poem.size + 5

  coded = encode(saved.model, poem)
  packed = checksum.seal(if coded.size <= poem.size { coded } else { stored(poem) }, saved.id)

  // Someone may delete the original next, so this is worth its time on every call.
  if not unpacks_to(saved, packed, poem) { panic("a packed poem unpacks to the original") }
  packed
}

pub fn unpack(saved: SavedModel, packed: [u8]) -> List<u8> {
  claim if checksum.unseal(packed, saved.id) is none { fails }

  body = checksum.unseal(packed, saved.id) else fail Mismatch {}
  if body.first() == stored_mark { return body[1..] }
  decode(saved.model, body) catch _ { fail Mismatch {} }
}

pub fn unpacks_to(saved: SavedModel, packed: [u8], poem: [u8]) -> Bool {
  (unpack(saved, packed) == poem) catch _ { false }
}

fn stored(poem: [u8]) -> List<u8> {
  var body: List<u8> = [stored_mark]
  body.extend(poem)
  body
}

fn encode(model: Model, poem: [u8]) -> List<u8> {
  var encoder = Encoder(), previous = model.chain.edge()
  encoder.put(not_stored)
  folded = folding.fold(poem, model.harmony)
  for segment in Segments(model, folded) {
    encoder.put(model.chain.share(previous, segment.piece))
    if is_blank(segment.piece) {
      model.speller.put(edit encoder, model.vocabulary.pieces[segment.piece].role, segment.symbols)
    }

    previous = segment.piece
  }

  encoder.put(model.chain.share(previous, model.chain.edge()))
  encoder.finish()
}

fn decode(model: Model, body: [u8]) -> List<u8> {
  require body.first() != stored_mark

  var decoder = Decoder(body), folded = List<Symbol>(), piece = model.chain.edge()
  _ = decoder.get(not_stored.total, _ => (0, not_stored))
  loop {
    piece = model.chain.get(edit decoder, piece)
    if piece == model.chain.edge() { break }

    listed = model.vocabulary.pieces[piece]
    if is_blank(piece) {
      folded.append(model.speller.get(edit decoder, listed.role))
    } else {
      folded.extend(listed.symbols)
    }
  }

  decoder.finish()
  folding.unfold(folded, model.harmony)
}
