// The format of a packed poem:
//
//   the body  range-coded: each piece, from the one before it, and then the edge. A blank is
//             followed by its spelling
//   4 bytes   a checksum of the body, seeded with the model's id
//
// A coded body never starts with 0xff. If coding would make a poem larger, the body is that byte
// and then the poem itself.
part proofs/round_trip

import ./checksum
import ./folding
import ./model { Model }
import ./model_file { SavedModel }
import ./range_coder { Decoder, Encoder, Share }
import ./segmenter { Segment, Segments, joined }
import ./symbols { Symbol }
import ./vocabulary { PieceId, is_blank }

const stored_mark = 0xff
const not_stored = Share { start: 0, end: stored_mark, total: 256 }

// The file is damaged, or was packed with another model. One checksum covers both, since a short
// poem can't spare the bytes for two.
pub data Mismatch {}

pub fn pack(saved: SavedModel, poem: [u8]) -> List<u8> {
  // Any poem can be packed with any model, so the check below always passes.
  claim never panics
  claim terminates

  claim unpack(saved, result) == poem
  claim result.size <= poem.size + 5

  coded = encode(saved.model, poem)
  packed = checksum.seal(if coded.size <= poem.size { coded } else { stored(poem) }, saved.id)

  // Someone may delete the original next, and no proof covers a fault in the machine or the
  // compiler.
  if not unpacks_to(saved, packed, poem) { panic("a packed poem unpacks to the original") }
  packed
}

pub fn unpack(saved: SavedModel, packed: [u8]) -> List<u8> {
  // No file makes it crash or hang, even a forged one.
  claim never panics
  claim terminates

  claim if checksum.unseal(packed, saved.id) is none { fails }

  unpack_body(saved.model, checksum.unseal(packed, saved.id) else fail Mismatch {})
}

// A book keeps just the body, under a checksum that covers the poem's name too.
pub fn pack_body(saved: SavedModel, poem: [u8]) -> List<u8> {
  claim unpack_body(saved.model, result) == poem
  claim result.size == pack(saved, poem).size - 4

  var packed = pack(saved, poem)
  packed.truncate(packed.size - checksum.size)
  packed
}

pub fn unpack_body(model: Model, body: [u8]) -> List<u8> {
  claim never panics
  claim terminates

  if body.first() == stored_mark { return body[1..] }
  decode(model, body) catch _ { fail Mismatch {} }
}

fn unpacks_to(saved: SavedModel, packed: [u8], poem: [u8]) -> Bool {
  (unpack(saved, packed) == poem) catch _ { false }
}

// Every poem comes back from its coded form, with any model. This doesn't rest on the check in
// `pack`.
pub proof fn decoding_undoes_encoding(model: Model, poem: [u8]) {
  claim decode(model, encode(model, poem)) == poem
}

fn stored(poem: [u8]) -> List<u8> {
  var body: List<u8> = [stored_mark]
  body.extend(poem)
  body
}

fn encode(model: Model, poem: [u8]) -> List<u8> {
  claim never panics
  claim terminates
  claim any split: Split {
    split.is_coded_as(result, model) and split.poem(model) == poem
  }

  claim result.first() != stored_mark

  var encoder = Encoder(), previous = model.chain.edge()
  encoder.put(not_stored)
  folded = folding.fold(poem, model.harmony)
  spec var done = List<Segment>()
  for segment in Segments(model, folded) {
    decreases _rest.rest().size
    invariant joined(done) + _rest.rest() == folded and identical(_rest.model, model)
    invariant are_codable(done, model)
      and previous == last_piece(done, model)
      and encoder.done == shares_of(done, model)

    put_segment(edit encoder, model, previous, segment)
    previous = segment.piece
    spec done = done + [segment]
  }

  encoder.put(model.chain.share(previous, model.chain.edge()))
  body = encoder.finish()
  proof a_coded_body_is_not_stored(Split { segments: done }, body, model)
  body
}

fn put_segment(edit encoder: Encoder, model: Model, previous: PieceId, segment: Segment) {
  proved require 0 <= previous <= model.chain.edge() and segment.is_codable(model.vocabulary)

  claim encoder.done == old encoder.done + segment_shares(previous, segment, model)

  encoder.put(model.chain.share(previous, segment.piece))
  if is_blank(segment.piece) {
    model.speller.put(edit encoder, model.vocabulary.pieces[segment.piece].role, segment.symbols)
  }
}

fn decode(model: Model, body: [u8]) -> List<u8> {
  require body.first() != stored_mark

  claim never panics
  claim terminates
  claim every split: Split {
    if split.is_coded_as(body, model) { succeeds and result == split.poem(model) }
  }

  prove every split: Split {
    if split.is_coded_as(body, model) {
      body.size > 0 and range_coder.begins_with(body, [not_stored])
    }
  } by {
    a_coded_body_is_not_stored(split, body, model)
  }

  var decoder = Decoder(body), folded = List<Symbol>(), piece = model.chain.edge()
  _ = decoder.get(not_stored.total, _ => (0, not_stored))
  spec var count = 0
  loop {
    decreases decoder.room()
    invariant decoder.bytes == body and 0 <= piece <= model.chain.edge()
    invariant every split: Split {
      if split.is_coded_as(body, model) { split.is_read_to(count, decoder, piece, folded, model) }
    }

    prove every split: Split {
      if split.is_coded_as(body, model) { split.is_next(count, decoder, piece, model) }
    } by {
      the_next_segment_follows(split, count, decoder, piece, folded, model)
    }

    piece = model.chain.get(edit decoder, piece)
    if piece == model.chain.edge() { break }

    listed = model.vocabulary.pieces[piece]
    if is_blank(piece) {
      folded.append(model.speller.get(edit decoder, listed.role))
    } else {
      folded.extend(listed.symbols)
    }

    spec count += 1
  }

  decoder.finish()
  folding.unfold(folded, model.harmony)
}
