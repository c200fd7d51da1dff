// Why a poem comes back. `encode` writes the shares of some split of it, and `decode` reads any
// split whose shares were written.
part of packing

spec data Split { segments: List<Segment> }

spec fn Split.poem(self, model: Model) -> [u8] {
  folding.unfolded(joined(@segments), model.harmony)
}

// The format of a coded body.
spec fn Split.is_coded_as(self, body: [u8], model: Model) -> Bool {
  are_codable(@segments, model)
    and range_coder.encodes(
      body,
      shares_of(@segments, model)
        + [model.chain.share(last_piece(@segments, model), model.chain.edge())],
    )
}

spec fn are_codable(segments: [Segment], model: Model) -> Bool {
  every segment in segments { segment.is_codable(model.vocabulary) }
}

spec fn last_piece(segments: [Segment], model: Model) -> PieceId {
  segments.last()?.piece else model.chain.edge()
}

// All that has been written once these segments have.
spec fn shares_of(segments: [Segment], model: Model) -> [Share] {
  require are_codable(segments, model)

  last = segments.last() else return [not_stored]
  before = segments[..segments.size - 1]
  shares_of(before, model) + segment_shares(last_piece(before, model), last, model)
}

spec fn segment_shares(previous: PieceId, segment: Segment, model: Model) -> [Share] {
  require 0 <= previous <= model.chain.edge() and segment.is_codable(model.vocabulary)

  share = model.chain.share(previous, segment.piece)
  role = model.vocabulary.pieces[segment.piece].role
  if is_blank(segment.piece) {
    [share] + model.speller.spelling(role, segment.symbols, 0)
  } else {
    [share]
  }
}

// The state of `decode` after the first `count` segments.
spec fn Split.is_read_to(
  self,
  count: Int,
  decoder: Decoder,
  previous: PieceId,
  folded: [Symbol],
  model: Model,
) -> Bool {
  require are_codable(@segments, model)

  0 <= count <= @segments.size
    and decoder.done == shares_of(@segments[..count], model)
    and previous == last_piece(@segments[..count], model)
    and folded == joined(@segments[..count])
}

// The decoder has come to the segment at `count`, or to the edge if there are no more.
spec fn Split.is_next(self, count: Int, decoder: Decoder, previous: PieceId, model: Model) -> Bool {
  require are_codable(@segments, model) and 0 <= previous <= model.chain.edge()

  segment = @segments.get(count)
    else return decoder.has_next([model.chain.share(previous, model.chain.edge())])
  decoder.has_next([model.chain.share(previous, segment.piece)])
    and decoder.has_next(segment_shares(previous, segment, model))
}

proof fn earlier_segments_are_kept(segments: [Segment], count: Int, body: [u8], model: Model) {
  require are_codable(segments, model), 0 <= count <= segments.size
  require range_coder.begins_with(body, shares_of(segments, model))

  claim range_coder.begins_with(body, shares_of(segments[..count], model))

  if count < segments.size {
    before = segments[..segments.size - 1]
    last = segment_shares(last_piece(before, model), segments[before.size], model)
    range_coder.earlier_choices_are_kept(body, shares_of(before, model), last)
    earlier_segments_are_kept(before, count, body, model)
  }
}

proof fn a_body_begins_with_its_segments(split: Split, count: Int, body: [u8], model: Model) {
  require split.is_coded_as(body, model), 0 <= count <= split.segments.size

  claim range_coder.begins_with(body, shares_of(split.segments[..count], model))

  ending = model.chain.share(last_piece(split.segments, model), model.chain.edge())
  range_coder.earlier_choices_are_kept(body, shares_of(split.segments, model), [ending])
  earlier_segments_are_kept(split.segments, count, body, model)
}

proof fn a_coded_body_is_not_stored(split: Split, body: [u8], model: Model) {
  require split.is_coded_as(body, model)

  claim range_coder.begins_with(body, [not_stored]) and body.size > 0 and body[0] != stored_mark

  a_body_begins_with_its_segments(split, 0, body, model)
  range_coder.the_first_byte_is_in_its_share(body, not_stored)
}

proof fn the_next_segment_follows(
  split: Split,
  count: Int,
  decoder: Decoder,
  previous: PieceId,
  folded: [Symbol],
  model: Model,
) {
  require split.is_coded_as(decoder.bytes, model),
    split.is_read_to(count, decoder, previous, folded, model)

  claim split.is_next(count, decoder, previous, model)

  if split.segments.get(count) is some(segment) {
    a_body_begins_with_its_segments(split, count + 1, decoder.bytes, model)
    shares = segment_shares(previous, segment, model)
    range_coder.earlier_choices_are_kept(decoder.bytes, decoder.done + [shares[0]], shares[1..])
  }
}
