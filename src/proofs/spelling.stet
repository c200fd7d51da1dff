// Why the speller reads what it wrote.
part of speller

// Where a slot's share starts: the weights of all the slots before it.
spec fn Mix.start(self, slot: Int) -> Int {
  require 0 <= slot <= slot_count

  @two.start(slot) + @one.start(slot) + @overall.start(slot) + slot * @overall.scale
}

spec fn Scaled.start(self, slot: Int) -> Int {
  require 0 <= slot <= slot_count

  @counts.by_slot[..slot].sum() * @scale
}

spec fn Mix.is_share(self, slot: Int, share: Share) -> Bool {
  0 <= slot < slot_count
    and share.start == @start(slot)
    and share.end == @start(slot + 1)
    and share.total == @total
}

spec fn Speller.next_shares(self, context: Context, next: Symbol?) -> [Share] {
  opaque

  symbol = next else return [@mix(context).share(end_slot)]
  share = @mix(context).share(@slot(symbol))
  if @slot(symbol) == other_slot { [share, uniform(symbol, symbol_count)] } else { [share] }
}

spec fn Speller.shares(self, context: Context, rest: [Symbol]) -> [Share] {
  symbol = rest.first() else return @next_shares(context, none)
  @next_shares(context, symbol) + @shares(@after(context, symbol), rest[1..])
}

proof fn counts_only_add(scaled: Scaled, earlier: Int, later: Int) {
  require scaled.scale >= 0, 0 <= earlier <= later <= slot_count

  claim 0 <= scaled.start(earlier) <= scaled.start(later) <= scaled.start(slot_count)
}

proof fn shares_are_in_order(mix: Mix, earlier: Int, later: Int) {
  require 0 <= earlier < later <= slot_count

  claim 0 <= mix.start(earlier) < mix.start(later) <= mix.total

  // None of the three contexts takes weight away, and each slot adds `overall.scale` besides.
  counts_only_add(mix.two, earlier, later)
  counts_only_add(mix.one, earlier, later)
  counts_only_add(mix.overall, earlier, later)
}

proof fn the_next_slot_is_found(mix: Mix, decoder: Decoder, slot: Slot) {
  spec point = decoder.point(mix.total)
  claim if decoder.has_next([mix.share(slot)]) {
    0 <= point < mix.total and mix.find(point) == (slot, mix.share(slot))
  }

  range_coder.the_point_is_in_the_next_share(decoder, mix.share(slot))
  if 0 <= point < mix.total {
    found = mix.find(point).0
    if found + 1 < slot { shares_are_in_order(mix, found + 1, slot) }
    if slot + 1 < found { shares_are_in_order(mix, slot + 1, found) }
  }
}

proof fn the_slot_comes_first(speller: Speller, decoder: Decoder, context: Context, next: Symbol?) {
  spec share =
    speller.mix(context).share(if next is some(symbol) { speller.slot(symbol) } else { end_slot })
  claim if decoder.has_next(speller.next_shares(context, next)) { decoder.has_next([share]) }

  range_coder.earlier_choices_are_kept(
    decoder.bytes,
    decoder.done + [share],
    speller.next_shares(context, next)[1..],
  )
}

proof fn the_first_symbol_is_next(
  speller: Speller,
  decoder: Decoder,
  context: Context,
  rest: [Symbol],
) {
  spec first = speller.next_shares(context, rest.first())
  claim if decoder.has_next(speller.shares(context, rest)) { decoder.has_next(first) }

  if rest.size > 0 {
    more = speller.shares(speller.after(context, rest[0]), rest[1..])
    range_coder.earlier_choices_are_kept(decoder.bytes, decoder.done + first, more)
  }
}
