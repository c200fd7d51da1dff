// Spells out a piece, coding each symbol from the two before it. It learns from the vocabulary, so
// its counts take no room in a model file.
part proofs/spelling

import ./range_coder { Decoder, Encoder, Malformed, Share, Total, bits_for, uniform }
import ./symbols { Symbol, symbol_count }
import ./tokens { max_token_size }
import ./vocabulary { Piece, Role }

// What can come next: the piece's end, a symbol of the alphabet, or any other symbol.
const slot_count = 64
const end_slot = 0
const other_slot = 1
const first_alphabet_slot = 2
pub const max_alphabet_size = slot_count - first_alphabet_slot
type Slot = Int where 0 <= it < slot_count

// The last two slots. At the start of a piece, a number for its role stands in for them.
const history_count = slot_count + Role.all.size
type History = Int where 0 <= it < history_count
pub type Context { before_last: History, last: History }

pub fn Context.new(role: Role) -> Context {
  Context { before_last: slot_count + Int(role), last: slot_count + Int(role) }
}

// How often each slot has come next. `kinds` is how many different ones have.
type Counts { by_slot: [u32; slot_count] = [0; slot_count], total: Int = 0, kinds: Int = 0 }
  claim @total == @by_slot.sum() and 0 <= @kinds <= @total <= slot_count << 32

fn Counts.add(edit self, slot: Slot) {
  if @by_slot[slot] == 0 { @kinds += 1 }
  @by_slot[slot] += 1
  @total += 1
}

// The weight that's left to a shorter context. It's greater where many things have come next.
fn Counts.doubt(self) -> Int { 2 * @kinds + 1 }

pub type Speller {
  pub readonly alphabet: List<Symbol>,
  slots: Map<Symbol, Slot>,
  after_two: List<Counts>,
  after_one: List<Counts>,
  overall: Counts,
}
  claim @after_two.size == history_count * history_count and @after_one.size == history_count
  claim every symbol, slot in @slots { @alphabet.get(slot - first_alphabet_slot) == symbol }

// The commonest symbols of the pieces.
pub fn choose_alphabet(pieces: [Piece]) -> List<Symbol> {
  var counts = Map<Symbol, Int>()
  for piece in pieces {
    for symbol in piece.symbols { counts.increment(symbol) }
  }

  var alphabet = counts.keys().sorted_by(symbol => (-counts[symbol], symbol))
  alphabet.truncate(max_alphabet_size)
  alphabet.sorted()
}

pub fn Speller.new(alphabet: [Symbol]) -> Speller {
  require alphabet.size <= max_alphabet_size

  var slots = Map<Symbol, Slot>()
  for at, symbol in alphabet { slots[symbol] = first_alphabet_slot + at }
  Speller {
    alphabet,
    slots,
    after_two: List.filled(history_count * history_count, Counts {}),
    after_one: List.filled(history_count, Counts {}),
    overall: Counts {},
  }
}

pub fn Speller.learn(edit self, piece: Piece) {
  var context = Context(piece.role)
  for symbol in piece.symbols {
    @count(context, @slot(symbol))
    context = @after(context, symbol)
  }

  @count(context, end_slot)
}

fn Speller.count(edit self, context: Context, slot: Slot) {
  @after_two[context.pair()].add(slot)
  @after_one[context.last].add(slot)
  @overall.add(slot)
}

fn Context.pair(self) -> Int { @before_last * history_count + @last }

pub fn Speller.after(self, context: Context, symbol: Symbol) -> Context {
  Context { before_last: context.last, last: @slot(symbol) }
}

fn Speller.slot(self, symbol: Symbol) -> Slot { @slots.get(symbol) else other_slot }

pub fn Speller.symbol_bits(self, context: Context, symbol: Symbol) -> F64 {
  slot = @slot(symbol)
  @mix(context).bits(slot) + if slot == other_slot { bits_for(1, symbol_count) } else { 0.0 }
}

pub fn Speller.end_bits(self, context: Context) -> F64 { @mix(context).bits(end_slot) }

// Writes a piece's symbols, apart from the first `known`, which the reader has already.
pub fn Speller.put(self, edit encoder: Encoder, role: Role, text: [Symbol], known: Int = 0) {
  require 0 <= known <= text.size <= max_token_size

  claim encoder.done == old encoder.done + @spelling(role, text, known)

  var context = @context_after(role, text[..known])
  for at in known..text.size {
    invariant encoder.done + @shares(context, text[at..])
      == old encoder.done + @spelling(role, text, known)

    @put_next(edit encoder, context, text[at])
    context = @after(context, text[at])
  }

  @put_next(edit encoder, context, none)
}

// Reads a piece that starts with `known`, and has at least one more symbol.
pub fn Speller.get(self, edit decoder: Decoder, role: Role, known: [Symbol] = []) -> List<Symbol> {
  claim if succeeds { known.size < result.size <= max_token_size }
  claim if succeeds { decoder.room() <= (old decoder).room() }
  claim decoder.bytes == old decoder.bytes

  // It reads whatever `put` wrote, and no more.
  claim every written: List<Symbol> {
    if @is_next(old decoder, role, written, known) {
      succeeds
        and result == written
        and decoder.done == old decoder.done + @spelling(role, written, known.size)
    }
  }

  var text = copy known, context = @context_after(role, known)
  loop {
    invariant every written: List<Symbol> {
      if @is_next(old decoder, role, written, known) {
        text.is_prefix_of(written)
          and decoder.done + @shares(context, written[text.size..])
            == old decoder.done + @spelling(role, written, known.size)
      }
    }

    prove every written: List<Symbol> {
      if @is_next(old decoder, role, written, known) {
        decoder.has_next(@next_shares(context, written.get(text.size)))
      }
    } by {
      the_first_symbol_is_next(self, decoder, context, written[text.size..])
    }

    symbol = @get_next(edit decoder, context) else break
    if text.size >= max_token_size { fail Malformed {} }

    text.push(symbol)
    context = @after(context, symbol)
  }

  if text.size == known.size { fail Malformed {} }
  text
}

// `next` is none at the end of a piece.
fn Speller.put_next(self, edit encoder: Encoder, context: Context, next: Symbol?) {
  claim encoder.done == old encoder.done + @next_shares(context, next)

  symbol = next else return encoder.put(@mix(context).share(end_slot))
  slot = @slot(symbol)
  encoder.put(@mix(context).share(slot))
  if slot == other_slot { encoder.put_uniform(symbol, symbol_count) }
}

fn Speller.get_next(self, edit decoder: Decoder, context: Context) -> Symbol? {
  claim if succeeds { decoder.room() <= (old decoder).room() }
  claim decoder.bytes == old decoder.bytes
  claim every next: Symbol? {
    if (old decoder).has_next(@next_shares(context, next)) {
      succeeds and result == next and decoder.done == old decoder.done + @next_shares(context, next)
    }
  } by {
    the_slot_comes_first(self, old decoder, context, next)
  }

  slot = @mix(context).get(edit decoder)
  prove every next: Symbol? {
    if (old decoder).has_next(@next_shares(context, next)) and slot == other_slot {
      next is some(symbol)
        and decoder.has_next([uniform(symbol, symbol_count)])
        and decoder.point(symbol_count) == symbol
    }
  } by {
    the_slot_comes_first(self, old decoder, context, next)
    range_coder.the_point_is_in_the_next_share(decoder, uniform(next else 0, symbol_count))
  }

  if slot == end_slot { return none }
  if slot == other_slot { return Symbol(decoder.get_uniform(symbol_count)) }
  @alphabet.get(slot - first_alphabet_slot) else fail Malformed {}
}

// The shares that spell a piece, apart from its first `known` symbols.
pub spec fn Speller.spelling(self, role: Role, text: [Symbol], known: Int) -> [Share] {
  require 0 <= known <= text.size <= max_token_size

  @shares(@context_after(role, text[..known]), text[known..])
}

// The decoder has come to the rest of `text`, after the symbols that it knows.
pub spec fn Speller.is_next(
  self,
  decoder: Decoder,
  role: Role,
  text: [Symbol],
  known: [Symbol],
) -> Bool {
  known.is_prefix_of(text)
    and known.size < text.size <= max_token_size
    and decoder.has_next(@spelling(role, text, known.size))
}

fn Speller.context_after(self, role: Role, text: [Symbol]) -> Context {
  var context = Context(role)
  for symbol in text.last_items(2) { context = @after(context, symbol) }
  context
}

// The counts of one context and the two shorter ones, each with what a count there is worth.
type Mix { two: Scaled, one: Scaled, overall: Scaled, total: Total }
  claim @two.scale >= 0 and @one.scale >= 0 and @overall.scale >= 1 and @total == @start(slot_count)

type Scaled { counts: read Counts, scale: Int }

fn Speller.mix(self, context: Context) -> Mix {
  claim never panics

  two = @after_two[context.pair()]
  one = @after_one[context.last]
  two_scale = (1 << 40) / (two.total + two.doubt())
  one_scale = two_scale * two.doubt() / (one.total + one.doubt())
  overall_scale = one_scale * one.doubt() / (@overall.total + slot_count) + 1
  Mix {
    two: Scaled { counts: two, scale: two_scale },
    one: Scaled { counts: one, scale: one_scale },
    overall: Scaled { counts: @overall, scale: overall_scale },
    total: two.total * two_scale
      + one.total * one_scale
      + (@overall.total + slot_count) * overall_scale,
  }
}

// A slot that has never come up still has some weight, so anything can be spelled.
fn Mix.weight(self, slot: Slot) -> Int {
  claim never panics
  claim result == @start(slot + 1) - @start(slot) and 1 <= result <= @total

  proof shares_are_in_order(self, slot, slot + 1)
  @two.weight(slot) + @one.weight(slot) + @overall.weight(slot) + @overall.scale
}

fn Scaled.weight(self, slot: Slot) -> Int { Int(@counts.by_slot[slot]) * @scale }

fn Mix.bits(self, slot: Slot) -> F64 { bits_for(@weight(slot), @total) }

fn Mix.share(self, slot: Slot) -> Share {
  claim never panics
  claim @is_share(slot, result)

  var start = 0
  for earlier in 0..slot {
    invariant start == @start(earlier)

    proof shares_are_in_order(self, earlier, earlier + 1)
    start += @weight(earlier)
  }

  proof shares_are_in_order(self, slot, slot + 1)
  Share { start, end: start + @weight(slot), total: @total }
}

fn Mix.get(self, edit decoder: Decoder) -> Slot {
  claim if succeeds { decoder.room() <= (old decoder).room() }
  claim decoder.bytes == old decoder.bytes
  claim every slot: Slot {
    if (old decoder).has_next([@share(slot)]) {
      succeeds and result == slot and decoder.done == old decoder.done + [@share(slot)]
    }
  } by {
    the_next_slot_is_found(self, old decoder, slot)
  }

  decoder.get(@total, point => @find(point))
}

fn Mix.find(self, point: Int) -> (Int, Share) {
  require 0 <= point < @total

  claim never panics
  claim @is_share(result.0, result.1) and result.1.start <= point < result.1.end

  var start = 0
  for slot in 0..slot_count {
    invariant start == @start(slot) and start <= point

    proof shares_are_in_order(self, slot, slot + 1)
    end = start + @weight(slot)
    if point < end { return (slot, Share { start, end, total: @total }) }
    start = end
  }

  panic("the weights add up to the total")
}
