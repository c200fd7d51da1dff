// Codes a series of whole numbers, and learns as it goes which sizes are common.
import ./range_coder { Decoder, Encoder, Share }

const max_width = 48
pub type Number = Int where 0 <= it < 1 << max_width

// A small number has a bucket of its own. The others have one for each width in bits.
const small_width = 4
const small_count = 1 << small_width
const bucket_count = small_count + max_width - small_width

// What a bucket's weight grows by when it's used. They all start at 1.
const learning_step = 16

pub type Series { weights: [Int; bucket_count], total: Int }

pub fn Series.new() -> Series { Series { weights: [1; bucket_count], total: bucket_count } }

pub fn Series.put(edit self, edit encoder: Encoder, number: Number) {
  bucket = if number < small_count {
    number
  } else {
    small_count + u64(number).bit_width() - 1 - small_width
  }

  start = @weights[..bucket].sum()
  encoder.put(Share { start, end: start + @weights[bucket], total: @total })
  @learn(bucket)
  if bucket >= small_count {
    encoder.put_uniform(number - top_bit(bucket), top_bit(bucket))
  }
}

pub fn Series.get(edit self, edit decoder: Decoder) -> Number {
  bucket = decoder.get(@total, point => @find(point))
  @learn(bucket)
  if bucket < small_count { bucket } else { top_bit(bucket) + decoder.get_uniform(top_bit(bucket)) }
}

fn Series.find(self, point: Int) -> (Int, Share) {
  var start = 0
  for bucket, weight in @weights {
    end = start + weight
    if point < end { return (bucket, Share { start, end, total: @total }) }
    start = end
  }

  panic("the weights add up to the total")
}

fn Series.learn(edit self, bucket: Int) {
  @weights[bucket] += learning_step
  @total += learning_step
}

fn top_bit(bucket: Int) -> Int { 1 << (bucket - small_count + small_width) }
