// A fixed-size set of bits, which the search keeps in registers.

pub data Mask<width> { words: [u64; width] }

pub inline fn Mask.empty<width>() -> Mask<width> { Mask { words: [0; width] } }

pub inline fn Mask.full<width>() -> Mask<width> { Mask { words: [u64.max_value(); width] } }

// A number past the last bit wraps around, so on a very large map several cells share a bit. Masks
// may then seem to overlap when their cells don't, but never the reverse.
pub fn Mask.of<width>(number: Size) -> Mask<width> {
  var mask = Mask<width>.empty()
  mask.words[(number / 64) % width] = u64(1) << (number % 64)
  mask
}

pub inline fn Mask.union<width>(self, other: Mask<width>) -> Mask<width> {
  var words = @words
  for i in 0..width { words[i] |= other.words[i] }
  Mask { words }
}

pub inline fn Mask.intersection<width>(self, other: Mask<width>) -> Mask<width> {
  var words = @words
  for i in 0..width { words[i] &= other.words[i] }
  Mask { words }
}

pub inline fn Mask.without<width>(self, other: Mask<width>) -> Mask<width> {
  var words = @words
  for i in 0..width { words[i] &= ~other.words[i] }
  Mask { words }
}

// This looks at every word, since a branch for each would be hard to predict.
pub inline fn Mask.is_empty<width>(self) -> Bool {
  var bits: u64 = 0
  for i in 0..width { bits |= @words[i] }
  bits == 0
}

pub inline fn Mask.overlaps<width>(self, other: Mask<width>) -> Bool {
  not @intersection(other).is_empty()
}

pub inline fn Mask.is_within<width>(self, other: Mask<width>) -> Bool { @without(other).is_empty() }

pub inline fn Mask.count<width>(self) -> Size {
  var total: Size = 0
  for i in 0..width { total += @words[i].count_ones() }
  total
}

// Returns just the lowest bit that's set, if there is one.
pub inline fn Mask.lowest<width>(self) -> Mask<width> {
  var words = @words, seen: u64 = 0
  for i in 0..width {
    words[i] = if seen == 0 { @words[i] & (0 -% @words[i]) } else { 0 }
    seen |= @words[i]
  }

  Mask { words }
}

// Folds the mask into one word. If a mask lies within another, so does its sketch.
pub inline fn Mask.sketch<width>(self) -> u64 {
  var bits: u64 = 0
  for i in 0..width { bits |= @words[i] }
  bits
}
