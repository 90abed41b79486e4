// Counts the bits of a mask.
import masks

// The number of bits that are set below this one.
pub spec fn ones_below(mask: u64, bit: Int) -> Int {
  opaque

  decreases bit
  claim 0 <= result <= max(bit, 0)

  if bit <= 0 { 0 } else { ones_below(mask, bit - 1) + Int(has_bit(mask, bit - 1)) }
}

pub inline fn count_below(mask: u64, bit: Int) -> Int {
  require 0 <= bit < 64
  claim result == ones_below(mask, bit)

  proof counts_low_bits(mask, bit)
  (mask & ~(u64.max_value() <<% bit)).count_ones()
}

pub inline fn count_all(mask: u64) -> Int {
  claim result == ones_below(mask, 64)

  proof counts_low_bits(mask, 63)
  prove mask.count_ones()
    == (mask & ~(u64.max_value() <<% 63)).count_ones() + Int(has_bit(mask, 63))
  mask.count_ones()
}

// Returns a mask of the bits from `low` up to `high`, which may lie outside it.
pub inline fn between(low: Int, high: Int) -> u64 {
  require low < 64, high > 0
  claim every bit in 0..64 { has_bit(result, bit) == (low <= bit < high) }

  (u64.max_value() <<% max(low, 0)) & (u64.max_value() >> max(64 - high, 0))
}

// Returns the position of the set bit that has `earlier` others below it.
pub fn nth_set_bit(mask: u64, earlier: Int) -> Int {
  proved require 0 <= earlier < ones_below(mask, 64)
  claim has_bit(mask, result) and ones_below(mask, result) == earlier

  var rest = mask
  spec var from = 0
  for count in 0..earlier {
    invariant 0 <= from <= 64 and ones_below(mask, from) == count
    invariant every bit in 0..64 { has_bit(rest, bit) == (bit >= from and has_bit(mask, bit)) }

    spec next = masks.first_set_bit(rest)
    proof skips_zeros(mask, from, next)
    spec from = next + 1
    rest = masks.clear_first_set_bit(rest)
  }

  proof skips_zeros(mask, from, masks.first_set_bit(rest))
  masks.first_set_bit(rest)
}

proof fn skips_zeros(mask: u64, from: Int, to: Int) {
  require 0 <= from <= to, every bit in from..to { not has_bit(mask, bit) }
  decreases to - from
  claim ones_below(mask, to) == ones_below(mask, from)

  if from < to { skips_zeros(mask, from, to - 1) }
}

proof fn counts_low_bits(mask: u64, bit: Int) {
  require 0 <= bit < 64
  decreases bit
  claim (mask & ~(u64.max_value() <<% bit)).count_ones() == ones_below(mask, bit)

  if bit > 0 {
    counts_low_bits(mask, bit - 1)
    counts_one_more(mask, bit - 1)
  }
}

proof fn counts_one_more(mask: u64, bit: Int) {
  require 0 <= bit < 63
  claim (mask & ~(u64.max_value() <<% (bit + 1))).count_ones()
    == (mask & ~(u64.max_value() <<% bit)).count_ones() + Int(has_bit(mask, bit))
}

// Each bit that's set has more below it than any lower one has.
pub proof fn ones_rise(mask: u64, bit: Int) {
  decreases bit
  claim every low in 0..bit {
    ones_below(mask, low) + Int(has_bit(mask, low)) <= ones_below(mask, bit)
  }

  if bit > 0 { ones_rise(mask, bit - 1) }
}

pub proof fn ranks_differ(mask: u64) {
  claim every high in 0..65 {
    every low in 0..high {
      ones_below(mask, low) + Int(has_bit(mask, low)) <= ones_below(mask, high)
    }
  }
}

pub proof fn flips(mask: u64, bit: Int) {
  require 0 <= bit <= 64
  decreases bit
  claim ones_below(~mask, bit) == bit - ones_below(mask, bit)

  if bit > 0 { flips(mask, bit - 1) }
}
