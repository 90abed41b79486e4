// A byte for each step of a trace, whose lowest bit is set for a free. It can count the steps of
// each kind up to any point, and find one by its number.
import masks
import ./bits { count_all, count_below, ones_below }

// Steps are read in groups, with a bit of a mask for each.
pub const group_size = 64

// How many steps of each kind came before some point.
pub data Counts { asks: u32, frees: u32 }

fn Counts.of(self, is_free: Bool) -> Int {
  if is_free { @frees } else { @asks }
}

pub type Tags {
  bytes: List<u8> = [],  // There's one for each step, and then zeros to fill its group.
  group_starts: List<Counts> = [],
  pub readonly total: Counts = Counts { asks: 0, frees: 0 },
}
  claim @total.asks + @total.frees <= u32.max_value()
  claim @group_starts.size == (@total.asks + @total.frees + group_size - 1) / group_size
  claim @bytes.size == @group_starts.size * group_size
  claim @total.frees == frees_before(@bytes, @total.asks + @total.frees)
  claim are_counted(@bytes, @group_starts)

// The steps' tags, in order.
pub spec fn Tags.list(self) -> [u8] { @bytes[..@total.asks + @total.frees] }

pub spec fn is_free(tag: u8) -> Bool { tag % 2 == 1 }

// How many of the first `count` tags are those of frees.
pub spec fn frees_before(tags: [u8], count: Int) -> Int {
  opaque

  decreases count
  claim 0 <= result <= max(count, 0)

  if count <= 0 {
    0
  } else {
    frees_before(tags, count - 1) + Int(tags.get(count - 1) is some(tag) and is_free(tag))
  }
}

pub spec fn kind_before(tags: [u8], count: Int, frees: Bool) -> Int {
  if frees { frees_before(tags, count) } else { count - frees_before(tags, count) }
}

pub fn Tags.new() -> Tags {
  claim result.list().is_empty()

  Tags {}
}

pub inline fn Tags.size(self) -> u32 { @total.asks + @total.frees }

pub fn Tags.is_free_at(self, index: Int) -> Bool {
  require 0 <= index < @size()
  claim result == is_free(@list()[index])

  @bytes[index] & 1 == 1
}

// Counts the first `count` steps.
pub fn Tags.counts_by(self, count: u32) -> Counts {
  require count <= @size()
  claim result.frees == frees_before(@list(), count) and result.asks + result.frees == count

  if count == @size() { return @total }
  group = count / group_size
  mask = @frees_in(group)
  proof counts_group(@bytes, group, mask, count % group_size)
  frees = @group_starts[group].frees + count_below(mask, count % group_size)
  Counts { asks: u32(count - frees), frees: u32(frees) }
}

// Returns the index of an allocation or a free, given how many of its kind came before it.
pub fn Tags.find(self, frees: Bool, earlier: Int) -> Size {
  require 0 <= earlier < @total.of(frees)
  claim result < @size() and is_free(@list()[result]) == frees
  claim kind_before(@list(), result, frees) == earlier

  group = @group_starts.partition_point(start => start.of(frees) <= earlier) - 1
  mask = @frees_in(group)
  steps = if frees { mask } else { ~mask }
  spec (whole, first) = (steps, @group_starts[group].of(frees))
  prove every bit in 0..65 {
    kind_before(@bytes, group * group_size + bit, frees) == first + ones_below(whole, bit)
  }

  bit = bits.nth_set_bit(steps, earlier - @group_starts[group].of(frees))
  spec index = group * group_size + bit
  proof counts_rise(@bytes, index)
  group * group_size + bit
}

// Returns the counts before a group, and a mask of its frees.
pub inline fn Tags.group(self, group: Int) -> (Counts, u64) {
  claim every bit in 0..group_size {
    index = group * group_size + bit
    if 0 <= index < @size() {
      has_bit(result.1, bit) == is_free(@list()[index])
        and result.0.frees + ones_below(result.1, bit) == frees_before(@list(), index)
        and result.0.asks + ones_below(~result.1, bit) == index - frees_before(@list(), index)
    }
  }

  mask = @frees_in(group)

  (@group_starts[group], mask)
}

inline fn Tags.frees_in(self, group: Int) -> u64 {
  claim marks_frees(@bytes, group, result)

  frees_mask(@bytes, group)
}

inline fn frees_mask(bytes: [u8], group: Int) -> u64 {
  claim marks_frees(bytes, group, result)

  tags = bytes.chunk(group, group_size)
  masks.bitmask_x64(k => tags[k] & 1 == 1)
}

// Returns a mask of a group's steps whose tags differ from this one in at most their lowest bit.
pub inline fn Tags.alike_in(self, group: Int, tag: u8) -> u64 {
  claim every bit in 0..group_size {
    index = group * group_size + bit
    if 0 <= index < @size() { has_bit(result, bit) == (@list()[index] / 2 == tag / 2) }
  }

  (tags, odd) = (@bytes.chunk(group, group_size), tag | 1)
  masks.bitmask_x64(k => tags[k] | 1 == odd)
}

pub inline fn Tags.prefetch(self, index: Int) { @bytes.prefetch(index) }

pub fn Tags.push(edit self, tag: u8) {
  require @size() < u32.max_value()
  claim @list() == (old self).list() + [tag]
  claim @total.frees == old @total.frees + Int(is_free(tag))

  index = @size()
  if index == @bytes.size {
    @group_starts.push(@total)
    @bytes.grow_by(group_size, 0)
  }

  @bytes[index] = tag
  if tag & 1 == 1 { @total.frees += 1 } else { @total.asks += 1 }
}

// Adds `replacements[tag]` for each of these tags.
pub simd fn Tags.extend(edit self, tags: [u8], replacements: [u8; 256]) {
  require @size() + tags.size <= u32.max_value()
  claim @list() == (old self).list() + tags.map(tag => replacements[tag])

  (first, size) = (Int(@size()), Int(@size()) + tags.size)
  group_count = size.ceil_div(group_size)
  @bytes.grow_to(group_count * group_size, 0)
  edit added = @bytes[first..size]
  for index, tag in tags { added[index] = replacements[tag] }

  for group in @group_starts.size..group_count {
    start = counts_up_to(@bytes, @group_starts, group * group_size)
    @group_starts.push(start)
  }

  @total = counts_up_to(@bytes, @group_starts, size)
}

// Counts on from the start of the last group, given that it has the last of `count` steps.
inline fn counts_up_to(bytes: [u8], group_starts: [Counts], count: Int) -> Counts {
  proved require are_counted(bytes, group_starts) and 0 <= count <= bytes.size
  proved require group_starts.size == (count + group_size - 1) / group_size
  claim result.frees == frees_before(bytes, count) and result.asks + result.frees == count

  start = group_starts.last() else return Counts { asks: 0, frees: 0 }
  group = group_starts.size - 1
  (mask, rest) = (frees_mask(bytes, group), count - group * group_size)
  proof counts_group(bytes, group, mask, rest)
  frees = start.frees + if rest == group_size { count_all(mask) } else { count_below(mask, rest) }
  Counts { asks: u32(count - frees), frees: u32(frees) }
}

// The rest is for the claims, and is never compiled.

spec fn are_counted(bytes: [u8], group_starts: [Counts]) -> Bool {
  every group, start in group_starts {
    start.frees == frees_before(bytes, group * group_size)
      and start.asks + start.frees == group * group_size
  }
}

spec fn marks_frees(bytes: [u8], group: Int, mask: u64) -> Bool {
  0 <= group and (group + 1) * group_size <= bytes.size and every bit in 0..group_size {
    has_bit(mask, bit) == is_free(bytes[group * group_size + bit])
  }
}

proof fn counts_group(bytes: [u8], group: Int, mask: u64, bit: Int) {
  require marks_frees(bytes, group, mask), 0 <= bit <= group_size
  decreases bit
  claim frees_before(bytes, group * group_size + bit)
    == frees_before(bytes, group * group_size) + ones_below(mask, bit)

  if bit > 0 { counts_group(bytes, group, mask, bit - 1) }
}

// Lists that begin alike have the same counts that far.
pub proof fn counts_agree(a: [u8], b: [u8], count: Int) {
  require count <= a.size, count <= b.size, every i in 0..count { is_free(a[i]) == is_free(b[i]) }
  decreases count
  claim every n in 0..count + 1 { frees_before(a, n) == frees_before(b, n) }

  if count > 0 { counts_agree(a, b, count - 1) }
}

// Each step is among those of its kind that any later count includes.
pub proof fn counts_rise(tags: [u8], count: Int) {
  require 0 <= count <= tags.size
  decreases count
  claim every i in 0..count {
    frees_before(tags, i) + Int(is_free(tags[i])) <= frees_before(tags, count)
      and i - frees_before(tags, i) + Int(not is_free(tags[i])) <= count - frees_before(tags, count)
  }

  if count > 0 { counts_rise(tags, count - 1) }
}

pub proof fn counts_join(a: [u8], b: [u8], count: Int) {
  require 0 <= count <= b.size
  decreases count
  claim frees_before(a + b, a.size + count) == frees_before(a, a.size) + frees_before(b, count)

  if count > 0 { counts_join(a, b, count - 1) }
}

pub proof fn counts_all(tags: Tags) {
  claim tags.total.frees == frees_before(tags.list(), tags.list().size)
}
