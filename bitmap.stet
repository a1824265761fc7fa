// A growing row of bits that can say, in constant time, how many of those before a position are
// set. That count is what turns a position into an index in a packed list.

// Each block covers 64 positions, and knows how many bits are set in the blocks before it.
data Block { bits: u64, set_before: Size }

// There's always a block for the position `size`, so `rank(size)` and `push` need no special case.
pub type Bitmap { blocks: List<Block>, pub readonly size: Size }
  claim @blocks.size == @size / 64 + 1
  claim @blocks[0].set_before == 0
  claim every at in 1..@blocks.size {
    @blocks[at].set_before == @blocks[at - 1].set_before + @blocks[at - 1].bits.count_ones()
  }
  claim @blocks[@size / 64].bits >> (@size % 64) == 0

Bitmap is Equal

pub fn Bitmap.new() -> Bitmap {
  claim result.size == 0

  Bitmap { blocks: [Block { bits: 0, set_before: 0 }], size: 0 }
}

pub fn Bitmap.has(self, at: Int) -> Bool {
  require 0 <= at < @size

  is_set(@blocks[at / 64].bits, at % 64)
}

// Returns how many bits are set before the position.
pub fn Bitmap.rank(self, at: Int) -> Int {
  require 0 <= at <= @size

  block = @blocks[at / 64]
  block.set_before + set_below(block.bits, at % 64)
}

pub fn Bitmap.push(edit self, bit: Bool) {
  claim @size == old @size + 1
  claim @has(old @size) == bit
  claim every at in 0..old @size { @has(at) == (old self).has(at) }
  claim every at in 0..=old @size { @rank(at) == (old self).rank(at) }
  claim @rank(@size) == (old self).rank(old @size) + Int(bit)

  edit block = @blocks[@size / 64]
  block.bits = with_top_bit(block.bits, @size % 64, bit)
  proof count_steps(block.bits, @size % 64)
  @size += 1
  if @size % 64 == 0 {
    @blocks.push(Block { bits: 0, set_before: block.set_before + block.bits.count_ones() })
  }
}

fn is_set(bits: u64, at: Int) -> Bool {
  require 0 <= at < 64

  (bits >> at) & 1 == 1
}

fn set_below(bits: u64, at: Int) -> Int {
  require 0 <= at < 64

  bits_below(bits, at).count_ones()
}

fn bits_below(bits: u64, at: Int) -> u64 {
  require 0 <= at < 64

  bits & ((u64(1) << at) - 1)
}

// Adds a bit above all those that are in use.
fn with_top_bit(bits: u64, at: Int, bit: Bool) -> u64 {
  require 0 <= at < 64
  proved require bits >> at == 0

  claim is_set(result, at) == bit
  claim every below in 0..at { is_set(result, below) == is_set(bits, below) }
  claim every below in 0..=at { bits_below(result, below) == bits_below(bits, below) }

  bits | (u64(bit) << at)
}

proof fn count_steps(bits: u64, at: Int) {
  require 0 <= at < 64

  claim set_below(bits, 0) == 0
  claim set_below(bits, at) + Int(is_set(bits, at))
    == if at < 63 { set_below(bits, at + 1) } else { bits.count_ones() }
}

// The rank starts at 0, and goes up by one at each set bit.
pub proof fn rank_steps(bitmap: Bitmap, at: Int) {
  require 0 <= at < bitmap.size

  claim bitmap.rank(0) == 0
  claim bitmap.rank(at + 1) == bitmap.rank(at) + Int(bitmap.has(at))

  count_steps(bitmap.blocks[at / 64].bits, at % 64)
  cases at % 64 == 63
}

proof fn rank_grows(bitmap: Bitmap, from: Int, to: Int) {
  require 0 <= from <= to <= bitmap.size
  decreases to

  claim 0 <= bitmap.rank(to) - bitmap.rank(from) <= to - from

  if from < to {
    rank_grows(bitmap, from, to - 1)
    rank_steps(bitmap, to - 1)
  }
}

// A set bit's rank is an index among the set bits, and what's left of a clear bit's position is an
// index among the clear ones.
pub proof fn rank_is_an_index(bitmap: Bitmap, at: Int) {
  require 0 <= at < bitmap.size

  spec total = bitmap.rank(bitmap.size)
  claim 0 <= bitmap.rank(at) <= at
  claim if bitmap.has(at) {
    bitmap.rank(at) < total
  } else {
    at - bitmap.rank(at) < bitmap.size - total
  }

  rank_steps(bitmap, at)
  rank_grows(bitmap, 0, at)
  rank_grows(bitmap, at + 1, bitmap.size)
}
