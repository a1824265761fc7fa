// A growing row of bits that can say, in constant time, how many of those before a position are
// set. That count is what turns a position into an index in a packed list.

// Each block covers 64 positions, and knows how many bits are set in the blocks before it.
data Block { bits: u64, set_before: Size }

// There's always a block for the position `size`, so `rank(size)` and `push` need no special case.
pub type Bitmap { blocks: List<Block>, pub readonly size: Size }
  claim @blocks.size == @size / 64 + 1
  claim @blocks[0].set_before == 0
  claim every at in 1..@blocks.size {
    @blocks[at].set_before == @blocks[at - 1].set_before + @blocks[at - 1].bits.count_ones()
  }
  claim @blocks[@size / 64].bits >> (@size % 64) == 0

Bitmap is Equal

pub fn Bitmap.new() -> Bitmap {
  claim result.size == 0

  Bitmap { blocks: [Block { bits: 0, set_before: 0 }], size: 0 }
}

pub fn Bitmap.has(self, at: Int) -> Bool {
  require 0 <= at < @size

  is_set(@blocks[at / 64].bits, at % 64)
}

// Returns how many bits are set before the position.
pub fn Bitmap.rank(self, at: Int) -> Int {
  require 0 <= at <= @size

  block = @blocks[at / 64]
  block.set_before + set_below(block.bits, at % 64)
}

pub fn Bitmap.push(edit self, bit: Bool) {
  claim @size == old @size + 1
  claim @has(old @size) == bit
  claim every at in 0..old @size { @has(at) == (old self).has(at) }
  claim every at in 0..=old @size { @rank(at) == (old self).rank(at) }
  claim @rank(@size) == (old self).rank(old @size) + Int(bit)

  edit block = @blocks[@size / 64]
  block.bits = with_top_bit(block.bits, @size % 64, bit)
  proof count_steps(block.bits, @size % 64)
  @size += 1
  if @size % 64 == 0 {
    @blocks.push(Block { bits: 0, set_before: block.set_before + block.bits.count_ones() })
  }
}

// Takes time in proportion to the number of blocks after the position.
pub fn Bitmap.flip(edit self, at: Int) {
  require 0 <= at < @size

  spec change = if (old self).has(at) { -1 } else { 1 }
  claim @size == old @size
  claim every other in 0..@size { @has(other) == ((old self).has(other) != (other == at)) }
  claim every other in 0..=@size {
    @rank(other) == (old self).rank(other) + if other > at { change } else { 0 }
  }

  step = if @has(at) { -1 } else { 1 }

  // The later counts stay in range. Without this, proving that `set` can't panic is a long search.
  prove every later in at / 64 + 1..@blocks.size {
    0 <= @blocks[later].set_before + step <= @size
  } by {
    rank_steps(self, at)
    rank_grows(self, 0, at)
    rank_grows(self, at + 1, later * 64)
    count_steps(@blocks[later].bits, 0)

    // A block's running count is the rank of its first position.
    prove @rank(later * 64) == @blocks[later].set_before
  }

  proof flip_changes_counts(@blocks[at / 64].bits, at % 64)
  @blocks[at / 64].bits = with_flipped_bit(@blocks[at / 64].bits, at % 64)
  spec flipped = @blocks
  for later in at / 64 + 1..@blocks.size {
    // This is why the next invariant can index `flipped`.
    invariant @blocks.size == flipped.size

    // Only the running counts change, and only in the blocks that this loop has passed.
    invariant every index, block in @blocks {
      block.bits == flipped[index].bits
        and block.set_before
          == flipped[index].set_before + if at / 64 < index < later { step } else { 0 }
    }

    @blocks[later].set_before += step
  }

  prove flipped[@size / 64].bits >> (@size % 64) == 0
}

fn is_set(bits: u64, at: Int) -> Bool {
  require 0 <= at < 64

  (bits >> at) & 1 == 1
}

fn set_below(bits: u64, at: Int) -> Int {
  require 0 <= at < 64

  bits_below(bits, at).count_ones()
}

fn bits_below(bits: u64, at: Int) -> u64 {
  require 0 <= at < 64

  bits & ((u64(1) << at) - 1)
}

// Adds a bit above all those that are in use.
fn with_top_bit(bits: u64, at: Int, bit: Bool) -> u64 {
  require 0 <= at < 64
  proved require bits >> at == 0

  claim is_set(result, at) == bit
  claim every below in 0..at { is_set(result, below) == is_set(bits, below) }
  claim every below in 0..=at { bits_below(result, below) == bits_below(bits, below) }

  bits | (u64(bit) << at)
}

fn with_flipped_bit(bits: u64, at: Int) -> u64 {
  require 0 <= at < 64

  bits ^ (u64(1) << at)
}

proof fn flip_changes_count(bits: u64, at: Int) {
  require 0 <= at < 64

  claim with_flipped_bit(bits, at).count_ones()
    == bits.count_ones() + if is_set(bits, at) { -1 } else { 1 }
}

proof fn flip_changes_count_below(bits: u64, at: Int, other: Int) {
  require 0 <= at < 64, 0 <= other < 64

  spec change = if other <= at { 0 } else if is_set(bits, at) { -1 } else { 1 }
  claim set_below(with_flipped_bit(bits, at), other) == set_below(bits, other) + change

  low = bits_below(bits, other)
  prove bits_below(with_flipped_bit(bits, at), other)
    == if other > at { with_flipped_bit(low, at) } else { low }
  prove other <= at or is_set(low, at) == is_set(bits, at)
  flip_changes_count(low, at)
}

proof fn flip_changes_counts(bits: u64, at: Int) {
  require 0 <= at < 64

  spec flipped = with_flipped_bit(bits, at)
  spec change = if is_set(bits, at) { -1 } else { 1 }
  claim flipped.count_ones() == bits.count_ones() + change
  claim every other in 0..64 {
    is_set(flipped, other) == (is_set(bits, other) != (other == at))
  }

  claim every other in at + 1..64 { flipped >> other == bits >> other }
  claim every other in 0..64 {
    set_below(flipped, other) == set_below(bits, other) + if other > at { change } else { 0 }
  } by {
    flip_changes_count_below(bits, at, other)
  }

  flip_changes_count(bits, at)
}

proof fn count_steps(bits: u64, at: Int) {
  require 0 <= at < 64

  claim set_below(bits, 0) == 0
  claim set_below(bits, at) + Int(is_set(bits, at))
    == if at < 63 { set_below(bits, at + 1) } else { bits.count_ones() }
}

// The rank starts at 0, and goes up by one at each set bit.
pub proof fn rank_steps(bitmap: Bitmap, at: Int) {
  require 0 <= at < bitmap.size

  claim bitmap.rank(0) == 0
  claim bitmap.rank(at + 1) == bitmap.rank(at) + Int(bitmap.has(at))

  count_steps(bitmap.blocks[at / 64].bits, at % 64)
}

pub proof fn rank_grows(bitmap: Bitmap, from: Int, to: Int) {
  require 0 <= from <= to <= bitmap.size
  decreases to

  claim 0 <= bitmap.rank(to) - bitmap.rank(from) <= to - from

  if from < to {
    rank_grows(bitmap, from, to - 1)
    rank_steps(bitmap, to - 1)
  }
}

// A set bit's rank is an index among the set bits, and what's left of a clear bit's position is an
// index among the clear ones.
pub proof fn rank_is_an_index(bitmap: Bitmap, at: Int) {
  require 0 <= at < bitmap.size

  spec total = bitmap.rank(bitmap.size)
  claim 0 <= bitmap.rank(at) <= at
  claim if bitmap.has(at) {
    bitmap.rank(at) < total
  } else {
    at - bitmap.rank(at) < bitmap.size - total
  }

  rank_steps(bitmap, at)
  rank_grows(bitmap, 0, at)
  rank_grows(bitmap, at + 1, bitmap.size)
}
