// The bits of a piece that's still being read. Neither a bit nor damage is ever taken back.
import ./counts { add_counts }
import ./frame { Frame, max_bits }

// `size` goes on counting past the most bits that a frame can hold.
pub type Draft {
  bits: Frame = Frame.new(),
  pub readonly size: Size = 0,
  pub readonly is_damaged: Bool = false,
}
  claim @is_damaged or @bits.size == @size
  claim every method { @size >= old @size and (@is_damaged or not old @is_damaged) }

pub fn Draft.new() -> Draft { Draft {} }

pub inline fn Draft.add_bit(edit self, bit: Bool) {
  @size += 1
  if @bits.size < max_bits { @bits.push(bit) } else { @is_damaged = true }
}

pub fn Draft.add_unreadable_bits(edit self, count: Size) {
  @size = add_counts(@size, count)
  @is_damaged = true
}

pub fn Draft.mark_damaged(edit self) { @is_damaged = true }

pub fn Draft.frame(self) -> Frame? {
  if @is_damaged { none } else { @bits }
}
