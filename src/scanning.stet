// Orders in which to look at rows. Those that rule out a candidate are often close together, as
// when a column is filled in only for the newest, so a scan from the top may be slow to reach them.

// The fractions of the golden ratio's multiples spread evenly, however few are taken.
pub fn scattered(step: Size, size: Size) -> Size {
  require 0 < size <= 1 << 30
  claim result < size

  fraction = u32.wrap(step + 1) *% 0x9e37_79b9
  Int(fraction) * size / (1 << 32)
}

// Works inward from both ends, and scatters every other step. A position may come more than once.
pub fn sampled(step: Size, size: Size) -> Size {
  require step < size <= 1 << 30
  claim result < size

  match step % 4 {
    0 => step / 4
    1 => size - 1 - step / 4
    else => scattered(step / 4 * 2 + step % 2, size)
  }
}

// Goes to each side in turn, and on from one end to the other, so that it takes each position once.
pub fn outward_from(start: Size, step: Size, size: Size) -> Size {
  require start < size, step < size
  claim result < size

  at = if step % 2 == 0 { start + step / 2 } else { start - step / 2 - 1 }
  if at < 0 { at + size } else if at >= size { at - size } else { at }
}
