// Orders in which to look at rows. Those that rule out a candidate are often close together, as
// when a column is filled in only for the newest, so a scan from the top may be slow to reach them.

// A run of find_anywhere is one item longer for each this many that it has read from that end. A
// look in between costs more than an item of a run, so it takes many at first and few later: about
// 40 by the time it has read 200 items, and 180 in a million.
const read_per_run = 16

// Returns the position of some item that's wanted, if any is. It works inward from both ends in
// ever longer runs, and looks in between after each, so the items' order hardly matters.
pub fn find_anywhere<T>(items: [T], is_wanted: fn(T) -> Bool) -> Size? {
  claim if result is some(at) { at < items.size }

  var front: Size = 0, step: Size = 0
  while 2 * front < items.size {
    run = 1 + front / read_per_run
    for start in [front, items.size - front - run] {
      if items[start..start + run].find_where(is_wanted) is some(at) { return start + at }
    }

    between = scattered(step, items.size)
    if is_wanted(items[between]) { return between }
    front += run
    step += 1
  }

  none
}

// The fractions of the golden ratio's multiples spread evenly, however few are taken.
pub fn scattered(step: Size, size: Size) -> Size {
  require 0 < size <= 1 << 30
  claim result < size

  fraction = u32.wrap(step + 1) *% 0x9e37_79b9
  Int(fraction) * size / (1 << 32)
}

// Works inward from both ends, and scatters every other step. A position may come more than once.
pub fn sampled(step: Size, size: Size) -> Size {
  require step < size <= 1 << 30
  claim result < size

  match step % 4 {
    0 => step / 4
    1 => size - 1 - step / 4
    else => scattered(step / 4 * 2 + step % 2, size)
  }
}

// Goes to each side in turn, and on from one end to the other, so that it takes each position once.
pub fn outward_from(start: Size, step: Size, size: Size) -> Size {
  require start < size, step < size
  claim result < size

  at = if step % 2 == 0 { start + step / 2 } else { start - step / 2 - 1 }
  if at < 0 { at + size } else if at >= size { at - size } else { at }
}
