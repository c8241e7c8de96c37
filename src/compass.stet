// The gaps between the directions in which an event's stations lie.

// Whole degrees clockwise from north.
pub type Azimuth = Int where 0 <= it < 360

// Returns the gap that follows each azimuth, going clockwise from north. With no azimuths, the
// whole circle is one gap.
pub fn gaps(azimuths: [Azimuth]) -> List<Int> {
  claim result.sum() == 360
  claim every gap in result { 0 <= gap <= 360 }
  claim result.size == max(azimuths.size, 1)

  if azimuths.is_empty() { return [360] }
  gaps_in_order(azimuths.sorted())
}

spec fn gap_after(clockwise: [Azimuth], at: Int) -> Int {
  require 0 <= at < clockwise.size

  next = if at + 1 < clockwise.size { Int(clockwise[at + 1]) } else { clockwise[0] + 360 }
  next - clockwise[at]
}

fn gaps_in_order(clockwise: [Azimuth]) -> List<Int> {
  proved require clockwise.size > 0 and clockwise.is_sorted()
  claim result.size == clockwise.size and result.sum() == 360
  claim every at in 0..result.size { result[at] == gap_after(clockwise, at) }

  var found = List<Int>()
  for at in 1..clockwise.size {
    invariant found.size == at - 1 and found.sum() == clockwise[at - 1] - clockwise[0]

    found.push(clockwise[at] - clockwise[at - 1])
  }

  found.push(clockwise[0] + 360 - clockwise[clockwise.size - 1])
  found
}

// Whether no azimuth is strictly inside the arc that runs clockwise from `start`, perhaps past
// north.
pub spec fn is_empty_arc(azimuths: [Azimuth], start: Int, width: Int) -> Bool {
  every azimuth in azimuths {
    not (start < azimuth < start + width) and not (start < azimuth + 360 < start + width)
  }
}

// Whether some part of the compass is empty for this many degrees, and no wider part is.
pub spec fn is_widest_empty_arc(azimuths: [Azimuth], width: Int) -> Bool {
  0 <= width <= 360
    and (any start in 0..360 { is_empty_arc(azimuths, start, width) })
    and (width == 360 or every start in 0..360 { not is_empty_arc(azimuths, start, width + 1) })
}

pub fn largest_gap(azimuths: [Azimuth]) -> Int {
  claim is_widest_empty_arc(azimuths, result)
  claim gaps(azimuths).max() == result

  if azimuths.is_empty() { return 360 }

  clockwise = azimuths.sorted()
  all = gaps_in_order(clockwise)
  widest = all.find_max_by(gap => gap) else panic("there's a gap for each azimuth")
  proof widest_gap_is_widest_arc(clockwise, widest)
  proof order_is_ignored(clockwise, azimuths, all[widest])
  all[widest]
}

proof fn order_is_ignored(a: [Azimuth], b: [Azimuth], width: Int) {
  require is_permutation(a, b)
  claim is_widest_empty_arc(a, width) == is_widest_empty_arc(b, width)
}

proof fn widest_gap_is_widest_arc(clockwise: [Azimuth], widest: Int) {
  require clockwise.is_sorted() and 0 <= widest < clockwise.size
  require every at in 0..clockwise.size { gap_after(clockwise, at) <= gap_after(clockwise, widest) }
  claim is_widest_empty_arc(clockwise, gap_after(clockwise, widest))

  width = gap_after(clockwise, widest)
  prove is_empty_arc(clockwise, clockwise[widest], width)
}
