// How many petals a band has, and where along its frame they go. The pins' places cut the frame
// into sections, which a refusal calls "stretches between pins".

import ./frame { Frame }
import ./plane { Point }
import ./problem { Problem }
import ./rim

// Each copy has as many petals as its curve, or this many, or gaps of about this length.
pub type Petals = own | count(Int) | spacing(F64)

// The pins' places, in laps, and the length and number of gaps of the section that starts at each.
// Without pins, there's one section and no place.
pub data Layout { places: List<F64>, lengths: List<F64>, gaps: List<Int> }

// Returns none if there would be more than `most` petals.
pub fn Layout.of(
  frame: Frame,
  pins: [Point],
  tolerance: F64,
  petals: Petals,
  own_count: Int,
  most: Int,
) -> Layout? fails Problem {
  claim if succeeds and result is some(layout) {
    1 <= layout.gaps.size <= max(pins.size, 1)
      and (every count in layout.gaps { count >= 1 })
      and match petals {
        :own => layout.gaps.sum() == own_count
        :count(count) => layout.gaps.sum() == count
        :spacing(_) => true
      }
  }

  places = rim.places(frame, pins, tolerance)
  lengths = section_lengths(places, frame.length)
  gaps = match petals {
    :own => gaps_by_count(lengths, frame.slack(), own_count, most)
    :count(count) => gaps_by_count(lengths, frame.slack(), count, most)
    :spacing(spacing) => gaps_by_spacing(lengths, frame.slack(), spacing, most)
  }

  Layout { places, lengths, gaps: try gaps }
}

pub fn Layout.count(self) -> Int { @gaps.sum() }

// The length of this many gaps, where they're widest.
pub fn Layout.widest(self, gaps: Int) -> F64 {
  spans = List.filled_by(@gaps.size, i => @lengths[i] * (F64(gaps) / F64(@gaps[i])))
  spans.max() else panic("there's a section")
}

fn section_lengths(places: [F64], lap: F64) -> List<F64> {
  if places.size <= 1 { return [lap] }
  List.filled_by(places.size, i => (places[(i + 1) % places.size] - places[i]).floor_mod(1.0) * lap)
}

// Each section gets one gap, and the rest go in turn to the one whose gaps are widest.
fn gaps_by_count(lengths: [F64], slack: F64, count: Int, most: Int) -> List<Int>? fails Problem {
  claim if succeeds and result is some(gaps) { fills(gaps, lengths) and gaps.sum() == count }

  if count < 1 { fail :too_few_petals(count) }
  if count < lengths.size { fail :fewer_petals_than_stretches(count, lengths.size) }
  if count > most { return none }

  var gaps = List.filled(lengths.size, 1), tied = List<Int>()
  var waiting = Heap.of(List.filled_by(lengths.size, i => Gap(i, lengths[i], slack, 1)), is_wider)
  for _ in lengths.size..count {
    if tied.is_empty() { tied = pop_widest(edit waiting) }
    next = tied.pop() else panic("some section is the widest")
    gaps[next] += 1
    waiting.push(Gap(next, lengths[next], slack, gaps[next]), is_wider)
  }

  gaps
}

// The width of a section's gaps, give or take rounding.
data Gap { section: Int, low: F64, high: F64 }

fn Gap.new(section: Int, length: F64, slack: F64, count: Int) -> Gap {
  Gap { section, low: (length - slack) / F64(count), high: (length + slack) / F64(count) }
}

fn is_wider(a: Gap, b: Gap) -> Bool { a.high > b.high }

// Removes all the sections that tie for the widest gap, and lists them from last to first.
fn pop_widest(edit waiting: Heap<Gap>) -> List<Int> {
  widest = waiting.pop(is_wider) else panic("there's a section")
  var tied: List<Int> = [widest.section]
  while waiting.peek() is some(next) and next.high >= widest.low {
    tied.push(next.section)
    waiting.pop(is_wider)
  }

  tied.sorted().reversed()
}

// Rounds each section by itself. A length that's within `slack` of a half is rounded up too.
fn gaps_by_spacing(lengths: [F64], slack: F64, spacing: F64, most: Int) -> List<Int>?
    fails Problem {
  claim if succeeds and result is some(gaps) { fills(gaps, lengths) }

  if not (spacing > 0.0 and spacing.is_finite()) { fail :impossible_spacing(spacing) }

  var gaps = List<Int>(), room = most
  for length in lengths {
    count = max(try ((length + slack) / spacing).round().to_int(), 1)
    if count > room { return none }
    room -= count
    gaps.push(count)
  }

  gaps
}

// Every section has a gap.
spec fn fills(gaps: [Int], lengths: [F64]) -> Bool {
  gaps.size == lengths.size and every count in gaps { count >= 1 }
}
