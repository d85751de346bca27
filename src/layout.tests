import ./outline { Outline }
import /tests/inputs { border }

fn lay_out(frame: Frame, pins: [Point], petals: Petals) -> Layout {
  Layout.of(frame, pins, frame.resolution, petals, 8, 1_000_000) else panic("there's room")
}

test "pins at a border's corners cut it into its four sides, from the top" {
  layout = lay_out(border(), Outline.rectangle(281.0, 194.0).points.reversed(), :own)
  expect layout.lengths.map(length => length.round_to(3)) == [257.271, 170.271, 257.271, 170.271]
}

test "a sharp corner is one place, whether or not the frame lingers on it" {
  (radius, long, short) = each((0.0, 35.0, 15.0), (4.0, 34.141, 14.141))
  outer = Outline.rectangle(40.0, 20.0)
  layout =
    lay_out(Frame.point_to_point(Outline.rectangle(30.0, 10.0, radius), outer), outer.points, :own)
  expect layout.lengths.map(length => length.round_to(3)) == [long, short, long, short]
}

test "halves and ties survive the rounding of a frame with very many sides" {
  outer = Outline.circle(30.0, 200_000)
  frame = Frame.around(Outline.circle(20.0, 200_000), outer)
  pins = Outline.circle(30.0, 8).points
  expect lay_out(frame, pins, :count(19)).gaps == [3, 3, 3, 2, 2, 2, 2, 2]
  expect lay_out(frame, pins, :spacing(frame.length / 20)).gaps == List.filled(8, 3)
}

type Units = Int where 1 <= it <= 12
type Sections = List<(Units, i8)> where 1 <= it.size <= 12

// The tests work in whole units, and the code gets tenths that are a little off.
fn rough_lengths(sections: Sections) -> List<F64> {
  sections.map(((units, error)) => F64(units) / 10 + F64(error) * 1e-15)
}

test "a count is shared out as it would be in exact arithmetic" (sections: Sections, more: u8) {
  var expected = List.filled(sections.size, 1)
  for _ in 0..more {
    var widest = 0
    for i, (units, _) in sections {
      if units * expected[widest] > sections[widest].0 * expected[i] { widest = i }
    }

    expected[widest] += 1
  }

  expect gaps_by_count(rough_lengths(sections), 1e-12, sections.size + more, 1000) == expected
}

test "a spacing is rounded as it would be in exact arithmetic" (
  sections: Sections,
  spacing: Units,
) {
  expected = sections.map(((units, _)) => max((2 * units + spacing) / (2 * spacing), 1))
  (lengths, total) = (rough_lengths(sections), expected.sum())
  expect gaps_by_spacing(lengths, 1e-12, F64(spacing) / 10, total) == expected
  expect gaps_by_spacing(lengths, 1e-12, F64(spacing) / 10, total - 1) is none
}
