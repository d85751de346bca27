import ./plane { Point }

// Every way in which the package refuses its input.
pub type Problem =
  | zero_denominator
  | ratio_too_large
  | not_finite
  | pen_never_moves
  | too_few_teeth(Int)
  | wheel_does_not_fit(Int, Int)
  | tolerance_too_fine(F64)
  | too_many_points(Int)
  | impossible_shape
  | not_around_center
  | outlines_not_nested
  | point_counts_differ(Int, Int)
  | folds_near(Point)
  | curve_is_a_circle
  | too_few_copies(Int)
  | crosses_itself_near(Point)
  | outline_too_large(Int)
  | too_few_petals(Int)
  | impossible_spacing(F64)
  | pin_not_finite(Point)
  | fewer_petals_than_stretches(Int, Int)
  | impossible_factor(F64)

pub Problem is Shown {
  fn text(self) -> Text {
    match self {
      :zero_denominator => "a ratio's denominator can't be 0"
      :ratio_too_large => "the exact speeds or period don't fit in 64-bit integers"
      :not_finite => "a length, an angle or a point isn't finite, or is too large to work with"
      :pen_never_moves => "the pen never moves, so there's no curve"
      :too_few_teeth(teeth) => "a gear can't have {teeth} teeth"
      :wheel_does_not_fit(wheel, ring) => "a wheel of {wheel} teeth can't roll in a ring of {ring}"
      :tolerance_too_fine(finest) =>
        "the tolerance has to be at least {finest}, because of rounding"
      :too_many_points(limit) => "it would take more points than max_points, which is {limit}"
      :impossible_shape => "an outline needs at least three sides, and sizes that enclose some area"
      :not_around_center => "every ray from the center has to cross each outline exactly once"
      :outlines_not_nested =>
        "the inner outline has to be inside the outer one, without touching it"
      :point_counts_differ(inner, outer) =>
        "outlines of {inner} and {outer} points can't be joined point to point"
      :folds_near(p) => "the frame folds over or is inside out near ({p.x}, {p.y})"
      :curve_is_a_circle => "a circle has no rise and fall to stretch across a band"
      :too_few_copies(copies) => "a band can't have {copies} copies"
      :crosses_itself_near(p) => "an outline crosses or touches itself near ({p.x}, {p.y})"
      :outline_too_large(limit) => "the outline would take more points than the limit of {limit}"
      :too_few_petals(count) => "a band needs at least 1 petal, and can't have {count}"
      :impossible_spacing(spacing) =>
        "a spacing has to be finite and above 0, and can't be {spacing}"
      :pin_not_finite(p) => "the pin at ({p.x}, {p.y}) isn't finite"
      :fewer_petals_than_stretches(count, stretches) => "a count of {count} is too few for {stretches} stretches between pins, which need a petal each"
      :impossible_factor(factor) =>
        "a factor to stretch by has to be finite and above 0, and can't be {factor}"
    }
  }
}
