fn stroke_with(dabs: Size) -> Stroke {
  Stroke { pigment: :teal, dabs: List.filled(dabs, Dab { at: Point(100, 200), width: 8.0 }) }
}

test "a poster holds 200 strokes, however short" {
  expect fit_on_a_poster(List.filled(200, stroke_with(2)))
  expect not fit_on_a_poster(List.filled(201, stroke_with(2)))
}

test "a poster holds 12,000 dabs, in however few strokes" {
  expect fit_on_a_poster([stroke_with(6000), stroke_with(6000)])
  expect not fit_on_a_poster([stroke_with(6000), stroke_with(6001)])
}
