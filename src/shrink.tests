test "five points at 1.4% a point shrink a load by 7%" {
  expect usual_terms.shrink(1000.0, 20.00) == some(70.0)
}

test "a load at or below standard doesn't shrink" {
  expect usual_terms.shrink(1000.0, each(0.00, 14.99, 15.00)) == some(0.0)
  expect usual_terms.shrink(1000.0, 15.01) == some(0.1)
}

test "shrink is rounded to the nearest tenth, and a half goes up" {
  expect usual_terms.shrink(24.9, 16.00) == some(0.3)  // 0.3486
  expect usual_terms.shrink(25.0, 16.00) == some(0.4)  // 0.35
}

test "the factor has four places" {
  terms = Terms { standard_moisture: 15.50, shrink_factor: 1.1834 }
  expect terms.shrink(10_000.0, 25.50) == some(1183.4)
}

test "a load may shrink to nothing, but no further" {
  terms = Terms { standard_moisture: 10.00, shrink_factor: 2 }
  expect terms.shrink(max_bushels, 60.00) == some(max_bushels)
  expect terms.shrink(max_bushels, 60.01) is none
}

test "wetter grain never shrinks less" (terms: Terms, wet: Weight, a: Moisture, b: Moisture) {
  if terms.shrink(wet, max(a, b)) is some(most) {
    expect terms.shrink(wet, min(a, b)) is some(least) and least <= most
  }
}
