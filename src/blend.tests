test "the blend is weighted by bushels" {
  blend = Blend.of(3000.0, 16.00).mixed(3000.0, 1000.0, 20.00)
  expect blend.moisture() == 17.00 and blend.lowest == 16.00 and blend.highest == 20.00
}

test "only the bushels that are still held count" {
  expect Blend.of(3000.0, 16.00).mixed(1000.0, 1000.0, 20.00).moisture() == 18.00
}

test "half a hundredth goes up" {
  expect Blend.of(10.0, 15.00).mixed(10.0, 10.0, 15.01).moisture() == 15.01
}

test "loads that are each too small to move the blend move it together" {
  var blend = Blend.of(200_000.0, 15.00), held: Weight = 200_000.0
  for _ in 0..400 {
    blend = blend.mixed(held, 500.0, 16.00)
    held += 500.0
  }

  expect blend.moisture() == 15.50
}

test "the fullest and wettest bin doesn't overflow" {
  expect Blend.of(shrink.max_bushels, 100.00).mixed(99_999_999.9, 0.1, 0.00).moisture() == 100.00
}
