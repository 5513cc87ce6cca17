import ./shrink { usual_terms, Percent }

fn stock_of(loads: [(Weight, Moisture)]) -> Stock {
  var stock = Stock.empty()
  for (wet, moisture) in loads { _ = stock.deliver(usual_terms, wet, moisture) }
  stock
}

test "a withdrawal is charged at the blend, and not at the first or the last delivery" {
  var stock = stock_of([(3000.0, 16.00), (1000.0, 20.00)])
  expect stock.dry == 3888.0  // 2958.0 and 930.0
  expect stock.withdraw(usual_terms, 500.0)
    == Movement { wet: 500.0, moisture: 17.00, shrink: 14.0, dry: 486.0 }
  expect stock.wet == 3500.0 and stock.dry == 3402.0 and stock.moisture() == some(17.00)
}

test "a withdrawal of a tenth more than the bin holds is refused" {
  var stock = stock_of([(100.0, 18.00)]), empty = Stock.empty()
  expect stock.withdraw(usual_terms, 100.1) fails :not_enough_grain
  expect empty.withdraw(usual_terms, 0.1) fails :not_enough_grain
}

test "an emptied bin forgets its old grain" {
  var stock = stock_of([(100.0, 30.00)])
  _ = stock.withdraw(usual_terms, 100.0)
  expect stock == Stock.empty()
  _ = stock.deliver(usual_terms, 50.0, 14.00)
  expect stock.blend is some(blend) and blend.lowest == 14.00 and blend.highest == 14.00
}

test "what blending gains is settled by the last withdrawals from the bin" {
  var stock = stock_of([(1000.0, 10.00), (1000.0, 20.00)])
  expect stock.dry == 1930.0 and stock.moisture() == some(15.00)
  expect stock.withdraw(usual_terms, 1000.0).dry == 1000.0
  var in_parts = copy stock
  last = stock.withdraw(usual_terms, 1000.0)
  expect last.shrink == 0 and last.dry == 930.0 and last.as_change().adjustment() == -70.0
  expect in_parts.withdraw(usual_terms, 930.1).as_change().adjustment() == -0.1
  expect in_parts.withdraw(usual_terms, 69.9).as_change().adjustment() == -69.9
}

test "rounding never leaves more dry bushels than wet ones" {
  var stock = stock_of([(1000.0, 15.01)])  // This shrinks by a tenth, and so does 400.0.
  expect stock.withdraw(usual_terms, 400.0).as_change().adjustment() == 0
  expect stock.withdraw(usual_terms, 400.0).as_change().adjustment() == 0.1
  expect stock.wet == 200.0 and stock.dry == 200.0
}

test "a delivery that's too wet, or past the largest size, is refused" {
  var stock = stock_of([(max_bushels, 15.00)])
  expect stock.deliver(usual_terms, 0.1, 15.00) fails :bin_full
  expect stock.deliver(usual_terms, 0.1, 86.43) fails :too_wet
}

type Truckload = Bushels where 0.1 <= it <= 2_000
type Reading = Percent where 0 <= it <= 86.42  // Anything wetter is refused, as tested above.
type Step = deliver(Truckload, Reading) | withdraw(Truckload) | empty

data Lot { bushels: F64, moisture: Moisture }

// The model keeps each delivery apart, and a withdrawal takes the same share of each.
test "the blend matches a model that follows every delivery" (steps: List<Step>) {
  var stock = Stock.empty(), lots = List<Lot>(), wet: Bushels = 0, dry: Bushels = 0
  var allowed_error = 0.005 + 1e-9  // The blend is shown to the nearest hundredth.
  for step in steps {
    if step is :deliver(weight, moisture) {
      dry += stock.deliver(usual_terms, weight, moisture).dry
      wet += weight
      lots.push(Lot { bushels: F64(weight), moisture })
      allowed_error += 0.005 / F64(wet.units)  // The water that was held is rounded to a unit.
    } else {
      weight = Weight.of(if step is :withdraw(some_of_it) { Bushels(some_of_it) } else { wet })
        else continue
      taken = stock.withdraw(usual_terms, weight) catch e {
        expect e is :not_enough_grain and weight > wet
        continue
      }

      for edit lot in lots { lot.bushels *= F64(wet - weight) / F64(wet) }
      lots.retain(lot => lot.bushels > 0.0)
      wet -= weight
      dry -= taken.dry
    }

    expect stock.wet == wet and stock.dry == dry and (stock.blend is none) == lots.is_empty()
    blend = stock.blend else continue
    expect lots.map(lot => lot.moisture).min() == some(blend.lowest)
    expect lots.map(lot => lot.moisture).max() == some(blend.highest)
    average = lots.sum(lot => lot.bushels * F64(lot.moisture)) / F64(wet)
    expect (F64(blend.moisture()) - average).abs() <= allowed_error
  }
}
