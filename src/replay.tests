import ./shrink { max_bushels, usual_terms }

// Numbers the loads 10, 20 and so on, so that a load's number isn't its position.
fn numbered(weighings: [Weighing?]) -> List<Standing> {
  List.filled_by(weighings.size, at => Standing {
    entry: 10 * (at + 1),
    terms: usual_terms,
    weighing: weighings[at],
  })
}

test "no loads, or only voided ones, leave an empty bin" {
  expect replay([]) == Replayed { stock: Stock.empty(), shrink: 0 }
  expect replay(numbered([none, none])) == Replayed { stock: Stock.empty(), shrink: 0 }
}

test "each load is booked under its own terms, at the blend of those before it" {
  var loads = numbered([
    :delivery(1000.0, 20.00),
    none,
    :delivery(1100.0, 16.00),
    :withdrawal(1500.0),
    :withdrawal(100.0),
  ])

  loads[4].terms.standard_moisture = 13.00
  Replayed { stock, shrink } = replay(loads)
  expect stock.wet == 500.0 and stock.dry == 482.4 and stock.moisture() == some(17.90)
  expect shrink == 17.6  // 70.0 and 15.4 came in, and 60.9 and 6.9 went out.
}

test "the first load that's refused is named, even if later ones would make up for it" {
  expect replay(numbered([
    :delivery(1.0, 15.00),
    :withdrawal(1.1),
    :delivery(9.0, 15.00),
  ])) fails Refused { entry: 20, refusal: :not_enough_grain }
  expect replay(numbered([none, none, :delivery(1.0, 90.00), :withdrawal(5.0)])) fails Refused {
    entry: 30,
    refusal: :too_wet,
  }

  expect replay(numbered([
    :delivery(max_bushels, 15.00),
    :delivery(0.1, 15.00),
    :withdrawal(1.0),
  ])) fails Refused { entry: 20, refusal: :bin_full }
}
