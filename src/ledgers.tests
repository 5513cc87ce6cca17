import csv
import zone { Zone }
import ./entry { Booking, Entry }
import ./shrink { usual_terms, Moisture }
import ./stock { Stock }

// A scene can't date a load to the millisecond, so this puts entries straight into a State.
test "a load in the first millisecond of a period is in that one alone" {
  start = Moment.epoch() + 24h
  end = start + 24h
  var state = State {}, stock = Stock.empty(), sheet = Sheet(Zone.new_utc())
  for index, at in [start - 1ms, start, end - 1ms, end] {
    movement = stock.deliver(usual_terms, 100.0, Moisture(shrink.Percent.units(1000 + 100 * index)))
    booking = Booking { kind: :delivery, terms: usual_terms, movement }
    entry = Entry { bin: "north", at, event: :load(booking), moisture_after: stock.moisture() }
    state.entries.insert(index + 1, entry)
  }

  period = Period { zone: Zone.new_utc(), start, end }
  add_bin_rows(edit sheet, state, "north", Bin { stock }, period, period.run_in(state))
  rows = csv.rows(sheet.text, ',')[1..]
  expect rows.map(cells => cells[11..14].join(" "))
    == ["100.0 100.0 10.00", "200.0 200.0 10.50", "300.0 300.0 11.00", "300.0 300.0 11.00"]
}
