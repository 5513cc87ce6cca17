// What a month's sheet shows, and which month each entry goes in.
import csv
import server/scenarios { anonymous, start }
import ../main { with_server, with_settings }
import ./client {
  add_bin, blend_and_load_out_north, correct, deliver, fill_north, holdings, ledger, mistype_north,
  set_clock, withdraw,
}

with scenarios

test "a ledger is a named CSV download, for a real bin and month" {
  with_server(() => {
    fill_north()
    sheet = anonymous().get("/bins/north/ledgers/2027-03")
    expect sheet.header("content-type") == "text/csv; charset=utf-8"
    expect sheet.header("content-disposition").contains("ledger-north-2027-03.csv")
    expect sheet.header("content-security-policy") == "sandbox; default-src 'none'"
    expect sheet.header("cache-control") == "private, no-store"
    expect sheet.body.starts_with("\u{feff}")
    expect sheet.body.lines()[0]
      == "bin,kind,time,entry,moisture,standard_moisture,shrink_factor,"
        + "wet_bushels,shrink_bushels,adjustment,dry_bushels,bin_wet_bushels,bin_dry_bushels,bin_moisture,"
        + "corrects,reason"

    expect ledger("/ledgers/0000-01")[1].ends_with(",0.0,0.0,,,")
    expect ledger("/ledgers/9999-11")[0].ends_with(",4000.0,3888.0,17.00,,")
    for path in ["/bins/nowhere/ledgers/2027-03", "/ledgers/2027-13", "/ledgers/9999-12"] {
      expect anonymous().get(path).status() == 404
    }
  })
}

test "with no bins, a sheet has its header and no rows" {
  with_server(() => {
    rows = csv.rows(anonymous().get("/ledgers/2027-03").body, ',')
    expect rows.size == 1 and rows[0][..3].join(",") == "bin,kind,time"
  })
}

test "a month's ledger opens where the last one closed, and has only its own entries" {
  with_server(() => {
    fill_north()
    _ = add_bin("north2")
    set_clock("2027-04-10T12:00:00Z")
    _ = withdraw("north", "500")
    _ = deliver("north2", "100", "14")
    _ = deliver("north", "500", "13")
    set_clock("2027-05-02T12:00:00Z")
    _ = withdraw("north", "4000")

    north: List<Text> = [
      "north,opening,2027-04-01 00:00:00,,,,,,,,,4000.0,3888.0,17.00,,",
      "north,withdrawal,2027-04-10 12:00:00,3,17.00,15.00,1.4000,-500.0,-14.0,0.0,-486.0,3500.0,3402.0,17.00,,",
      "north,delivery,2027-04-10 12:00:00,5,13.00,15.00,1.4000,500.0,0.0,0.0,500.0,4000.0,3902.0,16.50,,",
      "north,closing,2027-04-30 23:59:59,,,,,,,,,4000.0,3902.0,16.50,,",
    ]

    expect ledger("/bins/north/ledgers/2027-04") == north
    expect ledger("/ledgers/2027-04") == north + ledger("/bins/north2/ledgers/2027-04")
    expect ledger("/bins/north/ledgers/2027-05") == [
      "north,opening,2027-05-01 00:00:00,,,,,,,,,4000.0,3902.0,16.50,,",
      "north,withdrawal,2027-05-02 12:00:00,6,16.50,15.00,1.4000,-4000.0,-84.0,14.0,-3902.0,0.0,0.0,,,",
      "north,closing,2027-05-31 23:59:59,,,,,,,,,0.0,0.0,,,",
    ]
  })
}

// The balance in each row: the bin's wet bushels, dry bushels and moisture.
fn balances(month: Str) -> List<Text> {
  ledger("/bins/north/ledgers/{month}").map(row => row.split(',').list()[11..14].join(" "))
}

test "a correction is a row in its own month, and leaves its load's month as it was" {
  with_server(() => {
    mistype_north()
    march = anonymous().get("/ledgers/2027-03").body
    set_clock("2027-04-10T12:00:00Z")
    _ = correct(2, "1000", "20", "meter read 20")
    expect anonymous().get("/ledgers/2027-03").body == march
    expect balances("2027-03").last() == some("3500.0 3458.0 12.05")
    expect ledger("/ledgers/2027-04") == [
      "north,opening,2027-04-01 00:00:00,,,,,,,,,3500.0,3458.0,12.05,,",
      "north,correction,2027-04-10 12:00:00,4,20.00,,,0.0,56.0,0.0,-56.0,3500.0,3402.0,17.00,2,meter read 20",
      "north,closing,2027-04-30 23:59:59,,,,,,,,,3500.0,3402.0,17.00,,",
    ]
  })
}

fn tenths(bushels: Str) -> Int {
  bushels.replace(".", "").to_int() else panic("that's a number")
}

test "the sheet shows the last trucks' adjustments, and its dry bushels sum to nothing" {
  with_server(() => {
    blend_and_load_out_north()
    for wet in ["950", "950", "950", "500"] { _ = withdraw("north", wet) }
    rows = ledger("/bins/north/ledgers/2027-03").map(row => row.split(',').map(cell => Text(cell)))
    loads = rows[1..rows.size - 1]
    expect loads.size == 2 + 211
    expect loads.last_items(4).map(cells => cells[7..].join(",")) == [
      "-950.0,0.0,400.0,-550.0,2400.0,0.0,15.00,,",
      "-950.0,0.0,950.0,0.0,1450.0,0.0,15.00,,",
      "-950.0,0.0,950.0,0.0,500.0,0.0,15.00,,",
      "-500.0,0.0,500.0,0.0,0.0,0.0,,,",
    ]

    expect loads.sum(cells => tenths(cells[9])) == 28_000  // the adjustments
    expect loads.sum(cells => tenths(cells[10])) == 0      // the dry bushels
  })
}

test "a month ends at the elevator's own midnight" {
  with_settings(["TIME_ZONE=America/Chicago"], () => {
    _ = add_bin("north")
    set_clock("2027-04-01T04:59:59Z")
    _ = deliver("north", "100", "15")
    set_clock("2027-04-01T05:00:00Z")
    _ = deliver("north", "200", "15")
    march = ledger("/ledgers/2027-03")
    april = ledger("/ledgers/2027-04")
    expect march.size == 3 and march[1].starts_with("north,delivery,2027-03-31 23:59:59,1,")
    expect april.size == 3 and april[1].starts_with("north,delivery,2027-04-01 00:00:00,2,")
  })
}

test "a new time zone moves a load to the month that it's in there" {
  with_server(() => {
    _ = add_bin("north")
    set_clock("2027-04-01T03:00:00Z")
    _ = deliver("north", "1000", "20")
    expect ledger("/ledgers/2027-04")[1].starts_with("north,delivery,2027-04-01 03:00:00,1,")
    expect balances("2027-03") == ["0.0 0.0 ", "0.0 0.0 "]

    start(["TIME_ZONE=America/Chicago"])
    expect ledger("/ledgers/2027-03")[1].starts_with("north,delivery,2027-03-31 22:00:00,1,")
    expect balances("2027-04") == ["1000.0 930.0 20.00", "1000.0 930.0 20.00"]
  })
}

test "the months still add up after the clock was set back" {
  with_server(() => {
    _ = add_bin("north")
    set_clock("2027-04-01T00:30:00Z")
    _ = deliver("north", "100", "15")
    set_clock("2027-03-31T23:30:00Z")
    _ = deliver("north", "200", "15")
    april = ledger("/ledgers/2027-04")
    expect ledger("/ledgers/2027-03")[1].ends_with(",0.0,0.0,,,")
    expect april[0].ends_with(",0.0,0.0,,,") and april[3].ends_with(",300.0,300.0,15.00,,")
  })
}

test "after the clock was set back within a month, the next opens on the bin's true moisture" {
  with_server(() => {
    _ = add_bin("north")
    set_clock("2027-03-20T12:00:00Z")
    _ = deliver("north", "100", "10")
    set_clock("2027-03-20T11:00:00Z")
    _ = deliver("north", "300", "14")
    expect holdings("north") == "400.0 400.0 13.00"
    expect balances("2027-03").last() == some("400.0 400.0 13.00")
    expect balances("2027-04") == ["400.0 400.0 13.00", "400.0 400.0 13.00"]
  })
}

test "after the clock was set back into another month, the later one closes on the true moisture" {
  with_server(() => {
    _ = add_bin("north")
    set_clock("2027-04-01T00:30:00Z")
    _ = deliver("north", "100", "10")
    set_clock("2027-03-31T23:30:00Z")
    _ = deliver("north", "300", "14")
    expect holdings("north") == "400.0 400.0 13.00"
    expect balances("2027-03") == ["0.0 0.0 ", "0.0 0.0 "]
    expect balances("2027-04")
      == ["0.0 0.0 ", "100.0 100.0 10.00", "400.0 400.0 13.00", "400.0 400.0 13.00"]
    expect balances("2027-05") == ["400.0 400.0 13.00", "400.0 400.0 13.00"]
  })
}

test "grain that came in after midnight and left before it doesn't make a bin negative" {
  with_server(() => {
    _ = add_bin("north")
    set_clock("2027-04-01T00:30:00Z")
    _ = deliver("north", "1000", "15")
    set_clock("2027-03-31T23:30:00Z")
    _ = withdraw("north", "400")
    held: List<Text> = ["0.0 0.0 ", "1000.0 1000.0 15.00", "600.0 600.0 15.00"]
    expect (balances("2027-03") + balances("2027-04")).all(balance => held.has(balance))
  })
}

test "a load that's dated years out leaves the months that are over as they were" {
  with_server(() => {
    fill_north()
    set_clock("2027-06-10T12:00:00Z")
    for _ in 0..2 { _ = withdraw("north", "500") }
    march = ledger("/ledgers/2027-03")

    set_clock(each("2001-01-01T00:00:00Z", "2099-01-01T00:00:00Z"))
    _ = withdraw("north", "3000")
    set_clock("2027-06-11T12:00:00Z")
    for _ in 0..2 { _ = deliver("north", "100", "14") }
    expect ledger("/ledgers/2027-03") == march
    expect balances("2027-06").last_items(4)
      == ["0.0 0.0 ", "100.0 100.0 14.00", "200.0 200.0 14.00", "200.0 200.0 14.00"]
  })
}
