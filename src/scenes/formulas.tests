// How text that people typed is kept from running as a formula in a sheet.
import csv
import server/scenarios { anonymous }
import ../main { with_server }
import ./client { add_bin, correct, deliver, fill, ledger, set_clock, void }

with scenarios

test "a bin's name is answered as it was sent, and marked if it's like a number or a formula" {
  (name, cell) = each(("007", "'007"), ("1-2", "'1-2"), ("-A1", "'-A1"), ("Dec27", "Dec27"))
  with_server(() => {
    expect add_bin(name).text_at("name") == name
    expect ledger("/ledgers/2027-03").map(row => Text(row.cut(',').0)) == [cell, cell]
  })
}

test "a spreadsheet is never given a reason that it would run or convert" {
  (reason, cell) = each(
    ("=1+1", "'=1+1"),
    ("+A1", "'+A1"),
    ("-A1", "'-A1"),
    ("-1+1", "'-1+1"),
    ("+1 555 0100", "'+1 555 0100"),
    ("@SUM(A1)", "'@SUM(A1)"),
    (" =A1", "' =A1"),
    ("\t=A1", "'\t'=A1"),
    ("wet;=A1", "wet;'=A1"),
    ("wet\r\n=A1", "wet\r\n'=A1"),
    ("007", "'007"),
    ("wet, \"very\"\nwet", "wet, \"very\"\nwet"),
  )

  with_server(() => {
    fill("north", ["16"])
    expect void(1, reason).text_at("reason") == reason
    rows = csv.rows(anonymous().get("/ledgers/2027-03").body, ',')
    expect rows.size == 5 and rows[3].size == 16 and rows[3][15] == cell
  })
}

// The last cell in each of the corrections' rows.
fn reason_cells() -> List<Text> {
  rows = csv.rows(anonymous().get("/ledgers/2027-03").body, ',')
  expect rows.all(cells => cells.size == 16)
  rows.filter(cells => cells[1] == "correction").map(cells => cells[15])
}

test "a formula is marked behind a character that a spreadsheet might drop" {
  marked: List<Text> = [
    " =1+1",
    "\u{0}=1+1",
    "\u{a0}=1+1",
    "\u{200b}=1+1",
    "\u{feff}=1+1",
    "  @x",
    "=1+1",
  ]
  plain: List<Text> = ["(see ticket 12)", "meter read 22, -2 off"]
  with_server(() => {
    fill("north", ["20"])
    for at, reason in marked + plain {
      expect correct(1, "{at + 1}", "20", reason).text_at("reason") == reason
    }

    expect reason_cells() == marked.map(reason => Text("'{reason}")) + plain
  })
}

// What the library alone makes of a reason.
fn usual_cell(reason: Str) -> Text {
  var sheet = csv.Writer.for_people(',', [:general, :words])
  sheet.write_row(["north", reason])
  csv.rows(sheet.take_text(), ',')[0][1]
}

// Gives each of these that isn't blank as a correction's reason, and checks its cell.
fn expect_safe_cells(texts: [Text]) {
  reasons = texts.filter(text => not text.is_blank())
  with_server(() => {
    fill("north", ["20"])
    for at, reason in reasons {
      expect correct(1, "{at + 1}", "20", reason).text_at("reason") == reason
    }

    cells = reason_cells()
    expect cells.size == reasons.size
    for at, reason in reasons {
      deciding =
        reason.chars.filter(c => c is '=' | '+' | '-' | '@' | 'a'..='z' | 'A'..='Z' | '0'..='9')
      usual = usual_cell(reason)
      if deciding.first() is some('=' | '+' | '-' | '@') {
        expect cells[at].starts_with("'") and cells[at].trim_prefix("'") == usual.trim_prefix("'")
      } else {
        expect cells[at] == usual
      }
    }
  })
}

const reason_pieces: List<Text> = [
  "",
  "=",
  "+",
  "-",
  "@",
  "a",
  "Z",
  "7",
  "é",
  " ",
  "\u{0}",
  "\u{feff}",
  "\t",
  "\n",
  ",",
  "\"",
  "'",
]

test "every short reason is marked if a sign comes before its first letter or digit" {
  first = reason_pieces[each(0..reason_pieces.size)]
  expect_safe_cells(
    reason_pieces.flat_map(second => reason_pieces.map(third => Text("{first}{second}{third}")))
  )
}

test "a reason is marked whatever character comes before its sign" (characters: [Char; 8]) {
  expect_safe_cells(
    characters.flat_map(before => ["=", "+", "-", "@", ""].map(sign => Text("{before}{sign}A1")))
  )
}

// The other tests read the cells back, so they wouldn't notice a change to the quotes.
test "a row with marks is written just so, whichever of them it needs" {
  (reason, row) = each(
    (
      "=1+1",
      `"'-A1","void","2027-03-10 12:00:00","2","","","","-1.0","0.0","0.0","-1.0","0.0","0.0","","1","'=1+1"`,
    ),
    (
      "wet;=A1",
      `"'-A1","void","2027-03-10 12:00:00","2","","","","-1.0","0.0","0.0","-1.0","0.0","0.0","","1","wet;'=A1"`,
    ),
    (" =1+1", `'-A1,void,2027-03-10 12:00:00,2,,,,-1.0,0.0,0.0,-1.0,0.0,0.0,,1,' =1+1`),
    (
      `(=1);=2, "b"`,
      `'-A1,void,2027-03-10 12:00:00,2,,,,-1.0,0.0,0.0,-1.0,0.0,0.0,,1,"'(=1);'=2, ""b"""`,
    ),
  )

  with_server(() => {
    _ = add_bin("-A1")
    _ = deliver("-A1", "1", "15")
    set_clock("2027-03-10T12:00:00Z")
    _ = void(1, reason)
    expect anonymous().get("/ledgers/2027-03").body.split_text("\r\n").list()[3] == row
  })
}
