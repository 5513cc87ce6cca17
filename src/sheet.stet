// How a ledger's rows are laid out in a spreadsheet.
import csv
import zone { Zone }
import ./balances { Balance }
import ./entry { Entry }
import ./formulas
import ./shrink { Moisture, Terms }
import ./stock { Change }

// The sheet's columns, by name and in order.
type Column =
  | bin
  | kind
  | time
  | entry
  | moisture
  | standard_moisture
  | shrink_factor
  | wet_bushels
  | shrink_bushels
  | adjustment
  | dry_bushels
  | bin_wet_bushels
  | bin_dry_bushels
  | bin_moisture
  | corrects
  | reason

// People type these two, so a spreadsheet has to be kept from running or converting them.
const formats = Column.all.map(column => {
  if column is :bin | :reason { csv.ColumnFormat.words } else { csv.ColumnFormat.general }
})

// What a row shows. `change` is signed, so that each of its columns can be summed.
data Row {
  bin: Str,
  kind: Str,
  at: Moment,
  balance: Balance,
  entry: Int? = none,
  moisture: Moisture? = none,
  terms: Terms? = none,
  change: Change? = none,
  corrects: Int? = none,
  reason: Str = "",
}

// This is quicker than having the library write a record, which a large month would notice.
fn Row.cells(self, local: Zone) -> List<Text> {
  Column.all.map(column => match column {
    :bin => Text(@bin)
    :kind => Text(@kind)
    :time => local.format("%Y-%m-%d %H:%M:%S", @at)
    :entry => or_blank(@entry)
    :moisture => or_blank(@moisture)
    :standard_moisture => or_blank(@terms?.standard_moisture)
    :shrink_factor => or_blank(@terms?.shrink_factor)
    :wet_bushels => or_blank(@change?.wet)
    :shrink_bushels => or_blank(@change?.shrink)
    :adjustment => or_blank(@change?.adjustment())
    :dry_bushels => or_blank(@change?.dry)
    :bin_wet_bushels => "{@balance.wet}"
    :bin_dry_bushels => "{@balance.dry}"
    :bin_moisture => or_blank(@balance.moisture)
    :corrects => or_blank(@corrects)
    :reason => Text(@reason)
  })
}

fn or_blank<T: Shown>(number: T?) -> Text {
  if number is some(it) { "{it}" } else { "" }
}

// Times are shown by the clocks of `local`.
pub type Sheet { pub readonly text: Text, local: Zone, writer: csv.Writer }

// A sheet with just its header.
pub fn Sheet.new(local: Zone) -> Sheet {
  var text = Text("\u{feff}")  // Without this, Excel misreads letters outside ASCII.
  var writer = csv.Writer.for_people(',', formats)
  writer.write_row(Column.all.map(column => Text(column.name)))
  text.add(writer.take_text())
  Sheet { text, local, writer }
}

pub fn Sheet.into_bytes(take self) -> List<u8> { (take @text).into_bytes() }

// Adds a bin's opening or closing row.
pub fn Sheet.add_balance(edit self, bin: Str, kind: Str, at: Moment, balance: Balance) {
  @add(Row { bin, kind, at, balance })
}

// Adds an entry's row, with the balance that it left.
pub fn Sheet.add_entry(edit self, number: Int, entry: Entry, balance: Balance) {
  Entry { bin, at, event, .. } = entry
  var row = Row { bin, kind: event.kind_name(), at, balance, entry: number, change: event.change() }
  match event {
    :load(booking) => {
      row.moisture = booking.movement.moisture
      row.terms = booking.terms
    }
    // A correction has no terms of its own, and has a moisture only if it gives a delivery one.
    :correction(correction) => {
      if correction.weighing is some(:delivery(_, moisture)) { row.moisture = moisture }
      row.corrects = correction.corrects
      row.reason = correction.reason
    }
  }

  @add(row)
}

fn Sheet.add(edit self, row: Row) {
  if formulas.cell_if_missed(row.reason) is some(reason) {
    bin = formulas.usual_cell(row.bin)
    csv.add_exact_row(edit @text, Row { ..row, bin, reason }.cells(@local), ',')
  } else {
    @writer.write_row(row.cells(@local))
    @text.add(@writer.take_text())
  }
}
