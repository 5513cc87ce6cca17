// How a ledger's rows are laid out in a spreadsheet.
import csv { Csv }
import zone { Zone }
import ./balances { Balance }
import ./entry { Entry }
import ./formulas
import ./shrink { Bushels, Moisture, ShrinkFactor }

// These fields are the sheet's columns, by name and in order. A none is an empty cell.
data Row is Csv {
  bin: Text,
  kind: Text,
  time: Text,
  entry: Int? = none,
  moisture: Moisture? = none,
  standard_moisture: Moisture? = none,
  shrink_factor: ShrinkFactor? = none,
  // These four are signed, so that each column can be summed.
  wet_bushels: Bushels? = none,
  shrink_bushels: Bushels? = none,
  adjustment: Bushels? = none,
  dry_bushels: Bushels? = none,
  bin_wet_bushels: Bushels,
  bin_dry_bushels: Bushels,
  bin_moisture: Moisture?,
  corrects: Int? = none,
  reason: Text = "",
}

const columns = csv.column_names<Row>()

// People type these two, so a spreadsheet has to be kept from running or converting them.
const formats = columns.map(name => {
  if name is "bin" | "reason" { csv.ColumnFormat.words } else { csv.ColumnFormat.general }
})

// Times are shown by the clocks of `local`. `marking` puts a ' where a cell needs one, and `exact`
// is for a row that has its marks already.
pub type Sheet { pub readonly text: Text, local: Zone, marking: csv.Writer, exact: csv.Writer }

// A sheet with just its header.
pub fn Sheet.new(local: Zone) -> Sheet {
  var marking = csv.Writer.for_people(',', formats), exact = csv.Writer.for_programs(',')
  marking.write_header<Row>()
  exact.use_header(columns)

  // Without the byte-order mark, Excel misreads letters outside ASCII.
  Sheet { text: "\u{feff}{marking.take_text()}", local, marking, exact }
}

pub fn Sheet.into_bytes(take self) -> List<u8> { (take @text).into_bytes() }

// Adds a bin's opening or closing row.
pub fn Sheet.add_balance(edit self, bin: Str, kind: Str, at: Moment, balance: Balance) {
  @add(@balance_row(bin, kind, at, balance))
}

// Adds an entry's row, with the balance that it left.
pub fn Sheet.add_entry(edit self, number: Int, entry: Entry, balance: Balance) {
  change = entry.event.change()
  var row = Row {
    ..@balance_row(entry.bin, entry.event.kind_name(), entry.at, balance),
    entry: number,
    wet_bushels: change.wet,
    shrink_bushels: change.shrink,
    adjustment: change.adjustment(),
    dry_bushels: change.dry,
  }

  match entry.event {
    :load(booking) => {
      row.moisture = booking.movement.moisture
      row.standard_moisture = booking.terms.standard_moisture
      row.shrink_factor = booking.terms.shrink_factor
    }
    // A correction has no terms of its own, and has a moisture only if it gives a delivery one.
    :correction(correction) => {
      if correction.weighing is some(:delivery(_, moisture)) { row.moisture = moisture }
      row.corrects = correction.corrects
      row.reason = correction.reason
    }
  }

  @add(row)
}

fn Sheet.balance_row(self, bin: Str, kind: Str, at: Moment, balance: Balance) -> Row {
  Row {
    bin,
    kind,
    time: @local.format("%Y-%m-%d %H:%M:%S", at),
    bin_wet_bushels: balance.wet,
    bin_dry_bushels: balance.dry,
    bin_moisture: balance.moisture,
  }
}

fn Sheet.add(edit self, row: Row) {
  line = match formulas.cell_if_missed(row.reason) {
    none => line_for(edit @marking, row)
    some(reason) => line_for(edit @exact, Row { ..row, bin: formulas.usual_cell(row.bin), reason })
  }

  @text.add(line)
}

fn line_for(edit writer: csv.Writer, row: Row) -> Text {
  writer.write_record(row) catch _ { panic("each of a Row's fields fits in a cell") }
  writer.take_text()
}
