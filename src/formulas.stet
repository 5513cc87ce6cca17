// Keeps a spreadsheet from running or converting what people typed, by a ' in front of it.
//
// The CSV library makes nearly all of these marks. But it misses a formula's sign that's behind a
// character which a spreadsheet might drop, such as a space, and it doubles a ' that it's given. So
// a row with such a reason is marked here, and then written exactly as it is.
import csv

// A reason's whole cell, if it needs a mark that the library wouldn't give it.
pub fn cell_if_missed(reason: Str) -> Text? {
  if not leads_with_sign(reason) { return none }
  cell = usual_cell(reason)
  if cell.starts_with("'") { none } else { "'{cell}" }
}

// Whether a formula's sign comes before the first ASCII letter or digit.
fn leads_with_sign(reason: Str) -> Bool {
  for byte in reason.bytes {
    if byte is '=' | '+' | '-' | '@' { return true }
    if byte.is_letter() or byte.is_digit() { return false }
  }

  false
}

// These words with the library's own marks, which may be inside them too. It only makes those as it
// writes, so this has it write the one cell.
pub fn usual_cell(words: Str) -> Text {
  var writer = csv.Writer.for_people(',', [:words])
  writer.write_row([words])
  rows = csv.rows(writer.take_text(), ',') catch _ { panic("the library reads what it wrote") }
  rows[0][0]
}
