// Writes a report's rows as CSV, for a spreadsheet to open.
import csv
import ./plan { Plan }
import ./product { NearMiss, Term }
import ./ready { Ready }

pub const columns: List<Text> = [
  "revision", "receiver", "product", "order", "frequency_hz", "width_hz", "offset_hz", "gap_hz",
]

// A receiver and a product are made of people's names for their channels. As `:words`, one such as
// 007 or 3-4 gets a ' before it, or a spreadsheet would turn it into a number or a date. The
// revision and the later columns really are numbers, so they're `:general`.
pub fn new_sheet() -> csv.Writer { csv.Writer.for_people(',', [:general, :words, :words]) }

pub fn write_row(edit sheet: csv.Writer, report: Ready, row: NearMiss) {
  sheet.write_cell("{report.revision}")
  sheet.write_cell(report.plan.receivers[row.receiver].name)
  sheet.write_cell(formula(report.plan, row.terms))
  for number in [row.order, row.frequency_hz, row.width_hz, row.offset_hz, row.gap_hz] {
    sheet.write_cell("{number}")
  }

  sheet.end_row()
}

// Writes a product as in "2*A + C - B". What's added comes first, since a spreadsheet would take a
// leading minus for a formula of its own.
fn formula(plan: Plan, terms: [Term]) -> Text {
  var text = ""
  for term in terms.sorted_by(each => each.coefficient < 0) {
    if term.coefficient < 0 { text.add(" - ") } else if not text.is_empty() { text.add(" + ") }
    if term.coefficient.abs() > 1 { text.add("{term.coefficient.abs()}*") }
    add_name(edit text, plan.transmitters[term.transmitter].name)
  }

  text
}

// Puts a name in quotes if part of it could be taken for a sign, a coefficient or such a quote.
fn add_name(edit text: Text, name: Str) {
  has_sign = (name.has('+') or name.has('-')) and name.words().any(word => word is "+" | "-")
  if has_sign or name.has('*') or name.starts_with(`"`) {
    text.add("\"{name.replace(`"`, `""`)}\"")
  } else {
    text.add(name)
  }
}
