import ./plan { Channel }
import ./samples { plan_of, row_with }

fn formula_of(coefficients: [Int]) -> Text {
  terms =
    List.filled_by(coefficients.size, i => Term { transmitter: i, coefficient: coefficients[i] })
  formula(plan_of(List.filled(3, (1, 0)), [(1, 0)]), terms)
}

test formula_of {
  [3]         => "3*0000"
  [1, 1]      => "0000 + 0001"
  [2, -1, 1]  => "2*0000 + 0002 - 0001"
  [-2, -1, 4] => "4*0002 - 2*0000 - 0001"
}

// Reads a product as NOTES.md describes it, and returns each name with its coefficient.
fn read_formula(text: Str) -> List<(Text, Int)> {
  var terms = List<(Text, Int)>(), rest = Text(text), sign = 1
  loop {
    var size = 1
    (digits, after) = rest.cut('*')
    if after is some(name) and digits.parse_digits(10) is some(k) {
      size = Int(k)
      rest = Text(name)
    }

    (name, end) = read_name(rest)
    terms.push((name, sign * size))
    if end == rest.size { return terms }
    sign = if rest[end..].starts_with(" - ") { -1 } else { 1 }
    rest = Text(rest[end + 3..])
  }
}

// Returns the name that `text` begins with, and where it ends.
fn read_name(text: Str) -> (Text, Int) {
  is_quoted = text.starts_with(`"`)
  for end in 1..=text.size {
    (name, rest) = (text[..end], text[end..])
    if not (rest.is_empty() or rest.starts_with(" + ") or rest.starts_with(" - ")) { continue }
    if not is_quoted { return (name, end) }
    if name.count(`"`) % 2 == 0 { return (name[1..end - 1].replace(`""`, `"`), end) }
  }

  panic("a quote isn't closed")
}

// What names are made of here: each thing that means something in a product or in a sheet.
table Piece | text: Str {
  letter    | "A"
  digit     | "2"
  times     | "*"
  plus      | "+"
  minus     | "-"
  added     | " + "
  taken     | " - "
  space     | " "
  quote     | "\""
  comma     | ","
  equals    | "="
  mark      | "'"
}

type Pieces = List<Piece> where 1 <= it.size <= 5 and it.any(piece => piece is not :space)
type Coefficient = Int where -12 <= it <= 12 and it != 0
type Multiple = Int where 1 <= it <= 12
type OtherTerms = List<(Pieces, Coefficient)> where it.size <= 3

fn channel_named(pieces: Pieces) -> Channel {
  Channel { name: pieces.map(piece => piece.text).join(""), centre_hz: 1, bandwidth_hz: 0 }
}

// A product that isn't below 0 Hz has a term that's added.
test "whatever the names are, a row's receiver and product can be read back from a sheet" (
  receiver: Pieces,
  others: OtherTerms,
  added: (Pieces, Multiple),
) {
  var drawn = copy others
  drawn.push((added.0, added.1))
  plan = Plan {
    name: "Sample",
    transmitters: drawn.map(((pieces, _)) => channel_named(pieces)),
    receivers: [channel_named(receiver)],
  }

  terms = List.filled_by(drawn.size, i => Term { transmitter: i, coefficient: drawn[i].1 })
  var sheet = new_sheet()
  write_row(edit sheet, Ready { id: "r", revision: 1, plan, run_sizes: [1] }, row_with(terms))

  cells = csv.rows(sheet.take_text(), ',')[0].map(cell => csv.unescape_formula(cell))
  expect cells[1] == plan.receivers[0].name
  expect read_formula(cells[2]).sorted()
    == drawn.map(((pieces, k)) => (Text(channel_named(pieces).name), Int(k))).sorted()
}
