// Reads a list of springs that a ranger has typed, or pasted from a spreadsheet.
import calls { CallError }
import csv
import ../share/miles
import ./springs { Details }
import ./state { PlaceName, Remark }

const max_springs = 1_000

// Each line has a mile, a name and perhaps directions.
pub fn parse(text: Str) -> List<Details> {
  separator: csv.Separator = if text.has('\t') { '\t' } else { ',' }
  var filled = List<List<Text>>()
  for i, line in text.replace("\r\n", "\n").replace("\r", "\n").lines() {
    cells = cells_of(line, separator, number: i + 1)
    if cells.any(cell => not cell.is_blank()) { filled.push(cells) }
  }

  if not (1 <= filled.size <= max_springs) {
    fail mistake("Paste from 1 to {max_springs.with_commas()} springs at a time.")
  }

  var found = List<Details>()
  for i, cells in filled { found.push(parse_row(cells, separator, number: i + 1)) }
  found
}

// A line is read by itself, or a ditto mark would open a cell that swallows the lines below it.
fn cells_of(line: Str, separator: csv.Separator, number: Int) -> List<Text> {
  repaired = csv.repair(line, separator, csv.Leniency { quotes: :allow_stray })
  rows = csv.rows(repaired, separator) catch _ {
    fail mistake("Check the quotation marks on line {number}.")
  }

  rows.first() else []
}

fn parse_row(cells: [Text], separator: csv.Separator, number: Int) -> Details {
  [first, second, ..] = cells else fail mistake("Row {number} needs a mile and then a name.")
  mile =
    miles.parse(first) else fail mistake("Row {number} has to begin with a mile, such as 42.5.")
  name = PlaceName.of(second.trim())
    else fail mistake("Row {number} needs a name of up to 60 characters.")

  // Otherwise "1,204.5" would put a spring at mile 1.
  if name.to_float() is not none { fail mistake("Row {number} has a comma in its mile.") }
  if separator == ',' and not first.has('.') and second.bytes.first() is some('0'..='9') {
    fail mistake("Row {number} may have a comma in its mile. If not, put a space before its name.")
  }

  directions = Remark.of(cells[2..].filter(cell => not cell.is_blank()).join(",").trim())
    else fail mistake("Row {number} has over 500 characters of directions.")
  Details { name, mile, directions }
}

fn mistake(message: Str) -> CallError { calls.invalid(message, field: "pasted") }
