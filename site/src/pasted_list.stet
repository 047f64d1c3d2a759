// Reads pieces that have been copied from a spreadsheet. It never guesses, since a misread weight
// would be signed for as if it were right.
import csv
import unicode
import ../../share/arranging { Entry }
import ../../share/loads { Kind }
import ../../share/units { Kilograms, Meters, Position, Weight }
import ../../share/words { Name }

pub data Mistake { message: Text }

pub const headings: List<Text> = ["Name", "Kind", "Weight (kg)", "Pipe", "Position (m)"]

// `pipe_ids` has each pipe's id, by its name. The headings may come before the first piece.
pub fn read_entries(text: Str, pipe_ids: Map<Text, Text>) -> List<Entry> fails Mistake {
  separator: csv.Separator = if text.has('\t') { '\t' } else { ',' }

  // The repair lets a name have an inch mark in it.
  repaired = csv.repair(text, separator, csv.Leniency { quotes: :allow_bare })
  var reader = csv.reader_with_blank_lines(repaired, separator)
  rows = reader.read_all() catch error {
    fail Mistake { message: "Row {error.line} has a quotation mark out of place." }
  }

  var entries = List<Entry>()
  for i, row in rows {
    // Two stray quotation marks make one cell of all that's between them, even if that's a piece.
    if row.any(cell => cell.has('\n') or cell.has('\r')) {
      fail Mistake { message: "Row {i + 1} has a quotation mark that isn't closed on its line." }
    }

    cells = row.map(cell => Text(unicode.trim(cell)))
    if cells.all(cell => cell.is_empty()) or (entries.is_empty() and are_headings(cells)) {
      continue
    }

    entries.push(read_entry(cells, pipe_ids) catch mistake {
      fail Mistake { message: "Row {i + 1} {mistake.message}" }
    })
  }

  entries
}

// They have to match in full, so that a column of pounds isn't taken for kilograms.
fn are_headings(cells: [Text]) -> Bool {
  cells.join("\t").equals_no_case_ascii(headings.join("\t"))
}

fn read_entry(cells: [Text], pipe_ids: Map<Text, Text>) -> Entry fails Mistake {
  [name, kind, weight, pipe, position] = cells
    else fail Mistake { message: "has {cells.size} columns, and needs 5." }
  Entry {
    name: Name.of(name) else fail needs("a name of up to 80 characters", name),
    kind: Kind.from_name(kind.lower_ascii()) else fail needs("one of the kinds listed above", kind),
    weight: read_weight(weight) else fail needs("a weight in kilograms, such as 8.2", weight),
    pipe_id: find_pipe(pipe, pipe_ids)
      else fail needs("the name of one of the theater's pipes", pipe),
    position: read_position(position)
      else fail needs("a position in meters, such as -3.5", position),
  }
}

fn needs(wanted: Str, found: Str) -> Mistake {
  Mistake { message: "has “{found}” where it needs {wanted}." }
}

fn read_weight(text: Str) -> Weight? { Weight.of(try Kilograms.read(text)) }
fn read_position(text: Str) -> Position? { Position.of(try Meters.read(text)) }

fn find_pipe(typed: Str, pipe_ids: Map<Text, Text>) -> Text? {
  for name, id in pipe_ids {
    if unicode.name_key(name) == unicode.name_key(typed) { return id }
  }

  none
}
