// Reads pieces that have been copied from a spreadsheet. It never guesses, since a misread weight
// would be signed for as if it were right.
import csv
import unicode
import ../../share/arranging { Entry }
import ../../share/loads { Kind }
import ../../share/units { Kilograms, Meters, Position, Weight, Width }
import ../../share/words { Name, as_read, isolated }

pub data Mistake { message: Text }

pub const headings: List<Text> = ["Name", "Kind", "Weight (kg)", "Pipe", "Position (m)"]
pub const width_heading = "Width (m)"

// `pipe_ids` has each pipe's id, by its name. The headings may come before the first piece. Only
// they can add a column of widths, so that a position of "3,5" isn't read as 5 m wide at 3 m.
pub fn read_entries(text: Str, pipe_ids: Map<Text, Text>) -> List<Entry> fails Mistake {
  separator: csv.Separator = if text.has('\t') { '\t' } else { ',' }

  // The repair lets a name have an inch mark in it.
  repaired = csv.repair(text, separator, csv.Leniency { quotes: :allow_bare })
  var reader = csv.reader_with_blank_lines(repaired, separator)
  rows = reader.read_all() catch error {
    fail Mistake { message: "Row {error.line} has a quotation mark out of place." }
  }

  pipes = by_name_as_read(pipe_ids)
  var entries = List<Entry>(), columns: Int = headings.size
  for i, row in rows {
    // Two stray quotation marks make one cell of all that's between them, even if that's a piece.
    if row.any(cell => cell.has('\n') or cell.has('\r')) {
      fail Mistake { message: "Row {i + 1} has a quotation mark that isn't closed on its line." }
    }

    cells = row.map(cell => Text(unicode.trim(cell)))
    if cells.all(cell => cell.is_empty()) { continue }
    if entries.is_empty() and are_headings(cells) {
      columns = cells.size
      continue
    }

    entries.push(read_entry(cells, columns, pipes) catch mistake {
      fail Mistake { message: "Row {i + 1} {mistake.message}" }
    })
  }

  entries
}

// They have to match in full, so that a column of pounds isn't taken for kilograms.
fn are_headings(cells: [Text]) -> Bool {
  wanted = if cells.size > headings.size { headings + [Text(width_heading)] } else { headings }
  cells.map(cell => cell.lower_ascii()) == wanted.map(heading => heading.lower_ascii())
}

fn read_entry(cells: [Text], columns: Int, pipes: Map<Text, List<Text>>) -> Entry fails Mistake {
  if cells.size != columns {
    fail Mistake { message: "has {cells.size} columns, and needs {columns}." }
  }

  [name, kind, weight, pipe, position, ..] = cells else panic("there are at least five headings")
  width = cells.get(headings.size) else ""
  Entry {
    name: Name.of(name) else fail needs("a name of up to 80 characters", name),
    kind: Kind.from_name(kind.lower_ascii()) else fail needs("one of the kinds listed above", kind),
    weight: read_weight(weight) else fail needs("a weight in kilograms, such as 8.2", weight),
    pipe_id: find_pipe(pipe, pipes),
    position: read_position(position)
      else fail needs("a position in meters, such as -3.5", position),
    width: read_width(width) else fail needs("a width in meters, such as 2.5, or nothing", width),
  }
}

fn needs(wanted: Str, found: Str) -> Mistake {
  Mistake { message: "has “{isolated(found)}” where it needs {wanted}." }
}

fn read_weight(text: Str) -> Weight? { Weight.of(try Kilograms.read(text)) }
fn read_position(text: Str) -> Position? { Position.of(try Meters.read(text)) }

fn read_width(text: Str) -> Width? {
  if text.is_empty() { Width(0) } else { Width.of(try Meters.read(text)) }
}

fn by_name_as_read(pipe_ids: Map<Text, Text>) -> Map<Text, List<Text>> {
  var grouped = Map<Text, List<Text>>()
  for name, id in pipe_ids { grouped.get_or_insert(as_read(name), []).push(id) }
  grouped
}

// Earlier releases let two pipes have names that count as the same.
fn find_pipe(typed: Str, pipes: Map<Text, List<Text>>) -> Text fails Mistake {
  fitting =
    pipes.get(as_read(typed)) else fail needs("the name of one of the theater's pipes", typed)
  [only] = fitting else fail Mistake {
    message: "has “{isolated(typed)}”, which fits more than one pipe. Ask a head rigger to rename one.",
  }

  only
}
