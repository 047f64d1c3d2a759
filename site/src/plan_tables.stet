// A plan as lists: one of its pieces, and one of its lines and the pipes that have a limit.
import calls { Seen }
import fields
import icons { Icon }
import extra/data_table
import widgets/dialog
import ../../share/arranging { Placed }
import ../../share/readings
import ../../share/readings { Reading }
import ../../share/units { meters_text, position_text, weight_text }
import ../../src/pieces
import ../../src/shows { Overview }
import ./gauge { Usage }
import ./piece_forms { kind_title }
import ./preview { canceling }

data PieceRow { placed: Placed, pipe: Text }

PieceRow is fields.Fields

pub view PieceTable(show: Overview, on.edit: Text) {
  live may_change = show.allowed.has(:draft)
  live rows = show.hangs.flat_map(hang => {
    in_order = hang.pieces.sorted_by(piece => piece.position)
    in_order.map(piece => PieceRow { placed: Placed(piece, hang.pipe_id), pipe: hang.pipe.name })
  })

  live columns = [
    data_table.column("placed.entry.name", "Name", cell_class: "wrap"),
    data_table.column("placed.entry.kind", "Kind"),
    data_table.column("placed.entry.weight", "Weight"),
    data_table.column("pipe", "Pipe", filter: true),
    data_table.column("placed.entry.position", "Position"),
    data_table.column("placed.entry.width", "Width"),
    data_table.actions_column("Edit"),
  ].filter(column => @may_change or not column.is_actions)
  live table = data_table.table(@rows, row => row.placed.id, @columns, selectable: @may_change)

  fn take_down() {
    chosen = @table.rows_when_selected().map(row => row.placed)
    question = "Take {chosen.size.with_noun("piece", "pieces")} off the plan?"
    if await dialog.confirm(
      question,
      detail: canceling(show) else "",
      accept: "Take down",
      is_destructive: true,
    ) {
      @table.clear_selection()

      // allow(unchecked-edit): these are the rows as they were when the person ticked them.
      await Server.pieces.remove(show.id, Seen.of(chosen))
    }
  }

  <data_table.Toolbar table={@table}>
    if @table.selected.size > 0 {
      <button class="small danger" on.click={await take_down()}>"Take down selected"</button>
    }
  </data_table.Toolbar>
  <data_table.Table table={@table} label="The plan's pieces">
    view cell(row, field) {
      <PieceCell row={row} field={field} on.edit={on.edit(row.placed.id)}/>
    }
  </data_table.Table>
  <data_table.Footer table={@table}/>
}

view PieceCell(row: PieceRow, field: Str, on.edit) {
  live entry = row.placed.entry

  match field {
    "placed.entry.name" => "{@entry.name}"
    "placed.entry.kind" => "{kind_title(@entry.kind)}"
    "placed.entry.weight" => "{weight_text(@entry.weight.units)}"
    "pipe" => "{row.pipe}"
    "placed.entry.position" => "{position_text(@entry.position)}"
    "placed.entry.width" => if @entry.width > 0 { "{meters_text(@entry.width)}" }
    else => <button class="ghost icon small" aria-label="Edit {@entry.name}" on.click={on.edit()}>
      <Icon name={icons.pencil}/>
    </button>
  }
}

// `row_key`, `rank` and `spare` are there to sort by. `rank` counts the lines that this one is
// tighter than.
data LineRow { row_key: Text, reading: Reading, rank: Int, spare: Int }

LineRow is fields.Fields

fn line_rows(lines: [Reading]) -> List<LineRow> {
  var slackest_first: List<Reading> = lines
  slackest_first.sort_with((a, b) => b.is_tighter_than(a))
  lines.map(reading => LineRow {
    row_key: reading.row_key(),
    reading,
    rank: slackest_first.partition_point(other => reading.is_tighter_than(other)),
    spare: reading.spare(),
  })
}

pub view LineTable(show: Overview) {
  live rows = line_rows(readings.of_plan(show.hangs))
  live columns = [
    data_table.column("row_key", "Line", cell_class: "wrap"),
    data_table.column("reading.load", "Load"),
    data_table.column("reading.limit", "Limit"),
    data_table.column("spare", "Margin"),
    data_table.column("rank", "Used"),
  ]
  live table = data_table.table(@rows, row => row.row_key, @columns)

  <data_table.Table table={@table} label="The load on each line">
    view cell(row, field) {
      match field {
        "row_key" => "{row.reading.title()}"
        "reading.load" => "{weight_text(row.reading.load)}"
        "reading.limit" => "{weight_text(row.reading.limit.units)}"
        "spare" => "{row.reading.margin_text()}"
        else => <Usage reading={row.reading}/>
      }
    }
  </data_table.Table>
  <data_table.Footer table={@table}/>
}
