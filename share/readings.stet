// Each line's load, set beside its limit for people to read.
import ./loads { Hang }
import ./pipe { Line }
import ./strain
import ./strain { Strain }
import ./units { weight_text }

// `number` counts from 1, and `load` is in grams.
pub data Reading { pipe_name: Text, number: Int, line: Line, load: Int }

pub fn of_hang(hang: Hang) -> List<Reading> {
  (pipe, loads) = (hang.pipe, hang.loads())
  List.filled_by(loads.size, i => Reading {
    pipe_name: pipe.name,
    number: i + 1,
    line: pipe.lines[i],
    load: loads[i],
  })
}

pub fn of_plan(hangs: [Hang]) -> List<Reading> { hangs.flat_map(of_hang) }

// The line that has used the largest share of its limit, or the first of several that have.
pub fn tightest(hangs: [Hang]) -> Reading? {
  all = of_plan(hangs)
  var found = copy try all.first()
  for reading in all {
    if reading.is_tighter_than(found) { found = reading }
  }

  found
}

// This compares the exact shares, since two that differ can round to the same percentage.
pub fn Reading.is_tighter_than(self, other: Reading) -> Bool {
  if other.load == 0 { return @load > 0 }
  i128(@load) * other.line.limit.units > i128(other.load) * @line.limit.units
}

pub fn Reading.strain(self) -> Strain { strain.of_line(@load, @line.limit) }

// This rounds so that it never contradicts the strain, as 80% for 79.9 or 100% for 100.1 would.
// It's none if there's a load on a line that's out of service.
pub fn Reading.percent(self) -> Int? {
  limit = @line.limit.units
  if @load == 0 { return 0 }
  if limit == 0 { return none }
  if @load > limit { (@load * 100).ceil_div(limit) } else { @load * 100 / limit }
}

pub fn Reading.percent_text(self) -> Text {
  if @percent() is some(percent) { "{percent.with_commas()}%" } else { "Over" }
}

pub fn Reading.margin_text(self) -> Text {
  spare = @line.limit.units - @load
  "{weight_text(spare.abs())} {if spare < 0 { "over" } else { "to spare" }}"
}

pub fn Reading.title(self) -> Text { "{@pipe_name}, line {@number}" }
