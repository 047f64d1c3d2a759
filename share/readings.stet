// The load on each line, and on each pipe that has a limit, set beside that for people to read.
import ./loads { Hang, weight_of_pieces }
import ./strain
import ./strain { Strain }
import ./units { Limit, Position, weight_text }
import ./words { isolated }

// `number` counts from 1.
pub data WhichLine { number: Int, position: Position }

// One that has no `line` is for the pipe as a whole. `load` is in grams.
pub data Reading { pipe_name: Text, line: WhichLine?, limit: Limit, load: Int } where load >= 0

// Whether a reading has the name, the limit and the load of the line at this index.
spec fn Reading.is_of(self, hang: Hang, index: Int) -> Bool {
  0 <= index < hang.pipe.lines.size
    and @pipe_name == hang.pipe.name
    and @line?.number == index + 1
    and @line?.position == hang.pipe.lines[index].position
    and @limit == hang.pipe.lines[index].limit
    and @load == hang.loads()[index]
}

pub fn of_hang(hang: Hang) -> List<Reading> {
  claim result.size == hang.pipe.lines.size
  claim every i in 0..result.size { result[i].is_of(hang, i) }
  claim result.sum(reading => reading.load) == hang.pieces.sum(piece => piece.weight.units)

  (pipe, loads) = (hang.pipe, hang.loads())
  List.filled_by(loads.size, i => Reading {
    pipe_name: pipe.name,
    line: WhichLine { number: i + 1, position: pipe.lines[i].position },
    limit: pipe.lines[i].limit,
    load: loads[i],
  })
}

// Returns none if the pipe has no limit of its own.
pub fn of_whole(hang: Hang) -> Reading? {
  claim (result is none) == (hang.pipe.limit is none)
  claim if result is some(reading) { reading.is_of_whole(hang) }

  Reading { pipe_name: hang.pipe.name, line: none, limit: try hang.pipe.limit, load: hang.weight() }
}

// Whether a reading has the pipe's name and its own limit, and the load of all its lines together.
spec fn Reading.is_of_whole(self, hang: Hang) -> Bool {
  @pipe_name == hang.pipe.name
    and @line is none
    and hang.pipe.limit == @limit
    and @load == hang.loads().sum()
}

pub fn of_lines(hangs: [Hang]) -> List<Reading> {
  // No line is left out, and no reading is made up.
  claim every hang in hangs {
    every i in 0..hang.pipe.lines.size {
      any reading in result { reading.is_of(hang, i) }
    }
  }

  claim every reading in result {
    reading.line is some(line) and any hang in hangs { reading.is_of(hang, line.number - 1) }
  }

  // The loads that people read add up to the weight that they're told is hung.
  claim result.sum(reading => reading.load) == weight_of_pieces(hangs)

  var all = List<Reading>()
  for at, hang in hangs {
    invariant all.sum(reading => reading.load) == weight_of_pieces(hangs[..at])

    all.append(of_hang(hang))
  }

  all
}

// Every line comes before any pipe, so that a line wins a tie for the tightest.
pub fn of_plan(hangs: [Hang]) -> List<Reading> {
  claim result.size >= of_lines(hangs).size and result[..of_lines(hangs).size] == of_lines(hangs)
  claim every hang in hangs {
    if of_whole(hang) is some(whole) { result.has(whole) }
  }

  claim every reading in result[of_lines(hangs).size..] {
    any hang in hangs { of_whole(hang) == reading }
  }

  of_lines(hangs) + hangs.filter_map(hang => of_whole(hang))
}

// The line or pipe that has used the largest share of its limit, or the first of several that have.
pub fn tightest(hangs: [Hang]) -> Reading? {
  claim (result is none) == hangs.is_empty()
  claim if result is some(named) { of_plan(hangs).has(named) }

  claim if result is some(named) {
    every other in of_plan(hangs) { uses_no_more(other, named) }
  }

  // A pipe is only named if it's tighter than every line.
  claim if result is some(named) and named.line is none {
    every other in of_lines(hangs) { not uses_no_more(named, other) }
  }

  // Someone who looks only at this one can't think that the plan is safer than it is.
  claim if result is some(named) { named.strain() == strain.of_plan(hangs) }

  all = of_plan(hangs)
  var found = copy try all.first()
  for at, reading in all {
    invariant all.has(found) and every i in 0..at { uses_no_more(all[i], found) }

    if reading.is_tighter_than(found) {
      prove every i in 0..at { uses_no_more(all[i], reading) } by {
        shares_are_ordered(all[i], found, reading)
      }

      found = reading
    }
  }

  prove every other in all { is_no_worse(other.strain(), found.strain()) } by {
    strain_follows_share(other, found)
  }

  // So no line or pipe is worse than the one that was found, and that's one of them.
  prove every other in of_lines(hangs) { is_no_worse(other.strain(), found.strain()) }
  prove is_no_worse(strain.of_plan(hangs), found.strain())
  prove of_lines(hangs).has(found) or any hang in hangs { of_whole(hang) == found }

  found
}

// Whether `a` uses no more of its limit than `b` does of its own. Any load is more than none.
spec fn uses_no_more(a: Reading, b: Reading) -> Bool {
  a.load == 0 or (b.load > 0 and a.load * b.limit.units <= b.load * a.limit.units)
}

proof fn shares_are_ordered(a: Reading, b: Reading, c: Reading) {
  require uses_no_more(a, b) and uses_no_more(b, c)
  claim uses_no_more(a, c)
}

spec fn is_no_worse(a: Strain, b: Strain) -> Bool { a is :safe or a == b or b is :over }

proof fn strain_follows_share(a: Reading, b: Reading) {
  require uses_no_more(a, b)
  claim is_no_worse(a.strain(), b.strain())
}

// This compares the exact shares, since two that differ can round to the same percentage.
pub fn Reading.is_tighter_than(self, other: Reading) -> Bool {
  if other.load == 0 { return @load > 0 }
  i128(@load) * other.limit.units > i128(other.load) * @limit.units
}

pub fn Reading.strain(self) -> Strain { strain.of_load(@load, @limit) }

// This rounds so that it never contradicts the strain, as 80% for 79.9 or 100% for 100.1 would.
// It's none if there's a load on something that's out of service.
pub fn Reading.percent(self) -> Int? {
  claim (result is none) == (@limit == 0 and @load != 0)
  claim if @load == 0 { result == 0 }
  spec most = @limit.units
  claim if result is some(shown) and 0 < @load <= most {
    shown * most <= 100 * @load < (shown + 1) * most
  }

  claim if result is some(shown) and @load > most {
    (shown - 1) * most < 100 * @load <= shown * most
  }

  claim if result is some(shown) {
    (shown > 100) == (@strain() is :over) and (shown < 80) == (@strain() is :safe)
  }

  limit = @limit.units
  if @load == 0 { return 0 }
  if limit == 0 { return none }
  if @load > limit { (@load * 100).ceil_div(limit) } else { @load * 100 / limit }
}

pub fn Reading.percent_text(self) -> Text {
  if @percent() is some(percent) { "{percent.with_commas()}%" } else { "Over" }
}

// How many more grams it can take. It's negative if that many have to come off.
pub fn Reading.spare(self) -> Int {
  claim @load + result == @limit.units

  @limit.units - @load
}

pub fn Reading.margin_text(self) -> Text {
  // What's over its limit is never said to have room, nor the other way round.
  claim if @strain() is :over {
    result == "{weight_text(@spare().abs())} over"
  } else {
    result == "{weight_text(@spare())} to spare"
  }

  spare = @spare()
  "{weight_text(spare.abs())} {if spare < 0 { "over" } else { "to spare" }}"
}

pub fn Reading.title(self) -> Text { @title_with(isolated(@pipe_name)) }

// To sort by, and to tell rows apart. Two pipes that an earlier release saved can share a title.
pub fn Reading.row_key(self) -> Text { @title_with(@pipe_name) }

fn Reading.title_with(self, name: Str) -> Text {
  if @line is some(line) { "{name}, line {line.number}" } else { "{name} as a whole" }
}
