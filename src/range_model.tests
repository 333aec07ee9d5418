// A drawn log and drawn range rows, and how to write those out one sample to a row. This is written
// from README.md's rules, and uses none of the program's code.
import ./fixtures { range_header }
import ./model { Analysis, Investigator, Lab, Portion, volume_cell }

const identifiers: [Str] = ["1093", "1010", "1086", "1029", "1078", "1032", "1064", "1041"]

type Prefix = bare | a

table Station | typed: Str | respelled: Str | prefix: Prefix? | number: Int {
  twelve      | "12"       | "012.0"        | :bare           | 12
  seven       | "7"        | "07"           | :bare           | 7
  a3          | "A3"       | "a 3.00"       | :a              | 3
  a10         | "A10"      | "a010"         | :a              | 10
  a7_5        | "A7.5"     | "a 07.5"       | none            | 7
}

type Depth = Int where 1 <= it <= 3  // in steps of 4.5 m, so that their order isn't their texts'
type Container = glass | vial
type Position = Int where 0 <= it < 8

fn meters(depth: Depth) -> Text { "{F64(depth) * 4.5}" }

// There's a bottle for each station, cast and depth.
pub data Logged {
  station: Station,
  is_second_cast: Bool,
  depth: Depth,
  container: Container,
  is_respelled: Bool,
}

pub fn bottles_csv(log: [Logged]) -> Text {
  var text = "sample,station,cast,bottle,depth_m,bottle_ml,container\n"
  for at, sample in log {
    station = if sample.is_respelled { sample.station.respelled } else { sample.station.typed }
    name = sample.container.name
    container = if sample.is_respelled { name.upper_ascii() } else { "{name}" }
    bottle = "{station},{if sample.is_second_cast { 2 } else { 1 }},{sample.depth}"
    text.add("{identifiers[at]},{bottle},{meters(sample.depth)},1000,{container}\n")
  }

  text
}

type Number = Int where 2 <= it <= 13
type StationItem = alone(Station) | span(Prefix, Number, Number)
type DepthItem = at(Depth) | between(Depth, Depth) | from(Depth)

// Spans are typed from the smaller end, since most rows should be good.
fn StationItem.typed(self) -> Text {
  match self {
    :alone(station) => station.respelled
    :span(:bare, a, b) => "{min(a, b)}..0{max(a, b)}"
    :span(:a, a, b) => "a{min(a, b)} .. A {max(a, b)}"
  }
}

fn StationItem.covers(self, station: Station) -> Bool {
  match self {
    :alone(listed) => listed == station
    :span(prefix, a, b) => station.prefix == prefix and min(a, b) <= station.number <= max(a, b)
  }
}

fn DepthItem.typed(self) -> Text {
  match self {
    :at(depth) => meters(depth)
    :between(a, b) => "{meters(min(a, b))} ..{meters(max(a, b))}"
    :from(depth) => "{meters(depth)}.."
  }
}

fn DepthItem.covers(self, depth: Depth) -> Bool {
  match self {
    :at(listed) => listed == depth
    :between(a, b) => min(a, b) <= depth <= max(a, b)
    :from(top) => top <= depth
  }
}

data Range {
  stations: [StationItem; 2]?,
  depths: [DepthItem; 2]?,
  container: Container?,
  left_out: [Position; 2]?,
}

type Samples = named(Position) | range(Range)

pub data Row {
  investigator: Investigator,
  samples: Samples,
  analysis: Analysis,
  portion: Portion?,
  lab: Lab?,
}

fn Row.typed(self) -> Text {
  cells = match @samples {
    :named(at) => "{identifiers[at]},,,,"
    :range(range) => [
      "",
      range.stations.map(items => items.map(item => item.typed()).join("; ")) else "All",
      range.depths.map(items => items.map(item => item.typed()).join(" ;;")) else "",
      range.container?.name else "",
      range.left_out.map(items => items.map(at => identifiers[at]).join(";")) else "",
    ].join(",")
  }

  "{@investigator.name},{cells},{@analysis.name},{volume_cell(@portion)},{@lab?.name else ""}\n"
}

pub fn requests_csv(rows: [Row]) -> Text {
  "{range_header}\n{rows.map(row => row.typed()).join("")}"
}

// Returns none if the row is bad, whatever the rows before it ask for.
fn matches(samples: Samples, log: [Logged]) -> List<Position>? {
  range = match samples {
    :named(at) => return [at]
    :range(range) => range
  }

  if range.stations is some(items)
      and items.any(
        item => item is :alone(station) and not log.any(sample => sample.station == station)
      ) {
    return none
  }

  var found = List<Position>(), bottles = Set<(Station, Bool, Depth)>()
  for at, sample in log {
    if range.stations is some(items) and not items.any(item => item.covers(sample.station)) {
      continue
    }

    if range.depths is some(items) and not items.any(item => item.covers(sample.depth)) { continue }
    if range.container is some(container) and container != sample.container { continue }
    if range.left_out is some(items) and items.has(at) { continue }

    is_new_bottle = bottles.add((sample.station, sample.is_second_cast, sample.depth))
    if range.container is none and not is_new_bottle { return none }
    found.push(at)
  }

  found
}

// Returns the rows that each row stands for. A bad row stands for none.
pub fn written_out(rows: [Row], log: [Logged]) -> List<List<Row>> {
  var asked = Set<(Investigator, Analysis, Position)>()
  rows.map(row => {
    (matches(row.samples, log) else [])
      .filter(at => asked.add((row.investigator, row.analysis, at)))
      .map(at => Row { ..row, samples: :named(at) })
  })
}
