// Finds the samples that a range row of requests.csv matches.
import idmap { Id }
import unicode
import ./cruise { Bottle, Cruise, Sample, ends_with_decimal_point, position_key }
import ./sheet { BadRow, Quantity }

// Returns the items of a list that is separated by semicolons.
pub fn items_in(cell: Str) -> List<Str> {
  cell.split(';').map(item => unicode.trim(item)).filter(item => not item.is_empty())
}

// It may be of any length. With no leading zeros, the longer of two is the larger.
data WholeNumber { length: Size, digits: Text }

WholeNumber is Ordered

// A station that is a prefix, perhaps empty, and then a whole number.
data Numbered { prefix: Text, number: WholeNumber }

fn numbered(key: Str) -> Numbered? {
  (prefix, digits) = unicode.split_suffix_where(key, char => char.is_digit())
  if digits.is_empty() or ends_with_decimal_point(prefix) { return none }
  Numbered { prefix, number: WholeNumber { length: digits.size, digits } }
}

pub data StationSpan { prefix: Text, first: WholeNumber, last: WholeNumber }

// A station that is listed alone is kept as its `position_key`.
pub type Stations = all | listed(alone: Set<Text>, spans: List<StationSpan>)

pub data DepthSpan { top: Quantity, bottom: Quantity? }

pub data Range {
  stations: Stations,
  depths: List<DepthSpan>,
  container: Text?,  // its `name_key`
  left_out: Set<Id<Sample>>,
}

fn malformed(column: Str, item: Str, example: Str) -> BadRow {
  BadRow { why: "{column} has \"{item}\", which isn't {example}" }
}

fn backwards(column: Str, item: Str) -> BadRow {
  BadRow { why: "{column} has \"{item}\", which runs backwards" }
}

fn read_station_span(item: Str) -> StationSpan {
  ends = item.split_text("..").map(end => numbered(position_key(end)))
  if ends is [some(first), some(last)] and first.prefix == last.prefix {
    if first.number > last.number { fail backwards("stations", item) }
    return StationSpan { prefix: first.prefix, first: first.number, last: last.number }
  }

  fail malformed("stations", item, "a span such as 3..12 or A3..A12")
}

pub fn read_stations(cell: Str, index: Index) -> Stations {
  items = items_in(cell)
  if items is [only] and only.equals_no_case_ascii("all") { return :all }

  var alone = Set<Text>(), spans = List<StationSpan>()
  for item in items {
    if item.contains("..") {
      spans.push(read_station_span(item))
    } else {
      key = position_key(item)
      if not index.stations.has(key) {
        fail BadRow { why: "station \"{item}\" isn't in bottles.csv" }
      }

      alone.add(key)
    }
  }

  :listed(alone, spans)
}

fn parse_depth(typed: Str) -> Quantity? {
  depth = try Quantity.read(unicode.trim(typed))
  if depth >= 0 { depth } else { none }
}

fn parse_depth_span(item: Str) -> DepthSpan? {
  if item.contains("...") { return none }  // 0...5 could end at 5 or at .5.
  (start, end) = item.cut_text("..")
  top = try parse_depth(start)
  match end {
    none => DepthSpan { top, bottom: top }
    some("") => DepthSpan { top, bottom: none }
    some(typed) => DepthSpan { top, bottom: try parse_depth(typed) }
  }
}

pub fn read_depths(cell: Str) -> List<DepthSpan> {
  items = items_in(cell)
  if items.is_empty() { return [DepthSpan { top: 0, bottom: none }] }

  items.map(item => {
    span = parse_depth_span(item)
      else fail malformed("depths_m", item, "a depth or a span such as 5, 10..200 or 1000..")
    if span.bottom is some(bottom) and bottom < span.top { fail backwards("depths_m", item) }
    span
  })
}

fn Stations.covers(self, key: Text, parts: Numbered?) -> Bool {
  :listed(alone, spans) = self else return true
  alone.has(key)
    or (parts is some(station)
      and spans.any(
        span => span.prefix == station.prefix and span.first <= station.number <= span.last
      ))
}

// What a range looks at in one sample. Its station is a position in the index's `stations`.
data Entry { sample: Id<Sample>, station: Int, depth: Quantity, container: Text }

// The bottle log, with each name's key worked out once and not for every range.
pub type Index { stations: Map<Text, Numbered?>, entries: List<Entry> }

pub fn Index.of(cruise: Cruise) -> Index {
  var stations = Map<Text, Numbered?>(), entries = List<Entry>()
  for id in cruise.samples.by_id.ids() {
    sample = cruise.samples.at(id)
    key = cruise.station_of(id)
    entries.push(Entry {
      sample: id,
      station: stations.position_or_insert(key, numbered(key)),
      depth: cruise.bottles.at(sample.bottle).depth,
      container: unicode.name_key(sample.container),
    })
  }

  Index { stations, entries }
}

// Returns the samples that pass all four parts of the range, in the order of the log.
pub fn Index.matching(self, range: Range) -> List<Id<Sample>> {
  is_covered = @stations.map((key, parts) => range.stations.covers(key, parts))
  var matched = List<Id<Sample>>()
  for entry in @entries {
    if is_covered[entry.station]
        and range.depths.any(span => span.top <= entry.depth <= (span.bottom else entry.depth))
        and (range.container is none or range.container == entry.container)
        and not range.left_out.has(entry.sample) {
      matched.push(entry.sample)
    }
  }

  matched
}
