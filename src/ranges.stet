// Finds the samples that a range row of requests.csv matches.
import idmap { Id }
import unicode
import ./cruise { Cruise, Sample }
import ./quantity { Quantity }
import ./sheet { BadRow }
import ./spelling { ends_with_decimal_point, log_name_key }

// Returns the items of a list that is separated by semicolons.
pub fn items_in(cell: Str) -> List<Str> {
  cell.split(';').map(item => unicode.trim(item)).filter(item => not item.is_empty())
}

// A station that is a prefix, perhaps empty, and then a whole number of any length. A number has no
// leading zeros, so stations with one prefix sort by their numbers.
data Numbered { prefix: Text, length: Size, digits: Text }

Numbered is Ordered

fn numbered(key: Str) -> Numbered? {
  (prefix, digits) = unicode.split_suffix_where(key, char => char.is_digit())
  if digits.is_empty() or ends_with_decimal_point(prefix) { return none }
  Numbered { prefix, length: digits.size, digits }
}

pub data DepthSpan { top: Quantity, bottom: Quantity? }

pub data Range {
  stations: List<Bool>,  // whether it covers each of the index's stations
  depths: List<DepthSpan>,
  container: Text?,  // its `log_name_key`
  left_out: Set<Id<Sample>>,
}

fn malformed(column: Str, item: Str, example: Str) -> BadRow {
  BadRow { why: "{column} has \"{item}\", which isn't {example}" }
}

fn backwards(column: Str, item: Str) -> BadRow {
  BadRow { why: "{column} has \"{item}\", which runs backwards" }
}

fn read_station_span(item: Str) -> (Numbered, Numbered) {
  ends = item.split_text("..").map(end => numbered(log_name_key(end)))
  if ends is [some(first), some(last)] and first.prefix == last.prefix {
    if first > last { fail backwards("stations", item) }
    return (first, last)
  }

  fail malformed("stations", item, "a span such as 3..12 or A3..A12")
}

// Returns whether the cell covers each of the index's stations.
pub fn read_stations(cell: Str, index: Index) -> List<Bool> {
  items = items_in(cell)
  is_all = items is [only] and only.equals_no_case_ascii("all")
  var is_covered = List.filled(index.stations.size, is_all)
  if is_all { return is_covered }

  for item in items {
    if item.contains("..") {
      (first, last) = read_station_span(item)
      start = index.in_order.partition_point(((station, _)) => station < first)
      end = index.in_order.partition_point(((station, _)) => station <= last)
      for (_, at) in index.in_order[start..end] { is_covered[at] = true }
    } else {
      at = index.stations.position(log_name_key(item))
        else fail BadRow { why: "station \"{item}\" isn't in bottles.csv" }
      is_covered[at] = true
    }
  }

  is_covered
}

fn parse_depth(typed: Str) -> Quantity? {
  depth = try Quantity.read(unicode.trim(typed))
  if depth >= 0 { depth } else { none }
}

fn parse_depth_span(item: Str) -> DepthSpan? {
  if item.contains("...") { return none }  // 0...5 could end at 5 or at .5.
  (start, end) = item.cut_text("..")
  top = try parse_depth(start)
  match end {
    none => DepthSpan { top, bottom: top }
    some("") => DepthSpan { top, bottom: none }
    some(typed) => DepthSpan { top, bottom: try parse_depth(typed) }
  }
}

pub fn read_depths(cell: Str) -> List<DepthSpan> {
  items = items_in(cell)
  if items.is_empty() { return [DepthSpan { top: 0, bottom: none }] }

  items.map(item => {
    span = parse_depth_span(item)
      else fail malformed("depths_m", item, "a depth or a span such as 5, 10..200 or 1000..")
    if span.bottom is some(bottom) and bottom < span.top { fail backwards("depths_m", item) }
    span
  })
}

// What a range looks at in one sample. Its station is a position in the index's `stations`.
data Entry { sample: Id<Sample>, station: Int, depth: Quantity, container: Text }

// The bottle log, with each name's key worked out once and not for every range.
pub type Index {
  stations: Set<Text>,
  in_order: List<(Numbered, Int)>,  // the stations that a span can cover, with their positions
  entries: List<Entry>,
}

// Whether the index has each of the cruise's samples in its place, with that sample's details.
pub spec fn Index.is_of(self, cruise: Cruise) -> Bool {
  @entries.size == cruise.samples.by_id.ids().size and every at, entry in @entries {
    entry.sample == cruise.samples.by_id.ids()[at]
      and cruise.samples.get(entry.sample) is some(sample)
      and cruise.bottles.get(sample.bottle)?.depth == entry.depth
      and log_name_key(sample.container) returns _
      and log_name_key(sample.container) == entry.container
      and @stations.position(cruise.bottles.name_of(sample.bottle).0) == entry.station
  }
}

pub fn Index.of(cruise: Cruise) -> Index {
  claim result.is_of(cruise)

  samples = cruise.samples.by_id.ids()
  stations = Set.of(samples.map(id => cruise.station_of(id)))
  var in_order = List<(Numbered, Int)>()
  for at in 0..stations.size {
    if numbered(stations.key_at(at)) is some(station) { in_order.push((station, at)) }
  }

  in_order.sort()
  entries = samples.map(id => Entry {
    sample: id,
    station: stations.position(cruise.station_of(id)) else panic("every station was added"),
    depth: cruise.bottles.at(cruise.samples.at(id).bottle).depth,
    container: log_name_key(cruise.samples.at(id).container),
  })

  Index { stations, in_order, entries }
}

// Whether the sample's own row of the log passes all four parts of the range.
pub spec fn Index.matches(self, range: Range, cruise: Cruise, id: Id<Sample>) -> Bool {
  sample = cruise.samples.get(id) else return false
  bottle = cruise.bottles.get(sample.bottle) else return false
  station = @stations.position(cruise.bottles.name_of(sample.bottle).0) else return false
  is_at_depth = any span in range.depths {
    span.top <= bottle.depth and if span.bottom is some(bottom) { bottle.depth <= bottom }
  }

  range.stations.get(station) == true
    and is_at_depth
    and (range.container is none or range.container == log_name_key(sample.container))
    and not range.left_out.has(id)
}

// Returns the samples that pass all four parts of the range, in the order of the log.
pub fn Index.matching(self, range: Range, cruise: ProofOnly<Cruise>) -> List<Id<Sample>> {
  claim if @is_of(cruise) {
    result == cruise.samples.by_id.ids().filter(id => @matches(range, cruise, id))
  }

  var matched = List<Id<Sample>>()
  for at, entry in @entries {
    invariant if @is_of(cruise) {
      matched == cruise.samples.by_id.ids()[..at].filter(id => @matches(range, cruise, id))
    }

    if range.stations[entry.station]
        and range.depths.any(span => span.top <= entry.depth <= (span.bottom else entry.depth))
        and (range.container is none or range.container == entry.container)
        and not range.left_out.has(entry.sample) {
      matched.push(entry.sample)
    }
  }

  matched
}
