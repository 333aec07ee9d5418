// Reads a cruise from the text of its four CSV files.
import idmap { Id }
import smtp
import unicode
import ./cruise { Analysis, Bottle, Cruise, Lab, Milliliters, Request, Sample, Volume }
import ./quantity { quantity_text }
import ./ranges { Index, Range }
import ./sample_id { SampleId }
import ./sheet { BadRow, Row }
import ./spelling { log_name_key }

pub data Files { analyses: Text, labs: Text, bottles: Text, requests: Text }

const request_columns: [Str] = ["investigator", "sample", "analysis", "volume_ml"]

// A file that has the first needs them all, so that a mistyped heading can't widen a request.
const range_columns: [Str] = ["stations", "depths_m", "container", "except"]

// Stops after the first file that has mistakes, since the later files refer to the earlier ones.
pub fn read_cruise(files: Files) -> Cruise {
  claim if succeeds { sheet.each_row never failed }
  claim before add_range(so_far, _, index, _) { index.is_of(so_far) }

  var cruise = Cruise.new(), analyses = Analyses {}
  sheet.each_row(
    "analyses.csv",
    files.analyses,
    ["analysis", "destructive"],
    row => analyses.add(row),
  )

  lab_columns: [Str] = ["lab", "email", "capacity", "analyses"]
  sheet.each_row("labs.csv", files.labs, lab_columns, row => add_lab(edit cruise, analyses, row))

  log_columns: [Str] = ["sample", "station", "bottle", "depth_m", "bottle_ml", "container"]
  sheet.each_row("bottles.csv", files.bottles, log_columns, row => add_sample(edit cruise, row))

  index = Index.of(cruise)
  sheet.each_row("requests.csv", files.requests, request_columns, row => {
    invariant index.is_of(cruise)

    if is_range(row) {
      add_range(edit cruise, analyses, index, row)
    } else {
      add_request(edit cruise, analyses, row)
    }
  }, group: range_columns)

  cruise
}

type Analyses { by_name: Map<Text, Analysis> = Map() }

fn Analyses.add(edit self, row: Row) {
  name = row.text("analysis")
  is_destructive = match row.text("destructive").lower_ascii() {
    "yes" => true
    "no" => false
    else => fail BadRow { why: "destructive should be yes or no" }
  }

  key = unicode.name_key(name)
  if @by_name.has(key) { fail BadRow { why: "{name} is listed twice" } }
  @by_name[key] = Analysis { name, is_destructive }
}

fn Analyses.named(self, name: Str) -> Analysis {
  @by_name.get(unicode.name_key(name)) else fail BadRow { why: "{name} isn't in analyses.csv" }
}

fn add_lab(edit cruise: Cruise, analyses: Analyses, row: Row) {
  name = row.text("lab")
  typed = row.text("email")
  email = smtp.Address.parse(typed) else fail BadRow { why: "\"{typed}\" isn't one email address" }
  capacity = parse_count(row.text("capacity"))
    else fail BadRow { why: "capacity should be a whole number of samples" }

  var accepts = List<Text>()
  for listed in row.text("analyses").split(';') {
    if not listed.is_blank() { accepts.push_unique(analyses.named(listed.trim()).name) }
  }

  if not cruise.add_lab(Lab { name, email, capacity, accepts }) {
    fail BadRow { why: "{name} is listed twice" }
  }
}

fn parse_count(cell: Str) -> Size? { Size.of(try cell.to_int()) }

fn volume_in(row: Row, column: Str) -> Milliliters {
  Milliliters.of(row.quantity(column)) else fail BadRow { why: "{column} should be more than 0" }
}

fn add_sample(edit cruise: Cruise, row: Row) {
  typed = row.text("sample")
  identifier = SampleId.of(typed) else fail BadRow { why: sample_id.complaint(typed) }
  first_typed = cruise.find_or_add_identifier(identifier)
  if first_typed != identifier {
    fail BadRow {
      why: "sample {identifier} differs only in leading zeros from an earlier row's {first_typed}",
    }
  }

  container = row.text("container")
  logged = Bottle {
    station: row.text("station"),
    cast: if row.has_column("cast") { row.text("cast") } else { none },
    number: row.text("bottle"),
    depth: row.quantity("depth_m"),
    volume: volume_in(row, "bottle_ml"),
  }

  bottle = cruise.find_or_add_bottle(logged)
  first = cruise.bottles.at(bottle)
  if first.depth != logged.depth or first.volume != logged.volume {
    depth = quantity_text(first.depth)
    volume = quantity_text(first.volume)
    fail BadRow { why: "an earlier row has this bottle at {depth} m, holding {volume} mL" }
  }

  if not cruise.add_sample(Sample { identifier, bottle, container }) {
    fail BadRow { why: "sample {identifier} is listed twice" }
  }
}

fn requested_sample(cruise: Cruise, typed: Str) -> Id<Sample> {
  if sample_id.is_valid(typed) {
    return cruise.samples.find(typed)
      else fail BadRow { why: "sample {typed} isn't in bottles.csv" }
  }

  fail BadRow {
    why: sample_id.complaint(typed)
      + hint("bottles.csv has", sample_id.corrections(typed), cruise)
      + hint("logged, with two digits swapped:", sample_id.swaps(typed), cruise),
  }
}

// Names those of the candidates that are logged, or is empty if none is.
fn hint(opening: Str, candidates: [SampleId], cruise: Cruise) -> Text {
  logged = candidates.filter(id => cruise.samples.find(id) is not none)
  if logged.is_empty() { "" } else { " ({opening} {logged.join(" ")})" }
}

fn requested_lab(cruise: Cruise, row: Row) -> Id<Lab>? {
  if row.has_column("lab") {
    name = try row.optional("lab")
    return cruise.find_lab(name) else fail BadRow { why: "{name} isn't in labs.csv" }
  }

  // The heading may have been mistyped, and then the sample could go to the wrong lab.
  used = request_columns + if row.has_column("stations") { range_columns } else { [] }
  for (column, cell) in row.cells_outside(used) {
    if cruise.find_lab(cell) is some(lab) {
      name = cruise.labs.at(lab).name
      fail BadRow {
        why: "{column} names {name}, but labs are read only from a column headed \"lab\"",
      }
    }
  }

  none
}

// Fails unless the row is plainly either a range or a request for one sample.
fn is_range(row: Row) -> Bool {
  if not row.has_column("stations") { return false }
  if row.optional("sample") is none {
    if row.optional("stations") is none {
      fail BadRow { why: "sample and stations are both blank" }
    }

    return true
  }

  for column in range_columns {
    if row.optional(column) is not none {
      fail BadRow { why: "{column} should be blank in a row that names a sample" }
    }
  }

  false
}

fn requested_volume(row: Row) -> Volume {
  if row.text("volume_ml").equals_no_case_ascii("rest") { return :rest }
  :exactly(volume_in(row, "volume_ml"))
}

fn request_in(row: Row, sample: Id<Sample>, cruise: Cruise, analyses: Analyses) -> Request {
  Request {
    line: row.line,
    sample,
    investigator: row.text("investigator"),
    analysis: analyses.named(row.text("analysis")),
    volume: requested_volume(row),
    only_lab: requested_lab(cruise, row),
  }
}

fn add_request(edit cruise: Cruise, analyses: Analyses, row: Row) {
  // A row that isn't refused becomes one more request, under its own line number.
  claim if succeeds {
    cruise.requests.by_id.values.last() is some(added)
      and cruise.requests.by_id.values == old cruise.requests.by_id.values + [added]
      and added.line == row.line
  }

  request = request_in(row, requested_sample(cruise, row.text("sample")), cruise, analyses)
  if not cruise.add_request(request) {
    fail BadRow {
      why: "{request.investigator} has already asked for {request.analysis.name} on this sample",
    }
  }
}

fn range_in(row: Row, cruise: Cruise, index: Index) -> Range {
  excepted = row.optional("except") else ""
  Range {
    stations: ranges.read_stations(row.text("stations"), index),
    depths: ranges.read_depths(row.optional("depths_m") else ""),
    container: row.optional("container").map(log_name_key),
    left_out: Set.of(ranges.items_in(excepted).map(typed => requested_sample(cruise, typed))),
  }
}

fn check_one_from_each_bottle(cruise: Cruise, samples: [Id<Sample>]) {
  var firsts = List<Id<Sample>?>.filled(cruise.bottles.by_id.size(), none)
  for id in samples {
    bottle = cruise.bottles.by_id.position_of(cruise.samples.at(id).bottle)
    if replace(edit firsts[bottle], id) is some(first) {
      both = "{cruise.samples.at(first).identifier} and {cruise.samples.at(id).identifier}"
      fail BadRow { why: "container is blank, and samples {both} are from one bottle" }
    }
  }
}

fn add_range(edit cruise: Cruise, analyses: Analyses, index: Index, row: Row) {
  claim identical(cruise.samples, old cruise.samples)
    and identical(cruise.bottles, old cruise.bottles)

  // A row that is refused asks for nothing.
  claim if fails {
    cruise.requests.by_id.values == old cruise.requests.by_id.values
  }

  // Any other adds one request for each sample that it matches and doesn't skip, in the log's
  // order.
  claim if succeeds and index.is_of(old cruise) {
    last range_in returned range
      and last request_in returned like
      and like.line == row.line
      and cruise.requests.by_id.values.size > old cruise.requests.by_id.values.size
      and cruise.requests.by_id.values
        == old cruise.requests.by_id.values
          + (old cruise).samples.by_id.ids()
            .filter(sample => index.matches(range, old cruise, sample))
            .filter(sample => not (old cruise).has_asked(like, sample))
            .map(sample => Request { ..like, sample })
  }

  range = range_in(row, cruise, index)
  matched = index.matching(range, proof_only(cruise))
  first = matched.first() else fail BadRow { why: "no sample in bottles.csv matches this row" }
  if range.container is none { check_one_from_each_bottle(cruise, matched) }

  request = request_in(row, first, cruise, analyses)
  if cruise.add_requests(request, matched) == 0 {
    asked = "{request.investigator} has already asked for {request.analysis.name}"
    fail BadRow { why: "{asked} on every sample that this row matches" }
  }
}
