// Reads a cruise from the text of its four CSV files.
import idmap { Id }
import smtp
import unicode
import ./cruise { Analysis, Bottle, Cruise, Lab, Milliliters, Request, Sample }
import ./sample_id { SampleId }
import ./sheet { BadRow, Row }

pub data Files { analyses: Text, labs: Text, bottles: Text, requests: Text }

const request_columns: [Str] = ["investigator", "sample", "analysis", "volume_ml"]

// Stops after the first file that has mistakes, since the later files refer to the earlier ones.
pub fn read_cruise(files: Files) -> Cruise {
  claim if succeeds { sheet.each_row never failed }

  var cruise = Cruise.new(), analyses = Analyses {}
  sheet.each_row(
    "analyses.csv",
    files.analyses,
    ["analysis", "destructive"],
    row => analyses.add(row),
  )

  lab_columns: [Str] = ["lab", "email", "capacity", "analyses"]
  sheet.each_row("labs.csv", files.labs, lab_columns, row => add_lab(edit cruise, analyses, row))

  log_columns: [Str] = ["sample", "station", "bottle", "depth_m", "bottle_ml", "container"]
  sheet.each_row("bottles.csv", files.bottles, log_columns, row => add_sample(edit cruise, row))

  sheet.each_row(
    "requests.csv",
    files.requests,
    request_columns,
    row => add_request(edit cruise, analyses, row),
  )

  cruise
}

type Analyses { by_name: Map<Text, Analysis> = Map() }

fn Analyses.add(edit self, row: Row) {
  name = row.text("analysis")
  is_destructive = match row.text("destructive").lower_ascii() {
    "yes" => true
    "no" => false
    else => fail BadRow { why: "destructive should be yes or no" }
  }

  key = unicode.name_key(name)
  if @by_name.has(key) { fail BadRow { why: "{name} is listed twice" } }
  @by_name[key] = Analysis { name, is_destructive }
}

fn Analyses.named(self, name: Str) -> Analysis {
  @by_name.get(unicode.name_key(name)) else fail BadRow { why: "{name} isn't in analyses.csv" }
}

fn add_lab(edit cruise: Cruise, analyses: Analyses, row: Row) {
  name = row.text("lab")
  typed = row.text("email")
  email = smtp.Address.parse(typed) else fail BadRow { why: "\"{typed}\" isn't one email address" }
  capacity = parse_count(row.text("capacity"))
    else fail BadRow { why: "capacity should be a whole number of samples" }

  var accepts = List<Text>()
  for listed in row.text("analyses").split(';') {
    if not listed.is_blank() { accepts.push_unique(analyses.named(listed.trim()).name) }
  }

  if not cruise.add_lab(Lab { name, email, capacity, accepts }) {
    fail BadRow { why: "{name} is listed twice" }
  }
}

fn parse_count(cell: Str) -> Size? { Size.of(try cell.to_int()) }

fn volume_in(row: Row, column: Str) -> Milliliters {
  Milliliters.of(row.quantity(column)) else fail BadRow { why: "{column} should be more than 0" }
}

fn add_sample(edit cruise: Cruise, row: Row) {
  typed = row.text("sample")
  identifier = SampleId.of(typed) else fail BadRow { why: sample_id.complaint(typed) }
  container = row.text("container")
  logged = Bottle {
    station: row.text("station"),
    cast: if row.has_column("cast") { row.text("cast") } else { none },
    number: row.text("bottle"),
    depth: row.quantity("depth_m"),
    volume: volume_in(row, "bottle_ml"),
  }

  bottle = cruise.find_or_add_bottle(logged)
  first = cruise.bottles.at(bottle)
  if first.depth != logged.depth or first.volume != logged.volume {
    depth = sheet.quantity_text(first.depth)
    volume = sheet.quantity_text(first.volume)
    fail BadRow { why: "an earlier row has this bottle at {depth} m, holding {volume} mL" }
  }

  if not cruise.add_sample(Sample { identifier, bottle, container }) {
    fail BadRow { why: "sample {identifier} is listed twice" }
  }
}

fn requested_sample(cruise: Cruise, typed: Str) -> Id<Sample> {
  if sample_id.is_valid(typed) {
    return cruise.samples.find(typed)
      else fail BadRow { why: "sample {typed} isn't in bottles.csv" }
  }

  logged = sample_id.corrections(typed).filter(id => cruise.samples.find(id) is not none)
  hint = if logged.is_empty() { "" } else { " (bottles.csv has {logged.join(" ")})" }
  fail BadRow { why: sample_id.complaint(typed) + hint }
}

fn requested_lab(cruise: Cruise, row: Row) -> Id<Lab>? {
  if row.has_column("lab") {
    name = try row.optional("lab")
    return cruise.find_lab(name) else fail BadRow { why: "{name} isn't in labs.csv" }
  }

  // The heading may have been mistyped, and then the sample could go to the wrong lab.
  for (column, cell) in row.cells_outside(request_columns) {
    if cruise.find_lab(cell) is some(lab) {
      name = cruise.labs.at(lab).name
      fail BadRow {
        why: "{column} names {name}, but labs are read only from a column headed \"lab\"",
      }
    }
  }

  none
}

fn add_request(edit cruise: Cruise, analyses: Analyses, row: Row) {
  // A row that isn't refused becomes one more request, under its own line number.
  claim if succeeds {
    cruise.requests.by_id.values.last() is some(added)
      and cruise.requests.by_id.values == old cruise.requests.by_id.values + [added]
      and added.line == row.line
  }

  request = Request {
    line: row.line,
    sample: requested_sample(cruise, row.text("sample")),
    investigator: row.text("investigator"),
    analysis: analyses.named(row.text("analysis")),
    volume: volume_in(row, "volume_ml"),
    only_lab: requested_lab(cruise, row),
  }

  if not cruise.add_request(request) {
    fail BadRow {
      why: "{request.investigator} has already asked for {request.analysis.name} on this sample",
    }
  }
}
