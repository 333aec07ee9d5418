import tasks
import ./fixtures { files_with, range_header }

fn mistakes_in(files: Files) -> List<Text> {
  _ = read_cruise(files) catch e { return e.messages }
  []
}

test "samples from one bottle share it, and names match in any case" {
  cruise = read_cruise(files_with("Ann,1029,dic,12.5,KIEL\n"))
  expect cruise.samples.by_id.size() == 4 and cruise.bottles.by_id.size() == 3

  request = cruise.requests.by_id.values[0]
  expect request.analysis == Analysis { name: "DIC", is_destructive: true }
  expect request.volume == :exactly(12.5) and request.line == 2
  expect request.only_lab is some(lab) and cruise.labs.at(lab).name == "Kiel"
}

test "a bottle is the same however its numbers are written, and the cast is optional" {
  bottles =
    "sample,station,bottle,depth_m,bottle_ml,container\n1010,007,01,5,90,a\n1029,7,1,5.0,90,b"
  expect read_cruise(Files { ..files_with(""), bottles }).bottles.by_id.size() == 1
}

test "leading zeros don't make a second bottle of one whose number is too long for an Int" {
  number = "20270107132509000001"
  header = "sample,station,bottle,depth_m,bottle_ml,container"
  bottles = "{header}\n1010,7,{number},5,90,a\n1029,7,0{number},5,90,b"
  expect read_cruise(Files { ..files_with(""), bottles }).bottles.by_id.size() == 1
}

// Whether two rows that differ in just one of station, cast and bottle are for the same bottle. The
// answer has to be the same for all three.
fn share_a_bottle(first: Str, second: Str) -> Bool {
  answers = ["station,cast,bottle", "cast,bottle,station", "bottle,station,cast"].map(columns => {
    bottles = """
      sample,{columns},depth_m,bottle_ml,container
      1010,{first},1,1,5,90,a
      1029,{second},1,1,5,90,b
      """
    read_cruise(Files { ..files_with(""), bottles }).bottles.by_id.size() == 1
  })

  expect Set.of(answers).size == 1
  answers[0]
}

type Zeros = Int where 0 <= it <= 25

// A number of up to 45 digits, with zeros typed before it.
data TypedNumber { zeros: Zeros, digits: u64, exponent: Zeros }

fn TypedNumber.plain(self) -> Text {
  if @digits == 0 { "0" } else { "{@digits}{"0".repeat(@exponent)}" }
}

fn TypedNumber.typed(self) -> Text { "0".repeat(@zeros) + @plain() }

test "two rows share a bottle exactly when their numbers are equal, however long they are" (
  first: TypedNumber,
  other: TypedNumber,
) {
  second = each(other, TypedNumber { ..first, zeros: other.zeros })
  expect share_a_bottle(first.typed(), second.typed()) == (first.plain() == second.plain())
}

// A name is made of parts, and names with different parts are different.
table Part    | text: Str {
  letter      | "é"
  abbreviated | "st."
  dash        | "-"
  zero        | "0"
  one         | "1"
  seven       | "7"
  ten         | "10"
  seventy     | "70"
  seventy_one | "71"
  point_1     | "7.1"
  point_01    | "7.01"
  point_10    | "7.10"
}

fn Part.is_number(self) -> Bool { @text[0].is_digit() }

table Gap    | text: Str {
  tight      | ""
  space      | " "
  two_spaces | "  "
  no_break   | "\u{a0}"
}

type Few = Int where 0 <= it <= 2

// All that may vary in how a part is typed.
data Spelling { is_upper: Bool, gap: Gap, around_point: Gap, zeros: Few, final_zeros: Few }

fn spelled(parts: [Part], spellings: [Spelling]) -> Text {
  var typed = ""
  for at, part in parts {
    spelling = spellings[at]
    point = "{spelling.around_point.text}.{spelling.around_point.text}"
    is_second_number = part.is_number() and at > 0 and parts[at - 1].is_number()
    typed.add(if is_second_number and spelling.gap is :tight { " " } else { spelling.gap.text })
    if part.is_number() { typed.add("0".repeat(spelling.zeros)) }

    text = part.text.replace(".", point)
    typed.add(if spelling.is_upper { unicode.upper(text) } else { text })
    if part.is_number() and at == parts.size - 1 and spelling.final_zeros > 0 {
      typed.add(point + "0".repeat(spelling.final_zeros))
    }
  }

  typed
}

// Returns the name, and the names that are a part longer or shorter or differ in one part.
fn names_near(parts: [Part; 3], name: [Part]) -> List<List<Part>> {
  var others: List<List<Part>> = [parts[..1], parts[..2], parts[..3]]
  for at in 0..name.size {
    for part in Part.all { others.push(name[..at] + [part] + name[at + 1..]) }
  }

  others
}

test "two rows share a bottle exactly when their names have the same parts, however they're typed" (
  parts: [Part; 3],
  last: Few,
  first: [Spelling; 3],
  second: [Spelling; 3],
) {
  name = copy parts[..last + 1]
  for other in names_near(parts, name) {
    expect share_a_bottle(spelled(name, first), spelled(other, second)) == (name == other)
  }
}

test share_a_bottle {
  "7", "7.0.00"  => true
  "A.07", "A.7"  => true
  "A", "A.0"     => false
  "A", "A0"      => false
  "A7", "A-7"    => false
  "7A", "7.0A"   => false
  "71", "7 1"    => false
  "7 0", "7.0 0" => false
}

test "mistakes in the analyses" {
  analyses = "analysis,destructive\nDIC,YES\ndic,no\noptics,maybe\nsalinity,\n"
  expect mistakes_in(Files { ..files_with(""), analyses }) == [
    "analyses.csv:3: dic is listed twice",
    "analyses.csv:4: destructive should be yes or no",
    "analyses.csv:5: destructive is blank",
  ]
}

test "mistakes in the labs" {
  labs = """
    Kiel,k@kiel.test,0,DIC; optics;
    KIEL,k@kiel.test,1,DIC
    Brest,a@brest.test b@brest.test,1,DIC
    Hobart,h@hobart.test,-1,DIC
    Bergen,b@bergen.test,1,DOC
    """
  expect mistakes_in(files_with("", labs)) == [
    "labs.csv:3: KIEL is listed twice",
    `labs.csv:4: "a@brest.test b@brest.test" isn't one email address`,
    "labs.csv:5: capacity should be a whole number of samples",
    "labs.csv:6: DOC isn't in analyses.csv",
  ]
}

test "mistakes in the bottle log" {
  bottles = """
    sample,station,cast,bottle,depth_m,bottle_ml,container
    1010,7,1,1,1500,1000,vial
    1010,7,1,2,10,1000,vial
    5727,7,1,3,10,1000,vial
    1029,7,1,1,1500,2000,vial
    1029,7,1,1,150,1000,vial
    1032,7,,1,1500,1000,vial
    1041,7,1,4,10,0,vial
    """
  expect mistakes_in(Files { ..files_with(""), bottles }) == [
    "bottles.csv:3: sample 1010 is listed twice",
    "bottles.csv:4: 5727 has the wrong check digit; one-digit corrections: 4727 5127 5797 5724",
    "bottles.csv:5: an earlier row has this bottle at 1500 m, holding 1000 mL",
    "bottles.csv:6: an earlier row has this bottle at 1500 m, holding 1000 mL",
    "bottles.csv:7: cast is blank",
    "bottles.csv:8: bottle_ml should be more than 0",
  ]
}

table Label  | digits: Str {
  plain      | "1010"
  final_zero | "10100"
  other      | "1029"
  only_zeros | "00"
}

data LoggedLabel { zeros: Few, label: Label, is_depth_bad: Bool }

fn LoggedLabel.typed(self) -> Text { "0".repeat(@zeros) + @label.digits }

test "a label's later rows are refused if their zeros differ, even if its first row is bad" (
  rows: List<LoggedLabel>,
) {
  var bottles = "sample,station,bottle,depth_m,bottle_ml,container\n", expected = List<Text>()
  for at, row in rows {
    bottles.add("{row.typed()},7,{at},{if row.is_depth_bad { "" } else { "5" }},90,vial\n")
    earlier = rows[..at].filter(other => other.label == row.label)
    why = if earlier.first() is some(first) and first.zeros != row.zeros {
      "sample {row.typed()} differs only in leading zeros from an earlier row's {first.typed()}"
    } else if row.is_depth_bad {
      "depth_m is blank"
    } else if earlier.has(row) {
      "sample {row.typed()} is listed twice"
    } else {
      continue
    }

    expected.push("bottles.csv:{at + 2}: {why}")
  }

  expect mistakes_in(Files { ..files_with(""), bottles }) == expected
}

// In a request, leading zeros count.
expect mistakes_in(files_with("Ann,01010,DIC,5,\n"))
  == ["requests.csv:2: sample 01010 isn't in bottles.csv"]

test "mistakes in the requests" {
  requests = """
    Ann,1010,DIC,5,
    ann,1010,dic,6,
    Ann,5724,DIC,5,
    Ann,1029,DOC,5,
    Ann,1029,DIC,-5,
    Ann,1029,DIC,5,Brest
    """
  expect mistakes_in(files_with(requests)) == [
    "requests.csv:3: ann has already asked for DIC on this sample",
    "requests.csv:4: sample 5724 isn't in bottles.csv",
    "requests.csv:5: DOC isn't in analyses.csv",
    `requests.csv:6: volume_ml should be a number such as 12.5, not "-5"`,
    "requests.csv:7: Brest isn't in labs.csv",
  ]
}

test "a mistyped request is told which corrections are in the log" {
  [message] = mistakes_in(files_with("Ann,1039,DIC,5,\n")) else panic("there's one mistake")
  expect message.starts_with("requests.csv:2: 1039 has the wrong check digit; one-digit")
  expect message.ends_with(" 1029 1032 (bottles.csv has 1029 1032)")
}

test "a mistyped request is told which logged sample it is with two digits swapped" {
  expect mistakes_in(files_with("Lindqvist,1092,DIC,500,\n")) == [
    "requests.csv:2: {sample_id.complaint("1092")} (bottles.csv has 1032) (logged, with two digits swapped: 1029)",
  ]
}

// Returns the positions at which two texts of one size differ.
fn differences(a: Str, b: Str) -> List<Int> {
  List.filled_by(a.size, at => at).filter(at => a[at] != b[at])
}

type Numeral = Int where 0 <= it <= 9

test "a mistyped sample or except is told every logged sample that is one slip away, and no other" (
  numerals: [Numeral; 4],
  is_gap: [Bool; 7],
) {
  typed = numerals.map(numeral => "{numeral}").join("")
  if sample_id.is_valid(typed) { return }

  log = List
    .filled_by(1000, n => sample_id.label(n.zero_pad(3)) else panic("it's digits"))
    .filter(id => not is_gap[(id.to_int() else panic("it's digits")) % 7])
  changed = log.filter(id => differences(id, typed).size == 1)
  swapped = log.filter(id => {
    differences(id, typed) is [left, right]
      and right == left + 1
      and id[left] == typed[right]
      and id[right] == typed[left]
  })

  var message = "requests.csv:2: {sample_id.complaint(typed)}"
  for (opening, ids) in [
    ("bottles.csv has", changed),
    ("logged, with two digits swapped:", swapped),
  ] {
    leftmost_first = ids.sorted_by(id => differences(id, typed)[0])
    if not ids.is_empty() { message.add(" ({opening} {leftmost_first.join(" ")})") }
  }

  bottles = "sample,station,bottle,depth_m,bottle_ml,container\n"
    + log.map(id => "{id},7,1,5,90,vial\n").join("")
  row = each("Ann,{typed},,,,,DIC,5,", "Ann,,all,,vial,{typed},DIC,5,")
  expect mistakes_in(Files { ..with_ranges(row), bottles }) == [message]
}

test "what isn't made of digits has no swaps" {
  typed = each("1é92", "é", "109 2")
  [message] = mistakes_in(files_with("Ann,{typed},DIC,5,\n")) else panic("there's one mistake")
  expect message == "requests.csv:2: {sample_id.complaint(typed)}"
}

// What a cell of requests.csv may hold, outside the columns that every request needs.
table Remark  | typed: Str             | lab: Str? {
  blank       | ""                     | none
  bergen      | "Bergen"               | "Bergen"
  kiel        | " kIEL "               | "Kiel"
  mention     | "ask Kiel"             | none
  two_lines   | "\"keep cold,\nKiel\"" | none
  extra_break | "\"Kiel\n\""           | "Kiel"
}

test "a lab's name is never ignored unless there's a lab column" (
  rows: List<(Remark, Remark)>,
  has_lab_column: Bool,
) {
  (first, second, first_name, second_name) = each(
    ("labs", " Send To ", `column "labs"`, `column "Send To"`),
    ("", "", "column 1", "column 6"),
  )
  (lab_heading, lab_cell) = if has_lab_column { (", LAB", ",") } else { ("", "") }
  var requests = "{first},investigator,sample,analysis,volume_ml,{second}{lab_heading}\n"
  var expected = List<Text>()
  for at, (left, right) in rows {
    if not has_lab_column and (left.lab else right.lab) is some(lab) {
      column = if left.lab is none { second_name } else { first_name }
      why = "{column} names {lab}, but labs are read only from a column headed \"lab\""
      expected.push("requests.csv:{requests.count("\n") + 1}: {why}")
    }

    // An investigator may share a lab's name.
    investigator = if at == 0 { "Kiel" } else { "PI {at}" }
    requests.add("{left.typed},{investigator},1010,DIC,5,{right.typed}{lab_cell}\n")
  }

  expect mistakes_in(Files { ..files_with(""), requests }) == expected
}

test "rest is the only word that can be a volume, and only in a request" {
  cruise = read_cruise(files_with("Ann,1029,DIC,{each("rest", "REST", " Rest ")},\n"))
  expect cruise.requests.by_id.values[0].volume is :rest

  word = each("all", "rests", "the rest", "rest 5")
  expect mistakes_in(files_with("Ann,1029,DIC,{word},\n"))
    == ["requests.csv:2: volume_ml should be a number such as 12.5, not \"{word}\""]

  usual = files_with("Ann,1041,DIC,rest,\n")
  expect mistakes_in(Files { ..usual, bottles: usual.bottles.replace("200,1000", "200,rest") })
    == [`bottles.csv:5: bottle_ml should be a number such as 12.5, not "rest"`]
}

fn with_ranges(rows: Str) -> Files {
  Files { ..files_with(""), requests: "{range_header}\n{rows}" }
}

// Returns each request as "line:sample".
fn asked_by(rows: Str) -> Text {
  cruise = read_cruise(with_ranges(rows))
  cruise.requests.by_id.values
    .map(request => "{request.line}:{cruise.samples.at(request.sample).identifier}")
    .join(" ")
}

test "a range finds a station or a container exactly when it has the same parts, however it's typed" (
  parts: [Part; 3],
  last: Few,
  in_range: [Spelling; 3],
  in_log: [Spelling; 3],
) {
  name = copy parts[..last + 1]
  asked = spelled(name, in_range)
  (columns, cells) = each(("station,container", "{asked},,"), ("container,station", "all,,{asked}"))
  for other in names_near(parts, name) {
    bottles = """
      sample,{columns},bottle,depth_m,bottle_ml
      1010,{asked},x,1,5,90
      1029,{spelled(other, in_log)},x,2,5,90
      """
    cruise = read_cruise(Files { ..with_ranges("Ann,,{cells},,DIC,5,"), bottles })
    expect cruise.requests.by_id.size() == if name == other { 2 } else { 1 }
  }
}

test "a range skips what an earlier row has for the same investigator and analysis" {
  rows = """
    Ann,1032,,,,,DIC,5,
    ANN,,8;7,,,1029; 1010;,dic,5,
    Ann,,all,,,1010,DIC,5,
    Ann,1010,,,,,DIC,5,
    Ann,,all,,60 ml hdpe,1041,salinity,5,
    Bo,,7,10..,60 mL HDPE,,DIC,5,
    """
  expect asked_by(rows) == "2:1032 3:1041 4:1029 5:1010 6:1010 6:1032 7:1010 7:1032"
}

test "a rest is skipped, and is a repeat, as any other request is" {
  expect asked_by("Ann,1032,,,,,DIC,5,\nAnn,,all,,,1029,DIC,rest,") == "2:1032 3:1010 3:1041"
  expect asked_by("Ann,1032,,,,,DIC,rest,\nAnn,,all,,,1029,DIC,5,") == "2:1032 3:1010 3:1041"
  expect mistakes_in(files_with("Ann,1032,DIC,5,\nAnn,1032,DIC,rest,\n"))
    == ["requests.csv:3: Ann has already asked for DIC on this sample"]
}

test "mistakes in range rows, which then ask for nothing" {
  rows = """
    Ann,,,0..200,,,DIC,5,
    Ann,1010,7,,,,DIC,5,
    Ann,1010,,1500,,,DIC,5,
    Ann,1010,,,vial,,DIC,5,
    Ann,1010,,,,1029,DIC,5,
    Ann,,all,,,,DIC,5,
    Ann,,8,,,5724,DIC,5,
    Ann,,8,,,1041,DIC,5,
    Ann,,;,,,,DIC,5,
    Ann,,all,,vial,,DIC,5,
    Ann,,8,,,,DIC,5,Brest
    Ann,,all,,,1029,DIC,5,
    Ann,1041,,,,,DIC,5,
    Ann,,8,,,,DIC,5,
    Ann,,7,1500,,,DIC,5,
    """
  expect mistakes_in(with_ranges(rows)) == [
    "requests.csv:2: sample and stations are both blank",
    "requests.csv:3: stations should be blank in a row that names a sample",
    "requests.csv:4: depths_m should be blank in a row that names a sample",
    "requests.csv:5: container should be blank in a row that names a sample",
    "requests.csv:6: except should be blank in a row that names a sample",
    "requests.csv:7: container is blank, and samples 1010 and 1029 are from one bottle",
    "requests.csv:8: sample 5724 isn't in bottles.csv",
    "requests.csv:9: no sample in bottles.csv matches this row",
    "requests.csv:10: no sample in bottles.csv matches this row",
    "requests.csv:11: no sample in bottles.csv matches this row",
    "requests.csv:12: Brest isn't in labs.csv",
    "requests.csv:14: Ann has already asked for DIC on this sample",
    "requests.csv:15: Ann has already asked for DIC on every sample that this row matches",
    "requests.csv:16: container is blank, and samples 1010 and 1029 are from one bottle",
  ]
}

expect mistakes_in(with_ranges("Ann,,8,,,1010; 1039,DIC,5,"))
  == mistakes_in(files_with("Ann,1039,DIC,5,"))

test "a stations column needs the other three, even if there are no rows" {
  column = each("depths_m", "container", "except")
  expect mistakes_in(Files { ..files_with(""), requests: range_header.replace(column, "typo") })
    == [
      "requests.csv: there's no column \"{column}\"",
      "requests.csv: the rest of this file wasn't checked",
    ]
}

test "the range columns are ignored just if there's no stations column" {
  bottles = "sample,station,bottle,depth_m,bottle_ml,container\n1010,Kiel,1,5,90,Bergen"
  ranged =
    "{range_header.trim_suffix(",lab")},note\nAnn,,Kiel,,Bergen,,DIC,5,\nBo,,all,,,,DIC,5,Kiel"
  why = `names Kiel, but labs are read only from a column headed "lab"`
  expect mistakes_in(Files { ..files_with(""), bottles, requests: ranged })
    == ["requests.csv:3: column \"note\" {why}"]

  plain = "investigator,sample,container,analysis,volume_ml\nAnn,1010,jar,DIC,5\nBo,1010,Kiel,DIC,5"
  expect mistakes_in(Files { ..files_with(""), requests: plain })
    == ["requests.csv:3: column \"container\" {why}"]
}

fn damaged(text: Str, position: u16, new_byte: u8?) -> Text {
  var bytes = copy text.bytes
  at = Int(position) % bytes.size
  if new_byte is some(byte) { bytes[at] = byte } else { bytes.truncate(at) }
  bytes.utf8_lossy()
}

test "damaged files are read or refused, without a panic" (position: u16, new_byte: u8?) {
  var files = each(
    files_with("Ann,1029,DIC,12.5,Kiel\n"),
    with_ranges("Ann,,8; 1..7,5; 10..200; 1000..,,1029,DIC,12.5,Kiel\n"),
  )
  match each(0..4) {
    0 => files.analyses = damaged(files.analyses, position, new_byte)
    1 => files.labs = damaged(files.labs, position, new_byte)
    2 => files.bottles = damaged(files.bottles, position, new_byte)
    else => files.requests = damaged(files.requests, position, new_byte)
  }

  _ = tasks.isolated(limits: tasks.Limits { cpu: :total(1s) }, () => mistakes_in(files).size)
}
