import ./fixtures { completed_plan, files_with }
import ./inputs { Files }

fn manifest_for(lab: Str, files: Files) -> Manifest {
  plan = completed_plan(files)
  Manifest.of(plan, plan.cruise.find_lab(lab) else panic("no such lab"))
}

fn mail_for(lab: Str, requests: Str, revision: Int) -> smtp.Mail {
  sender = smtp.Address.parse("chief@ship.test") else panic("that's an address")
  manifest_for(lab, files_with(requests)).mail(sender, "AT42", revision)
}

test "a lab's mail lists its own samples, in the order of the log" {
  requests = "Ann,1041,DIC,500,\nBo,1032,salinity,200,\nZoë,1029,DIC,12.5,\nBo,1041,nutrients,5,\n"
  mail = mail_for("Kiel", requests, revision: 1)
  expect mail.to[0].address.as_str() == "k@kiel.test"
  expect mail.subject == "Cruise AT42: sample manifest for Kiel"
  expect mail.text == """
    This is the sample manifest for Kiel, from cruise AT42.

    You are assigned 2 samples, for 3 analyses. Please do only what is listed,
    and take no more than the volume given. The same table is attached.

    sample  station  cast  bottle  depth_m  container     analysis   destructive  volume_ml  investigator
    1029    7        1     1          1500  500 mL glass  DIC        yes               12.5  Zoë
    1041    8        1     1           200  amber vial    DIC        yes                500  Ann
    1041    8        1     1           200  amber vial    nutrients  yes                  5  Bo

    """
  expect mail.attachments[0].bytes.utf8_lossy()
    == [
      "\u{feff}sample,station,cast,bottle,depth_m,container,analysis,destructive,volume_ml,investigator\r\n",
      "1029,7,1,1,1500,500 mL glass,DIC,yes,12.5,Zoë\r\n",
      "1041,8,1,1,200,amber vial,DIC,yes,500,Ann\r\n",
      "1041,8,1,1,200,amber vial,nutrients,yes,5,Bo\r\n",
    ].join("")
}

test "a revision says that it replaces the earlier ones, even if it's empty" {
  mail = mail_for("Kiel", "Bo,1032,salinity,200,\n", revision: 2)
  expect mail.subject == "Cruise AT42: sample manifest for Kiel (revision 2)"
  expect mail.text.ends_with("replaces all earlier ones.\n\nNo samples are assigned to you.\n")
}

test "a spreadsheet won't drop an identifier's zeros, or run a cell as a formula" {
  bottles = "sample,station,bottle,depth_m,bottle_ml,container\n005724,3-4,2,5,90,=1+1\n"
  files = Files { ..files_with("Ann,005724,salinity,5,\n"), bottles }
  expect csv.rows(manifest_for("Bergen", files).spreadsheet(), ',')[1]
    == ["'005724", "'3-4", "", "2", "5", "'=1+1", "salinity", "no", "5", "Ann"]
}

test "a spreadsheet won't take a station, a cast or a bottle for a date" {
  bottles =
    "sample,station,cast,bottle,depth_m,bottle_ml,container\n1010,MAR12,SEP-1,OKT3,5,90,vial\n"
  files = Files { ..files_with("Ann,1010,salinity,5,\n"), bottles }
  expect csv.rows(manifest_for("Bergen", files).spreadsheet(), ',')[1]
    == ["1010", "'MAR12", "'SEP-1", "OKT3", "5", "vial", "salinity", "no", "5", "Ann"]
}

// Returns the attachment's row for a sample that has this name as its station, cast, bottle and
// container.
fn row_named(name: Str) -> List<Text> {
  header = "sample,station,cast,bottle,depth_m,bottle_ml,container"
  bottles = "{header}\n1010,{name},{name},{name},5,90,{name}\n"
  files = Files { ..files_with("Ann,1010,salinity,5,\n"), bottles }
  csv.rows(manifest_for("Bergen", files).spreadsheet(), ',')[1]
}

test "ordinary station names reach the lab as they were typed" {
  name = each("A12", "P16N", "St 8", "MARS2")
  expect row_named(name)[1..4] == [name, name, name]
}

test "station names that a spreadsheet would alter get a '" {
  name = each("MAR12", "3-Sept", "007", "1E5")
  expect row_named(name)[1..4] == ["'{name}", "'{name}", "'{name}"]
}

const english_months = """
  January February March April May June July August September October November December
  """

type Month = Int where 0 <= it < 12
type Length = Int where 1 <= it <= 9

// A whole run of letters, which starts like a month's name.
data Word { month: Month, length: Length, padding: Padding, is_upper: Bool }
type Padding = bare | letter_before | letter_after | accent_after

fn Word.typed(self) -> Text {
  start = english_months.words().list()[@month].first_bytes(@length)
  word = match @padding {
    :bare => "{start}"
    :letter_before => "x{start}"
    :letter_after => "{start}x"
    :accent_after => "{start}é"
  }

  if @is_upper { unicode.upper(word) } else { word }
}

fn Word.is_month(self) -> Bool { @padding is :bare and @length >= 3 }

test "a name gets a ' just where a container would, or if it has a digit and a month" (
  first: Word,
  second: Word,
) {
  (name, has_digit, has_month) = each(
    ("{first.typed()}12", true, first.is_month()),
    ("3-{first.typed()}", true, first.is_month()),
    ("{first.typed()}7{second.typed()}", true, first.is_month() or second.is_month()),
    ("1 {first.typed()}_{second.typed()}.", true, first.is_month() or second.is_month()),
    ("{first.typed()} {second.typed()}", false, first.is_month() or second.is_month()),
    ("={first.typed()}1", true, first.is_month()),
  )
  row = row_named(name)
  expected = if has_digit and has_month { "'{name}" } else { row[5] }
  expect row[1..4] == [expected, expected, expected]
}
