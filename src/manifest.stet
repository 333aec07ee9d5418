// One lab's part of a plan, and the mail that tells the lab about it.
import codec
import csv
import idmap { Id }
import sha256
import smtp
import unicode
import ./cruise { Bottle, Lab, Request, Sample }
import ./plan { Plan }
import ./quantity { Quantity, quantity_text }

pub data Entry {
  id: Id<Request>,
  request: Request,
  volume: Quantity,
  sample: Sample,
  bottle: Bottle,
}

// The entries are in the order of the bottle log.
pub type Manifest { pub readonly lab: Lab, pub readonly entries: List<Entry> }

pub fn Manifest.of(plan: Plan, lab: Id<Lab>) -> Manifest {
  require plan.cruise.labs.has(lab)
  claim result.lab == plan.cruise.labs.at(lab)

  // It lists only what is assigned to this lab, with the details of the right sample and bottle.
  claim every entry in result.entries {
    plan.assignments.get(entry.id) == lab
      and plan.cruise.requests.get(entry.id) == entry.request
      and plan.volume(entry.id) == entry.volume
      and plan.cruise.samples.get(entry.request.sample) == entry.sample
      and plan.cruise.bottles.get(entry.sample.bottle) == entry.bottle
  }

  // It leaves nothing out, and lists nothing twice.
  claim every request, assigned in plan.assignments {
    assigned != lab or result.entries.any(entry => entry.id == request)
  }

  claim result.entries.all_distinct(entry => entry.id)

  cruise = plan.cruise
  var entries = List<Entry>()
  for id, assigned in plan.assignments {
    if assigned != lab { continue }
    request = cruise.requests.at(id)
    sample = cruise.samples.at(request.sample)
    bottle = cruise.bottles.at(sample.bottle)
    entries.push(Entry { id, request, volume: plan.volume(id), sample, bottle })
  }

  // Saying this before the sort keeps the proof short.
  prove entries.all_distinct(entry => entry.id)

  entries.sort_by(
    entry => (cruise.samples.by_id.position_of(entry.request.sample), entry.request.line)
  )
  Manifest { lab: cruise.labs.at(lab), entries }
}

pub fn Manifest.sample_count(self) -> Size {
  Set.of(@entries.map(entry => entry.request.sample)).size
}

table Column   | format: csv.ColumnFormat | alignment: unicode.Align {
  sample       | :codes                   | :left
  station      | :words                   | :left
  cast         | :words                   | :left
  bottle       | :words                   | :left
  depth_m      | :general                 | :right
  container    | :words                   | :left
  analysis     | :words                   | :left
  destructive  | :words                   | :left
  volume_ml    | :general                 | :right
  investigator | :words                   | :left
}

const months: [Str] = [
  "january", "february", "march", "april", "may", "june", "july", "august", "september", "october",
  "november", "december",
]

// Whether a spreadsheet in English may take this for a date, as it does MAR12 and 3-Sept.
fn looks_like_date(cell: Str) -> Bool {
  if not cell.bytes.any(byte => byte.is_digit()) { return false }

  key = unicode.name_key(cell)
  unicode
    .split_where(key, char => not unicode.is_letter(char))
    .any(letters => letters.size >= 3 and months.any(month => month.starts_with(letters)))
}

// As a code, any cell with a digit would get a ', and A12 wouldn't match a lab's station list.
fn Column.format_for(self, cell: Str) -> csv.ColumnFormat {
  if self is :station | :cast | :bottle and looks_like_date(cell) { :codes } else { @format }
}

fn Entry.cell(self, column: Column) -> Text {
  match column {
    :sample => @sample.identifier
    :station => @bottle.station
    :cast => @bottle.cast else ""
    :bottle => @bottle.number
    :depth_m => quantity_text(@bottle.depth)
    :container => @sample.container
    :analysis => @request.analysis.name
    :destructive => if @request.analysis.is_destructive { "yes" } else { "no" }
    :volume_ml => quantity_text(@volume)
    :investigator => @request.investigator
  }
}

// The first row is the headings.
fn Manifest.rows(self) -> List<List<Text>> {
  var rows: List<List<Text>> = [Column.all.map(column => "{column.name}")]
  for entry in @entries { rows.push(Column.all.map(column => entry.cell(column))) }
  rows
}

pub fn Manifest.spreadsheet(self) -> Text {
  var writer = csv.Writer.for_people(',')
  for row in @rows() {
    // There are no nulls, but only this call takes a format for each cell.
    formats = Column.all.map(column => column.format_for(row[Int(column)]))
    writer.write_row_with_nulls(row, nulls: [], kinds: formats)
  }

  "\u{feff}{writer.take_text()}"  // Excel needs this mark to read the file as UTF-8.
}

// Returns a digest that changes if the lab has to be told anything new, or at a new address.
pub fn Manifest.fingerprint(self, cruise_name: Str) -> Text {
  codec.hex(sha256.sha256("{cruise_name}\n{@lab.email.as_str()}\n{@spreadsheet()}"))
}

fn Manifest.letter(self, cruise_name: Str, revision: Int) -> Text {
  var text = "This is the sample manifest for {@lab.name}, from cruise {cruise_name}.\n"
  if revision > 1 {
    text.add("It is revision {revision}, and replaces all earlier ones.\n")
  }

  if @entries.is_empty() { return text + "\nNo samples are assigned to you.\n" }

  samples = @sample_count().with_noun("sample", "samples")
  analyses = @entries.size.with_noun("analysis", "analyses")
  text.add("\nYou are assigned {samples}, for {analyses}. Please do only what is listed,\n")
  text.add("and take no more than the volume given. The same table is attached.\n\n")
  text + unicode.format_table(@rows(), Column.all.map(column => column.alignment))
}

pub fn Manifest.mail(self, sender: smtp.Address, cruise_name: Str, revision: Int) -> smtp.Mail {
  // It goes to this lab, and to nobody else.
  claim result.to is [only] and only.address == @lab.email
  claim result.cc.is_empty() and result.bcc.is_empty()

  suffix = if revision > 1 { " (revision {revision})" } else { "" }
  smtp.Mail {
    sender: smtp.Mailbox { name: "", address: sender },
    to: [smtp.Mailbox { name: @lab.name, address: @lab.email }],
    subject: "Cruise {cruise_name}: sample manifest for {@lab.name}{suffix}",
    text: @letter(cruise_name, revision),
    attachments: [
      smtp.Attachment {
        name: "manifest.csv",
        media_type: "text/csv",
        bytes: @spreadsheet().into_bytes(),
      },
    ],
  }
}
