// Runs the tool's commands on a drawn cruise, and checks all that they print and mail against the
// model. Only the choice of labs is taken from the tool, by reading what `plan` shows.
import csv
import server/scenarios {
  CommandResult, OutgoingCall, checkpoint, power_loss, read_file, run_command, set_peer,
}
import ./model {
  Edit, Lab, Portion, Request, Sample, Sheets, Task, Wish, destroyers_of, samples_at, yes_or_no,
}

// Returns the words on each line of the first table in this text that has these headings.
fn table_in(text: Str, headings: Str) -> List<List<Text>> {
  lines = text.lines().map(line => line.words().map(word => "{word}"))
  start = lines.find_where(words => words.join(" ") == headings) else panic("there's no such table")
  rest = lines[start + 1..]
  rest[..rest.find_where(words => words.is_empty()) else rest.size]
}

fn no_room_at(sheets: Sheets, labs: [Lab]) -> Text {
  "there's no room at {labs.map(lab => sheets.spelling(lab.name)).join(" or ")}"
}

// Returns what is true of the tasks that stands in this request's way, in the tool's words. The one
// to report is first.
fn true_reasons(sheets: Sheets, request: Request, tasks: [Task]) -> List<Text> {
  sample = request.wish.sample
  labs = sheets.listed_labs().filter(lab => sheets.may_go_to(request, lab))
  if labs.is_empty() {
    named = request.only_lab else return ["no lab accepts that analysis"]
    return ["{sheets.spelling(named.name)} doesn't accept that analysis"]
  }

  var reasons = List<Text>()
  left = sheets.water_left(sample, tasks)
  if left < (request.portion else 1) { reasons.push("its bottle has only {left * 100} mL left") }

  for destroyer in destroyers_of(sample, tasks) {
    if sheets.destructive.has(request.wish.analysis) and not labs.has(destroyer) {
      name = sheets.spelling(destroyer.name)
      reasons.push("the sample goes to {name} for another destructive analysis")
    }
  }

  if labs.all(lab => {
    held = samples_at(lab, tasks)
    not held.has(sample) and held.size == sheets.labs[Int(lab)].capacity
  }) {
    reasons.push(no_room_at(sheets, labs))
  }

  reasons
}

// Requests are planned in the order of this.
fn turn_of(sheets: Sheets, wish: Wish) -> (Bool, Int) {
  row = sheets.requests.find_where(request => request.wish == wish) else panic("it's requested")
  (sheets.asks_for_rest(wish), row)
}

// Only what is mailed counts, and what is met and was planned earlier.
fn reason_in_turn(sheets: Sheets, request: Request, tasks: [Task], mailed: [Task]) -> Text {
  wish = request.wish
  earlier =
    tasks.filter(task => mailed.has(task) or turn_of(sheets, task.wish) < turn_of(sheets, wish))
  reason = true_reasons(sheets, request, earlier).first() else {
    // A later request has moved the samples that filled the labs. planner.tests checks that they
    // were full.
    expect earlier.size < tasks.size
    destroyers = destroyers_of(wish.sample, earlier)
    is_tied = sheets.destructive.has(wish.analysis) and not destroyers.is_empty()
    labs = sheets.listed_labs().filter(lab => sheets.may_go_to(request, lab))
    return no_room_at(sheets, if is_tied { destroyers.keys() } else { labs })
  }

  rests = tasks.filter(task => {
    mailed.has(task)
      and sheets.asks_for_rest(task.wish)
      and sheets.sources[Int(task.wish.sample)] == sheets.sources[Int(wish.sample)]
  })

  if rests.is_empty() or not reason.starts_with("its bottle") { return reason }
  held = rests.map(task => "{task.wish.sample.identifier} at {sheets.spelling(task.lab.name)}")
  named = Set.of(held).keys().join(" and ")
  "{reason}; a `rest` was mailed for {named}, so use `release` if the lab agrees"
}

// Each rest that wasn't mailed has to be all that the other tasks leave, and is in no numbered
// request's way.
fn expect_rests(sheets: Sheets, tasks: [Task], mailed: [Task], unmet: [Request]) {
  others = tasks.filter(task => mailed.has(task) or not sheets.asks_for_rest(task.wish))
  for task in tasks {
    expect others.has(task) or task.portion == sheets.water_left(task.wish.sample, others)
  }

  for request in unmet {
    expect request.portion is none or not true_reasons(sheets, request, others).is_empty()
  }
}

// Returns the tasks that `plan` has shown. They have to keep the rules, and each request has to be
// either among them once, or reported once with the reason of its own turn.
pub fn tasks_shown(sheets: Sheets, shown: CommandResult, mailed: [Task] = []) -> List<Task> {
  var rows = table_in(shown.stdout, "sample analysis mL investigator lab")
  var tasks = List<Task>(), unmet = List<(Request, Text)>()
  for at, request in sheets.requests {
    sample = request.wish.sample.identifier
    analysis = sheets.spelling(request.wish.analysis.name)
    investigator = sheets.spelling(request.wish.investigator.name)
    if rows.first() is some(row)
        and [row[0], row[1], row[3]].join(" ") == "{sample} {analysis} {investigator}" {
      lab = Lab.from_name(row[4].lower_ascii()) else panic("there's no such lab")
      task = sheets.task(request, lab, rest: (row[2].to_int() else panic("it's a number")) / 100)
      expect row[2] == "{task.portion}00"
      tasks.push(task)
      _ = rows.remove(0)
    } else {
      wish = "{analysis} on {sample} for {investigator}"
      unmet.push((request, "manifests: requests.csv:{at + 2}: {wish} is unmet: "))
    }
  }

  expect rows.is_empty() and sheets.allows(tasks)
  expect_rests(sheets, tasks, mailed, unmet.map(((request, _)) => request))
  loads = sheets.listed_labs().map(lab => {
    capacity = sheets.labs[Int(lab)].capacity
    "{sheets.spelling(lab.name)} {samples_at(lab, tasks).size} {capacity}"
  })

  expect table_in(shown.stdout, "lab samples capacity").map(row => row.join(" ")) == loads

  complaints = shown.stderr.lines()
  expect complaints.size == unmet.size
  for at, (request, opening) in unmet {
    expect complaints[at] == opening + reason_in_turn(sheets, request, tasks, mailed)
  }

  expect shown.exit_code == if unmet.is_empty() { 0 } else { 3 }
  tasks
}

// Expects `summary` to count the tasks that `plan` has shown.
fn expect_summary(sheets: Sheets, tasks: [Task]) {
  stations = Set.of(sheets.logged_samples().map(sample => sheets.station(sample)))
  groups = sheets.requests
    .map(request => request.wish)
    .group_by(wish => (wish.investigator, wish.analysis))
  lines = groups.map(((investigator, analysis), wishes) => {
    unmet = wishes.filter(wish => not tasks.any(task => task.wish == wish))
    short_at = stations.filter_map(station => {
      count = unmet.count(wish => sheets.station(wish.sample) == station)
      first = try sheets.logged_samples().first_where(sample => sheets.station(sample) == station)
      if count == 0 { none } else { "{sheets.origin(first)[0]} ({count})" }
    })

    names = sheets.spelling("{investigator.name} {analysis.name}")
    "{names} {wishes.size} {wishes.size - unmet.size} {short_at.join("; ")}".words()
      .map(word => "{word}")
  })

  shown = run_command("summary c")
  expect table_in(shown.stdout, "investigator analysis asked met short at") == lines
  expect shown.stderr == ""
    and shown.exit_code == if tasks.size < sheets.requests.size { 3 } else { 0 }
}

// Expects a command to have found mistakes in this file alone, and to have done nothing else.
pub fn expect_refusal(result: CommandResult, file: Str) {
  expect result.exit_code == 1 and result.stdout == ""
  expect result.stderr.starts_with("manifests: {file}:")
}

// What the mail relay does. When it `drops`, mails arrive but the tool isn't told so.
pub type Relay = works | drops | is_down | refuses_all

pub type Step =
  | change(Edit)
  | send(Relay)
  | send_if_all_met
  | dry_run
  | release(Lab, Sample?, Sample?)
  | release_held(position: u8)  // a sample that a lab does have, which `release` seldom draws
  | rename_cruise
  | lose_power

// All that a lab is told in one mail. Each row has a manifest's cells.
data Notice { address: Text, cruise: Text, rows: List<List<Text>> }

// The latest mail that reached a lab.
data Inbox { notice: Notice, revision: Int, is_confirmed: Bool, is_released: Bool = false }

pub type History {
  sheets: Sheets,
  mailed_sheets: Sheets,
  cruise: Text = "AT42",
  binding: List<Task> = [],
  inboxes: Map<Lab, Inbox> = Map(),

  // The lab that has been told to destroy each sample, until that is released. This comes from the
  // mails alone, so it doesn't rest on the rest of the model.
  destroyers: Map<Text, Lab> = Map(),
}

pub fn History.new(sheets: Sheets) -> History { History { sheets, mailed_sheets: sheets } }

const columns =
  "sample station cast bottle depth_m container analysis destructive volume_ml investigator"

// A bottle is described as its first row in the log does.
fn History.row(self, task: Task) -> List<Text> {
  sample = task.wish.sample
  source = @sheets.sources[Int(sample)]
  first = @sheets.logged_samples().first_where(other => @sheets.sources[Int(other)] == source)
  [sample.identifier] + @sheets.origin(first else sample) + [
    "{sample.name}-vial",
    @sheets.spelling(task.wish.analysis.name),
    yes_or_no(task.is_destructive),
    "{task.portion}00",
    @sheets.spelling(task.wish.investigator.name),
  ]
}

fn History.notice_for(self, lab: Lab, tasks: [Task]) -> Notice {
  rows = @sheets.logged_samples().flat_map(
    sample => tasks
      .filter(task => task.lab == lab and task.wish.sample == sample)
      .map(task => @row(task))
  )
  Notice { address: @sheets.address(lab), cruise: @cruise, rows }
}

// Returns none if the lab is owed no mail.
fn History.revision_owed(self, lab: Lab, notice: Notice) -> Int? {
  inbox = @inboxes.get(lab) else return if notice.rows.is_empty() { none } else { 1 }
  if inbox.notice != notice or inbox.is_released { return inbox.revision + 1 }
  if inbox.is_confirmed { none } else { inbox.revision }
}

fn History.receive(edit self, lab: Lab, mail: OutgoingCall, owed: Inbox) {
  expect mail.text.starts_with("MAIL {owed.notice.address} from ")
  suffix = if owed.revision == 1 { "" } else { " (revision {owed.revision})" }
  expect mail.header("subject")
    == "Cruise {@cruise}: sample manifest for {@sheets.spelling(lab.name)}{suffix}"

  (letter, some(attachment)) = mail.body.cut_text("attachment; filename=\"manifest.csv\"\n\u{feff}")
    else panic("a mail has an attachment")

  // A ' before a cell keeps a spreadsheet from dropping its zeros.
  cells = csv.rows(attachment, ',').map(row => row.map(cell => "{cell.trim_prefix("'")}"))
  expect cells[0].join(" ") == columns
  attached = copy cells[1..]
  for row in attached {
    if row[7] == "yes" { expect @destroyers.get_or_insert(row[0], lab) == lab }
  }

  expect attached == owed.notice.rows
  if attached.is_empty() {
    expect letter.contains("No samples are assigned to you.")
  } else {
    expect table_in(letter, columns) == attached
  }

  @inboxes[lab] = owed
}

// Returns a task that was mailed as a number, and is now asked for as a rest that isn't that
// number. Which numbered requests are met is taken from a plan in which those rows have their
// numbers back.
fn History.changed_rest(self) -> Task? {
  rewritten = @binding.filter(
    task => @sheets.asks_for_rest(task.wish) and not @mailed_sheets.asks_for_rest(task.wish)
  )
  if rewritten.is_empty() { return none }

  var restored = @sheets
  for edit request in restored.requests {
    if rewritten.first_where(task => task.wish == request.wish) is some(task) {
      request.portion = Portion.of(task.portion)
    }
  }

  restored.write()
  tasks = tasks_shown(restored, run_command("plan c"), @binding)
  @sheets.write()

  numbered = tasks.filter(task => not @sheets.asks_for_rest(task.wish))
  rewritten.first_where(task => task.portion != @sheets.water_left(task.wish.sample, numbered))
}

// Returns the file that has to stop any plan from being made.
fn History.obstacle(self) -> Text? {
  if @sheets.mistaken_file() is some(file) { return "{file.name}.csv" }
  if @sheets.allows(@binding) and @changed_rest() is none { none } else { "mailed.json" }
}

// Runs `send` with these options, expects it to mail and save nothing, and returns its result.
fn History.send_nothing(self, options: Str) -> CommandResult {
  since = checkpoint()
  saved = read_file("c/mailed.json")
  result = @run_send(options)
  expect since.outgoing_calls("MAIL").is_empty() and read_file("c/mailed.json") == saved
  result
}

fn History.run_send(self, options: Str) -> CommandResult {
  run_command("send c --cruise {@cruise} --from chief@ship.test {options}")
}

fn History.send(edit self, relay: Relay, options: Str) {
  @sheets.write()
  set_peer(
    "smtp",
    match relay {
      :works => :ok
      :drops => :drop
      :is_down => :down
      :refuses_all => :status(550)
    },
    optional: true,
  )

  shown = run_command("plan c")
  if @obstacle() is some(file) {
    expect_refusal(shown, file)
    expect @send_nothing(options) == shown and run_command("summary c") == shown
    return
  }

  tasks = tasks_shown(@sheets, shown, @binding)
  expect_summary(@sheets, tasks)
  expect @binding.all(task => tasks.has(task))
  if tasks.size < @sheets.requests.size and not options.contains("--partial") {
    result = @send_nothing(options)
    expect result.exit_code == 3 and result.stderr.starts_with(shown.stderr)
    return
  }

  owed = @sheets.listed_labs().filter_map(lab => {
    notice = @notice_for(lab, tasks)
    (
      lab,
      Inbox { notice, revision: try @revision_owed(lab, notice), is_confirmed: relay is :works },
    )
  })

  if options.contains("--dry-run") {
    result = @send_nothing(options)
    expect result.exit_code == 0 and result.stderr == shown.stderr
    expect result.stdout.count("would send ") == owed.size
    return
  }

  since = checkpoint()
  do_mails_leave = relay is :works | :drops and not owed.is_empty()
  result = if do_mails_leave { @run_send(options) } else { @send_nothing(options) }
  expect result.exit_code == if relay is :works or owed.is_empty() { 0 } else { 4 }
  expect result.stderr.starts_with(shown.stderr)
  if not do_mails_leave { return }

  mails = since.outgoing_calls("MAIL")
  expect mails.size == owed.size
  for at, (lab, inbox) in owed { @receive(lab, mails[at], inbox) }
  @binding = tasks
  @mailed_sheets = @sheets
}

fn History.release(edit self, lab: Lab, named: [Sample]) {
  saved = read_file("c/mailed.json")
  identifiers = named.map(sample => sample.identifier).join(" ")
  result = run_command("release c {@sheets.spelling(lab.name)} {identifiers}")

  held = samples_at(lab, @binding)
  if held.is_empty() or not named.all(sample => held.has(sample)) {
    expect result.exit_code == 1 and read_file("c/mailed.json") == saved
    return
  }

  freed = if named.is_empty() { held } else { Set.of(named) }
  count = @binding.count(task => task.lab == lab and freed.has(task.wish.sample))
  expect result
    == CommandResult { stdout: "released {count.with_noun("assignment", "assignments")}\n" }

  @binding.retain(task => task.lab != lab or not freed.has(task.wish.sample))
  for sample in freed {
    if @destroyers.get(sample.identifier) == lab { _ = @destroyers.swap_remove(sample.identifier) }
  }

  if edit @inboxes.get(lab) is some(inbox) { inbox.is_released = true }
}

pub fn History.follow(edit self, step: Step) {
  match step {
    :change(change) => @sheets.apply(change)
    :send(relay) => @send(relay, "--partial")
    :send_if_all_met => @send(:works, "")
    :dry_run => @send(:works, "--partial --dry-run")
    :release(lab, one, another) => @release(lab, [one, another].filter_map(sample => sample))
    :release_held(position) => if not @binding.is_empty() {
      task = @binding[Int(position) % @binding.size]
      @release(task.lab, [task.wish.sample])
    }
    :rename_cruise => @cruise.add("b")
    :lose_power => power_loss()
  }
}

// Does what a user would if the files have been refused: undoes the edits since the last mailing,
// or releases each sample that is in their way.
pub fn History.clear_the_way(edit self, by_releasing: Bool) {
  if @obstacle() is none { return }
  if not by_releasing or @sheets.mistaken_file() is not none {
    @sheets = @mailed_sheets
    return
  }

  var count = 1
  while count <= @binding.size {
    if @sheets.allows(@binding[..count]) {
      count += 1
    } else {
      task = @binding[count - 1]
      @release(task.lab, [task.wish.sample])
      count = 1
    }
  }

  while @changed_rest() is some(task) { @release(task.lab, [task.wish.sample]) }
}
