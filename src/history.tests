// Runs the tool's commands on a drawn cruise, and checks all that they print against the model.
import server/scenarios { CommandResult, run_command }
import ./model { Lab, Request, Sheets, Task, destroyers_of, samples_at }

// Returns the words on each line of the first table in this text that has these headings.
fn table_in(text: Str, headings: Str) -> List<List<Text>> {
  lines = text.lines().map(line => line.words().map(word => "{word}"))
  start = lines.find_where(words => words.join(" ") == headings) else panic("there's no such table")
  rest = lines[start + 1..]
  rest[..rest.find_where(words => words.is_empty()) else rest.size]
}

// Returns what is true of the tasks that stands in this request's way, in the tool's words.
fn true_reasons(sheets: Sheets, request: Request, tasks: [Task]) -> List<Text> {
  sample = request.wish.sample
  labs = sheets.listed_labs().filter(lab => sheets.may_go_to(request, lab))
  if labs.is_empty() {
    named = request.only_lab else return ["no lab accepts that analysis"]
    return ["{sheets.spelling(named.name)} doesn't accept that analysis"]
  }

  var reasons = List<Text>()
  left = sheets.water_left(sample, tasks)
  if left < request.portion { reasons.push("its bottle has only {left * 100} mL left") }

  if labs.all(lab => {
    held = samples_at(lab, tasks)
    not held.has(sample) and held.size == sheets.labs[Int(lab)].capacity
  }) {
    reasons.push("there's no room at {labs.map(lab => sheets.spelling(lab.name)).join(" or ")}")
  }

  for destroyer in destroyers_of(sample, tasks) {
    if sheets.destructive.has(request.wish.analysis) and not labs.has(destroyer) {
      name = sheets.spelling(destroyer.name)
      reasons.push("the sample goes to {name} for another destructive analysis")
    }
  }

  reasons
}

// Returns the tasks that `plan` has shown. They have to keep the rules, and each request has to be
// either among them once, or reported once with a true reason.
pub fn tasks_shown(sheets: Sheets, shown: CommandResult) -> List<Task> {
  var rows = table_in(shown.stdout, "sample analysis mL investigator lab")
  var tasks = List<Task>(), unmet = List<(Request, Text)>()
  for at, request in sheets.requests {
    sample = request.wish.sample.identifier
    analysis = sheets.spelling(request.wish.analysis.name)
    investigator = sheets.spelling(request.wish.investigator.name)
    if rows.first() is some(row)
        and row[..4].join(" ") == "{sample} {analysis} {request.portion}00 {investigator}" {
      lab = Lab.from_name(row[4].lower_ascii()) else panic("there's no such lab")
      tasks.push(sheets.task(request, lab))
      _ = rows.remove(0)
    } else {
      wish = "{analysis} on {sample} for {investigator}"
      unmet.push((request, "manifests: requests.csv:{at + 2}: {wish} is unmet: "))
    }
  }

  expect rows.is_empty() and sheets.allows(tasks)
  loads = sheets.listed_labs().map(lab => {
    capacity = sheets.labs[Int(lab)].capacity
    "{sheets.spelling(lab.name)} {samples_at(lab, tasks).size} {capacity}"
  })

  expect table_in(shown.stdout, "lab samples capacity").map(row => row.join(" ")) == loads

  complaints = shown.stderr.lines()
  expect complaints.size == unmet.size
  for at, (request, opening) in unmet {
    expect true_reasons(sheets, request, tasks).map(why => opening + why).has(complaints[at])
  }

  expect shown.exit_code == if unmet.is_empty() { 0 } else { 3 }
  tasks
}

// Expects a command to have found mistakes in this file alone, and to have done nothing else.
pub fn expect_refusal(result: CommandResult, file: Str) {
  expect result.exit_code == 1 and result.stdout == ""
  expect result.stderr.starts_with("manifests: {file}:")
}
