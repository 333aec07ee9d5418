// Describes a plan for the chief scientist.
import idmap { Id }
import unicode
import ./cruise { Request }
import ./plan { Plan }
import ./sheet { quantity_text }

// Returns a table of the assignments, in the order of the requests, and one of each lab's load.
pub fn tables(plan: Plan) -> Text {
  cruise = plan.cruise
  var assigned: List<List<Text>> = [["sample", "analysis", "mL", "investigator", "lab"]]
  for id in cruise.requests.by_id.ids() {
    lab = plan.assignments.get(id) else continue
    request = cruise.requests.at(id)
    assigned.push([
      cruise.samples.at(request.sample).identifier,
      request.analysis.name,
      quantity_text(plan.volume(id)),
      request.investigator,
      cruise.labs.at(lab).name,
    ])
  }

  var loads: List<List<Text>> = [["lab", "samples", "capacity"]]
  for id in cruise.labs.by_id.ids() {
    lab = cruise.labs.at(id)
    loads.push([lab.name, "{plan.sample_count(id)}", "{lab.capacity}"])
  }

  unicode.format_table(assigned, [:left, :left, :right])
    + "\n"
    + unicode.format_table(loads, [:left, :right, :right])
}

// The requests that have no lab, in the order of their file.
pub spec fn left_out(plan: Plan) -> [Id<Request>] {
  claim every id: Id<Request> {
    result.has(id) == (plan.cruise.requests.has(id) and not plan.assignments.has(id))
  }

  claim result.all_distinct(id => id)

  plan.cruise.requests.by_id.ids().filter(id => not plan.assignments.has(id))
}

// Returns a line for each request that a completed plan doesn't meet.
pub fn unmet(plan: Plan) -> List<Text> {
  claim result.size == plan.cruise.requests.by_id.ids().count(id => not plan.assignments.has(id))

  // Each line names its own request, and then gives that request's reason.
  claim every at, id in left_out(plan) {
    request = plan.cruise.requests.at(id)
    sample = plan.cruise.samples.at(request.sample).identifier
    wish = "{request.analysis.name} on {sample} for {request.investigator}"
    result[at] == "requests.csv:{request.line}: {wish} is unmet: {why_unmet(plan, id)}"
  }

  plan.cruise.requests.by_id.ids().filter(id => not plan.assignments.has(id)).map(id => {
    request = plan.cruise.requests.at(id)
    sample = plan.cruise.samples.at(request.sample).identifier
    wish = "{request.analysis.name} on {sample} for {request.investigator}"
    "requests.csv:{request.line}: {wish} is unmet: {why_unmet(plan, id)}"
  })
}

fn why_unmet(plan: Plan, id: Id<Request>) -> Text {
  labs = plan.cruise.labs
  var full = List<Text>(), destroyer: Text? = none
  for lab in labs.by_id.ids() {
    match plan.refusal(id, lab) {
      none | some(:already_assigned) => panic("a completed plan leaves out only what it refuses")
      some(:not_accepted) => {}
      some(:too_little_water(left)) => return "its bottle has only {quantity_text(left)} mL left"
      some(:destroyed_at(other)) => destroyer = labs.at(other).name
      some(:no_room) => full.push(labs.at(lab).name)
    }
  }

  if not full.is_empty() { return "there's no room at {full.join(" or ")}" }
  if destroyer is some(name) {
    return "the sample goes to {name} for another destructive analysis"
  }

  if plan.cruise.requests.at(id).only_lab is some(lab) {
    return "{labs.at(lab).name} doesn't accept that analysis"
  }

  "no lab accepts that analysis"
}
