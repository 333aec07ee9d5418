// Describes a plan for the chief scientist.
import idmap { Id }
import unicode
import ./cruise { Request }
import ./plan { Plan }
import ./sheet { quantity_text }

// Returns a table of the assignments, in the order of the requests, and one of each lab's load.
pub fn tables(plan: Plan) -> Text {
  cruise = plan.cruise
  var assigned: List<List<Text>> = [["sample", "analysis", "mL", "investigator", "lab"]]
  for id in cruise.requests.by_id.ids() {
    lab = plan.assignments.get(id) else continue
    request = cruise.requests.at(id)
    assigned.push([
      cruise.samples.at(request.sample).identifier,
      request.analysis.name,
      quantity_text(plan.volume(id)),
      request.investigator,
      cruise.labs.at(lab).name,
    ])
  }

  var loads: List<List<Text>> = [["lab", "samples", "capacity"]]
  for id in cruise.labs.by_id.ids() {
    lab = cruise.labs.at(id)
    loads.push([lab.name, "{plan.sample_count(id)}", "{lab.capacity}"])
  }

  unicode.format_table(assigned, [:left, :left, :right])
    + "\n"
    + unicode.format_table(loads, [:left, :right, :right])
}

// The requests that have no lab, in the order of their file.
pub spec fn left_out(plan: Plan) -> [Id<Request>] {
  claim every id: Id<Request> {
    result.has(id) == (plan.cruise.requests.has(id) and not plan.assignments.has(id))
  }

  claim result.all_distinct(id => id)

  plan.cruise.requests.by_id.ids().filter(id => not plan.assignments.has(id))
}

// Returns a line for each request that a completed plan doesn't meet.
pub fn unmet(plan: Plan) -> List<Text> {
  claim result.size == plan.cruise.requests.by_id.ids().count(id => not plan.assignments.has(id))

  // Each line names its own request, and then gives that request's reason.
  claim every at, id in left_out(plan) {
    request = plan.cruise.requests.at(id)
    sample = plan.cruise.samples.at(request.sample).identifier
    wish = "{request.analysis.name} on {sample} for {request.investigator}"
    why = why_unmet(plan, id, reasons_in_turn(plan))
    result[at] == "requests.csv:{request.line}: {wish} is unmet: {why}"
  }

  in_turn = reasons_in_turn(plan)
  plan.cruise.requests.by_id.ids().filter(id => not plan.assignments.has(id)).map(id => {
    request = plan.cruise.requests.at(id)
    sample = plan.cruise.samples.at(request.sample).identifier
    wish = "{request.analysis.name} on {sample} for {request.investigator}"
    "requests.csv:{request.line}: {wish} is unmet: {why_unmet(plan, id, in_turn)}"
  })
}

// A `rest` empties its bottle and may destroy its sample, which would hide what stopped the
// requests before it. So this builds the plan again in the order of their turns, and looks at each
// in its own.
fn reasons_in_turn(plan: Plan) -> Map<Id<Request>, Text> {
  requests = plan.cruise.requests
  var reasons = Map<Id<Request>, Text>()
  if plan.rests.is_empty() or plan.assignments.size == requests.by_id.size() { return reasons }

  var so_far = Plan.new(plan.cruise)
  for id, lab in plan.assignments {
    if plan.rests.has(id) { continue }
    so_far.assign(id, lab) catch _ { panic("part of a plan keeps to the rules") }
  }

  for id in requests.by_id.ids().sorted_by(id => requests.at(id).volume is :rest) {
    if plan.rests.get(id) is some(settled) {
      so_far.assign(id, plan.assignments[id], settled) catch _ {
        panic("part of a plan keeps to the rules")
      }
    } else if not plan.assignments.has(id) and obstacle(so_far, id) is some(why) {
      reasons[id] = why
    }
  }

  reasons
}

// A request with no reason in its own turn was stopped by a later `rest`, such as a mailed one.
fn why_unmet(plan: Plan, id: Id<Request>, in_turn: Map<Id<Request>, Text>) -> Text {
  if in_turn.get(id) is some(why) { return why }
  obstacle(plan, id) else panic("a completed plan leaves out only what it refuses")
}

// Returns why no lab can be given this request, or none if one can.
fn obstacle(plan: Plan, id: Id<Request>) -> Text? {
  labs = plan.cruise.labs
  var full = List<Text>(), destroyer: Text? = none
  for lab in labs.by_id.ids() {
    match plan.refusal(id, lab) {
      none => return none
      some(:already_assigned) => panic("only unmet requests are explained")
      some(:not_accepted) => {}
      some(:too_little_water(left)) => return "its bottle has only {quantity_text(left)} mL left"
      some(:destroyed_at(other)) => destroyer = labs.at(other).name
      some(:no_room) => full.push(labs.at(lab).name)
    }
  }

  if not full.is_empty() { return "there's no room at {full.join(" or ")}" }
  if destroyer is some(name) {
    return "the sample goes to {name} for another destructive analysis"
  }

  if plan.cruise.requests.at(id).only_lab is some(lab) {
    return "{labs.at(lab).name} doesn't accept that analysis"
  }

  "no lab accepts that analysis"
}
