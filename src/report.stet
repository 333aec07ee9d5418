// Describes a plan for the chief scientist.
import idmap { Id }
import unicode
import ./cruise { Bottle, Request }
import ./plan { Plan }
import ./quantity { Quantity, quantity_text }
import ./turns { Turns }

// Returns a table of the assignments, in the order of the requests, and one of each lab's load.
pub fn tables(plan: Plan) -> Text {
  cruise = plan.cruise
  var assigned: List<List<Text>> = [["sample", "analysis", "mL", "investigator", "lab"]]
  for id in cruise.requests.by_id.ids() {
    lab = plan.assignments.get(id) else continue
    request = cruise.requests.at(id)
    assigned.push([
      cruise.samples.at(request.sample).identifier,
      request.analysis.name,
      quantity_text(plan.volume(id)),
      request.investigator,
      cruise.labs.at(lab).name,
    ])
  }

  var loads: List<List<Text>> = [["lab", "samples", "capacity"]]
  for id in cruise.labs.by_id.ids() {
    lab = cruise.labs.at(id)
    loads.push([lab.name, "{plan.sample_count(id)}", "{lab.capacity}"])
  }

  unicode.format_table(assigned, [:left, :left, :right])
    + "\n"
    + unicode.format_table(loads, [:left, :right, :right])
}

// The requests that have no lab, in the order of their file.
pub spec fn left_out(plan: Plan) -> [Id<Request>] {
  claim every id: Id<Request> {
    result.has(id) == (plan.cruise.requests.has(id) and not plan.assignments.has(id))
  }

  claim result.all_distinct(id => id)

  plan.cruise.requests.by_id.ids().filter(id => not plan.assignments.has(id))
}

// Returns a line for each request that a completed plan doesn't meet.
pub fn unmet(plan: Plan) -> List<Text> {
  claim result.size == plan.cruise.requests.by_id.ids().count(id => not plan.assignments.has(id))

  // Each line names its own request, and then gives that request's reason.
  claim every at, id in left_out(plan) {
    request = plan.cruise.requests.at(id)
    sample = plan.cruise.samples.at(request.sample).identifier
    wish = "{request.analysis.name} on {sample} for {request.investigator}"
    why = reasons_in_turn(plan)[id]
    result[at] == "requests.csv:{request.line}: {wish} is unmet: {why}"
  }

  reasons = reasons_in_turn(plan)
  plan.cruise.requests.by_id.ids().filter(id => not plan.assignments.has(id)).map(id => {
    request = plan.cruise.requests.at(id)
    sample = plan.cruise.samples.at(request.sample).identifier
    wish = "{request.analysis.name} on {sample} for {request.investigator}"
    "requests.csv:{request.line}: {wish} is unmet: {reasons[id]}"
  })
}

// Later requests take water, room and samples, which would hide what stopped an earlier one. So
// this builds the plan again, from what is promised and then in the order of the requests' turns,
// and looks at each unmet one in its own.
fn reasons_in_turn(plan: Plan) -> Map<Id<Request>, Text> {
  requests = plan.cruise.requests
  var reasons = Map<Id<Request>, Text>()
  if plan.assignments.size == requests.by_id.size() { return reasons }

  var so_far = Plan.new(plan.cruise)
  for id in plan.promised {
    so_far.assign_promised(id, plan.assignments[id], plan.volume(id)) catch _ {
      panic("part of a plan keeps to the rules")
    }
  }

  holders = rest_holders(plan)
  for id in Turns.of(plan.cruise, requests.by_id.ids()).in_order() {
    if plan.promised.has(id) { continue }
    if plan.assignments.get(id) is some(lab) {
      so_far.assign(id, lab) catch _ { panic("part of a plan keeps to the rules") }
    } else {
      reasons[id] = obstacle(so_far, id, holders.get(plan.cruise.bottle_of(id)) else [])
    }
  }

  reasons
}

// Returns who holds each bottle's promised `rest` requests, in phrases such as "1032 at Bergen".
// A request counts as a `rest` if today's requests.csv says so, since that is where the user will
// look for it. Record.check_rests goes by how it was typed when it was promised, and has to.
fn rest_holders(plan: Plan) -> Map<Id<Bottle>, List<Text>> {
  cruise = plan.cruise
  var holders = Map<Id<Bottle>, List<Text>>()
  for id in cruise.requests.by_id.ids()
      .filter(id => plan.rest_volumes.has(id) and plan.promised.has(id)) {
    sample = cruise.samples.at(cruise.requests.at(id).sample)
    lab = cruise.labs.at(plan.assignments[id])
    holders.get_or_insert(sample.bottle, []).push_unique("{sample.identifier} at {lab.name}")
  }

  holders
}

fn shortage(left: Quantity, holders: [Text]) -> Text {
  why = "its bottle has only {quantity_text(left)} mL left"
  if holders.is_empty() { return why }
  "{why}; a `rest` was mailed for {holders.join(" and ")}, so use `release` if the lab agrees"
}

// Returns why a request was left unmet, given the plan up to its turn and the `rest_holders` of
// its bottle.
fn obstacle(plan: Plan, id: Id<Request>, holders: [Text]) -> Text {
  labs = plan.cruise.labs
  volume = plan.volume_wanted(id)
  var full = List<Text>(), destroyer: Text? = none
  for lab in labs.by_id.ids() {
    match plan.refusal(id, lab, volume) {
      some(:already_assigned) => panic("only unmet requests are explained")
      some(:not_accepted) => {}
      some(:too_little_water(left)) => return shortage(left, holders)
      some(:destroyed_at(other)) => destroyer = labs.at(other).name

      // The earlier requests are at their final labs. If this one has room, they have been moved
      // since, or else the request would have been met there.
      some(:no_room) | none => full.push(labs.at(lab).name)
    }
  }

  if not full.is_empty() { return "there's no room at {full.join(" or ")}" }
  if destroyer is some(name) {
    return "the sample goes to {name} for another destructive analysis"
  }

  if plan.cruise.requests.at(id).only_lab is some(lab) {
    return "{labs.at(lab).name} doesn't accept that analysis"
  }

  "no lab accepts that analysis"
}
