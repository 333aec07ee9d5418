// Chooses a lab for each request. The search is done on a draft, and `Plan.assign` has the last
// word.
import idmap { Id }
import ./cruise { Bottle, Lab, Request }
import ./draft { Draft }
import ./plan { Plan }
import ./sheet { Quantity }
import ./turns { Turns }

// Assigns the requests that can be met, each in its turn. What is already assigned stays as it is.
pub fn complete(edit plan: Plan) {
  claim every request, lab in old plan.assignments { plan.assignments.get(request) == lab }
  claim identical(plan.cruise, old plan.cruise)

  // An earlier `rest` keeps its volume, and a new one leaves nothing in its bottle.
  claim every request, volume in old plan.rests { plan.rests.get(request) == volume }
  claim every request, _ in plan.rests {
    (old plan.rests).has(request) or plan.is_emptied_for(request)
  }

  labs = new_choices(plan, search(plan))
  for request in Turns.of(plan.cruise, labs.keys()).in_order() {
    plan.assign(request, labs[request]) catch _ { panic("a draft keeps to the rules") }
  }
}

// Returns the draft's lab for each request that the plan lacks. They're in the order of the log,
// which decides their order in mailed.json.
fn new_choices(plan: Plan, draft: Draft) -> Map<Id<Request>, Id<Lab>> {
  var labs = Map<Id<Request>, Id<Lab>>()
  for sample in plan.cruise.samples.by_id.ids() {
    for (request, lab) in draft.placed(sample) {
      if not plan.assignments.has(request) { labs[request] = lab }
    }
  }

  labs
}

fn search(plan: Plan) -> Draft {
  cruise = plan.cruise
  labs = cruise.labs.by_id.ids()
  requests = cruise.requests.by_id.ids()
  var draft = Draft.new(
    capacities: Map.of(labs, lab => (lab, Int(cruise.labs.at(lab).capacity))),
    options: Map.of(requests, request => (request, options(plan, request, labs))),
  )
  for request, lab in plan.assignments {
    draft.add(lab, cruise.requests.at(request).sample, [request])
  }

  var water = Map.of(cruise.bottles.by_id.ids(), bottle => (bottle, plan.water_left(bottle)))
  turns = Turns.of(cruise, requests.filter(request => not plan.assignments.has(request)))
  var numbered = copy turns.numbered
  rests = turns.rest_requests
  grant_all(plan, edit numbered, edit draft, edit water)
  if rests.is_empty() { return draft }

  // Making room for a rest can free a place for a numbered request, which comes first. So the rests
  // are taken out again, and stand only if no such request can then be met.
  loop {
    var unmet_rests = copy rests, spare_water = copy water
    grant_all(plan, edit unmet_rests, edit draft, edit spare_water)
    if numbered.is_empty() { return draft }

    with_rests = copy draft
    for request in rests { draft.withdraw(cruise.requests.at(request).sample, request) }
    count = numbered.size
    grant_all(plan, edit numbered, edit draft, edit water)
    if numbered.size == count { return with_rests }
  }
}

// Leaves in `waiting` the requests that can't be met.
fn grant_all(
  plan: Plan,
  edit waiting: List<Id<Request>>,
  edit draft: Draft,
  edit water: Map<Id<Bottle>, Quantity>,
) {
  // Placing one request can free a place for one that was passed over, so those are tried again.
  loop {
    count = waiting.size
    waiting.retain(request => not grant(plan, request, edit draft, edit water))
    if waiting.size == count { return }
  }
}

fn options(plan: Plan, request: Id<Request>, labs: [Id<Lab>]) -> List<Id<Lab>> {
  if plan.assignments.get(request) is some(lab) { return [lab] }
  labs.filter(lab => plan.refusal(request, lab) is not :not_accepted)
}

fn grant(
  plan: Plan,
  request: Id<Request>,
  edit draft: Draft,
  edit water: Map<Id<Bottle>, Quantity>,
) -> Bool {
  asked = plan.cruise.requests.at(request)
  edit left = water[plan.cruise.samples.at(asked.sample).bottle]
  volume: Quantity = if asked.volume is :exactly(number) { number } else { left }
  if not (0 < volume <= left) { return false }

  companions = draft.placed(asked.sample)
    .map(((other, _)) => other)
    .filter(
      other => asked.analysis.is_destructive
        and plan.cruise.requests.at(other).analysis.is_destructive
    )
  if not draft.place(asked.sample, request, companions) { return false }

  left -= volume
  true
}
