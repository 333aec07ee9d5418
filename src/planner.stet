// Chooses a lab for each request. The search is done on a draft, and `Plan.assign` has the last
// word.
import idmap { Id }
import ./cruise { Lab, Request }
import ./draft { Draft }
import ./plan { Plan }
import ./search
import ./turns { Turns }

// Assigns the requests that can be met, each in its turn. What is already assigned stays as it is.
pub fn complete(edit plan: Plan) {
  claim every request, lab in old plan.assignments { plan.assignments.get(request) == lab }
  claim identical(plan.cruise, old plan.cruise)

  // An earlier `rest` keeps its volume, and a new one leaves nothing in its bottle.
  claim every request, volume in old plan.rest_volumes { plan.rest_volumes.get(request) == volume }
  claim every request, _ in plan.rest_volumes {
    (old plan.rest_volumes).has(request) or plan.is_emptied_for(request)
  }

  labs = new_choices(plan, search.draft_for(plan))
  for request in Turns.of(plan.cruise, labs.keys()).in_order() {
    plan.assign(request, labs[request]) catch _ { panic("a draft keeps to the rules") }
  }
}

// Returns the draft's lab for each request that the plan lacks. They're in the order of the log,
// which decides their order in mailed.json.
fn new_choices(plan: Plan, draft: Draft) -> Map<Id<Request>, Id<Lab>> {
  var labs = Map<Id<Request>, Id<Lab>>()
  for sample in plan.cruise.samples.by_id.ids() {
    for (request, lab) in draft.placed(sample) {
      if not plan.assignments.has(request) { labs[request] = lab }
    }
  }

  labs
}
