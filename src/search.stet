// Looks for a lab for each request that a plan lacks. It works on a draft, and isn't proved.
import idmap { Id }
import ./cruise { Bottle, Lab, Request, Volume }
import ./draft { Draft }
import ./plan { Plan }
import ./quantity { Quantity }
import ./turns { Turns }

// Returns a draft that has the plan's assignments, and the other requests that can be met.
pub fn draft_for(plan: Plan) -> Draft {
  open = plan.cruise.requests.by_id.ids().filter(request => not plan.assignments.has(request))
  turns = Turns.of(plan.cruise, open)
  var search = Search.new(plan)
  unmet = search.grant_all(turns.numbered)
  if not turns.rest_requests.is_empty() { search.grant_rests(turns.rest_requests, unmet) }
  take search.draft
}

// A `rest` isn't taken off `water`. Its bottle goes in `emptied`, so that it's easy to take back.
type Search {
  plan: read Plan,
  draft: Draft,
  water: Map<Id<Bottle>, Quantity>,
  emptied: Set<Id<Bottle>> = Set(),
}

fn Search.new(plan: Plan) -> Search {
  bottles = plan.cruise.bottles.by_id.ids()
  water = Map.of(bottles, bottle => (bottle, plan.water_left(bottle)))
  Search { plan, draft: first_draft(plan), water }
}

// Returns a draft of just the plan's assignments, which can't move.
fn first_draft(plan: Plan) -> Draft {
  cruise = plan.cruise
  labs = cruise.labs.by_id.ids()
  var draft = Draft.new(
    capacities: Map.of(labs, lab => (lab, Int(cruise.labs.at(lab).capacity))),
    options: Map.of(cruise.requests.by_id.ids(), id => (id, options(plan, id, labs))),
  )
  for request, lab in plan.assignments {
    draft.add(lab, cruise.requests.at(request).sample, [request])
  }

  draft
}

fn options(plan: Plan, request: Id<Request>, labs: [Id<Lab>]) -> List<Id<Lab>> {
  if plan.assignments.get(request) is some(lab) { return [lab] }
  labs.filter(lab => plan.cruise.may_go_to(request, lab))
}

// Making room for a `rest` can free a place for a numbered request that is `unmet`, and that comes
// first. So the rests are taken out again, and stand only if no such request can then be met.
fn Search.grant_rests(edit self, rest_requests: [Id<Request>], take unmet: List<Id<Request>>) {
  loop {
    _ = @grant_all(rest_requests)
    if unmet.is_empty() { return }

    with_rests = copy @draft  // Taking a request out doesn't undo the moves that it caused.
    @withdraw_rests(rest_requests)
    still_unmet = @grant_all(unmet)
    if still_unmet.size == unmet.size {
      @draft = with_rests
      return
    }

    unmet = still_unmet
  }
}

fn Search.withdraw_rests(edit self, rest_requests: [Id<Request>]) {
  for request in rest_requests {
    @draft.withdraw(@plan.cruise.requests.at(request).sample, request)
  }

  @emptied.clear()
}

// Returns the requests that can't be met.
fn Search.grant_all(edit self, requests: [Id<Request>]) -> List<Id<Request>> {
  // Placing one request can free a place for one that was passed over, so those are tried again.
  var waiting = copy requests
  loop {
    count = waiting.size
    waiting.retain(request => not @grant(request))
    if waiting.size == count { return waiting }
  }
}

fn Search.has_water(self, bottle: Id<Bottle>, volume: Volume) -> Bool {
  match volume {
    :exactly(number) => number <= @water[bottle]
    :rest => @water[bottle] > 0 and not @emptied.has(bottle)
  }
}

fn Search.grant(edit self, request: Id<Request>) -> Bool {
  cruise = @plan.cruise
  asked = cruise.requests.at(request)
  bottle = cruise.samples.at(asked.sample).bottle
  if not @has_water(bottle, asked.volume) { return false }

  companions = @draft.placed(asked.sample)
    .map(((other, _)) => other)
    .filter(
      other => asked.analysis.is_destructive and cruise.requests.at(other).analysis.is_destructive
    )
  if not @draft.place(asked.sample, request, companions) { return false }

  match asked.volume {
    :exactly(number) => @water[bottle] -= number
    :rest => _ = @emptied.add(bottle)
  }

  true
}
