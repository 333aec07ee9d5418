// The lemmas behind the record's claims.
part of record

proof fn is_found(promise: Promise, cruise: Cruise, id: Id<Request>, lab: Id<Lab>) {
  require describes(promise, cruise, id, lab)
  claim cruise.find_request(promise.sample, promise.analysis, promise.investigator) == id
  claim cruise.find_lab(promise.lab) == lab

  request_is_found(cruise, id)
}

proof fn all_are_kept(promises: [Promise], plan: Plan) {
  require every promise in promises {
    any id, lab in plan.assignments { describes(promise, plan.cruise, id, lab) }
  }

  claim keeps_all(plan, promises)

  prove every promise in promises { is_kept(promise, plan) } by {
    prove every id, lab in plan.assignments {
      if describes(promise, plan.cruise, id, lab) { is_kept(promise, plan) }
    } by {
      is_found(promise, plan.cruise, id, lab)
    }
  }
}

proof fn is_renewed(later: [Promise], plan: Plan, promise: Promise) {
  require holds_plan(later, plan), is_kept(promise, plan)
  claim is_among(promise, later)

  if plan.cruise.find_request(promise.sample, promise.analysis, promise.investigator) is some(id)
      and plan.cruise.find_lab(promise.lab) is some(lab) {
    prove any renewed in later { describes(renewed, plan.cruise, id, lab) }
    prove every renewed in later {
      if describes(renewed, plan.cruise, id, lab) { is_same(renewed, promise) }
    }
  }
}

proof fn goes_to_promised_lab(promise: Promise, plan: Plan, id: Id<Request>) {
  require promise.is_destructive, is_kept(promise, plan), destroys(plan, id, promise.sample)
  claim plan.cruise.find_lab(promise.lab) == plan.assignments[id]

  if plan.cruise.find_request(promise.sample, promise.analysis, promise.investigator)
      is some(kept) {
    prove plan.cruise.requests.at(kept).sample == plan.cruise.requests.at(id).sample
    no_sample_is_destroyed_at_two_labs(plan, kept, id)
  }
}
