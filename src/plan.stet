// Which lab does each request. `Plan.assign` is the only way to add to a plan, and it refuses
// whatever would break a rule, so the rules hold however the labs are chosen.
import idmap { Id }
import ./cruise { Bottle, Cruise, Lab, Request, Sample }
import ./sheet { Quantity }

pub type Plan {
  pub readonly cruise: Cruise,
  pub readonly assignments: Map<Id<Request>, Id<Lab>> = Map(),
  pub readonly rest_volumes: Map<Id<Request>, Quantity> = Map(),  // of each assigned `rest`
  pub readonly promised: Set<Id<Request>> = Set(),  // the assignments that are in the record

  // These follow from the assignments, and are kept so that `assign` needn't search.
  drawn: Map<Id<Bottle>, Quantity> = Map(),
  destroyers: Map<Id<Sample>, Id<Lab>> = Map(),
  shipments: Map<Id<Lab>, Set<Id<Sample>>> = Map(),
}
  // No assignment points nowhere, and its lab accepts the analysis.
  claim every request, lab in @assignments {
    @cruise.requests.get(request) is some(asked)
      and @cruise.labs.get(lab) is some(chosen)
      and chosen.accepts.has(asked.analysis.name)
      and (asked.only_lab is none or asked.only_lab == lab)
  }

  // A `rest` has a volume just if it's assigned, and that is more than nothing.
  claim every id: Id<Request> {
    @rest_volumes.has(id)
      == (@assignments.has(id) and @cruise.requests.get(id)?.volume is some(:rest))
  }
  claim every _, volume in @rest_volumes { volume > 0 }

  // All of a sample's destructive analyses are at one lab.
  claim every request, lab in @assignments {
    if @cruise.requests.get(request) is some(asked) and asked.analysis.is_destructive {
      @destroyers.get(asked.sample) == lab
    }
  }

  // What is taken from a bottle is no more than it held.
  claim every bottle: Id<Bottle> {
    taken_from(bottle, @cruise, @rest_volumes, @assignments.keys())
      == (@drawn.get(bottle) else 0).units
  }
  claim every bottle, taken in @drawn {
    @cruise.bottles.get(bottle) is some(logged) and 0 <= taken <= logged.volume
  }

  // A lab's samples are all in its shipment, which fits its capacity.
  claim every request, lab in @assignments {
    @cruise.requests.get(request) is some(asked)
      and @shipments.get(lab) is some(samples)
      and samples.has(asked.sample)
  }
  claim every lab, samples in @shipments {
    @cruise.labs.get(lab) is some(chosen) and samples.size <= chosen.capacity
  }

// The total volume that these requests take from the bottle, in the units of a Quantity.
spec fn taken_from(
  bottle: Id<Bottle>,
  cruise: Cruise,
  rest_volumes: Map<Id<Request>, Quantity>,
  requests: [Id<Request>],
) -> Int {
  requests.sum(request => taken_by(request, bottle, cruise, rest_volumes))
}

spec fn taken_by(
  request: Id<Request>,
  bottle: Id<Bottle>,
  cruise: Cruise,
  rest_volumes: Map<Id<Request>, Quantity>,
) -> Int {
  asked = cruise.requests.get(request) else return 0
  sample = cruise.samples.get(asked.sample) else return 0
  if sample.bottle != bottle { return 0 }
  if asked.volume is :exactly(volume) {
    volume.units
  } else {
    (rest_volumes.get(request) else 0).units
  }
}

// Whether the assignments take every drop of the bottle that this request's sample came from.
pub spec fn Plan.is_emptied_for(self, request: Id<Request>) -> Bool {
  @cruise.requests.get(request) is some(asked)
    and @cruise.samples.get(asked.sample) is some(sample)
    and @cruise.bottles.get(sample.bottle) is some(logged)
    and taken_from(sample.bottle, @cruise, @rest_volumes, @assignments.keys())
      == logged.volume.units
}

pub type Refusal =
  | already_assigned
  | not_accepted
  | too_little_water(left: Quantity)
  | destroyed_at(Id<Lab>)
  | no_room

pub fn Plan.new(take cruise: Cruise) -> Plan { Plan { cruise } }

pub fn Plan.water_left(self, bottle: Id<Bottle>) -> Quantity {
  @cruise.bottles.at(bottle).volume - (@drawn.get(bottle) else 0)
}

pub fn Plan.sample_count(self, lab: Id<Lab>) -> Size { @shipments.get(lab)?.size else 0 }

// Returns what an assigned request takes from its bottle.
pub fn Plan.volume(self, request: Id<Request>) -> Quantity {
  // It's the number that counts against the bottle.
  claim result.units == taken_by(request, @cruise.bottle_of(request), @cruise, @rest_volumes)

  if @cruise.requests.at(request).volume is :exactly(volume) {
    volume
  } else {
    @rest_volumes[request]
  }
}

// Returns what a request would take if it were assigned now.
fn Plan.volume_wanted(self, asked: Request, settled: Quantity?) -> Quantity {
  match asked.volume {
    :exactly(volume) => volume
    :rest => settled else @water_left(@cruise.samples.at(asked.sample).bottle)
  }
}

// Returns why the lab can't be given this request, or none if it can.
pub fn Plan.refusal(
  self,
  request: Id<Request>,
  lab: Id<Lab>,
  settled: Quantity? = none,
) -> Refusal? {
  asked = @cruise.requests.at(request)
  chosen = @cruise.labs.at(lab)
  if @assignments.has(request) { return :already_assigned }
  if not chosen.accepts.has(asked.analysis.name) { return :not_accepted }
  if asked.only_lab is some(only) and only != lab { return :not_accepted }

  left = @water_left(@cruise.samples.at(asked.sample).bottle)
  if not (0 < @volume_wanted(asked, settled) <= left) { return :too_little_water(left) }

  if asked.analysis.is_destructive
      and @destroyers.get(asked.sample) is some(other)
      and other != lab {
    return :destroyed_at(other)
  }

  has_sample = @shipments.get(lab) is some(samples) and samples.has(asked.sample)
  if not has_sample and @sample_count(lab) >= chosen.capacity { return :no_room }
  none
}

// `settled` is the request's volume, if it has been mailed. Any other `rest` takes all that its
// bottle has left.
pub fn Plan.assign(edit self, request: Id<Request>, lab: Id<Lab>, settled: Quantity? = none) {
  claim if fails { identical(self, old self) }
  claim if succeeds {
    @assignments.get(request) == lab and not (old @assignments).has(request)
  }

  claim every other: Id<Request> {
    other == request or @assignments.get(other) == (old @assignments).get(other)
  }

  claim identical(@cruise, old @cruise)
  claim every other: Id<Request> {
    other == request or @rest_volumes.get(other) == (old @rest_volumes).get(other)
  }

  // A `rest` keeps its settled volume, or else empties its bottle. No bottle gets water back.
  claim if succeeds and @rest_volumes.get(request) is some(volume) {
    if settled is some(kept) { volume == kept } else { @is_emptied_for(request) }
  }

  claim every other: Id<Request> {
    if (old self).is_emptied_for(other) { @is_emptied_for(other) }
  }

  if @refusal(request, lab, settled) is some(refusal) { fail refusal }

  asked = @cruise.requests.at(request)
  volume = @volume_wanted(asked, settled)
  @assignments[request] = lab
  if settled is not none { @promised.add(request) }
  if asked.volume is :rest { @rest_volumes[request] = volume }
  @drawn.get_or_insert(@cruise.samples.at(asked.sample).bottle, 0) += volume
  @shipments.get_or_insert(lab, Set()).add(asked.sample)
  if asked.analysis.is_destructive { @destroyers[asked.sample] = lab }
}

// The next three are the spec's rules in its own terms, without the running totals.

pub proof fn no_sample_is_destroyed_at_two_labs(plan: Plan, a: Id<Request>, b: Id<Request>) {
  require plan.assignments.has(a), plan.assignments.has(b)
  claim {
    first = plan.cruise.requests.at(a)
    second = plan.cruise.requests.at(b)
    if first.sample == second.sample
        and first.analysis.is_destructive
        and second.analysis.is_destructive {
      plan.assignments[a] == plan.assignments[b]
    }
  }
}

pub proof fn no_bottle_is_overdrawn(plan: Plan, bottle: Id<Bottle>) {
  require plan.cruise.bottles.has(bottle)
  claim taken_from(bottle, plan.cruise, plan.rest_volumes, plan.assignments.keys())
    <= plan.cruise.bottles.at(bottle).volume.units
}

// However many different samples you can find that are assigned to a lab, they fit its capacity.
pub proof fn no_lab_is_over_capacity(plan: Plan, lab: Id<Lab>, samples: Set<Id<Sample>>) {
  require plan.cruise.labs.has(lab)
  require every sample in samples {
    any request, assigned in plan.assignments {
      assigned == lab and plan.cruise.requests.get(request)?.sample == sample
    }
  }

  claim samples.size <= plan.cruise.labs.at(lab).capacity

  if plan.shipments.get(lab) is some(shipped) {
    pigeonhole(samples.keys(), id => id, shipped.keys())
  }
}
