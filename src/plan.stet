// Which lab does each request. Every assignment enters through `Plan.add`, which refuses
// whatever would break a rule, so the rules hold however the labs are chosen.
import idmap { Id }
import ./cruise { Bottle, Cruise, Lab, Request, Sample }
import ./quantity { Quantity }

pub type Plan {
  pub readonly cruise: Cruise,
  pub readonly assignments: Map<Id<Request>, Id<Lab>> = Map(),
  pub readonly rest_volumes: Map<Id<Request>, Quantity> = Map(),  // of each assigned `rest`
  pub readonly promised: Set<Id<Request>> = Set(),  // the assignments that are in the record

  // These follow from the assignments, and are kept so that `add` needn't search.
  drawn: Map<Id<Bottle>, Quantity> = Map(),
  destroyers: Map<Id<Sample>, Id<Lab>> = Map(),
  shipments: Map<Id<Lab>, Set<Id<Sample>>> = Map(),
}
  // No assignment points nowhere, and its lab accepts the analysis.
  claim every request, lab in @assignments {
    @cruise.requests.get(request) is some(asked)
      and @cruise.labs.get(lab) is some(chosen)
      and chosen.accepts.has(asked.analysis.name)
      and (asked.only_lab is none or asked.only_lab == lab)
  }

  // A `rest` has a volume just if it's assigned, and that is more than nothing.
  claim every id: Id<Request> {
    @rest_volumes.has(id)
      == (@assignments.has(id) and @cruise.requests.get(id)?.volume is some(:rest))
  }
  claim every _, volume in @rest_volumes { volume > 0 }

  // All of a sample's destructive analyses are at one lab.
  claim every request, lab in @assignments {
    if @cruise.requests.get(request) is some(asked) and asked.analysis.is_destructive {
      @destroyers.get(asked.sample) == lab
    }
  }

  // What is taken from a bottle is no more than it held.
  claim every bottle: Id<Bottle> {
    taken_from(bottle, @cruise, @rest_volumes, @assignments.keys())
      == (@drawn.get(bottle) else 0).units
  }
  claim every bottle, taken in @drawn {
    @cruise.bottles.get(bottle) is some(logged) and 0 <= taken <= logged.volume
  }

  // A lab's samples are all in its shipment, which fits its capacity.
  claim every request, lab in @assignments {
    @cruise.requests.get(request) is some(asked)
      and @shipments.get(lab) is some(samples)
      and samples.has(asked.sample)
  }
  claim every lab, samples in @shipments {
    @cruise.labs.get(lab) is some(chosen) and samples.size <= chosen.capacity
  }

// The total volume that these requests take from the bottle, in the units of a Quantity.
spec fn taken_from(
  bottle: Id<Bottle>,
  cruise: Cruise,
  rest_volumes: Map<Id<Request>, Quantity>,
  requests: [Id<Request>],
) -> Int {
  requests.sum(request => taken_by(request, bottle, cruise, rest_volumes))
}

spec fn taken_by(
  request: Id<Request>,
  bottle: Id<Bottle>,
  cruise: Cruise,
  rest_volumes: Map<Id<Request>, Quantity>,
) -> Int {
  asked = cruise.requests.get(request) else return 0
  sample = cruise.samples.get(asked.sample) else return 0
  if sample.bottle != bottle { return 0 }
  if asked.volume is :exactly(volume) {
    volume.units
  } else {
    (rest_volumes.get(request) else 0).units
  }
}

// Whether the assignments take every drop of the bottle that this request's sample came from.
pub spec fn Plan.is_emptied_for(self, request: Id<Request>) -> Bool {
  @cruise.requests.get(request) is some(asked)
    and @cruise.samples.get(asked.sample) is some(sample)
    and @cruise.bottles.get(sample.bottle) is some(logged)
    and taken_from(sample.bottle, @cruise, @rest_volumes, @assignments.keys())
      == logged.volume.units
}

pub type Refusal =
  | already_assigned
  | not_accepted
  | too_little_water(left: Quantity)
  | destroyed_at(Id<Lab>)
  | no_room

pub fn Plan.new(take cruise: Cruise) -> Plan { Plan { cruise } }

pub fn Plan.water_left(self, bottle: Id<Bottle>) -> Quantity {
  @cruise.bottles.at(bottle).volume - (@drawn.get(bottle) else 0)
}

pub fn Plan.sample_count(self, lab: Id<Lab>) -> Size { @shipments.get(lab)?.size else 0 }

// Returns what an assigned request takes from its bottle.
pub fn Plan.volume(self, request: Id<Request>) -> Quantity {
  // It's the number that counts against the bottle.
  claim result.units == taken_by(request, @cruise.bottle_of(request), @cruise, @rest_volumes)

  if @cruise.requests.at(request).volume is :exactly(volume) {
    volume
  } else {
    @rest_volumes[request]
  }
}

// Returns what a request would take if it were newly assigned now.
pub fn Plan.volume_wanted(self, request: Id<Request>) -> Quantity {
  match @cruise.requests.at(request).volume {
    :exactly(volume) => volume
    :rest => @water_left(@cruise.bottle_of(request))
  }
}

// Returns why the lab can't be given this request with this volume, or none if it can.
pub fn Plan.refusal(self, request: Id<Request>, lab: Id<Lab>, volume: Quantity) -> Refusal? {
  if @assignments.has(request) { return :already_assigned }
  if not @cruise.may_go_to(request, lab) { return :not_accepted }

  asked = @cruise.requests.at(request)
  left = @water_left(@cruise.samples.at(asked.sample).bottle)
  if not (0 < volume <= left) { return :too_little_water(left) }

  if asked.analysis.is_destructive
      and @destroyers.get(asked.sample) is some(other)
      and other != lab {
    return :destroyed_at(other)
  }

  has_sample = @shipments.get(lab) is some(samples) and samples.has(asked.sample)
  if not has_sample and @sample_count(lab) >= @cruise.labs.at(lab).capacity { return :no_room }
  none
}

// Whether this plan has one assignment more than the `earlier` one, and gives no water back.
pub spec fn Plan.extends(self, earlier: Plan, request: Id<Request>, lab: Id<Lab>) -> Bool {
  identical(@cruise, earlier.cruise)
    and @assignments.get(request) == lab
    and not earlier.assignments.has(request)
    and every other: Id<Request> {
      other == request or @assignments.get(other) == earlier.assignments.get(other)
    }
    and every other: Id<Request> {
      other == request or @rest_volumes.get(other) == earlier.rest_volumes.get(other)
    }
    and every other: Id<Request> {
      if earlier.is_emptied_for(other) { @is_emptied_for(other) }
    }
}

// Makes a new assignment. A `rest` takes all that its bottle has left.
pub fn Plan.assign(edit self, request: Id<Request>, lab: Id<Lab>) {
  claim if fails { identical(self, old self) }
  claim if succeeds { @extends(old self, request, lab) }
  claim if succeeds and @rest_volumes.has(request) { @is_emptied_for(request) }

  @add(request, lab, @volume_wanted(request))
}

// Puts back an assignment that was promised with this volume. The lab may have taken its `rest`
// already, so that isn't worked out again.
pub fn Plan.assign_promised(edit self, request: Id<Request>, lab: Id<Lab>, volume: Quantity) {
  require @cruise.requests.at(request).volume.allows(volume)
  claim if fails { identical(self, old self) }
  claim if succeeds { @extends(old self, request, lab) }
  claim if succeeds and @rest_volumes.get(request) is some(kept) { kept == volume }

  @add(request, lab, volume)
  @promised.add(request)
}

fn Plan.add(edit self, request: Id<Request>, lab: Id<Lab>, volume: Quantity) {
  proved require @cruise.requests.at(request).volume.allows(volume)

  if @refusal(request, lab, volume) is some(refusal) { fail refusal }

  asked = @cruise.requests.at(request)
  @assignments[request] = lab
  if asked.volume is :rest { @rest_volumes[request] = volume }
  @drawn.get_or_insert(@cruise.samples.at(asked.sample).bottle, 0) += volume
  @shipments.get_or_insert(lab, Set()).add(asked.sample)
  if asked.analysis.is_destructive { @destroyers[asked.sample] = lab }
}

// The next three are the spec's rules in its own terms, without the running totals.

pub proof fn no_sample_is_destroyed_at_two_labs(plan: Plan, a: Id<Request>, b: Id<Request>) {
  require plan.assignments.has(a), plan.assignments.has(b)
  claim {
    first = plan.cruise.requests.at(a)
    second = plan.cruise.requests.at(b)
    if first.sample == second.sample
        and first.analysis.is_destructive
        and second.analysis.is_destructive {
      plan.assignments[a] == plan.assignments[b]
    }
  }
}

pub proof fn no_bottle_is_overdrawn(plan: Plan, bottle: Id<Bottle>) {
  require plan.cruise.bottles.has(bottle)
  claim taken_from(bottle, plan.cruise, plan.rest_volumes, plan.assignments.keys())
    <= plan.cruise.bottles.at(bottle).volume.units
}

// However many different samples you can find that are assigned to a lab, they fit its capacity.
pub proof fn no_lab_is_over_capacity(plan: Plan, lab: Id<Lab>, samples: Set<Id<Sample>>) {
  require plan.cruise.labs.has(lab)
  require every sample in samples {
    any request, assigned in plan.assignments {
      assigned == lab and plan.cruise.requests.get(request)?.sample == sample
    }
  }

  claim samples.size <= plan.cruise.labs.at(lab).capacity

  if plan.shipments.get(lab) is some(shipped) {
    pigeonhole(samples.keys(), id => id, shipped.keys())
  }
}
