// The planner's working copy, in which requests can still move from lab to lab.
import idmap { Id, ManyToMany }
import ./cruise { Lab, Request, Sample }

// A parcel is the requests that one lab has for one sample. It takes one place at that lab.
pub type Draft {
  room: Map<Id<Lab>, Int>,
  options: Map<Id<Request>, List<Id<Lab>>>,
  parcels: ManyToMany<Lab, Sample, List<Id<Request>>> = ManyToMany.new(),

  // `movable[from][to]` has the samples whose parcel at `from` could go to `to`. With it, the cost
  // of a search for room depends on the number of labs, and not on the number of samples.
  movable: Map<Id<Lab>, Map<Id<Lab>, Set<Id<Sample>>>> = Map(),
}

data Move { sample: Id<Sample>, from: Id<Lab>, to: Id<Lab> }

// `options` has the labs that each request may go to, in order of preference.
pub fn Draft.new(
  take capacities: Map<Id<Lab>, Int>,
  take options: Map<Id<Request>, List<Id<Lab>>>,
) -> Draft {
  Draft { room: capacities, options }
}

// Returns each of the sample's requests that has a place, with its lab.
pub fn Draft.placed(self, sample: Id<Sample>) -> List<(Id<Request>, Id<Lab>)> {
  @parcels.lefts_of(sample).flat_map(lab => @parcels.at(lab, sample).map(request => (request, lab)))
}

// Returns the labs that every one of these requests may go to.
fn Draft.labs_for(self, requests: [Id<Request>]) -> List<Id<Lab>> {
  @options[requests[0]].filter(lab => requests.all(request => @options[request].has(lab)))
}

pub fn Draft.add(edit self, lab: Id<Lab>, sample: Id<Sample>, requests: [Id<Request>]) {
  parcel = @remove_parcel(lab, sample) + requests
  if parcel.is_empty() { return }

  for other in @labs_for(parcel) {
    if other != lab {
      @movable.get_or_insert(lab, Map()).get_or_insert(other, Set()).add(sample)
    }
  }

  @room[lab] -= 1
  _ = @parcels.add(lab, sample, parcel)
}

fn Draft.remove_parcel(edit self, lab: Id<Lab>, sample: Id<Sample>) -> List<Id<Request>> {
  parcel = @parcels.remove(lab, sample) else return []
  for other in @labs_for(parcel) {
    if other != lab { _ = @movable[lab][other].swap_remove(sample) }
  }

  @room[lab] += 1
  parcel
}

// Takes a request out of its place, if it has one.
pub fn Draft.withdraw(edit self, sample: Id<Sample>, request: Id<Request>) {
  (_, lab) = @placed(sample).first_where(((other, _)) => other == request) else return
  staying = @remove_parcel(lab, sample).filter(other => other != request)
  @add(lab, sample, staying)
  @gather(sample)
}

fn Draft.apply(edit self, move: Move) {
  parcel = @remove_parcel(move.from, move.sample)
  @add(move.to, move.sample, parcel)
}

// Places a request at the same lab as its `companions`, which are together at one lab already and
// may move. Returns false, and leaves everything where it was, if it finds no place.
pub fn Draft.place(
  edit self,
  sample: Id<Sample>,
  request: Id<Request>,
  companions: [Id<Request>],
) -> Bool {
  @place_with_companions(sample, request, companions) or @trade(sample, request, companions)
}

// Takes just the companions along.
fn Draft.place_with_companions(
  edit self,
  sample: Id<Sample>,
  request: Id<Request>,
  companions: [Id<Request>],
) -> Bool {
  home = @placed(sample).first_where(((other, _)) => companions.has(other))?.1
  if home is some(lab) {
    staying = @remove_parcel(lab, sample).filter(other => not companions.has(other))
    @add(lab, sample, staying)
  }

  group = companions + [request]
  (lab, moves) = @find_room(sample, @labs_for(group)) else {
    if home is some(lab) { @add(lab, sample, companions) }
    return false
  }

  @settle(lab, sample, group, moves)
  true
}

// Takes one of the sample's parcels along whole, so that its place is free for another sample.
fn Draft.trade(
  edit self,
  sample: Id<Sample>,
  request: Id<Request>,
  companions: [Id<Request>],
) -> Bool {
  for from in @parcels.lefts_of(sample) {
    group = @parcels.at(from, sample) + [request]
    if not companions.all(other => group.has(other)) { continue }

    (lab, moves) = @find_room(sample, @labs_for(group), vacated: from) else continue
    _ = @remove_parcel(from, sample)
    @settle(lab, sample, group, moves)
    return true
  }

  false
}

// Makes the moves, and puts the requests in the room that they leave.
fn Draft.settle(edit self, lab: Id<Lab>, sample: Id<Sample>, group: [Id<Request>], moves: [Move]) {
  for move in moves { @apply(move) }
  @add(lab, sample, group)

  @gather(sample)
  for move in moves { @gather(move.sample) }
}

// Returns one of these labs that can take the sample, and the moves that have to be made first. The
// `vacated` lab counts as having room, since the sample is about to leave it.
fn Draft.find_room(
  self,
  sample: Id<Sample>,
  labs: [Id<Lab>],
  vacated: Id<Lab>? = none,
) -> (Id<Lab>, List<Move>)? {
  if labs.first_where(lab => @parcels.has(lab, sample)) is some(lab) { return (lab, []) }

  // This is a breadth-first search for a chain of full labs that ends at one with room.
  var seen = Set.of(labs), arrivals = Map<Id<Lab>, Move>(), next = 0
  while next < seen.size and @room[seen.key_at(next)] == 0 and seen.key_at(next) != vacated {
    from = seen.key_at(next)
    next += 1
    for to, samples in @movable.get(from) else continue {
      if not samples.is_empty() and seen.add(to) {
        arrivals[to] = Move { sample: samples.key_at(samples.size - 1), from, to }
      }
    }
  }

  if next == seen.size { return none }

  var lab = seen.key_at(next), moves = List<Move>()
  while arrivals.get(lab) is some(move) {
    moves.push(move)
    lab = move.from
  }

  (lab, moves)
}

// Frees places by joining the sample's parcels, wherever one lab can do the work of two.
fn Draft.gather(edit self, sample: Id<Sample>) {
  for from in @parcels.lefts_of(sample) {
    labs = @labs_for(@parcels.at(from, sample))
    if labs.first_where(to => to != from and @parcels.has(to, sample)) is some(to) {
      @apply(Move { sample, from, to })
    }
  }
}
