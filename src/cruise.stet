// All that is known before anything is assigned: the bottles, samples, labs and requests.
import idmap { Id, IdMap, NamedIdMap }
import smtp
import unicode
import ./quantity { Quantity }
import ./sample_id { SampleId }
import ./spelling { identifier_key, log_name_key }

pub type Milliliters = Quantity where it > 0

pub data Bottle { station: Text, cast: Text?, number: Text, depth: Quantity, volume: Milliliters }

// One labeled container, which was filled from a bottle.
pub data Sample { identifier: SampleId, bottle: Id<Bottle>, container: Text }

pub data Analysis { name: Text, is_destructive: Bool }

pub data Lab { name: Text, email: smtp.Address, capacity: Size, accepts: List<Text> }

// `rest` is what the sample's bottle has left after the requests that give a number.
pub type Volume = exactly(Milliliters) | rest

// Whether a request for this volume may come to this many mL.
pub fn Volume.allows(self, quantity: Quantity) -> Bool {
  match self {
    :exactly(number) => number == quantity
    :rest => true
  }
}

pub data Request {
  line: Int,
  investigator: Text,
  sample: Id<Sample>,
  analysis: Analysis,
  volume: Volume,
  only_lab: Id<Lab>?,
}

// Everything is kept in the order of its file. Names are found whatever their case.
pub type Cruise {
  pub readonly bottles: NamedIdMap<(Text, Text?, Text), Bottle> = NamedIdMap.new(),
  pub readonly samples: NamedIdMap<Text, Sample> = NamedIdMap.new(),
  pub readonly labs: NamedIdMap<Text, Lab> = NamedIdMap.new(),
  pub readonly requests: NamedIdMap<(Id<Sample>, Text, Text), Request> = NamedIdMap.new(),
  identifiers: Map<Text, Text> = Map(),  // each as it was first typed, by its `identifier_key`
}
  // Every request is for a sample in the log, and every sample is from a bottle in it.
  claim every id: Id<Request> {
    if @requests.get(id) is some(request) { @samples.has(request.sample) }
  }
  claim every id: Id<Sample> {
    if @samples.get(id) is some(sample) { @bottles.has(sample.bottle) }
  }

  // Every sample's identifier has the leading zeros that it was first typed with.
  claim every id: Id<Sample> {
    if @samples.get(id) is some(sample) { @is_as_first_typed(sample.identifier) }
  }

  // Each is found by its own name, and by no other. Names are all that links one run to the next.
  // `returns _` lets a later proof work out the key again.
  claim every id: Id<Sample> {
    if @samples.get(id) is some(sample) { @samples.find(sample.identifier) == id }
  }
  claim every id: Id<Lab> {
    if @labs.get(id) is some(lab) {
      unicode.name_key(lab.name) returns _ and @labs.find(unicode.name_key(lab.name)) == id
    }
  }
  claim every id: Id<Request> {
    if @requests.get(id) is some(request) {
      unicode.name_key(request.analysis.name) returns _
        and unicode.name_key(request.investigator) returns _
        and @requests.find(
          (
            request.sample,
            unicode.name_key(request.analysis.name),
            unicode.name_key(request.investigator),
          )
        ) == id
    }
  }

pub fn Cruise.new() -> Cruise { Cruise {} }

// Returns the id of the bottle at this station, cast and number, which is added if it's new.
pub fn Cruise.find_or_add_bottle(edit self, bottle: Bottle) -> Id<Bottle> {
  key = (log_name_key(bottle.station), bottle.cast.map(log_name_key), log_name_key(bottle.number))
  @bottles.find_or_add_by(key, _ => bottle)
}

// Returns the `log_name_key` of the station where this sample was drawn.
pub fn Cruise.station_of(self, sample: Id<Sample>) -> Text {
  @bottles.name_of(@samples.at(sample).bottle).0
}

pub fn Cruise.bottle_of(self, request: Id<Request>) -> Id<Bottle> {
  @samples.at(@requests.at(request).sample).bottle
}

// Whether the lab accepts the request's analysis, and the request names no other lab.
pub fn Cruise.may_go_to(self, request: Id<Request>, lab: Id<Lab>) -> Bool {
  asked = @requests.at(request)
  @labs.at(lab).accepts.has(asked.analysis.name) and (asked.only_lab else lab) == lab
}

pub spec fn Cruise.is_as_first_typed(self, identifier: Str) -> Bool {
  @identifiers.get(identifier_key(identifier)) == identifier
}

// Records the identifier, unless it has been recorded with these or other leading zeros. Returns
// the one that is on record.
pub fn Cruise.find_or_add_identifier(edit self, identifier: Str) -> Text {
  @identifiers.get_or_insert(identifier_key(identifier), identifier)
}

// Otherwise one label could pass for two samples, and be destroyed at two labs.
pub proof fn no_identifiers_differ_only_in_zeros(cruise: Cruise, a: Id<Sample>, b: Id<Sample>) {
  require cruise.samples.has(a), cruise.samples.has(b), a != b
  claim cruise.samples.at(a).identifier.trim_start_chars("0")
    != cruise.samples.at(b).identifier.trim_start_chars("0")
}

// Returns false if the identifier is taken.
pub fn Cruise.add_sample(edit self, sample: Sample) -> Bool {
  require @bottles.has(sample.bottle)
  proved require @is_as_first_typed(sample.identifier)

  @samples.add(sample.identifier, sample) is not none
}

// Returns false if the name is taken.
pub fn Cruise.add_lab(edit self, lab: Lab) -> Bool {
  @labs.add(unicode.name_key(lab.name), lab) is not none
}

// Returns false if this investigator has already asked for this analysis of this sample.
pub fn Cruise.add_request(edit self, request: Request) -> Bool {
  require @samples.has(request.sample)
  claim if result {
    @requests.by_id.values == old @requests.by_id.values + [request]
  }

  key = request_key(request.sample, request.analysis.name, request.investigator)
  @requests.add(key, request) is not none
}

// Whether there's a request with this one's investigator and analysis for the sample.
pub spec fn Cruise.has_asked(self, like: Request, sample: Id<Sample>) -> Bool {
  @requests.find(
    (sample, unicode.name_key(like.analysis.name), unicode.name_key(like.investigator))
  ) is not none
}

// Adds a request like this one for each of the samples, except those for which its investigator has
// already asked for its analysis. Returns how many it added.
pub fn Cruise.add_requests(edit self, like: Request, samples: [Id<Sample>]) -> Int {
  require samples.all(sample => @samples.has(sample))
  claim if samples.all_distinct(sample => sample) {
    @requests.by_id.values
      == old @requests.by_id.values
        + samples
          .filter(sample => not (old self).has_asked(like, sample))
          .map(sample => Request { ..like, sample })
  }

  claim if result == 0 { @requests.by_id.values == old @requests.by_id.values }
  claim result == @requests.by_id.values.size - old @requests.by_id.values.size

  var key = request_key(like.sample, like.analysis.name, like.investigator), count = 0
  for at, sample in samples {
    invariant if samples.all_distinct(each => each) {
      @requests.by_id.values
        == old @requests.by_id.values
          + samples[..at]
            .filter(done => not (old self).has_asked(like, done))
            .map(done => Request { ..like, sample: done })
    }

    invariant if samples.all_distinct(each => each) {
      every later in samples[at..] { @has_asked(like, later) == (old self).has_asked(like, later) }
    }

    // `add_request` would refuse a repeat too, but only after the request had been copied and its
    // names' keys worked out again. Overlapping ranges can skip millions, so one key is reused.
    key.0 = sample
    if @requests.find(key) is none and @add_request(Request { ..like, sample }) { count += 1 }
  }

  count
}

fn request_key(sample: Id<Sample>, analysis: Str, investigator: Str) -> (Id<Sample>, Text, Text) {
  (sample, unicode.name_key(analysis), unicode.name_key(investigator))
}

pub fn Cruise.find_lab(self, name: Str) -> Id<Lab>? {
  claim every id: Id<Lab> {
    (result == id)
      == (@labs.get(id) is some(lab) and unicode.name_key(lab.name) == unicode.name_key(name))
  }

  @labs.find(unicode.name_key(name))
}

pub fn Cruise.find_request(self, sample: Str, analysis: Str, investigator: Str) -> Id<Request>? {
  claim if result is some(id) {
    @requests.get(id) is some(request)
      and @samples.get(request.sample) is some(logged)
      and logged.identifier == sample
      and unicode.name_key(request.analysis.name) == unicode.name_key(analysis)
      and unicode.name_key(request.investigator) == unicode.name_key(investigator)
  }

  @requests.find(request_key(try @samples.find(sample), analysis, investigator))
}
