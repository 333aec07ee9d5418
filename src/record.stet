// What the labs have been told. A lab may act on its manifest at once, so an assignment that `send`
// has saved here is a promise. It has to stay in every later plan, however the files are edited.
// README.md calls such an assignment mailed, and the code calls it promised.
import idmap { Id }
import json { Json }
import unicode
import ./cruise { Bottle, Cruise, Lab, Request }
import ./mistakes { Mistakes }
import ./plan { Plan, Refusal }
import ./quantity { Quantity, quantity_text }
import ./sample_id

pub const file_name = "mailed.json"

// An assignment, by names that mean the same in every run.
pub data Promise {
  lab: Text,
  sample: Text,
  analysis: Text,
  investigator: Text,
  volume_ml: Quantity,
  is_destructive: Bool,
  is_rest: Bool? = none,  // none, and so left out of the file, if it was asked for as a number
}

// The latest manifest that a lab may have received. It's confirmed once the relay has accepted it.
pub data Mailing { revision: Int, fingerprint: Text, is_confirmed: Bool = false }

pub type Record {
  pub readonly promises: List<Promise> = [],
  mailings: Map<Text, Mailing> = Map(),  // by the key of the lab's name
}

pub Record is Json { is_saved = true }

pub fn Record.new() -> Record { Record {} }

pub fn Record.encode(self) -> Text { json.pretty(json.encode(self)) + "\n" }

pub fn Record.decode(saved: [u8]) -> Record {
  json.decode_saved<Record>(saved) catch e { fail damaged(e) }
}

fn damaged(e: json.Error) -> Mistakes { Mistakes { messages: ["{file_name} is damaged: {e}"] } }

// Every record is saved with all of its fields. But the saved layout gives some of them defaults,
// which can't be removed, so a file that has lost its promises would decode as promising nothing.
pub fn check_is_whole(saved: [u8]) {
  {
    document = json.parse(saved)
    _ = document.at("promises").items()
    for mailing in document.at("mailings").entries() {
      _ = mailing.value.at("is_confirmed").bool()
      _ = mailing.value.at("revision").int(1, Int.max_value() - 1)  // There has to be a next one.
    }
  } catch e {
    fail damaged(e)
  }
}

pub proof fn promises_read_back(record: Record) {
  claim Record.decode(record.encode()).promises == record.promises
}

// Whether the promise is this request, word for word, at this lab and with the plan's volume.
pub spec fn describes(promise: Promise, plan: Plan, id: Id<Request>, lab: Id<Lab>) -> Bool {
  cruise = plan.cruise
  cruise.requests.get(id) is some(request)
    and cruise.labs.get(lab)?.name == promise.lab
    and cruise.samples.get(request.sample) is some(sample)
    and sample.identifier == promise.sample
    and request.analysis.name == promise.analysis
    and request.investigator == promise.investigator
    and has_volume(plan, id, promise.volume_ml)
    and request.analysis.is_destructive == promise.is_destructive
}

// Whether the request asks for this volume, or is a `rest` that comes to it.
pub spec fn has_volume(plan: Plan, id: Id<Request>, volume: Quantity) -> Bool {
  request = plan.cruise.requests.get(id) else return false
  if request.volume is :exactly(asked) {
    asked == volume
  } else {
    plan.rest_volumes.get(id) == volume
  }
}

// Whether every assignment of the plan is among the promises.
pub spec fn holds_plan(promises: [Promise], plan: Plan) -> Bool {
  every id, lab in plan.assignments {
    any promise in promises { describes(promise, plan, id, lab) }
  }
}

// Whether every promise is among the plan's assignments.
pub spec fn keeps_all(plan: Plan, promises: [Promise]) -> Bool {
  every promise in promises { is_kept(promise, plan) }
}

// Whether two promises differ at most in how their names are spelled.
pub spec fn is_same(a: Promise, b: Promise) -> Bool {
  unicode.name_key(a.lab) == unicode.name_key(b.lab)
    and a.sample == b.sample
    and unicode.name_key(a.analysis) == unicode.name_key(b.analysis)
    and unicode.name_key(a.investigator) == unicode.name_key(b.investigator)
    and a.volume_ml == b.volume_ml
    and a.is_destructive == b.is_destructive
}

pub spec fn is_among(promise: Promise, promises: [Promise]) -> Bool {
  any renewed in promises { is_same(renewed, promise) }
}

// Promises every assignment of a plan that began as `promised_plan`.
pub fn Record.promise(edit self, plan: Plan) {
  proved require keeps_all(plan, @promises)

  // The promises are then the plan's assignments, one for each, and no earlier one is lost.
  claim holds_plan(@promises, plan)
  claim keeps_all(plan, @promises) and @promises.size == plan.assignments.size
  claim every promise in old @promises { is_among(promise, @promises) }

  cruise = plan.cruise
  @promises = plan.assignments.map((id, lab) => {
    request = cruise.requests.at(id)
    Promise {
      lab: cruise.labs.at(lab).name,
      sample: cruise.samples.at(request.sample).identifier,
      analysis: request.analysis.name,
      investigator: request.investigator,
      volume_ml: plan.volume(id),
      is_destructive: request.analysis.is_destructive,
      is_rest: if request.volume is :rest { true } else { none },
    }
  })
}

pub fn Record.latest_mailing(self, lab: Str) -> Mailing? { @mailings.get(unicode.name_key(lab)) }

pub fn Record.note_mailing(edit self, lab: Str, mailing: Mailing) {
  @mailings[unicode.name_key(lab)] = mailing
}

// Whether releasing these samples from this lab means this promise.
pub spec fn is_named(promise: Promise, lab: Str, samples: [Text]) -> Bool {
  unicode.name_key(promise.lab) == unicode.name_key(lab)
    and (samples.is_empty() or samples.has(promise.sample))
}

// Forgets a lab's promises for these samples, or all of its promises if none are named, and returns
// how many there were.
pub fn Record.release(edit self, lab: Str, samples: [Text]) -> Int {
  // It frees all that it names, and nothing else.
  claim if succeeds {
    @promises == (old @promises).filter(promise => not is_named(promise, lab, samples))
      and result == (old @promises).count(promise => is_named(promise, lab, samples))
  }

  // It's refused, and changes nothing, just if it names something that the lab doesn't have.
  claim succeeds
    == ((old @promises).any(promise => is_named(promise, lab, [])) and every sample in samples {
      (old @promises).any(promise => is_named(promise, lab, []) and promise.sample == sample)
    })

  claim if fails { identical(self, old self) }

  key = unicode.name_key(lab)
  held = Set.of(
    @promises.filter(promise => unicode.name_key(promise.lab) == key).map(promise => promise.sample)
  )
  prove every promise in @promises {
    if is_named(promise, lab, []) { held.has(promise.sample) }
  }

  prove every sample in held {
    @promises.any(promise => is_named(promise, lab, []) and promise.sample == sample)
  }

  if held.is_empty() { fail Mistakes { messages: ["nothing is promised to {lab}"] } }

  messages = samples.filter(typed => not held.has(typed)).map(typed => {
    if sample_id.is_valid(typed) {
      "{typed} isn't promised to {lab}"
    } else {
      sample_id.complaint(typed)
    }
  })

  if not messages.is_empty() { fail Mistakes { messages } }

  prove every sample in samples { held.has(sample) }
  released = if samples.is_empty() { held } else { Set.of(samples) }
  prove every promise in @promises {
    is_named(promise, lab, samples)
      == (unicode.name_key(promise.lab) == key and released.has(promise.sample))
  }

  count = @promises.size
  @promises.retain(
    promise => not (unicode.name_key(promise.lab) == key and released.has(promise.sample))
  )

  // The lab is due a mail even if it gets the same samples back, since that renews the promises.
  if edit @mailings.get(key) is some(mailing) { mailing.fingerprint = "" }
  count - @promises.size
}

pub spec fn is_kept(promise: Promise, plan: Plan) -> Bool {
  plan.cruise.find_request(promise.sample, promise.analysis, promise.investigator) is some(id)
    and plan.cruise.find_lab(promise.lab) is some(lab)
    and plan.assignments.get(id) == lab
    and plan.cruise.requests.get(id) is some(request)
    and has_volume(plan, id, promise.volume_ml)
    and request.analysis.is_destructive == promise.is_destructive
}

// Returns a plan of just the promises. Fails if the files no longer allow all of them.
pub fn Record.promised_plan(self, take cruise: Cruise) -> Plan {
  claim if succeeds {
    every promise in @promises { is_kept(promise, result) }
  }

  var plan = Plan.new(cruise), messages = List<Text>()
  for at, promise in @promises {
    invariant if messages.is_empty() {
      every kept in @promises[..at] { is_kept(kept, plan) }
    }

    keep(promise, edit plan) catch conflict { messages.push(conflict.message(promise)) }
  }

  if messages.is_empty() { return plan }
  fail undone_by_edits(messages)
}

// Fails if a promised number has been rewritten as a `rest` that comes to something else. That
// takes the completed plan, since it depends on which of the numbered requests are met.
pub fn Record.check_rests(self, plan: Plan) {
  if plan.rest_volumes.is_empty() { return }

  // This goes by `is_rest`, which says how the request was typed when it was last promised. One
  // that was a `rest` then keeps its number, whatever its bottle has now. report.rest_holders goes
  // by today's file instead, and the two have to differ.
  cruise = plan.cruise
  left = left_by_numbered(plan)
  messages = @promises.filter(promise => promise.is_rest != true).filter_map(promise => {
    id = cruise.find_request(promise.sample, promise.analysis, promise.investigator)
      else panic("the plan keeps every promise")
    is_changed = plan.rest_volumes.has(id) and left[cruise.bottle_of(id)] != promise.volume_ml
    if is_changed { changed_volume(promise).message(promise) } else { none }
  })

  if not messages.is_empty() { fail undone_by_edits(messages) }
}

// Returns what the numbered requests leave in each bottle that has a `rest`, which is what that
// `rest` would come to if it were new. `water_left` has the rests taken off, so they're added back.
fn left_by_numbered(plan: Plan) -> Map<Id<Bottle>, Quantity> {
  var left = Map<Id<Bottle>, Quantity>()
  for id, volume in plan.rest_volumes {
    bottle = plan.cruise.bottle_of(id)
    left.get_or_insert(bottle, plan.water_left(bottle)) += volume
  }

  left
}

fn undone_by_edits(take messages: List<Text>) -> Mistakes {
  messages.push(
    "undo those edits, or use `release` once the lab has agreed to leave a sample alone"
  )
  Mistakes { messages }
}

data Conflict { why: Text }

fn Conflict.message(self, promise: Promise) -> Text {
  wish = "{promise.analysis} on {promise.sample} for {promise.investigator}"
  "{file_name}: {wish} is promised to {promise.lab}, but {@why}"
}

fn changed_volume(promise: Promise) -> Conflict {
  Conflict { why: "its volume was {quantity_text(promise.volume_ml)} mL then" }
}

fn keep(promise: Promise, edit plan: Plan) {
  lab = plan.cruise.find_lab(promise.lab) else fail Conflict { why: "that lab is no longer listed" }
  id = plan.cruise.find_request(promise.sample, promise.analysis, promise.investigator)
    else fail Conflict { why: "it's no longer requested" }

  request = plan.cruise.requests.at(id)
  if not request.volume.allows(promise.volume_ml) { fail changed_volume(promise) }
  if request.analysis.is_destructive != promise.is_destructive {
    fail Conflict { why: "whether it's destructive has changed" }
  }

  plan.assign_promised(id, lab, promise.volume_ml) catch refusal {
    fail Conflict { why: explain(refusal) }
  }
}

table explain(refusal: Refusal) -> Str {
  :already_assigned    => "it's promised twice"
  :not_accepted        => "the files no longer let that lab do it"
  :too_little_water(_) => "its bottle no longer holds enough"
  :destroyed_at(_)     => "another lab is to destroy the sample"
  :no_room             => "that lab's capacity is now too small"
}

// The harm that the record is there to prevent. The `earlier` plan is `saved`. The files are then
// edited in any way, and other samples may be released. While this sample's promises are still
// `standing`, no later plan has a second lab destroy it.
pub proof fn no_promised_sample_is_destroyed_elsewhere(
  sample: Text,
  earlier: Plan,
  first: Id<Request>,
  saved: [Promise],
  standing: [Promise],
  later: Plan,
  second: Id<Request>,
) {
  require destroys(earlier, first, sample), holds_plan(saved, earlier)
  require every promise in saved { promise.sample != sample or is_among(promise, standing) }
  require destroys(later, second, sample), keeps_all(later, standing)
  claim later.cruise.find_lab(earlier.cruise.labs.at(earlier.assignments[first]).name)
    == later.assignments[second]

  lab = earlier.assignments[first]
  prove any promise in saved { describes(promise, earlier, first, lab) }
  if saved.first_where(promise => describes(promise, earlier, first, lab)) is some(promise) {
    prove is_among(promise, standing)
    if standing.first_where(renewed => is_same(renewed, promise)) is some(renewed) {
      goes_to_promised_lab(renewed, later, second)
      prove later.cruise.find_lab(promise.lab) == later.assignments[second]
    }
  }
}

pub spec fn destroys(plan: Plan, id: Id<Request>, identifier: Text) -> Bool {
  plan.assignments.has(id)
    and plan.cruise.requests.get(id) is some(request)
    and request.analysis.is_destructive
    and plan.cruise.samples.get(request.sample) is some(sample)
    and sample.identifier == identifier
}

proof fn goes_to_promised_lab(promise: Promise, plan: Plan, id: Id<Request>) {
  require promise.is_destructive, is_kept(promise, plan), destroys(plan, id, promise.sample)
  claim plan.cruise.find_lab(promise.lab) == plan.assignments[id]
}
