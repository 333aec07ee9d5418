// Counts a plan's requests for each investigator and analysis.
import idmap { Id }
import unicode
import ./cruise { Cruise, Request }
import ./plan { Plan }

// `short_at` has how many requests are unmet at each station, by the station's key.
data Tally { first: Request, asked: Int, met: Int, short_at: Map<Text, Int> }

// Requests are counted together if this is the same.
fn topic(request: Request) -> (Text, Text) {
  (unicode.name_key(request.investigator), request.analysis.name)
}

// Whether the tally has the right numbers for these requests.
spec fn counts(tally: Tally, plan: Plan, requests: [Id<Request>]) -> Bool {
  tally.asked == requests.size
    and tally.met == requests.count(id => plan.assignments.has(id))
    and every station: Text {
      (tally.short_at.get(station) else 0) == requests.count(
        id => not plan.assignments.has(id)
          and plan.cruise.requests.get(id) is some(request)
          and plan.cruise.station_of(request.sample) == station
      )
    }
}

fn tally_of(plan: Plan, requests: [Id<Request>]) -> Tally {
  proved require every id in requests { plan.cruise.requests.has(id) }
  claim result.first == plan.cruise.requests.at(requests[0]) and counts(result, plan, requests)

  cruise = plan.cruise
  var met = 0, short_at = Map<Text, Int>()
  for id in requests {
    if plan.assignments.has(id) {
      met += 1
    } else {
      short_at.increment(cruise.station_of(cruise.requests.at(id).sample))
    }
  }

  Tally { first: cruise.requests.at(requests[0]), asked: requests.size, met, short_at }
}

// The tallies are in the order of their first requests.
fn tallies(plan: Plan) -> Map<(Text, Text), Tally> {
  // Each request is counted, with all the others that have its investigator and analysis.
  claim every id in plan.cruise.requests.by_id.ids() {
    result.has(topic(plan.cruise.requests.at(id)))
  }

  claim every key, tally in result {
    topic(tally.first) == key
      and counts(
        tally,
        plan,
        plan.cruise.requests.by_id.ids().filter(id => topic(plan.cruise.requests.at(id)) == key),
      )
  }

  requests = plan.cruise.requests
  var found = Map<(Text, Text), Tally>()
  for key, ids in requests.by_id.ids().group_by(id => topic(requests.at(id))) {
    found[key] = tally_of(plan, ids)
  }

  found
}

// Returns each station's name by its key, as its first row in the log has it, and in that order.
fn station_names(cruise: Cruise) -> Map<Text, Text> {
  var stations = Map<Text, Text>()
  for id in cruise.samples.by_id.ids() {
    bottle = cruise.bottles.at(cruise.samples.at(id).bottle)
    _ = stations.get_or_insert(cruise.station_of(id), bottle.station)
  }

  stations
}

pub fn as_table(plan: Plan) -> Text {
  stations = station_names(plan.cruise)
  var rows: List<List<Text>> = [["investigator", "analysis", "asked", "met", "short at"]]
  for _, tally in tallies(plan) {
    short = tally.short_at.keys().sorted_by(key => stations.position(key) else panic("it's logged"))
    rows.push([
      tally.first.investigator,
      tally.first.analysis.name,
      "{tally.asked}",
      "{tally.met}",
      short.map(key => "{stations[key]} ({tally.short_at[key]})").join("; "),
    ])
  }

  unicode.format_table(rows, [:left, :left, :right, :right])
}
