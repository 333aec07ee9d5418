// Counts a plan's requests for each investigator and analysis.
import idmap { Id }
import unicode
import ./cruise { Cruise, Request }
import ./plan { Plan }

// `short_at` has how many requests are unmet at each station, by the station's key.
data Tally { first: Request, asked: Int, met: Int, short_at: Map<Text, Int> }

// Requests are counted together if this is the same.
fn topic(request: Request) -> (Text, Text) {
  (unicode.name_key(request.investigator), request.analysis.name)
}

fn tally(plan: Plan, requests: [Id<Request>]) -> Tally {
  cruise = plan.cruise
  var met = 0, short_at = Map<Text, Int>()
  for id in requests {
    if plan.assignments.has(id) {
      met += 1
    } else {
      short_at.increment(cruise.station_of(cruise.requests.at(id).sample))
    }
  }

  Tally { first: cruise.requests.at(requests[0]), asked: requests.size, met, short_at }
}

// The tallies are in the order of their first requests.
fn tallies(plan: Plan) -> List<Tally> {
  requests = plan.cruise.requests
  requests.by_id.ids().group_by(id => topic(requests.at(id))).map((_, ids) => tally(plan, ids))
}

// Returns each station's spelling by its key, in the order of their first rows in the log.
fn spellings(cruise: Cruise) -> Map<Text, Text> {
  var stations = Map<Text, Text>()
  for id in cruise.samples.by_id.ids() {
    bottle = cruise.bottles.at(cruise.samples.at(id).bottle)
    _ = stations.get_or_insert(cruise.station_of(id), bottle.station)
  }

  stations
}

pub fn as_table(plan: Plan) -> Text {
  stations = spellings(plan.cruise)
  var rows: List<List<Text>> = [["investigator", "analysis", "asked", "met", "short at"]]
  for line in tallies(plan) {
    short = line.short_at.keys().sorted_by(key => stations.position(key) else panic("it's logged"))
    rows.push([
      line.first.investigator,
      line.first.analysis.name,
      "{line.asked}",
      "{line.met}",
      short.map(key => "{stations[key]} ({line.short_at[key]})").join("; "),
    ])
  }

  unicode.format_table(rows, [:left, :left, :right, :right])
}
