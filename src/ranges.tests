import ./fixtures { files_with }
import ./inputs { Files }
import ./sample_id

// Logs a sample at each "station,depth", and returns the places that the two cells match.
fn places_matched(places: [Str], stations: Str, depths: Str) -> List<Text> {
  var bottles = "sample,bottle,station,depth_m,bottle_ml,container\n"
  for at, place in places {
    bottles.add("{sample_id.label("{at}") else panic("it's digits")},{at},{place},90,vial\n")
  }

  cruise = inputs.read_cruise(Files { ..files_with(""), bottles })
  index = Index.of(cruise)
  range = Range {
    stations: read_stations(stations, index),
    depths: read_depths(depths),
    container: none,
    left_out: Set(),
  }

  index.matching(range, proof_only(cruise))
    .map(id => "{places[cruise.samples.by_id.position_of(id)]}")
}

const logged_stations: [Str] = [
  "A12", "a 07", "A7.5", "A7b", "7", "A13", "A100", "A2", "A3.0", "0", "B2", "St.4", "2-9", "2-10",
  "7 1", "all", "100000000000000000000",
]

fn stations_matched(cell: Str) -> Text {
  places = logged_stations.map(station => "{station},5")
  matched = places_matched(places.map(place => place[..]), cell, "") catch BadRow(e) {
    return e.why
  }

  matched.map(place => place.trim_suffix(",5")).join("|")
}

test stations_matched {
  "A3..A12"                     => "A12|a 07|A3.0"
  " b02 ;; a 003 .. A12.0 ; A7" => "A12|a 07|A3.0|B2"
  "A7.5;A7B"                    => "A7.5|A7b"
  "0..7"                        => "7|0"
  "7..7"                        => "7"
  "8..999999999999999999999"    => "100000000000000000000"
  "st. 1..ST.9"                 => "St.4"
  "2-1..2-9; 7 0..7 5"          => "2-9|7 1"
  "all; 7"                      => "7|all"
  "C1..C9"                      => ""
  "7; A9"                       => `station "A9" isn't in bottles.csv`
  "A12 .. A3"                   => `stations has "A12 .. A3", which runs backwards`
}

expect stations_matched(each("all", "ALL", " All ;")) == logged_stations.join("|")

test "a malformed span of stations is quoted" {
  item = each("A3..12", "A3..B9", "A3..", "..A3", "..", "A..B", "1..2..3", "3...9", "7.1..7.5")
  expect stations_matched("7; {item}")
    == "stations has \"{item}\", which isn't a span such as 3..12 or A3..A12"
}

fn depths_matched(cell: Str) -> Text {
  places: [Str] = [
    "1,200", "1,0", "1,5.0", "1,9.999999", "1,10", "1,200.000001", "1,1000", "1,5000",
  ]
  matched = places_matched(places, "all", cell) catch BadRow(e) { return e.why }
  matched.map(place => place.trim_prefix("1,")).join("|")
}

test depths_matched {
  "5; 10..200; 1000.."    => "200|5.0|10|1000|5000"
  "; 0 .. 5.00 ;;5000 .." => "0|5.0|5000"
  "0..10; 5..10; 10..10"  => "0|5.0|9.999999|10"
  "6"                     => ""
  "5; 200..10"            => `depths_m has "200..10", which runs backwards`
}

expect depths_matched(each("", ";", "0..")) == "200|0|5.0|9.999999|10|200.000001|1000|5000"

test "a malformed depth is quoted" {
  item = each("..200", "..", "10-200", "-5", "-5..5", "5 m", "1..2..3", "0...5", "5 10", "all")
  expect depths_matched("5; {item}")
    == "depths_m has \"{item}\", which isn't a depth or a span such as 5, 10..200 or 1000.."
}
