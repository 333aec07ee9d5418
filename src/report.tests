import ./fixtures { files_with }
import ./inputs
import ./planner

test "each unmet request is given its reason" {
  requests = """
    Ann,1010,DIC,900,
    Ann,1032,DIC,5,
    Bo,1010,optics,5,
    Bo,1010,DIC,5,Bergen
    Bo,1029,salinity,100.5,
    Bo,1010,nutrients,5,Bergen
    Bo,1041,DIC,5,
    """
  var plan = Plan.new(inputs.read_cruise(files_with(requests)))
  planner.complete(edit plan)
  expect unmet(plan) == [
    "requests.csv:4: optics on 1010 for Bo is unmet: no lab accepts that analysis",
    "requests.csv:5: DIC on 1010 for Bo is unmet: Bergen doesn't accept that analysis",
    "requests.csv:6: salinity on 1029 for Bo is unmet: its bottle has only 100 mL left",
    "requests.csv:7: nutrients on 1010 for Bo is unmet: the sample goes to Kiel for another destructive analysis",
    "requests.csv:8: DIC on 1041 for Bo is unmet: there's no room at Kiel",
  ]
}
