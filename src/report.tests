import ./fixtures { completed_plan, files_with }

test "each unmet request is given its reason" {
  requests = """
    Ann,1010,DIC,900,
    Ann,1032,DIC,5,
    Bo,1010,optics,5,
    Bo,1010,DIC,5,Bergen
    Bo,1029,salinity,100.5,
    Bo,1010,nutrients,5,Bergen
    Bo,1041,DIC,5,
    """
  plan = completed_plan(files_with(requests))
  expect unmet(plan) == [
    "requests.csv:4: optics on 1010 for Bo is unmet: no lab accepts that analysis",
    "requests.csv:5: DIC on 1010 for Bo is unmet: Bergen doesn't accept that analysis",
    "requests.csv:6: salinity on 1029 for Bo is unmet: its bottle has only 100 mL left",
    "requests.csv:7: nutrients on 1010 for Bo is unmet: the sample goes to Kiel for another destructive analysis",
    "requests.csv:8: DIC on 1041 for Bo is unmet: there's no room at Kiel",
  ]
}

fn reasons_for(requests: Str) -> List<Text> {
  plan = completed_plan(files_with(requests))
  unmet(plan).map(line => "{line.split_text(" is unmet: ")[1]}")
}

const kiel_is_full = "Ann,1032,DIC,5,\nAnn,1041,DIC,5,\n"

test "a rest that takes the water, or destroys the sample, doesn't hide an earlier reason" {
  rest = "Cy,1010,{each("salinity", "nutrients")},rest,\n"
  expect reasons_for(kiel_is_full + rest + "Bo,1010,DIC,5,\n") == ["there's no room at Kiel"]
  expect reasons_for(kiel_is_full + "Bo,1010,DIC,rest,\n" + rest) == ["there's no room at Kiel"]
  expect reasons_for(rest + "Ann,1029,DIC,900,\nBo,1029,DIC,200,\n")
    == ["its bottle has only 100 mL left"]
}

test "a second rest finds its bottle empty, whether or not its lab has room" {
  expect reasons_for(each("", kiel_is_full) + "Cy,1010,salinity,rest,\nBo,1029,DIC,rest,\n")
    == ["its bottle has only 0 mL left"]
}

test "a rest can't take a sample from the lab that destroys it" {
  expect reasons_for("Cy,1010,nutrients,rest,Bergen\nBo,1010,DIC,5,\n")
    == ["the sample goes to Kiel for another destructive analysis"]
}
