import ./fixtures { empty_plan, files_with }

fn Plan.lab(self, name: Str) -> Id<Lab> { @cruise.find_lab(name) else panic("no such lab") }

// Assigns the request at this position, and returns the refusal if there is one.
fn Plan.give(edit self, position: Size, lab: Str) -> Refusal? {
  @assign(@cruise.requests.by_id.id_at(position), @lab(lab)) catch refusal { return refusal }
  none
}

test "a second lab may measure a sample, but not destroy it" {
  var plan = empty_plan(files_with("Ann,1010,DIC,5,\nBo,1010,nutrients,5,\nCy,1010,salinity,5,\n"))
  expect plan.give(0, "Kiel") is none
  expect plan.give(1, "Bergen") == :destroyed_at(plan.lab("Kiel"))
  expect plan.give(1, "Kiel") is none
  expect plan.give(2, "Bergen") is none
}

test "the samples of one bottle can use its last drop, and no more" {
  var plan = empty_plan(
    files_with(
      "Ann,1010,salinity,999.9,\nBo,1029,DIC,0.100001,\nCy,1029,DIC,0.1,\nDi,1032,DIC,1000,\n"
    )
  )
  expect plan.give(0, "Bergen") is none
  expect plan.give(1, "Kiel") == :too_little_water(0.1)
  expect plan.give(2, "Kiel") is none
  expect plan.give(3, "Kiel") is none
}

test "capacity counts samples, and not analyses" {
  var plan = empty_plan(
    files_with("Ann,1010,DIC,5,\nAnn,1029,DIC,5,\nAnn,1032,DIC,5,\nBo,1010,nutrients,5,\n")
  )
  expect plan.give(0, "Kiel") is none and plan.give(1, "Kiel") is none
  expect plan.give(2, "Kiel") == :no_room
  expect plan.give(3, "Kiel") is none
  expect plan.sample_count(plan.lab("Kiel")) == 2
}

test "a lab with no capacity gets nothing" {
  var plan = empty_plan(files_with("Ann,1010,DIC,5,\n", "Kiel,k@kiel.test,0,DIC\n"))
  expect plan.give(0, "Kiel") == :no_room
}

test "a request goes once, to a lab that accepts it and that it allows" {
  var plan = empty_plan(files_with("Ann,1010,DIC,5,\nAnn,1029,nutrients,5,Kiel\n"))
  expect plan.give(0, "Bergen") == :not_accepted
  expect plan.give(1, "Bergen") == :not_accepted
  expect plan.give(1, "Kiel") is none
  expect plan.give(1, "Kiel") == :already_assigned
}
