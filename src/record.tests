import ./fixtures { files_with }
import ./inputs { Files }
import ./mistakes { Mistakes }
import ./planner

const first_request = "Ann,1010,nutrients,600,\n"

fn Record.full_plan(self, files: Files) -> Plan {
  var plan = @promised_plan(inputs.read_cruise(files))
  planner.complete(edit plan)
  plan
}

// Bergen is promised the one request in `first_request`.
fn first_record() -> Record {
  var record = Record.new()
  record.promise(record.full_plan(files_with(first_request)))
  Record.decode(record.encode())
}

fn conflict_with(files: Files) -> Text {
  _ = first_record().full_plan(files) catch e {
    return e.messages[0].trim_prefix(
      "mailed.json: nutrients on 1010 for Ann is promised to Bergen, but "
    )
  }

  "none"
}

test "a promise outranks new requests for its sample and for its water" {
  var record = first_record()
  requests = "Bo,1010,DIC,5,\nBo,1029,DIC,500,\nBo,1032,DIC,5,\nANN,1010,Nutrients,600.0,\n"
  record.promise(record.full_plan(files_with(requests)))
  expect record.promises.map(promise => "{promise.sample} {promise.lab}")
    == ["1010 Bergen", "1032 Kiel"]
}

test "files that would break a promise are refused" {
  usual = files_with(first_request)
  expect conflict_with(usual) == "none"
  expect conflict_with(files_with("")) == "it's no longer requested"
  expect conflict_with(files_with("Ann,1010,nutrients,5,\n")) == "its volume was 600 mL then"
  expect conflict_with(files_with("Ann,1010,nutrients,600,Kiel\n"))
    == "the files no longer let that lab do it"
  expect conflict_with(files_with(first_request, "Kiel,k@kiel.test,2,nutrients"))
    == "that lab is no longer listed"
  expect conflict_with(files_with(first_request, "Bergen,b@bergen.test,0,nutrients"))
    == "that lab's capacity is now too small"
  expect conflict_with(Files { ..usual, analyses: usual.analyses.replace("yes", "no") })
    == "whether it's destructive has changed"
  expect conflict_with(Files { ..usual, bottles: usual.bottles.replace("1000", "599") })
    == "its bottle no longer holds enough"
}

test "a record that breaks a rule by itself is refused" {
  requests = "Ann,1010,nutrients,5,\nBo,1010,DIC,5,\n"
  var record = Record.new()
  record.promise(record.full_plan(files_with(requests)))
  expect record.promises.map(promise => promise.lab) == ["Kiel", "Kiel"]

  (promise, why) = each(
    (record.promises[1], "it's promised twice"),
    (Promise { ..record.promises[0], lab: "Bergen" }, "another lab is to destroy the sample"),
  )
  record.promises = [record.promises[1], promise]
  expect record.full_plan(files_with(requests)) fails Mistakes { messages }
    and messages[0].ends_with(why)
}

expect Record.decode(`{"promises":[{"lab":`) fails Mistakes { .. }

test "a release frees only the named lab's samples" {
  var record = Record.new()
  requests = "A,1010,DIC,5,\nB,1010,nutrients,5,\nA,1029,DIC,5,\nA,1010,salinity,5,\n"
  record.promise(record.full_plan(files_with(requests)))

  expect record.release("Brest", []) fails Mistakes { .. }
  expect record.release("Kiel", ["1010", "1032"]) fails Mistakes { .. }
  expect record.release("kiel", ["1010"]) == 2
  expect record.promises.map(promise => "{promise.sample} {promise.lab}")
    == ["1010 Bergen", "1029 Kiel"]
  expect record.release("Bergen", []) == 1
  expect record.promises.map(promise => promise.lab) == ["Kiel"]
}
