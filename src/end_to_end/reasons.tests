// The reason that an unmet request is given.
import server/scenarios { run_command }
import ./scene {
  carboy_rows, emptied_by_rest, send_command, set_labs, set_log, set_record, set_requests,
  with_carboys,
}

// Expects `plan` to show these assignments, in a line each, and to report one request as unmet.
fn expect_one_unmet(assigned: [Str], line: Str) {
  shown = run_command("plan c")
  rows = shown.stdout.cut_text("\n\n").0.lines().map(row => row.words().list().join(" "))
  expect rows[1..].join("; ") == assigned.join("; ")
  expect shown.exit_code == 3 and shown.stderr == "manifests: requests.csv:{line}\n"
}

test "a request that a full lab stopped isn't blamed on a later row's sample or water"
    with scenarios {
  (later, assigned) = each(
    ("Okafor,1029,nutrients,50,", "1029 nutrients 50 Okafor Bergen"),
    ("Okafor,1010,nutrients,9600,", "1010 nutrients 9600 Okafor Bergen"),
  )
  with_carboys("Lindqvist,1041,DIC,500,\nLindqvist,1029,DIC,500,\n{later}\n", () => {
    set_labs([("Bergen", 3, "nutrients;eDNA"), ("Kiel", 1, "DIC")])
    expect_one_unmet(
      ["1041 DIC 500 Lindqvist Kiel", assigned],
      "3: DIC on 1029 for Lindqvist is unmet: there's no room at Kiel",
    )
  })
}

test "a request whose lab a mailed rest has filled isn't blamed on a new rest" with scenarios {
  mailed = "Tanaka,1064,eDNA,rest,\n"
  with_carboys(mailed, () => {
    set_labs([("Bergen", 1, "nutrients;eDNA"), ("Kiel", 2, "DIC")])
    expect run_command(send_command).exit_code == 0
    set_requests(mailed + "Okafor,1010,nutrients,50,\nLindqvist,1029,DIC,rest,\n")
    expect_one_unmet(
      ["1064 eDNA 12000 Tanaka Bergen", "1029 DIC 10000 Lindqvist Kiel"],
      "3: nutrients on 1010 for Okafor is unmet: there's no room at Bergen",
    )
  })
}

test "beside a mailed rest, a request of any size is told what is really left, and why"
    with scenarios {
  mailed = "Okafor,1010,nutrients,50,\nReyes,1032,eDNA,rest,\n"
  with_carboys(mailed, () => {
    expect run_command(send_command).exit_code == 0
    set_requests("Lindqvist,1029,DIC,{each("9960", "9950", "rest")},\n{mailed}")
    why = emptied_by_rest("1032 at Bergen")
    expect_one_unmet(
      ["1010 nutrients 50 Okafor Bergen", "1032 eDNA 9950 Reyes Bergen"],
      "2: DIC on 1029 for Lindqvist is unmet: {why}",
    )
  })
}

test "a shortage names each mailed rest of its own bottle, and no other" with scenarios {
  first = "Reyes,1032,eDNA,rest,\nReyes,1064,eDNA,rest,\n"
  second = "Lindqvist,1029,DIC,rest,\n"
  with_carboys(first, () => {
    expect run_command(send_command).exit_code == 0
    set_log(carboy_rows.replace("10000", "11000"))
    set_requests(first + second)
    expect run_command(send_command).exit_code == 0

    set_requests(first + second + "Okafor,1010,nutrients,50,\n")
    why = emptied_by_rest("1032 at Bergen and 1029 at Kiel")
    expect_one_unmet(
      [
        "1032 eDNA 10000 Reyes Bergen",
        "1064 eDNA 12000 Reyes Bergen",
        "1029 DIC 1000 Lindqvist Kiel",
      ],
      "5: nutrients on 1010 for Okafor is unmet: {why}",
    )
  })
}

test "a shortage names a mailed number that has been rewritten as a rest" with scenarios {
  requests = "Okafor,1010,nutrients,rest,\nLindqvist,1029,DIC,500,\nTanaka,1029,eDNA,9600,\n"
  with_carboys(requests, () => {
    set_record("Bergen", [("1010", "nutrients", "Okafor", 9500)])
    expect_one_unmet(
      ["1010 nutrients 9500 Okafor Bergen", "1029 DIC 500 Lindqvist Kiel"],
      "4: eDNA on 1029 for Tanaka is unmet: {emptied_by_rest("1010 at Bergen")}",
    )
  })
}

test "a shortage doesn't name a mailed rest that has been rewritten as its number" with scenarios {
  with_carboys("Reyes,1032,eDNA,rest,\n", () => {
    expect run_command(send_command).exit_code == 0
    set_requests("Reyes,1032,eDNA,10000,\nLindqvist,1029,DIC,500,\n")
    expect_one_unmet(
      ["1032 eDNA 10000 Reyes Bergen"],
      "3: DIC on 1029 for Lindqvist is unmet: its bottle has only 0 mL left",
    )
  })
}
