// Rows of requests.csv that ask for a range of samples.
import server/scenarios { CommandResult, checkpoint, run_command, write_file }
import ../fixtures { range_header }
import ../range_model { Logged, Row }
import ../sample_id
import ./scene {
  broken_promise, expect_mistakes, send_command, sent_to_kiel, set_labs, set_log, set_ranges,
  with_cruise,
}

const station_3 = """
  1010,3,1,1,1500,10000,HDPE
  1029,3,1,1,1500,10000,glass
  1032,3,1,2,200,10000,HDPE
  1041,3,1,2,200,10000,glass

  """

const station_4 = """
  1055,4,1,1,1000,10000,HDPE
  1064,4,1,2,10.5,10000,HDPE
  """

test "a range row asks for the samples at its stations and depths, in its container"
    with scenarios {
  with_cruise("", () => {
    set_labs([("Bergen", 9, "nutrients;salinity"), ("Kiel", 9, "DIC;nutrients")])
    set_log("""
      1010,A12,1,1,200,10000,glass
      1029,A12,1,1,200,10000,HDPE
      1032,A12,1,2,200.5,10000,glass
      1041,a 07,2,1,10,10000,Glass
      1055,A7.5,1,1,50,10000,glass
      1064,7,1,1,50,10000,glass
      1078,A13,1,1,50,10000,glass
      1086,A100,1,1,50,10000,glass
      1093,A4,1,1,1000,10000,glass
      1108,A4,1,2,9.5,10000,glass
      1119,B2,1,1,5,10000,glass
      """)
    set_ranges("Lindqvist,,b02; A3 .. A12;,5; 10..200; 1000..,GLASS,,DIC,500,\n")
    stdout = """
      sample  analysis   mL  investigator  lab
      1010    DIC       500  Lindqvist     Kiel
      1041    DIC       500  Lindqvist     Kiel
      1093    DIC       500  Lindqvist     Kiel
      1119    DIC       500  Lindqvist     Kiel

      lab     samples  capacity
      Bergen        0         9
      Kiel          4         9

      """
    expect run_command("plan c") == CommandResult { stdout }
  })
}

test "a range row finds its container however it's spaced, and a manifest keeps each spelling"
    with scenarios {
  with_cruise("", () => {
    set_labs([("Bergen", 5, "nutrients;salinity"), ("Kiel", 1, "DIC;nutrients")])
    set_log("""
      1010,7,1,1,1500,10000,60 mL HDPE
      1029,7,1,2,1000,10000,60mL HDPE
      1032,8,1,1,500,10000,60  ML hdpe
      1041,8,1,2,10,10000,160 mL HDPE
      """)
    write_file(
      "c/requests.csv",
      "{range_header},notes\n"
        + "Okafor,,all,,60 mL HDPE,,nutrients,50,,\"freeze,\nthen ship\"\n"
        + "Lindqvist,1041,,,,,DIC,500,,\"\"\"\"\n",
    )
    stdout = """
      sample  analysis    mL  investigator  lab
      1010    nutrients   50  Okafor        Bergen
      1029    nutrients   50  Okafor        Bergen
      1032    nutrients   50  Okafor        Bergen
      1041    DIC        500  Lindqvist     Kiel

      lab     samples  capacity
      Bergen        3         5
      Kiel          1         1

      """
    expect run_command("plan c") == CommandResult { stdout }

    since = checkpoint()
    expect run_command(send_command).exit_code == 0
    body = since.outgoing_calls("MAIL b@bergen.test")[0].body
    expect body.contains(each(",1500,60 mL HDPE,", ",1000,60mL HDPE,", ",500,60  ML hdpe,"))
  })
}

test "exceptions and priorities go first, and an unmet request has its range's line"
    with scenarios {
  with_cruise("", () => {
    set_labs([("Bergen", 2, "nutrients;salinity"), ("Kiel", 1, "DIC;nutrients")])
    set_log(station_3 + station_4)
    set_ranges("""
      Okafor,1055,,,,,nutrients,100,Kiel
      Okafor,,ALL,0..200,HDPE,,nutrients,60,
      Okafor,,all,,HDPE,,nutrients,50,
      """)
    stdout = """
      sample  analysis    mL  investigator  lab
      1055    nutrients  100  Okafor        Kiel
      1032    nutrients   60  Okafor        Bergen
      1064    nutrients   60  Okafor        Bergen

      lab     samples  capacity
      Bergen        2         2
      Kiel          1         1

      """
    why = "there's no room at Bergen or Kiel"
    stderr = "manifests: requests.csv:4: nutrients on 1010 for Okafor is unmet: {why}\n"
    expect run_command("plan c") == CommandResult { exit_code: 3, stdout, stderr }
  })
}

test "after a mailing, a range takes in new samples, and can't let go of a mailed one"
    with scenarios {
  with_cruise("", () => {
    set_labs([("Bergen", 0, "nutrients;salinity"), ("Kiel", 2, "DIC;nutrients")])
    set_log(station_4)
    set_ranges("Okafor,,3..4,,HDPE,,nutrients,50,\n")
    expect run_command(send_command).stdout == sent_to_kiel.replace("1 sample", "2 samples")

    set_labs([("Bergen", 1, "nutrients;salinity"), ("Kiel", 2, "DIC;nutrients")])
    set_log(station_3 + station_4)
    stdout = """
      sample  analysis   mL  investigator  lab
      1010    nutrients  50  Okafor        Bergen
      1055    nutrients  50  Okafor        Kiel
      1064    nutrients  50  Okafor        Kiel

      lab     samples  capacity
      Bergen        1         1
      Kiel          2         2

      """
    why = "there's no room at Bergen or Kiel"
    stderr = "manifests: requests.csv:2: nutrients on 1032 for Okafor is unmet: {why}\n"
    expect run_command("plan c") == CommandResult { exit_code: 3, stdout, stderr }

    set_ranges("Okafor,,3..4,{each("0..999,HDPE,", ",HDPE,1055")},nutrients,50,\n")
    expect run_command(each("plan c", "summary c")) == broken_promise(
      "nutrients on 1055 for Okafor is promised to Kiel, but it's no longer requested"
    )

    expect run_command("release c Kiel 1055").exit_code == 0
    released = run_command("plan c")
    expect released.exit_code == 0 and not released.stdout.contains("1055")
  })
}

test "a bad range row, or a mistyped heading, stops a mailing" with scenarios {
  with_cruise("", () => {
    set_log(station_3 + station_4)
    set_ranges("Okafor,,4,,,,nutrients,50,\nTanaka,,3..4,1000..,,,salinity,200,\n")
    expect_mistakes([
      "requests.csv:3: container is blank, and samples 1010 and 1029 are from one bottle",
    ])

    set_ranges("Okafor,,all,,HDPE,1039,nutrients,50,\n")
    expect_mistakes(["requests.csv:2: {sample_id.complaint("1039")} (bottles.csv has 1029 1032)"])

    header = range_header.replace("depths_m", "depth_m")
    write_file("c/requests.csv", "{header}\nOkafor,,all,0..200,HDPE,,nutrients,50,\n")
    expect_mistakes([
      `requests.csv: there's no column "depths_m"`,
      "requests.csv: the rest of this file wasn't checked",
    ])
  })
}

// Returns what each command shows for these rows.
fn results_for(rows: [Row]) -> List<CommandResult> {
  write_file("c/requests.csv", range_model.requests_csv(rows))
  ["plan c", "summary c", "{send_command} --dry-run --partial"].map(command => run_command(command))
}

test "range rows give the plan and manifests that their samples would, one to a row" (
  log: [Logged; 8],
  rows: [Row; 10],
) with scenarios {
  with_cruise("", () => {
    set_labs([
      ("Bergen", 2, "nutrients;salinity"),
      ("Kiel", 2, "DIC;nutrients"),
      ("Hobart", 5, "nutrients;DIC;salinity"),
    ])
    write_file("c/bottles.csv", range_model.bottles_csv(log))
    written = range_model.written_out(rows, log)

    var good = List<Row>(), bad_lines = List<Text>(), source_lines = List<Int>()
    for at, row in rows {
      if written[at].is_empty() { bad_lines.push("{at + 2}") } else { good.push(row) }
      source_lines.grow_by(written[at].size, good.size + 1)
    }

    for result in results_for(rows) {
      refused = result.stderr.lines().filter(_ => result.exit_code == 1)
      expect refused.map(line => "{line.split_text(":")[2]}") == bad_lines
    }

    // Only the line numbers may differ.
    var expected = results_for(written.flat_map(samples => samples))
    for edit result in expected {
      expect result.exit_code is 0 | 3
      result.stderr = result.stderr.lines()
        .map(line => {
          (number, some(rest)) = line.trim_prefix("manifests: requests.csv:").cut(':')
            else panic("it's an unmet request")
          at = (number.to_int() else panic("it's a line number")) - 2
          "manifests: requests.csv:{source_lines[at]}:{rest}\n"
        })
        .join("")
    }

    expect results_for(good) == expected
  })
}
