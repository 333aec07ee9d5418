// Requests for the `rest` of a bottle, before and after they're mailed.
import server/scenarios { CommandResult, checkpoint, read_file, run_command }
import ./scene {
  broken_promise, carboy_rows, emptied_by_rest, send_command, set_labs, set_log, set_ranges,
  set_record, set_requests, with_carboys, with_cruise,
}

const numbered_requests = "Okafor,1010,nutrients,50,\nLindqvist,1029,DIC,500,\n"
const rest_request = "Reyes,1032,eDNA,rest,\n"

const plan_with_rest = """
  sample  analysis     mL  investigator  lab
  1010    nutrients    50  Okafor        Bergen
  1029    DIC         500  Lindqvist     Kiel
  1032    eDNA       9450  Reyes         Bergen

  lab     samples  capacity
  Bergen        2         5
  Kiel          1         2

  """

test "a rest is what the numbered requests leave, whether they're above or below it"
    with scenarios {
  with_carboys(numbered_requests + rest_request, () => {
    expect run_command("plan c") == CommandResult { stdout: plan_with_rest }

    set_requests(
      "Reyes,1032,eDNA,REST,Bergen\nOkafor,1010,nutrients,50.5,\nLindqvist,1029,DIC,500.25,"
    )
    stdout = """
      sample  analysis        mL  investigator  lab
      1032    eDNA       9449.25  Reyes         Bergen
      1010    nutrients     50.5  Okafor        Bergen
      1029    DIC         500.25  Lindqvist     Kiel

      lab     samples  capacity
      Bergen        2         5
      Kiel          1         2

      """
    expect run_command("plan c") == CommandResult { stdout }
  })
}

test "in a range row, each sample gets the rest of its own bottle" with scenarios {
  with_carboys("", () => {
    set_ranges("""
      Reyes,,all,,carboy,,eDNA,rest,
      Okafor,1010,,,,,nutrients,50,
      Lindqvist,,7,,glass,,DIC,500,
      """)
    stdout = """
      sample  analysis      mL  investigator  lab
      1032    eDNA        9450  Reyes         Bergen
      1055    eDNA        4500  Reyes         Bergen
      1064    eDNA       12000  Reyes         Bergen
      1010    nutrients     50  Okafor        Bergen
      1029    DIC          500  Lindqvist     Kiel
      1041    DIC          500  Lindqvist     Kiel

      lab     samples  capacity
      Bergen        4         5
      Kiel          2         2

      """
    expect run_command("plan c") == CommandResult { stdout }
  })
}

test "an unmet request's share is part of the rest, which is in its way once that is mailed"
    with scenarios {
  with_carboys("Lindqvist,1029,DIC,500,\nLindqvist,1041,DIC,500,\nReyes,1055,eDNA,rest,\n", () => {
    set_labs([("Bergen", 5, "nutrients;eDNA"), ("Kiel", 1, "DIC")])
    stdout = """
      sample  analysis    mL  investigator  lab
      1029    DIC        500  Lindqvist     Kiel
      1055    eDNA      5000  Reyes         Bergen

      lab     samples  capacity
      Bergen        1         5
      Kiel          1         1

      """
    why = "there's no room at Kiel"
    stderr = "manifests: requests.csv:3: DIC on 1041 for Lindqvist is unmet: {why}\n"
    expect run_command("plan c") == CommandResult { exit_code: 3, stdout, stderr }

    expect run_command("{send_command} --partial").exit_code == 0
    no_water = stderr.replace(why, emptied_by_rest("1055 at Bergen"))
    expect run_command("plan c") == CommandResult { exit_code: 3, stdout, stderr: no_water }
  })
}

test "a rest is unmet if nothing is left" with scenarios {
  with_carboys("Reyes,1055,eDNA,rest,\nLindqvist,1041,DIC,5000,\n", () => {
    stdout = """
      sample  analysis    mL  investigator  lab
      1041    DIC       5000  Lindqvist     Kiel

      lab     samples  capacity
      Bergen        0         5
      Kiel          1         2

      """
    why = "its bottle has only 0 mL left"
    stderr = "manifests: requests.csv:2: eDNA on 1055 for Reyes is unmet: {why}\n"
    expect run_command("plan c") == CommandResult { exit_code: 3, stdout, stderr }
  })
}

test "a rest gets only the room that the others leave, and the summary counts it" with scenarios {
  with_carboys("", () => {
    set_labs([("Bergen", 2, "nutrients;eDNA"), ("Kiel", 2, "DIC")])
    set_ranges("Reyes,,all,,carboy,,eDNA,Rest,\nOkafor,1010,,,,,nutrients,50,\n")
    stdout = """
      investigator  analysis   asked  met  short at
      Reyes         eDNA           3    1  7 (1); 8 (1)
      Okafor        nutrients      1    1

      """
    expect run_command("summary c") == CommandResult { exit_code: 3, stdout }
  })
}

test "the trade that places a rest can make room for a numbered request" with scenarios {
  requests = """
    Tanaka,1032,salinity,200,
    Okafor,1029,nutrients,50,
    Lindqvist,1029,optics,100,
    Lindqvist,1010,optics,100,
    Reyes,1029,nutrients,rest,Bergen
    """
  with_cruise(requests, () => {
    set_labs([
      ("Bergen", 1, "nutrients;optics;salinity"),
      ("Kiel", 1, "salinity;nutrients"),
      ("Oslo", 1, "optics"),
    ])
    set_log("""
      1010,7,1,1,1500,10000,60 mL HDPE
      1029,7,1,1,1500,10000,1 L glass
      1032,7,1,2,10.5,10000,250 mL glass
      """)
    stdout = """
      sample  analysis     mL  investigator  lab
      1032    salinity    200  Tanaka        Kiel
      1029    nutrients    50  Okafor        Bergen
      1029    optics      100  Lindqvist     Bergen
      1010    optics      100  Lindqvist     Oslo
      1029    nutrients  9750  Reyes         Bergen

      lab     samples  capacity
      Bergen        1         1
      Kiel          1         1
      Oslo          1         1

      """
    expect run_command("plan c") == CommandResult { stdout }
  })
}

test "a lab is told its rest as a number, in the mail and in the attachment" with scenarios {
  with_carboys(rest_request + "Okafor,1010,nutrients,50,\n", () => {
    stdout = """
      would send revision 1 to Bergen <b@bergen.test>, with 2 samples
      Subject: Cruise AT42: sample manifest for Bergen

      This is the sample manifest for Bergen, from cruise AT42.

      You are assigned 2 samples, for 2 analyses. Please do only what is listed,
      and take no more than the volume given. The same table is attached.

      sample  station  cast  bottle  depth_m  container  analysis   destructive  volume_ml  investigator
      1010    7        1     1          1500  HDPE       nutrients  yes                 50  Okafor
      1032    7        1     1          1500  carboy     eDNA       yes               9950  Reyes


      """
    expect run_command("{send_command} --dry-run") == CommandResult { stdout }

    since = checkpoint()
    expect run_command(send_command).exit_code == 0
    expect since.outgoing_calls("MAIL")[0].body
      .contains("1032,7,1,1,1500,carboy,eDNA,yes,9950,Reyes")
  })
}

test "a mailed rest keeps its water from a numbered request, until it's released" with scenarios {
  with_carboys(numbered_requests + rest_request, () => {
    expect run_command(send_command).exit_code == 0
    set_requests(numbered_requests + rest_request + "Tanaka,1029,DIC,100,\n")
    why = emptied_by_rest("1032 at Bergen")
    stderr = "manifests: requests.csv:5: DIC on 1029 for Tanaka is unmet: {why}\n"
    expect run_command("plan c") == CommandResult { exit_code: 3, stdout: plan_with_rest, stderr }
    expect run_command("{send_command} --partial").stdout == "no lab needs a new manifest\n"

    expect run_command("release c Bergen 1032").exit_code == 0
    since = checkpoint()
    expect run_command(send_command).exit_code == 0
    expect since.outgoing_calls("MAIL b@bergen.test")[0].body.contains("eDNA,yes,9350,Reyes")
  })
}

test "a mailed rest neither grows nor shrinks with its bottle" with scenarios {
  with_carboys(numbered_requests + rest_request, () => {
    expect run_command(send_command).exit_code == 0
    set_log(carboy_rows.replace("10000", "11000"))
    expect run_command("plan c") == CommandResult { stdout: plan_with_rest }

    set_log(carboy_rows.replace("10000", "9999"))
    expect run_command("plan c") == broken_promise(
      "eDNA on 1032 for Reyes is promised to Bergen, but its bottle no longer holds enough"
    )
  })
}

fn set_reyes_volume(volume: Str) {
  set_requests(numbered_requests + rest_request.replace("rest", volume))
}

test "a mailed volume may be rewritten from or to rest only if it comes to the same"
    with scenarios {
  (mailed, edited, refused_as) = each(
    ("9450", "rest", ""),
    ("rest", "9450", ""),
    ("9000", "rest", "9000"),
    ("rest", "9000", "9450"),
  )
  with_carboys("", () => {
    set_reyes_volume(mailed)
    expect run_command(send_command).exit_code == 0
    expect (read_file("c/mailed.json") else "").count("is_rest") == mailed.count("rest")

    set_reyes_volume(edited)
    if refused_as.is_empty() {
      expect run_command("plan c") == CommandResult { stdout: plan_with_rest }
      expect run_command(send_command).stdout == "no lab needs a new manifest\n"

      // A released request that is met again leaves the same rest.
      expect run_command("release c Kiel").exit_code == 0
      expect run_command("plan c") == CommandResult { stdout: plan_with_rest }
    } else {
      expect run_command(each("plan c", "summary c", send_command)) == broken_promise(
        "eDNA on 1032 for Reyes is promised to Bergen, but its volume was {refused_as} mL then"
      )
    }
  })
}

test "a mailed number can't be rewritten as a rest that would now be larger" with scenarios {
  with_carboys("Okafor,1010,nutrients,rest,\nLindqvist,1029,DIC,400,\n", () => {
    set_record("Bergen", [("1010", "nutrients", "Okafor", 9500)])
    expect run_command("summary c") == broken_promise(
      "nutrients on 1010 for Okafor is promised to Bergen, but its volume was 9500 mL then"
    )
  })
}
