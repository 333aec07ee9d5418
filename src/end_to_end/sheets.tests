// Rows, quotes and headings that are mistyped in the four files.
import server/scenarios { CommandResult, run_command, write_file }
import ../fixtures { files_with }
import ../sample_id
import ./scene { expect_mistakes, usual_requests, with_cruise }

const wrong_count = "a row has a different number of cells than the header"

test "requests that lack a cell don't hide the mistakes below them" with scenarios {
  requests = """
    Okafor,1010,nutrients,50
    Okafor,1029,nutrients,50
    Lindqvist,1039,DIC,500,
    Tanaka,1032,salinity,200
    """
  with_cruise(requests, () => {
    expect_mistakes([
      "requests.csv:2: {wrong_count}",
      "requests.csv:3: {wrong_count}",
      "requests.csv:4: 1039 has the wrong check digit; one-digit corrections: 8039 1939 1029 1032 (bottles.csv has 1029 1032)",
      "requests.csv:5: {wrong_count}",
    ])

    write_file(
      "c/requests.csv",
      """
        investigator,sample,analysis,volume_ml,note
        Okafor,1010,nutrients,50
        Okafor,1029,nutrients,50,"keep cold,
        and dark"
        Tanaka,1032,salinity,0,
        """,
    )
    expect_mistakes([
      "requests.csv:2: {wrong_count}",
      "requests.csv:5: volume_ml should be more than 0",
    ])
  })
}

test "an extra cell in the log, the labs or the analyses doesn't hide the mistakes below it"
    with scenarios {
  with_cruise(usual_requests, () => {
    bottles = files_with("").bottles.replace("500 mL glass", "1 L glass, amber")
    write_file("c/bottles.csv", bottles.replace("1041", "1014"))
    expect_mistakes([
      "bottles.csv:3: {wrong_count}",
      "bottles.csv:5: {sample_id.complaint("1014")}",
    ])

    labs = "Bergen,b@bergen.test,3,nutrients,salinity\nKiel,k@kiel.test,two,DIC;nutrients\n"
    write_file("c/labs.csv", files_with("", labs).labs)
    expect_mistakes([
      "labs.csv:2: {wrong_count}",
      "labs.csv:3: capacity should be a whole number of samples",
    ])

    // The first DIC isn't used, so the second isn't a repeat.
    write_file("c/analyses.csv", "analysis,destructive\nDIC,yes,\nDIC,yes\nsalinity,maybe\n")
    expect_mistakes([
      "analyses.csv:2: {wrong_count}",
      "analyses.csv:4: destructive should be yes or no",
    ])
  })
}

test "one row with the wrong number of cells is enough to stop a mailing" with scenarios {
  with_cruise(usual_requests + each("Cy,1041,DIC,5\n", "Cy,1041,DIC,5,,\n"), () => {
    expect_mistakes(["requests.csv:4: {wrong_count}"])
  })
}

test "a blank row is skipped, however many cells it has" with scenarios {
  with_cruise("Okafor,1010,nutrients,50,\n  \n,,\n,,,,,,,\nLindqvist,1041,DIC,500,Kiel\n", () => {
    stdout = """
      sample  analysis    mL  investigator  lab
      1010    nutrients   50  Okafor        Bergen
      1041    DIC        500  Lindqvist     Kiel

      lab     samples  capacity
      Bergen        1         2
      Kiel          1         2

      """
    expect run_command("plan c") == CommandResult { stdout }
  })
}

test "a misplaced quote stops the checking, and the user is told" with scenarios {
  with_cruise(usual_requests, () => {
    write_file("c/bottles.csv", files_with("").bottles.replace("60 mL HDPE", `4" vial`))
    expect_mistakes([
      "bottles.csv:2: an unquoted cell contains a quote",
      "bottles.csv: the rest of this file wasn't checked",
    ])
  })
}

test "two ditto marks don't swallow a request, or a sample" with scenarios {
  with_cruise("", () => {
    why = "a quote isn't closed on its line, and may be a ditto mark"
    write_file(
      "c/requests.csv",
      """
        investigator,sample,analysis,volume_ml,lab,notes
        Okafor,1010,nutrients,50,,freeze
        Okafor,1029,nutrients,50,,"
        Okafor,1032,nutrients,50,,"

        """,
    )
    expect_mistakes(["requests.csv:3: {why}", "requests.csv: the rest of this file wasn't checked"])

    write_file(
      "c/bottles.csv",
      """
        sample,notes,station,cast,bottle,depth_m,bottle_ml,container
        1010,cloudy,7,1,1,1500,10000,HDPE
        1029,",7,1,2,1000,10000,HDPE
        1032,",7,1,3,500,10000,HDPE

        """,
    )
    expect_mistakes(["bottles.csv:3: {why}", "bottles.csv: the rest of this file wasn't checked"])
  })
}

test "a lab that is named under a mistyped heading is a mistake" with scenarios {
  with_cruise("", () => {
    requests = "Tanaka,1032,salinity,200,\nOkafor,1010,nutrients,50,kiel\n"
    write_file("c/requests.csv", "investigator,sample,analysis,volume_ml,labs\n{requests}")
    expect_mistakes([
      `requests.csv:3: column "labs" names Kiel, but labs are read only from a column headed "lab"`,
    ])
  })
}

test "beside a lab column, even an empty one, other columns are ignored" with scenarios {
  with_cruise("", () => {
    header = "investigator,sample,analysis,volume_ml,lab,home"
    write_file("c/requests.csv", "{header}\nOkafor,1010,nutrients,50,,Kiel\n")
    result = run_command("plan c")
    expect result.exit_code == 0 and result.stdout.contains("50  Okafor        Bergen\n")
  })
}
