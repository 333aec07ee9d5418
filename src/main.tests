// The commands at their simplest. end_to_end/ has a file for each larger subject.
import server/scenarios { CommandResult, remove_file, run_command }
import ./end_to_end/scene { usual_requests, with_cruise, with_tool }

test "label adds check digits" with scenarios {
  with_tool(() => {
    expect run_command("label 572 0572") == CommandResult { stdout: "5724\n05724\n" }
    expect run_command("label x 572") == CommandResult {
      exit_code: 1,
      stdout: "5724\n",
      stderr: "manifests: \"x\" isn't made of digits\n",
    }

    expect run_command("label").exit_code == 2
  })
}

test "label goes on past what isn't a number" with scenarios {
  with_tool(() => {
    expect run_command("label 101 12x 0572") == CommandResult {
      exit_code: 1,
      stdout: "1010\n05724\n",
      stderr: "manifests: \"12x\" isn't made of digits\n",
    }
  })
}

test "check rejects a mistyped identifier, and suggests corrections" with scenarios {
  with_tool(() => {
    expect run_command("check 5724") == CommandResult { stdout: "5724 is valid\n" }
    expect run_command("check 5727 5724") == CommandResult {
      exit_code: 1,
      stdout: "5727 has the wrong check digit; one-digit corrections: 4727 5127 5797 5724\n5724 is valid\n",
    }
  })
}

test "check gives each identifier its verdict, even one that is too short" with scenarios {
  with_tool(() => {
    stdout = """
      1029 is valid
      1092 has the wrong check digit; one-digit corrections: 0092 1392 1032 1093
      "7" isn't an identifier, which is two or more digits

      """
    expect run_command("check 1029 1092 7") == CommandResult { exit_code: 1, stdout }
  })
}

test "plan shows the assignments and each lab's load" with scenarios {
  with_cruise(usual_requests, () => {
    stdout = """
      sample  analysis     mL  investigator  lab
      1029    DIC         500  Ann           Kiel
      1032    nutrients  12.5  Bo            Bergen

      lab     samples  capacity
      Bergen        1         2
      Kiel          1         2

      """
    expect run_command("plan c") == CommandResult { stdout }
  })
}

test "plan exits with 3 if a request is unmet" with scenarios {
  with_cruise("Ann,1010,optics,5,\n", () => {
    result = run_command("plan c")
    expect result.exit_code == 3
    expect result.stderr
      == "manifests: requests.csv:2: optics on 1010 for Ann is unmet: no lab accepts that analysis\n"
  })
}

test "plan exits with 1 for a mistake, and with 2 for a missing file" with scenarios {
  with_cruise("Ann,5724,DIC,5,\n", () => {
    expect run_command("plan c") == CommandResult {
      exit_code: 1,
      stderr: "manifests: requests.csv:2: sample 5724 isn't in bottles.csv\n",
    }

    remove_file("c/labs.csv")
    expect run_command("plan c")
      == CommandResult { exit_code: 2, stderr: "manifests: c/labs.csv: no such file or folder\n" }
  })
}
