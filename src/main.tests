// The commands at their simplest. end_to_end/ has a file for each larger subject.
import json
import server/scenarios {
  CommandResult, check_all_or_nothing, check_concurrent, checkpoint, read_file, remove_file,
  run_command, write_file,
}
import ./history { History, Relay, Step }
import ./model { Edit, Request, Sheets }
import ./end_to_end/scene {
  send_command, sent_to_kiel, set_labs, set_requests, usual_requests, with_cruise, with_tool,
}

test "label adds check digits" with scenarios {
  with_tool(() => {
    expect run_command("label 572 0572") == CommandResult { stdout: "5724\n05724\n" }
    expect run_command("label x 572") == CommandResult {
      exit_code: 1,
      stdout: "5724\n",
      stderr: "manifests: \"x\" isn't made of digits\n",
    }

    expect run_command("label").exit_code == 2
  })
}

test "check rejects a mistyped identifier, and suggests corrections" with scenarios {
  with_tool(() => {
    expect run_command("check 5724") == CommandResult { stdout: "5724 is valid\n" }
    expect run_command("check 5727 5724") == CommandResult {
      exit_code: 1,
      stdout: "5727 has the wrong check digit; one-digit corrections: 4727 5127 5797 5724\n5724 is valid\n",
    }
  })
}

test "plan shows the assignments and each lab's load" with scenarios {
  with_cruise(usual_requests, () => {
    stdout = """
      sample  analysis     mL  investigator  lab
      1029    DIC         500  Ann           Kiel
      1032    nutrients  12.5  Bo            Bergen

      lab     samples  capacity
      Bergen        1         2
      Kiel          1         2

      """
    expect run_command("plan c") == CommandResult { stdout }
  })
}

test "plan exits with 3 if a request is unmet" with scenarios {
  with_cruise("Ann,1010,optics,5,\n", () => {
    result = run_command("plan c")
    expect result.exit_code == 3
    expect result.stderr
      == "manifests: requests.csv:2: optics on 1010 for Ann is unmet: no lab accepts that analysis\n"
  })
}

test "plan exits with 1 for a mistake, and with 2 for a missing file" with scenarios {
  with_cruise("Ann,5724,DIC,5,\n", () => {
    expect run_command("plan c") == CommandResult {
      exit_code: 1,
      stderr: "manifests: requests.csv:2: sample 5724 isn't in bottles.csv\n",
    }

    remove_file("c/labs.csv")
    expect run_command("plan c")
      == CommandResult { exit_code: 2, stderr: "manifests: c/labs.csv: no such file or folder\n" }
  })
}

test "a damaged record stops everything, and isn't replaced" with scenarios {
  with_cruise(usual_requests, () => {
    write_file("c/mailed.json", "[")
    result = run_command(send_command)
    expect result.exit_code == 1 and result.stderr.contains("mailed.json is damaged")
    expect read_file("c/mailed.json") == "["
  })
}

test "a record that lacks its promises is damaged, and isn't taken for an empty one"
    with scenarios {
  with_cruise("Ann,1029,nutrients,5,Bergen\n", () => {
    expect run_command(send_command).exit_code == 0
    write_file("c/mailed.json", each(`{}`, `{"mailings":{}}`))
    set_requests("Ann,1029,nutrients,5,Kiel\n")

    since = checkpoint()
    result = run_command(send_command)
    expect since.outgoing_calls("MAIL").is_empty()
    expect result.exit_code == 1 and result.stderr.contains("mailed.json is damaged")
  })
}

// Expects every command that uses the record to refuse this one, and to leave it as it is.
fn expect_damaged(saved: Str) {
  write_file("c/mailed.json", saved)
  since = checkpoint()
  for command in ["plan c", "summary c", send_command, "release c Kiel"] {
    result = run_command(command)
    expect result.exit_code == 1 and result.stderr.contains("mailed.json is damaged")
  }

  expect since.outgoing_calls("MAIL").is_empty() and read_file("c/mailed.json") == saved
}

test "a record isn't whole just because it has the word promises" with scenarios {
  with_cruise(usual_requests, () => {
    expect_damaged(
      each(
        `{"mailings":{"promises":{"revision":1,"fingerprint":""}}}`,
        `{"promises":[]}`,
        `{"promises":[],"mailings":{"kiel":{"revision":9223372036854775807,"fingerprint":"","is_confirmed":true}}}`,
      )
    )
  })
}

fn field_names(tree: json.Tree) -> List<Text> {
  :object(fields) = tree else panic("it's an object")
  fields.names
}

// The fields come from a record that the tool saved, so any that are added later are covered too.
test "a record that has lost any of its fields is damaged, whatever the labs are called"
    with scenarios {
  lab = each("hobart", "promises", "mailings")
  with_cruise("Ann,1029,DIC,500,\n", () => {
    set_labs([(lab, 1, "DIC")])
    expect run_command(send_command).exit_code == 0
    saved = json.parse(read_file("c/mailed.json") else panic("it was saved")).tree()

    for name in field_names(saved) {
      var damaged = copy saved
      _ = damaged.remove(name)
      expect_damaged(damaged.json())
    }

    for name in field_names(saved.get("mailings")?.get(lab) else panic("it was mailed")) {
      var damaged = copy saved
      _ = damaged.remove_at(["mailings", lab, name])
      expect_damaged(damaged.json())
    }

    promise = saved.list_at("promises")?.first() else panic("it was promised")
    for name in field_names(promise) {
      var damaged = copy saved, partial = copy promise
      _ = partial.remove(name)
      _ = damaged.put("promises", :list([partial]))
      expect_damaged(damaged.json())
    }
  })
}

test "a mailed sample goes to another lab only after it's released" with scenarios {
  with_cruise(usual_requests, () => {
    expect run_command(send_command).exit_code == 0
    set_requests("Ann,1029,DIC,500,\nBo,1032,nutrients,12.5,Kiel\n")
    refused = run_command(send_command)
    expect refused.exit_code == 1 and refused.stderr.contains("is promised to Bergen")

    expect run_command("release c Bergen 1023").stderr.contains("1023 has the wrong check digit")
    expect run_command("release c Bergen 1032")
      == CommandResult { stdout: "released 1 assignment\n" }
    expect run_command(send_command).stdout == """
      sent revision 2 to Bergen <b@bergen.test>, with 0 samples
      sent revision 2 to Kiel <k@kiel.test>, with 2 samples

      """
  })
}

test "a released sample that returns to its lab is promised again" with scenarios {
  with_cruise(usual_requests, () => {
    expect run_command(send_command).exit_code == 0
    expect run_command("release c Kiel").exit_code == 0
    expect run_command(send_command).stdout == sent_to_kiel.replace("revision 1", "revision 2")

    set_requests("Bo,1032,nutrients,12.5,\n")
    expect run_command("plan c").stderr.contains("DIC on 1029 for Ann is promised to Kiel")
  })
}

test "a release happens completely or not at all" with scenarios {
  with_cruise(usual_requests, () => {
    expect run_command(send_command).exit_code == 0
    check_all_or_nothing("release c Kiel")
  })
}

test "a release loses nothing of a command that runs beside it" with scenarios {
  with_cruise(usual_requests, () => {
    expect run_command(send_command).exit_code == 0
    set_requests(usual_requests + "Cy,1041,salinity,5,\n")
    check_concurrent("release c Kiel", each("release c Bergen", send_command))
  })
}

test "plan shows each request once: at a lab that may do it, or with a true reason" (
  requests: [Request; 10],
  edits: [Edit; 5],
) with scenarios {
  var sheets = Sheets {}
  for request in requests { sheets.apply(:ask_last(request)) }
  for change in edits { sheets.apply(change) }

  with_tool(() => {
    sheets.write()
    shown = run_command("plan c")
    if sheets.mistaken_file() is some(file) {
      history.expect_refusal(shown, "{file.name}.csv")
    } else {
      _ = history.tasks_shown(sheets, shown)
    }
  })
}

// Each round edits the files and ends in a mailing. Left to chance, most histories would stop at
// their first refusal, before any sample had gone to a second lab.
data Round { edits: [Edit; 2], steps: [Step; 2], relay: Relay, prefers_releasing: Bool }

test "through a history of edits, sends and releases, the labs are told what the model says" (
  requests: [Request; 5],
  rounds: [Round; 6],
) with scenarios {
  var sheets = Sheets {}
  for request in requests { sheets.apply(:ask_last(request)) }

  with_cruise("", () => {
    var history = History.new(sheets)
    for round in rounds {
      for change in round.edits { history.follow(:change(change)) }
      for step in round.steps { history.follow(step) }
      history.follow(:send(round.relay))
      history.clear_the_way(round.prefers_releasing)
      history.follow(:send(:works))
    }
  })
}
