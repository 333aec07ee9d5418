// The commands at their simplest. end_to_end/ has a file for each larger subject.
import json
import tasks
import server/scenarios {
  CommandResult, check_all_or_nothing, check_concurrent, checkpoint, main_host, read_file,
  remove_file, run_command, set_peer, write_file,
}
import ./fixtures { files_with }
import ./history { History, Relay, Step }
import ./model { Edit, Request, Sheets }
import ./end_to_end/scene {
  send_command, sent_to_bergen, sent_to_kiel, set_labs, set_log, set_requests, usual_requests,
  with_cruise, with_tool,
}

test "label adds check digits" with scenarios {
  with_tool(() => {
    expect run_command("label 572 0572") == CommandResult { stdout: "5724\n05724\n" }
    expect run_command("label x 572") == CommandResult {
      exit_code: 1,
      stdout: "5724\n",
      stderr: "manifests: \"x\" isn't made of digits\n",
    }

    expect run_command("label").exit_code == 2
  })
}

test "check rejects a mistyped identifier, and suggests corrections" with scenarios {
  with_tool(() => {
    expect run_command("check 5724") == CommandResult { stdout: "5724 is valid\n" }
    expect run_command("check 5727 5724") == CommandResult {
      exit_code: 1,
      stdout: "5727 has the wrong check digit; one-digit corrections: 4727 5127 5797 5724\n5724 is valid\n",
    }
  })
}

test "plan shows the assignments and each lab's load" with scenarios {
  with_cruise(usual_requests, () => {
    stdout = """
      sample  analysis     mL  investigator  lab
      1029    DIC         500  Ann           Kiel
      1032    nutrients  12.5  Bo            Bergen

      lab     samples  capacity
      Bergen        1         2
      Kiel          1         2

      """
    expect run_command("plan c") == CommandResult { stdout }
  })
}

test "plan exits with 3 if a request is unmet" with scenarios {
  with_cruise("Ann,1010,optics,5,\n", () => {
    result = run_command("plan c")
    expect result.exit_code == 3
    expect result.stderr
      == "manifests: requests.csv:2: optics on 1010 for Ann is unmet: no lab accepts that analysis\n"
  })
}

test "plan exits with 1 for a mistake, and with 2 for a missing file" with scenarios {
  with_cruise("Ann,5724,DIC,5,\n", () => {
    expect run_command("plan c") == CommandResult {
      exit_code: 1,
      stderr: "manifests: requests.csv:2: sample 5724 isn't in bottles.csv\n",
    }

    remove_file("c/labs.csv")
    expect run_command("plan c")
      == CommandResult { exit_code: 2, stderr: "manifests: c/labs.csv: no such file or folder\n" }
  })
}

test "send mails each lab its own samples, once" with scenarios {
  with_cruise(usual_requests, () => {
    since = checkpoint()
    expect run_command(send_command) == CommandResult { stdout: sent_to_bergen + sent_to_kiel }
    expect run_command(send_command) == CommandResult { stdout: "no lab needs a new manifest\n" }

    expect since.outgoing_calls("MAIL").size == 2
    to_kiel = since.outgoing_calls("MAIL k@kiel.test")[0]
    expect to_kiel.header("subject") == "Cruise AT42: sample manifest for Kiel"
    expect to_kiel.body.contains("1029") and not to_kiel.body.contains("1032")
    to_bergen = since.outgoing_calls("MAIL b@bergen.test")[0]
    expect to_bergen.body.contains("1032") and not to_bergen.body.contains("1029")
  })
}

test "only a lab whose manifest or address has changed gets a revision" with scenarios {
  with_cruise(usual_requests, () => {
    expect run_command(send_command).exit_code == 0
    set_requests("Cy,1041,DIC,5,\n" + usual_requests)
    expect run_command(send_command).stdout
      == "sent revision 2 to Kiel <k@kiel.test>, with 2 samples\n"

    write_file("c/labs.csv", files_with("").labs.replace("b@", "new@"))
    expect run_command(send_command).stdout
      == "sent revision 2 to Bergen <new@bergen.test>, with 1 sample\n"
  })
}

// The fingerprints are those that were saved when every name such as A12 had a '.
test "of the labs that were mailed before A12 lost its ', just those with such a name are revised"
    with scenarios {
  with_cruise(usual_requests, () => {
    set_log("""
      1010,7,1,1,1500,1000,1 L glass
      1029,A12,1,1,1500,1000,1 L glass
      1032,MAR12,007,1,1500,1000,1 L glass
      """)
    promises = [
      `{"lab":"Kiel","sample":"1029","analysis":"DIC","investigator":"Ann","volume_ml":500.0,"is_destructive":true}`,
      `{"lab":"Bergen","sample":"1032","analysis":"nutrients","investigator":"Bo","volume_ml":12.5,"is_destructive":true}`,
    ]
    mailings = [
      `"bergen":{"revision":1,"fingerprint":"165c5635b8de203532da8a9ecd5af682fb1eb722e829c315b72e736476185780","is_confirmed":true}`,
      `"kiel":{"revision":1,"fingerprint":"6cfe2dcdbb7030ba677c9f710db6a4b43b145fc3fc2475348808ada4f96997b6","is_confirmed":true}`,
    ]
    saved = `{"promises":[` + promises.join(",") + `],"mailings":{` + mailings.join(",") + "}}"
    write_file("c/mailed.json", saved)

    expect run_command(send_command).stdout == sent_to_kiel.replace("revision 1", "revision 2")
    expect run_command(send_command).stdout == "no lab needs a new manifest\n"
  })
}

test "send waits for --partial if a request is unmet, and skips a lab with no samples"
    with scenarios {
  with_cruise("Ann,1029,DIC,500,\nAnn,1010,optics,5,\n", () => {
    since = checkpoint()
    expect run_command(send_command).exit_code == 3
    expect since.outgoing_calls("MAIL").is_empty()

    result = run_command("{send_command} --partial")
    expect result.exit_code == 0 and result.stdout == sent_to_kiel
    expect result.stderr.contains("optics on 1010 for Ann is unmet")
  })
}

test "a dry run prints the mails, and neither sends nor saves" with scenarios {
  with_cruise(usual_requests, () => {
    since = checkpoint()
    result = run_command("{send_command} --dry-run")
    expect result.exit_code == 0
    expect result.stdout.starts_with("would send revision 1 to Bergen <b@bergen.test>")
    expect result.stdout.contains("Subject: Cruise AT42: sample manifest for Kiel\n")
    expect since.outgoing_calls("MAIL").is_empty() and read_file("c/mailed.json") is none
  })
}

test "a relay that is down or badly set commits nobody to anything" with scenarios {
  with_cruise(usual_requests, () => {
    set_peer("smtp", :down)
    expect run_command(send_command).exit_code == 4
    expect run_command("SMTP=log {send_command}").exit_code == 2
    expect run_command("send c --cruise AT42 --from chief").exit_code == 2
    expect read_file("c/mailed.json") is none
  })
}

test "--no-tls is refused for a relay on another machine" with scenarios {
  with_cruise(usual_requests, () => {
    result = run_command("SMTP=mail.shore.test:25 {send_command} --no-tls")
    expect result.exit_code == 2 and result.stderr.contains("without TLS has to be on this machine")
    expect read_file("c/mailed.json") is none
  })
}

test "a misused --no-tls is explained in the user's own terms" with scenarios {
  (setting, why) = each(
    (
      "SMTP=mail.shore.test:25",
      "a relay without TLS has to be on this machine; leave out --no-tls",
    ),
    (
      "SMTP_LOGIN=me:secret@localhost",
      "a login needs TLS; leave out --no-tls, or unset SMTP_LOGIN",
    ),
  )
  with_cruise(usual_requests, () => {
    expect run_command("SMTP=localhost:25 {setting} {send_command} --no-tls")
      == CommandResult { exit_code: 2, stderr: "manifests: {why}\n" }
  })
}

test "a mail that may not have arrived is kept to, and is sent again" with scenarios {
  with_cruise("Ann,1029,DIC,500,\n", () => {
    set_peer("smtp", :drop)
    result = run_command(send_command)
    expect result.exit_code == 4 and result.stderr.contains("may not have sent revision 1 to Kiel")

    set_peer("smtp", :ok)
    set_requests("Bo,1029,nutrients,5,Bergen\nAnn,1029,DIC,500,\n")
    expect run_command("{send_command} --partial").stdout == sent_to_kiel
  })
}

test "a disk that fails just after a mail leaves hides neither that mail nor the next"
    with scenarios {
  with_cruise(usual_requests, () => {
    // These two are for the save that lets Bergen's mail leave.
    main_host().edit_disk(disk => disk.syncs_before_failure = 2)

    since = checkpoint()
    result = run_command(send_command)
    expect since.outgoing_calls("MAIL").size == 1
    expect result.exit_code == 4 and result.stdout == sent_to_bergen
    expect result.stderr.contains("didn't send revision 1 to Kiel")
  })
}

test "wherever the disk fails, send tells the truth about each lab's mail" with scenarios {
  // A whole send makes fewer changes than this, so the last tries have no fault.
  working = each(0..30)
  is_for_good = each(false, true)
  with_cruise(usual_requests, () => {
    main_host().edit_disk(disk => {
      first = disk.changes_tried + working
      disk.failing_changes = List.filled_by(if is_for_good { 100 } else { 1 }, at => first + at)
    })

    since = checkpoint()
    result = run_command(send_command)
    mails = since.outgoing_calls("MAIL")
    for (address, sent) in [("b@bergen.test", sent_to_bergen), ("k@kiel.test", sent_to_kiel)] {
      has_arrived = mails.any(call => call.text.starts_with("MAIL {address}"))
      expect result.stdout.contains(sent) == has_arrived
      expect result.stderr.contains("didn't send {sent.trim_prefix("sent ").trim()}") != has_arrived
    }

    expect (result.exit_code == 4) == (mails.size < 2)
    expect (result.exit_code == 0) == result.stderr.is_empty()
    expect working < 29 or result.exit_code == 0
  })
}

test "a damaged record stops everything, and isn't replaced" with scenarios {
  with_cruise(usual_requests, () => {
    write_file("c/mailed.json", "[")
    result = run_command(send_command)
    expect result.exit_code == 1 and result.stderr.contains("mailed.json is damaged")
    expect read_file("c/mailed.json") == "["
  })
}

test "a record that lacks its promises is damaged, and isn't taken for an empty one"
    with scenarios {
  with_cruise("Ann,1029,nutrients,5,Bergen\n", () => {
    expect run_command(send_command).exit_code == 0
    write_file("c/mailed.json", each(`{}`, `{"mailings":{}}`))
    set_requests("Ann,1029,nutrients,5,Kiel\n")

    since = checkpoint()
    result = run_command(send_command)
    expect since.outgoing_calls("MAIL").is_empty()
    expect result.exit_code == 1 and result.stderr.contains("mailed.json is damaged")
  })
}

// Expects every command that uses the record to refuse this one, and to leave it as it is.
fn expect_damaged(saved: Str) {
  write_file("c/mailed.json", saved)
  since = checkpoint()
  for command in ["plan c", "summary c", send_command, "release c Kiel"] {
    result = run_command(command)
    expect result.exit_code == 1 and result.stderr.contains("mailed.json is damaged")
  }

  expect since.outgoing_calls("MAIL").is_empty() and read_file("c/mailed.json") == saved
}

test "a record isn't whole just because it has the word promises" with scenarios {
  with_cruise(usual_requests, () => {
    expect_damaged(
      each(
        `{"mailings":{"promises":{"revision":1,"fingerprint":""}}}`,
        `{"promises":[]}`,
        `{"promises":[],"mailings":{"kiel":{"revision":9223372036854775807,"fingerprint":"","is_confirmed":true}}}`,
      )
    )
  })
}

fn field_names(tree: json.Tree) -> List<Text> {
  :object(fields) = tree else panic("it's an object")
  fields.names
}

// The fields come from a record that the tool saved, so any that are added later are covered too.
test "a record that has lost any of its fields is damaged, whatever the labs are called"
    with scenarios {
  lab = each("hobart", "promises", "mailings")
  with_cruise("Ann,1029,DIC,500,\n", () => {
    set_labs([(lab, 1, "DIC")])
    expect run_command(send_command).exit_code == 0
    saved = json.parse(read_file("c/mailed.json") else panic("it was saved")).tree()

    for name in field_names(saved) {
      var damaged = copy saved
      _ = damaged.remove(name)
      expect_damaged(damaged.json())
    }

    for name in field_names(saved.get("mailings")?.get(lab) else panic("it was mailed")) {
      var damaged = copy saved
      _ = damaged.remove_at(["mailings", lab, name])
      expect_damaged(damaged.json())
    }

    promise = saved.list_at("promises")?.first() else panic("it was promised")
    for name in field_names(promise) {
      var damaged = copy saved, partial = copy promise
      _ = partial.remove(name)
      _ = damaged.put("promises", :list([partial]))
      expect_damaged(damaged.json())
    }
  })
}

test "two sends at once mail each lab once" with scenarios {
  with_cruise(usual_requests, () => {
    since = checkpoint()
    results = simulate(only: [], () => tasks.map_index(2, _ => run_command(send_command)))
    expect results.all(result => result.exit_code == 0)
    expect since.outgoing_calls("MAIL").size == 2
  })
}

test "whatever fails, and though the requests then change, just one lab is told to destroy a sample"
    with scenarios {
  // The contested sample is tried in the first mail, which is Bergen's, and in the second.
  (first_lab, rival_lab) = each(("Bergen", "Kiel"), ("Kiel", "Bergen"))
  requests = "Ann,1029,nutrients,500,{first_lab}\nCy,1032,salinity,5,\nCy,1041,DIC,5,\n"
  with_cruise(requests, () => {
    since = checkpoint()
    _ = simulate(() => run_command(send_command))

    // From scratch, this first request would take the sample to the other lab.
    set_requests("Bo,1029,nutrients,5,{rival_lab}\n{requests}")
    expect run_command("{send_command} --partial").exit_code == 0

    to_bergen = since.outgoing_calls("MAIL b@bergen.test")
    to_kiel = since.outgoing_calls("MAIL k@kiel.test")
    expect to_bergen.any(call => call.body.contains("1029"))
      != to_kiel.any(call => call.body.contains("1029"))
    expect to_bergen.any(call => call.body.contains("1032"))
    expect to_kiel.any(call => call.body.contains("1041"))
  })
}

test "a mailed sample goes to another lab only after it's released" with scenarios {
  with_cruise(usual_requests, () => {
    expect run_command(send_command).exit_code == 0
    set_requests("Ann,1029,DIC,500,\nBo,1032,nutrients,12.5,Kiel\n")
    refused = run_command(send_command)
    expect refused.exit_code == 1 and refused.stderr.contains("is promised to Bergen")

    expect run_command("release c Bergen 1023").stderr.contains("1023 has the wrong check digit")
    expect run_command("release c Bergen 1032")
      == CommandResult { stdout: "released 1 assignment\n" }
    expect run_command(send_command).stdout == """
      sent revision 2 to Bergen <b@bergen.test>, with 0 samples
      sent revision 2 to Kiel <k@kiel.test>, with 2 samples

      """
  })
}

test "a released sample that returns to its lab is promised again" with scenarios {
  with_cruise(usual_requests, () => {
    expect run_command(send_command).exit_code == 0
    expect run_command("release c Kiel").exit_code == 0
    expect run_command(send_command).stdout == sent_to_kiel.replace("revision 1", "revision 2")

    set_requests("Bo,1032,nutrients,12.5,\n")
    expect run_command("plan c").stderr.contains("DIC on 1029 for Ann is promised to Kiel")
  })
}

test "a release happens completely or not at all" with scenarios {
  with_cruise(usual_requests, () => {
    expect run_command(send_command).exit_code == 0
    check_all_or_nothing("release c Kiel")
  })
}

test "a release loses nothing of a command that runs beside it" with scenarios {
  with_cruise(usual_requests, () => {
    expect run_command(send_command).exit_code == 0
    set_requests(usual_requests + "Cy,1041,salinity,5,\n")
    check_concurrent("release c Kiel", each("release c Bergen", send_command))
  })
}

test "plan shows each request once: at a lab that may do it, or with a true reason" (
  requests: [Request; 10],
  edits: [Edit; 5],
) with scenarios {
  var sheets = Sheets {}
  for request in requests { sheets.apply(:ask_last(request)) }
  for change in edits { sheets.apply(change) }

  with_tool(() => {
    sheets.write()
    shown = run_command("plan c")
    if sheets.mistaken_file() is some(file) {
      history.expect_refusal(shown, "{file.name}.csv")
    } else {
      _ = history.tasks_shown(sheets, shown)
    }
  })
}

// Each round edits the files and ends in a mailing. Left to chance, most histories would stop at
// their first refusal, before any sample had gone to a second lab.
data Round { edits: [Edit; 2], steps: [Step; 2], relay: Relay, prefers_releasing: Bool }

test "through a history of edits, sends and releases, the labs are told what the model says" (
  requests: [Request; 5],
  rounds: [Round; 6],
) with scenarios {
  var sheets = Sheets {}
  for request in requests { sheets.apply(:ask_last(request)) }

  with_cruise("", () => {
    var history = History.new(sheets)
    for round in rounds {
      for change in round.edits { history.follow(:change(change)) }
      for step in round.steps { history.follow(step) }
      history.follow(:send(round.relay))
      history.clear_the_way(round.prefers_releasing)
      history.follow(:send(:works))
    }
  })
}
