// Which labs `send` mails, and what it does when the relay or the disk fails.
import tasks
import server/scenarios {
  CommandResult, checkpoint, main_host, read_file, run_command, set_peer, write_file,
}
import ../fixtures { files_with }
import ./scene {
  send_command, sent_to_bergen, sent_to_kiel, set_log, set_requests, usual_requests, with_carboys,
  with_cruise,
}

test "send mails each lab its own samples, once" with scenarios {
  with_cruise(usual_requests, () => {
    since = checkpoint()
    expect run_command(send_command) == CommandResult { stdout: sent_to_bergen + sent_to_kiel }
    expect run_command(send_command) == CommandResult { stdout: "no lab needs a new manifest\n" }

    expect since.outgoing_calls("MAIL").size == 2
    to_kiel = since.outgoing_calls("MAIL k@kiel.test")[0]
    expect to_kiel.header("subject") == "Cruise AT42: sample manifest for Kiel"
    expect to_kiel.body.contains("1029") and not to_kiel.body.contains("1032")
    to_bergen = since.outgoing_calls("MAIL b@bergen.test")[0]
    expect to_bergen.body.contains("1032") and not to_bergen.body.contains("1029")
  })
}

test "only a lab whose manifest or address has changed gets a revision" with scenarios {
  with_cruise(usual_requests, () => {
    expect run_command(send_command).exit_code == 0
    set_requests("Cy,1041,DIC,5,\n" + usual_requests)
    expect run_command(send_command).stdout
      == "sent revision 2 to Kiel <k@kiel.test>, with 2 samples\n"

    write_file("c/labs.csv", files_with("").labs.replace("b@", "new@"))
    expect run_command(send_command).stdout
      == "sent revision 2 to Bergen <new@bergen.test>, with 1 sample\n"
  })
}

// The fingerprints are those that were saved when every name such as A12 had a '.
test "of the labs that were mailed before A12 lost its ', just those with such a name are revised"
    with scenarios {
  with_cruise(usual_requests, () => {
    set_log("""
      1010,7,1,1,1500,1000,1 L glass
      1029,A12,1,1,1500,1000,1 L glass
      1032,MAR12,007,1,1500,1000,1 L glass
      """)
    promises = [
      `{"lab":"Kiel","sample":"1029","analysis":"DIC","investigator":"Ann","volume_ml":500.0,"is_destructive":true}`,
      `{"lab":"Bergen","sample":"1032","analysis":"nutrients","investigator":"Bo","volume_ml":12.5,"is_destructive":true}`,
    ]
    mailings = [
      `"bergen":{"revision":1,"fingerprint":"165c5635b8de203532da8a9ecd5af682fb1eb722e829c315b72e736476185780","is_confirmed":true}`,
      `"kiel":{"revision":1,"fingerprint":"6cfe2dcdbb7030ba677c9f710db6a4b43b145fc3fc2475348808ada4f96997b6","is_confirmed":true}`,
    ]
    saved = `{"promises":[` + promises.join(",") + `],"mailings":{` + mailings.join(",") + "}}"
    write_file("c/mailed.json", saved)

    expect run_command(send_command).stdout == sent_to_kiel.replace("revision 1", "revision 2")
    expect run_command(send_command).stdout == "no lab needs a new manifest\n"
  })
}

test "send waits for --partial if a request is unmet, and skips a lab with no samples"
    with scenarios {
  with_cruise("Ann,1029,DIC,500,\nAnn,1010,optics,5,\n", () => {
    since = checkpoint()
    expect run_command(send_command).exit_code == 3
    expect since.outgoing_calls("MAIL").is_empty()

    result = run_command("{send_command} --partial")
    expect result.exit_code == 0 and result.stdout == sent_to_kiel
    expect result.stderr.contains("optics on 1010 for Ann is unmet")
  })
}

test "send names --partial if a bottle is short by half a milliliter" with scenarios {
  with_carboys("Okafor,1010,nutrients,6000,\nLindqvist,1029,DIC,4000.5,\n", () => {
    stderr = """
      manifests: requests.csv:3: DIC on 1029 for Lindqvist is unmet: its bottle has only 4000 mL left
      manifests: nothing was sent; to send without the unmet requests, add --partial

      """
    expect run_command(send_command) == CommandResult { exit_code: 3, stderr }
  })
}

test "a dry run prints the mails, and neither sends nor saves" with scenarios {
  with_cruise(usual_requests, () => {
    since = checkpoint()
    result = run_command("{send_command} --dry-run")
    expect result.exit_code == 0
    expect result.stdout.starts_with("would send revision 1 to Bergen <b@bergen.test>")
    expect result.stdout.contains("Subject: Cruise AT42: sample manifest for Kiel\n")
    expect since.outgoing_calls("MAIL").is_empty() and read_file("c/mailed.json") is none
  })
}

test "a relay that is down or badly set commits nobody to anything" with scenarios {
  with_cruise(usual_requests, () => {
    set_peer("smtp", :down)
    expect run_command(send_command).exit_code == 4
    expect run_command("SMTP=log {send_command}").exit_code == 2
    expect run_command("send c --cruise AT42 --from chief").exit_code == 2
    expect read_file("c/mailed.json") is none
  })
}

test "--no-tls is refused for a relay on another machine" with scenarios {
  with_cruise(usual_requests, () => {
    result = run_command("SMTP=mail.shore.test:25 {send_command} --no-tls")
    expect result.exit_code == 2 and result.stderr.contains("without TLS has to be on this machine")
    expect read_file("c/mailed.json") is none
  })
}

test "a misused --no-tls is explained in the user's own terms" with scenarios {
  (setting, why) = each(
    (
      "SMTP=mail.shore.test:25",
      "a relay without TLS has to be on this machine; leave out --no-tls",
    ),
    (
      "SMTP_LOGIN=me:secret@localhost",
      "a login needs TLS; leave out --no-tls, or unset SMTP_LOGIN",
    ),
  )
  with_cruise(usual_requests, () => {
    expect run_command("SMTP=localhost:25 {setting} {send_command} --no-tls")
      == CommandResult { exit_code: 2, stderr: "manifests: {why}\n" }
  })
}

test "a mail that may not have arrived is kept to, and is sent again" with scenarios {
  with_cruise("Ann,1029,DIC,500,\n", () => {
    set_peer("smtp", :drop)
    result = run_command(send_command)
    expect result.exit_code == 4 and result.stderr.contains("may not have sent revision 1 to Kiel")

    set_peer("smtp", :ok)
    set_requests("Bo,1029,nutrients,5,Bergen\nAnn,1029,DIC,500,\n")
    expect run_command("{send_command} --partial").stdout == sent_to_kiel
  })
}

test "a disk that fails just after a mail leaves hides neither that mail nor the next"
    with scenarios {
  with_cruise(usual_requests, () => {
    // These two are for the save that lets Bergen's mail leave.
    main_host().edit_disk(disk => disk.syncs_before_failure = 2)

    since = checkpoint()
    result = run_command(send_command)
    expect since.outgoing_calls("MAIL").size == 1
    expect result.exit_code == 4 and result.stdout == sent_to_bergen
    expect result.stderr.contains("didn't send revision 1 to Kiel")
  })
}

test "wherever the disk fails, send tells the truth about each lab's mail" with scenarios {
  // A whole send makes fewer changes than this, so the last tries have no fault.
  working = each(0..30)
  is_for_good = each(false, true)
  with_cruise(usual_requests, () => {
    main_host().edit_disk(disk => {
      first = disk.changes_tried + working
      disk.failing_changes = List.filled_by(if is_for_good { 100 } else { 1 }, at => first + at)
    })

    since = checkpoint()
    result = run_command(send_command)
    mails = since.outgoing_calls("MAIL")
    for (address, sent) in [("b@bergen.test", sent_to_bergen), ("k@kiel.test", sent_to_kiel)] {
      has_arrived = mails.any(call => call.text.starts_with("MAIL {address}"))
      expect result.stdout.contains(sent) == has_arrived
      expect result.stderr.contains("didn't send {sent.trim_prefix("sent ").trim()}") != has_arrived
    }

    expect (result.exit_code == 4) == (mails.size < 2)
    expect (result.exit_code == 0) == result.stderr.is_empty()
    expect working < 29 or result.exit_code == 0
  })
}

test "two sends at once mail each lab once" with scenarios {
  with_cruise(usual_requests, () => {
    since = checkpoint()
    results = simulate(only: [], () => tasks.map_index(2, _ => run_command(send_command)))
    expect results.all(result => result.exit_code == 0)
    expect since.outgoing_calls("MAIL").size == 2
  })
}

test "whatever fails, and though the requests then change, just one lab is told to destroy a sample"
    with scenarios {
  // The contested sample is tried in the first mail, which is Bergen's, and in the second.
  (first_lab, rival_lab) = each(("Bergen", "Kiel"), ("Kiel", "Bergen"))
  requests = "Ann,1029,nutrients,500,{first_lab}\nCy,1032,salinity,5,\nCy,1041,DIC,5,\n"
  with_cruise(requests, () => {
    since = checkpoint()
    _ = simulate(() => run_command(send_command))

    // From scratch, this first request would take the sample to the other lab.
    set_requests("Bo,1029,nutrients,5,{rival_lab}\n{requests}")
    expect run_command("{send_command} --partial").exit_code == 0

    to_bergen = since.outgoing_calls("MAIL b@bergen.test")
    to_kiel = since.outgoing_calls("MAIL k@kiel.test")
    expect to_bergen.any(call => call.body.contains("1029"))
      != to_kiel.any(call => call.body.contains("1029"))
    expect to_bergen.any(call => call.body.contains("1032"))
    expect to_kiel.any(call => call.body.contains("1041"))
  })
}
