// A damaged mailed.json, and taking samples back out of a sound one with `release`.
import json
import server/scenarios {
  CommandResult, check_all_or_nothing, check_concurrent, checkpoint, read_file, run_command,
  write_file,
}
import ./scene {
  send_command, sent_to_kiel, set_labs, set_record, set_requests, usual_requests, with_carboys,
  with_cruise,
}

// Expects every command that uses the record to refuse this one, and to leave it as it is.
fn expect_damaged(saved: Str) {
  write_file("c/mailed.json", saved)
  since = checkpoint()
  for command in ["plan c", "summary c", send_command, "release c Kiel"] {
    result = run_command(command)
    expect result.exit_code == 1 and result.stderr.contains("mailed.json is damaged")
  }

  expect since.outgoing_calls("MAIL").is_empty() and read_file("c/mailed.json") == saved
}

fn field_names(tree: json.Tree) -> List<Text> {
  :object(fields) = tree else panic("it's an object")
  fields.names
}

test "a damaged record stops everything, and isn't replaced" with scenarios {
  with_cruise(usual_requests, () => {
    write_file("c/mailed.json", "[")
    result = run_command(send_command)
    expect result.exit_code == 1 and result.stderr.contains("mailed.json is damaged")
    expect read_file("c/mailed.json") == "["
  })
}

test "a record that lacks its promises is damaged, and isn't taken for an empty one"
    with scenarios {
  with_cruise("Ann,1029,nutrients,5,Bergen\n", () => {
    expect run_command(send_command).exit_code == 0
    write_file("c/mailed.json", each(`{}`, `{"mailings":{}}`))
    set_requests("Ann,1029,nutrients,5,Kiel\n")

    since = checkpoint()
    result = run_command(send_command)
    expect since.outgoing_calls("MAIL").is_empty()
    expect result.exit_code == 1 and result.stderr.contains("mailed.json is damaged")
  })
}

test "a record isn't whole just because it has the word promises" with scenarios {
  with_cruise(usual_requests, () => {
    expect_damaged(
      each(
        `{"mailings":{"promises":{"revision":1,"fingerprint":""}}}`,
        `{"promises":[]}`,
        `{"promises":[],"mailings":{"kiel":{"revision":9223372036854775807,"fingerprint":"","is_confirmed":true}}}`,
      )
    )
  })
}

// The fields come from a record that the tool saved, so any that are added later are covered too.
test "a record that has lost any of its fields is damaged, whatever the labs are called"
    with scenarios {
  lab = each("hobart", "promises", "mailings")
  with_cruise("Ann,1029,DIC,500,\n", () => {
    set_labs([(lab, 1, "DIC")])
    expect run_command(send_command).exit_code == 0
    saved = json.parse(read_file("c/mailed.json") else panic("it was saved")).tree()

    for name in field_names(saved) {
      var damaged = copy saved
      _ = damaged.remove(name)
      expect_damaged(damaged.json())
    }

    for name in field_names(saved.get("mailings")?.get(lab) else panic("it was mailed")) {
      var damaged = copy saved
      _ = damaged.remove_at(["mailings", lab, name])
      expect_damaged(damaged.json())
    }

    promise = saved.list_at("promises")?.first() else panic("it was promised")
    for name in field_names(promise) {
      var damaged = copy saved, partial = copy promise
      _ = partial.remove(name)
      _ = damaged.put("promises", :list([partial]))
      expect_damaged(damaged.json())
    }
  })
}

test "a mailed sample goes to another lab only after it's released" with scenarios {
  with_cruise(usual_requests, () => {
    expect run_command(send_command).exit_code == 0
    set_requests("Ann,1029,DIC,500,\nBo,1032,nutrients,12.5,Kiel\n")
    refused = run_command(send_command)
    expect refused.exit_code == 1 and refused.stderr.contains("is promised to Bergen")

    expect run_command("release c Bergen 1023").stderr.contains("1023 has the wrong check digit")
    expect run_command("release c Bergen 1032")
      == CommandResult { stdout: "released 1 assignment\n" }
    expect run_command(send_command).stdout == """
      sent revision 2 to Bergen <b@bergen.test>, with 0 samples
      sent revision 2 to Kiel <k@kiel.test>, with 2 samples

      """
  })
}

test "a release frees all of a sample's analyses, and its lab is then told that it has none"
    with scenarios {
  with_carboys("Okafor,1029,nutrients,50,Bergen\n", () => {
    set_labs([("Bergen", 3, "nutrients"), ("Kiel", 2, "DIC;nutrients")])
    set_record("Kiel", [("1029", "nutrients", "Okafor", 50), ("1029", "DIC", "Lindqvist", 500)])
    expect run_command("release c kiel 1029")
      == CommandResult { stdout: "released 2 assignments\n" }

    stdout = """
      would send revision 1 to Bergen <b@bergen.test>, with 1 sample
      Subject: Cruise AT42: sample manifest for Bergen

      This is the sample manifest for Bergen, from cruise AT42.

      You are assigned 1 sample, for 1 analysis. Please do only what is listed,
      and take no more than the volume given. The same table is attached.

      sample  station  cast  bottle  depth_m  container  analysis   destructive  volume_ml  investigator
      1029    7        1     1          1500  glass      nutrients  yes                 50  Okafor

      would send revision 2 to Kiel <k@kiel.test>, with 0 samples
      Subject: Cruise AT42: sample manifest for Kiel (revision 2)

      This is the sample manifest for Kiel, from cruise AT42.
      It is revision 2, and replaces all earlier ones.

      No samples are assigned to you.


      """
    expect run_command("{send_command} --dry-run") == CommandResult { stdout }
  })
}

test "a released sample that returns to its lab is promised again" with scenarios {
  with_cruise(usual_requests, () => {
    expect run_command(send_command).exit_code == 0
    expect run_command("release c Kiel").exit_code == 0
    expect run_command(send_command).stdout == sent_to_kiel.replace("revision 1", "revision 2")

    set_requests("Bo,1032,nutrients,12.5,\n")
    expect run_command("plan c").stderr.contains("DIC on 1029 for Ann is promised to Kiel")
  })
}

test "a release happens completely or not at all" with scenarios {
  with_cruise(usual_requests, () => {
    expect run_command(send_command).exit_code == 0
    check_all_or_nothing("release c Kiel")
  })
}

test "a release loses nothing of a command that runs beside it" with scenarios {
  with_cruise(usual_requests, () => {
    expect run_command(send_command).exit_code == 0
    set_requests(usual_requests + "Cy,1041,salinity,5,\n")
    check_concurrent("release c Kiel", each("release c Bergen", send_command))
  })
}
