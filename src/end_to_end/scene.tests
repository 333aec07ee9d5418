// What the end-to-end tests share. They run the real main on a simulated machine, with a cruise in
// the folder c.
import server/scenarios {
  CommandResult, checkpoint, mail_relay_address, read_file, run_command, write_file,
}
import ../fixtures { files_with, range_header }
import ../main

pub const usual_requests = "Ann,1029,DIC,500,\nBo,1032,nutrients,12.5,\n"

pub const send_command = "send c --cruise AT42 --from chief@ship.test"
pub const sent_to_bergen = "sent revision 1 to Bergen <b@bergen.test>, with 1 sample\n"
pub const sent_to_kiel = "sent revision 1 to Kiel <k@kiel.test>, with 1 sample\n"

// Runs a scene with no files.
pub fn with_tool(scene: fn()) { scenarios.run(main.main, autostart: false, scene) }

// Runs a scene with the fixtures' cruise, and a mail relay.
pub fn with_cruise(requests: Str, scene: fn()) {
  given = files_with(requests)
  files: [(Str, [u8])] = [
    ("c/analyses.csv", given.analyses),
    ("c/labs.csv", given.labs),
    ("c/bottles.csv", given.bottles),
    ("c/requests.csv", given.requests),
  ]
  scenarios.run(
    main.main,
    autostart: false,
    settings: ["SMTP={mail_relay_address("smtp")}"],
    files: files,
    scene,
  )
}

pub const carboy_rows = """
  1010,7,1,1,1500,10000,HDPE
  1029,7,1,1,1500,10000,glass
  1032,7,1,1,1500,10000,carboy
  1041,7,1,2,10,5000,glass
  1055,07,1,2,10,5000,carboy
  1064,8,1,1,200,12000,carboy
  """

// Runs a scene with a carboy from each of three bottles, of 10, 5 and 12 L.
pub fn with_carboys(requests: Str, scene: fn()) {
  with_cruise(requests, () => {
    write_file("c/analyses.csv", "analysis,destructive\nnutrients,yes\nDIC,yes\neDNA,yes\n")
    set_labs([("Bergen", 5, "nutrients;eDNA"), ("Kiel", 2, "DIC")])
    set_log(carboy_rows)
    scene()
  })
}

// Each lab is a name, a capacity and its analyses. Kiel's address is k@kiel.test, and so on.
pub fn set_labs(labs: [(Str, Int, Str)]) {
  rows = labs.map(((name, capacity, analyses)) => {
    host = name.lower_ascii()
    "{name},{host[..1]}@{host}.test,{capacity},{analyses}\n"
  })

  write_file("c/labs.csv", files_with("", rows.join("")).labs)
}

pub fn set_log(rows: Str) {
  write_file("c/bottles.csv", "sample,station,cast,bottle,depth_m,bottle_ml,container\n{rows}")
}

pub fn set_requests(rows: Str) { write_file("c/requests.csv", files_with(rows).requests) }

pub fn set_ranges(rows: Str) { write_file("c/requests.csv", "{range_header}\n{rows}") }

// Writes a record in which one lab has had revision 1, with these promises. Each is the sample,
// analysis, investigator and volume of a destructive request that gave a number.
pub fn set_record(lab: Str, promises: [(Str, Str, Str, Int)]) {
  listed = promises.map(((sample, analysis, investigator, volume)) => """
    \{"lab": "{lab}", "sample": "{sample}", "analysis": "{analysis}",
    "investigator": "{investigator}", "volume_ml": {volume}, "is_destructive": true}
    """)

  saved = """
    \{"promises": [{listed.join(", ")}],
    "mailings": \{"{lab.lower_ascii()}": \{"revision": 1, "fingerprint": "old", "is_confirmed": true}}}
    """
  write_file("c/mailed.json", saved)
}

fn refusal(messages: [Text]) -> CommandResult {
  CommandResult { exit_code: 1, stderr: messages.map(message => "manifests: {message}\n").join("") }
}

// What a command shows if the files have been edited so as to break one promise.
pub fn broken_promise(conflict: Str) -> CommandResult {
  refusal([
    "mailed.json: {conflict}",
    "undo those edits, or use `release` once the lab has agreed to leave a sample alone",
  ])
}

// The reason that a request is unmet if these mailed rests, such as "1032 at Bergen", have its
// water.
pub fn emptied_by_rest(rests: Str) -> Text {
  "its bottle has only 0 mL left; a `rest` was mailed for {rests}, so use `release` if the lab agrees"
}

// Expects plan, summary and send to print just these mistakes, and to mail and save nothing.
pub fn expect_mistakes(messages: [Text]) {
  since = checkpoint()
  for command in ["plan c", "summary c", send_command, "{send_command} --dry-run --partial"] {
    expect run_command(command) == refusal(messages)
  }

  expect since.outgoing_calls("MAIL").is_empty() and read_file("c/mailed.json") is none
}
