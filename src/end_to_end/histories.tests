// Drawn cruises, and drawn histories of edits and mailings, which are compared with a model.
import server/scenarios { run_command }
import ../history { History, Relay, Step }
import ../model { Edit, Request, Sheets }
import ./scene { with_cruise, with_tool }

test "plan shows each request once: at a lab that may do it, or with a true reason" (
  requests: [Request; 10],
  edits: [Edit; 5],
) with scenarios {
  var sheets = Sheets {}
  for request in requests { sheets.apply(:ask_last(request)) }
  for change in edits { sheets.apply(change) }

  with_tool(() => {
    sheets.write()
    shown = run_command("plan c")
    if sheets.mistaken_file() is some(file) {
      history.expect_refusal(shown, "{file.name}.csv")
    } else {
      _ = history.tasks_shown(sheets, shown)
    }
  })
}

// Each round edits the files and ends in a mailing. Left to chance, most histories would stop at
// their first refusal, before any sample had gone to a second lab.
data Round { edits: [Edit; 2], steps: [Step; 2], relay: Relay, prefers_releasing: Bool }

test "through a history of edits, sends and releases, the labs are told what the model says" (
  requests: [Request; 5],
  rounds: [Round; 6],
) with scenarios {
  var sheets = Sheets {}
  for request in requests { sheets.apply(:ask_last(request)) }

  with_cruise("", () => {
    var history = History.new(sheets)
    for round in rounds {
      for change in round.edits { history.follow(:change(change)) }
      for step in round.steps { history.follow(step) }
      history.follow(:send(round.relay))
      history.clear_the_way(round.prefers_releasing)
      history.follow(:send(:works))
    }
  })
}
