// These tests run the real main on a simulated machine.
import server/scenarios { CommandResult, run_command }

fn with_tool(scene: fn()) { scenarios.run(main, autostart: false, scene) }

test "label adds check digits" with scenarios {
  with_tool(() => {
    expect run_command("label 572 0572") == CommandResult { stdout: "5724\n05724\n" }
    expect run_command("label x 572") == CommandResult {
      exit_code: 1,
      stdout: "5724\n",
      stderr: "manifests: \"x\" isn't made of digits\n",
    }

    expect run_command("label").exit_code == 2
  })
}

test "check rejects a mistyped identifier, and suggests corrections" with scenarios {
  with_tool(() => {
    expect run_command("check 5724") == CommandResult { stdout: "5724 is valid\n" }
    expect run_command("check 5727 5724") == CommandResult {
      exit_code: 1,
      stdout: "5727 has the wrong check digit; one-digit corrections: 4727 5127 5797 5724\n5724 is valid\n",
    }
  })
}
