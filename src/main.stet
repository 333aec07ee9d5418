// The command line: it reads the arguments, runs a command and chooses the exit code.
import cli
import io
import printf
import ./inputs
import ./plan { Plan }
import ./planner
import ./record { Record }
import ./report
import ./sample_id
import ./sheet { Mistakes }

// Splits a cruise's samples among labs, and mails each lab its manifest.
data Options { command: Command }

type Command =
  | label(numbers: Words)      // add a check digit to each number
  | check(identifiers: Words)  // check identifiers, and suggest corrections
  | plan(folder: cli.File)     // show which lab would get which samples

type Words = List<Text> where it.size > 0

Options is cli.Cli { command as "COMMAND" }

table Outcome | exit_code: u8 {
  done        | 0
  mistakes    | 1
  cannot_run  | 2
  unmet       | 3
}

fn complain(message: Str) {
  io.print_error("manifests: {printf.replace_control_chars(message)}")
}

fn label(numbers: [Text]) -> Outcome {
  var outcome = Outcome.done
  for number in numbers {
    if sample_id.label(number) is some(id) {
      Console.print(id)
    } else {
      complain("\"{number}\" isn't made of digits")
      outcome = :mistakes
    }
  }

  outcome
}

fn check(identifiers: [Text]) -> Outcome {
  for typed in identifiers {
    verdict = if sample_id.is_valid(typed) {
      "{typed} is valid"
    } else {
      sample_id.complaint(typed)
    }

    Console.print(printf.replace_control_chars(verdict))
  }

  if identifiers.all(typed => sample_id.is_valid(typed)) { :done } else { :mistakes }
}

fn load_record(folder: Path) -> Record {
  saved = io.read("{folder}/{record.file_name}") catch io.Error { reason: :missing, .. } {
    return Record.new()
  }

  Record.decode(saved)
}

fn make_plan(folder: Path, mailed: Record) -> Plan {
  claim if succeeds {
    every promise in mailed.promises { record.is_kept(promise, result) }
  }

  files = inputs.Files {
    analyses: io.read_text("{folder}/analyses.csv"),
    labs: io.read_text("{folder}/labs.csv"),
    bottles: io.read_text("{folder}/bottles.csv"),
    requests: io.read_text("{folder}/requests.csv"),
  }

  var plan = mailed.promised_plan(inputs.read_cruise(files))
  planner.complete(edit plan)
  plan
}

fn show_plan(folder: Path) -> Outcome {
  plan = make_plan(folder, load_record(folder))
  io.write_stdout(report.tables(plan))

  unmet = report.unmet(plan)
  for line in unmet { complain(line) }
  if unmet.is_empty() { :done } else { :unmet }
}

fn run(command: Command) -> Outcome {
  match command {
    :label(numbers) => label(numbers)
    :check(identifiers) => check(identifiers)
    :plan(folder) => show_plan(folder.path())
  }
}

fn main() -> u8 {
  options = cli.read<Options>("manifests") catch e { return cli.report(e) }
  outcome = run(options.command) catch failure {
    match failure {
      Mistakes(mistakes) => {
        for message in mistakes.messages { complain(message) }
        Outcome.mistakes
      }
      io.Error(e) => {
        complain(e.unquoted())
        Outcome.cannot_run
      }
    }
  }

  outcome.exit_code
}
