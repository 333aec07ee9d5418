// The command line: it reads the arguments, runs a command and chooses the exit code.
import cli
import io
import printf
import ./sample_id

// Splits a cruise's samples among labs, and mails each lab its manifest.
data Options { command: Command }

type Command =
  | label(numbers: Words)      // add a check digit to each number
  | check(identifiers: Words)  // check identifiers, and suggest corrections

type Words = List<Text> where it.size > 0

Options is cli.Cli { command as "COMMAND" }

table Outcome | exit_code: u8 {
  done        | 0
  mistakes    | 1
}

fn complain(message: Str) {
  io.print_error("manifests: {printf.replace_control_chars(message)}")
}

fn label(numbers: [Text]) -> Outcome {
  var outcome = Outcome.done
  for number in numbers {
    if sample_id.label(number) is some(id) {
      Console.print(id)
    } else {
      complain("\"{number}\" isn't made of digits")
      outcome = :mistakes
    }
  }

  outcome
}

fn check(identifiers: [Text]) -> Outcome {
  for typed in identifiers {
    verdict = if sample_id.is_valid(typed) {
      "{typed} is valid"
    } else {
      sample_id.complaint(typed)
    }

    Console.print(printf.replace_control_chars(verdict))
  }

  if identifiers.all(typed => sample_id.is_valid(typed)) { :done } else { :mistakes }
}

fn run(command: Command) -> Outcome {
  match command {
    :label(numbers) => label(numbers)
    :check(identifiers) => check(identifiers)
  }
}

fn main() -> u8 {
  options = cli.read<Options>("manifests") catch e { return cli.report(e) }
  run(options.command).exit_code
}
