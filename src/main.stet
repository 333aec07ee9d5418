// The command line: it reads the arguments, runs a command and chooses the exit code.
import cli
import error
import io
import printf
import settings
import smtp
import server/mail
import ./folder { load_record, make_plan, save_record }
import ./mailer
import ./mistakes { Mistakes }
import ./plan { Plan }
import ./record { holds_plan, is_named, keeps_all }
import ./report
import ./sample_id
import ./summary

// The record is the only file that is written, and each way of writing it has claims on what it
// saves. There is also just one way to mail.
claim never uses files except [files.read, io.lock, save_record]
claim never uses save_record except [mailer.deliver, release]
claim never uses network except [mailer.deliver, open_relay]
claim never uses mailer.deliver except [send]

// Splits a cruise's samples among labs, and mails each lab its manifest.
data Options { command: Command }

type Command =
  | label(numbers: Words)  // add a check digit to each number
  | check(identifiers: Words)  // check identifiers, and suggest corrections
  | plan(folder: cli.File)  // show which lab would get which samples
  | summary(folder: cli.File)  // show who is short of samples, and at which stations
  | send(folder: cli.File, Send)  // mail each lab its manifest, unless it's up to date
  | release(folder: cli.File, lab: Text, samples: List<Text>)  // take samples back from a lab

type Words = List<Text> where it.size > 0

data Send {
  cruise: Text,   // the cruise's name, for the mails
  from: Text,     // the sender's email address
  partial: Bool,  // send even though some requests are unmet
  dry_run: Bool,  // print the mails, and send nothing
  no_tls: Bool,   // the relay is on this machine, and has no TLS
} where not cruise.is_blank(), "--cruise can't be blank"

Options is cli.Cli { command as "COMMAND" }
Send is cli.Cli { cruise as "--cruise NAME", from as "--from ADDRESS" }

table Outcome | exit_code: u8 {
  done        | 0
  mistakes    | 1
  cannot_run  | 2
  unmet       | 3
  not_sent    | 4
}

fn complain(message: Str) {
  io.print_error("manifests: {printf.replace_control_chars(message)}")
}

fn label(numbers: [Text]) -> Outcome {
  var outcome = Outcome.done
  for number in numbers {
    if sample_id.label(number) is some(id) {
      Console.print(id)
    } else {
      complain("\"{number}\" isn't made of digits")
      outcome = :mistakes
    }
  }

  outcome
}

fn check(identifiers: [Text]) -> Outcome {
  for typed in identifiers {
    verdict = if sample_id.is_valid(typed) {
      "{typed} is valid"
    } else {
      sample_id.complaint(typed)
    }

    Console.print(printf.replace_control_chars(verdict))
  }

  if identifiers.all(typed => sample_id.is_valid(typed)) { :done } else { :mistakes }
}

// Prints a line for each unmet request, and returns whether there were any.
fn report_unmet(plan: Plan) -> Bool {
  claim result == not report.left_out(plan).is_empty()
  claim complain.calls.size == report.left_out(plan).size
  claim every line in report.unmet(plan) {
    any complain(message) returned _ { message == line }
  }

  unmet = report.unmet(plan)
  for line in unmet { complain(line) }
  not unmet.is_empty()
}

fn show_plan(folder: Path) -> Outcome {
  claim report_unmet.calls.size <= 1
  claim if succeeds {
    last make_plan returned plan
      and (result is :done) == report.left_out(plan).is_empty()
      and last report_unmet(reported) returned _
      and identical(reported, plan)
  }

  plan = make_plan(folder, load_record(folder))
  io.write_stdout(report.tables(plan))

  if report_unmet(plan) { :unmet } else { :done }
}

fn show_summary(folder: Path) -> Outcome {
  claim io.save never called
  claim if succeeds {
    last make_plan returned plan
      and (result is :done) == report.left_out(plan).is_empty()
      and last summary.as_table(counted) returned _
      and identical(counted, plan)
  }

  plan = make_plan(folder, load_record(folder))
  io.write_stdout(summary.as_table(plan))

  if plan.cruise.requests.by_id.ids().all(id => plan.assignments.has(id)) { :done } else { :unmet }
}

fn open_relay(no_tls: Bool) -> mail.Relay {
  // This also refuses the library's SMTP=log, under which mails that never left would be recorded.
  _ = settings.peer("SMTP") else fail error.other("set SMTP to the mail relay's HOST:PORT")

  has_login = settings.has("SMTP_LOGIN")
  if no_tls {
    if has_login {
      fail error.other("a login needs TLS; leave out --no-tls, or unset SMTP_LOGIN")
    }

    // SMTP has been checked, so its host is all that can be refused here.
    return mail.relay_plain("SMTP") catch _ {
      fail error.other("a relay without TLS has to be on this machine; leave out --no-tls")
    }
  }

  relay = mail.relay("SMTP")
  if has_login { relay.with_login_from_env("SMTP_LOGIN") } else { relay }
}

fn send(folder: Path, options: Send) -> Outcome {
  claim if options.dry_run { mail.try_send_smtp_if never called and io.save never called }

  // What is mailed and saved is the plan for these files, which keeps every promise in the record.
  claim before mailer.deliver(_, _, plan, current, to) {
    last make_plan returned made
      and identical(made, plan)
      and last load_record(from) returned loaded
      and from == to
      and keeps_all(plan, loaded.promises)
      and (current.promises == loaded.promises or holds_plan(current.promises, plan))
  }

  // The letters are that plan's. If the relay hasn't taken them all, the outcome says so.
  claim before mailer.deliver(_, letter, plan, _, _) {
    last mailer.letters_due(planned, _, _, _) returned letters
      and identical(planned, plan)
      and letters.has(letter)
  }

  claim if succeeds and result is not :not_sent | :unmet and not options.dry_run {
    last mailer.letters_due returned letters and every letter in letters {
      any mailer.deliver(_, delivered, _, _, _) returned delivery {
        delivered == letter and delivery.verdict is :done(_)
      }
    }
  }

  // Once the mailing has begun, no failure hides how far it got.
  claim if fails { mailer.deliver never called }

  // The unmet requests are reported once, even in a dry run or if no mail is due. They stop the
  // command just if there's no --partial.
  claim report_unmet.calls.size <= 1
  claim if succeeds {
    last make_plan returned plan
      and (result is :unmet) == not (options.partial or report.left_out(plan).is_empty())
      and last report_unmet(reported) returned _
      and identical(reported, plan)
  }

  // Nothing is mailed until the unmet requests have been reported, and then only with --partial.
  claim before mailer.deliver(_, _, plan, _, _) {
    (options.partial or report.left_out(plan).is_empty())
      and last report_unmet(reported) returned _
      and identical(reported, plan)
  }

  sender = smtp.Address.parse(options.from) else fail error.other("--from isn't an email address")
  _lock = io.lock("{folder}/")
  var record = load_record(folder)
  plan = make_plan(folder, record)

  if report_unmet(plan) and not options.partial {
    complain("nothing was sent; to send without the unmet requests, add --partial")
    return :unmet
  }

  letters = mailer.letters_due(plan, record, sender, options.cruise)
  if letters.is_empty() { Console.print("no lab needs a new manifest") }
  if options.dry_run {
    for letter in letters { io.write_stdout(letter.preview()) }
    return :done
  }

  relay = open_relay(options.no_tls)
  var outcome = Outcome.done
  for at, letter in letters {
    invariant outcome is :not_sent or every earlier in letters[..at] {
      any mailer.deliver(_, delivered, _, _, _) returned taken {
        delivered == earlier and taken.verdict is :done(_)
      }
    }

    delivery = mailer.deliver(relay, letter, plan, edit record, folder)
    match delivery.verdict {
      :done(_) => Console.print("sent {letter.summary}")
      :give_up(e, _) | :retry(e) => {
        complain("didn't send {letter.summary}: {e}")
        outcome = :not_sent
      }
      :outcome_unknown(e) => {
        complain("may not have sent {letter.summary}: {e}")
        outcome = :not_sent
      }
      :busy(e) => {
        complain("didn't send {letter.summary}, or any after it: {mailer.why_busy(e)}")
        return :not_sent
      }
    }

    if delivery.unsaved is some(e) {
      complain(
        "couldn't record that {letter.lab} has its mail, so it may get it again: {e.unquoted()}"
      )
      if outcome is :done { outcome = :cannot_run }
    }
  }

  outcome
}

fn release(folder: Path, lab: Str, samples: [Text]) -> Outcome {
  // What is saved is what was loaded, less just the promises that were named.
  claim before save_record(to, saved) {
    last load_record(from) returned loaded
      and from == to
      and saved.promises == loaded.promises.filter(promise => not is_named(promise, lab, samples))
  }

  claim if succeeds { save_record returned _ }

  _lock = io.lock("{folder}/")
  var record = load_record(folder)
  count = record.release(lab, samples)
  save_record(folder, record)
  Console.print("released {count.with_noun("assignment", "assignments")}")
  :done
}

fn run(command: Command) -> Outcome {
  match command {
    :label(numbers) => label(numbers)
    :check(identifiers) => check(identifiers)
    :plan(folder) => show_plan(folder.path())
    :summary(folder) => show_summary(folder.path())
    :send(folder, options) => send(folder.path(), options)
    :release(folder, lab, samples) => release(folder.path(), lab, samples)
  }
}

fn main() -> u8 {
  options = cli.read<Options>("manifests") catch e { return cli.report(e) }
  outcome = run(options.command) catch failure {
    match failure {
      Mistakes(mistakes) => {
        for message in mistakes.messages { complain(message) }
        Outcome.mistakes
      }
      error.Error(_) | settings.Invalid(_) => {
        complain("{failure}")
        Outcome.cannot_run
      }
      io.Error(e) => {
        complain(e.unquoted())
        Outcome.cannot_run
      }
    }
  }

  outcome.exit_code
}
