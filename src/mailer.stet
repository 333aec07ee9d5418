// Works out which labs need a mail, and sends each one without ever getting ahead of the record.
import error
import io
import smtp
import server/mail
import ./folder { save_record }
import ./manifest { Manifest }
import ./plan { Plan }
import ./record { Mailing, Record, holds_plan, keeps_all }

pub data Letter { lab: Text, mailing: Mailing, mail: smtp.Mail, summary: Text }

// Returns a letter for each lab that isn't known to have its current manifest.
pub fn letters_due(
  plan: Plan,
  record: Record,
  sender: smtp.Address,
  cruise_name: Str,
) -> List<Letter> {
  // Each letter is one lab's own manifest, and is recorded under that lab's name.
  claim every letter in result {
    any id in plan.cruise.labs.by_id.ids() {
      letter.lab == plan.cruise.labs.at(id).name
        and letter.mail == Manifest.of(plan, id).mail(sender, cruise_name, letter.mailing.revision)
    }
  }

  plan.cruise.labs.by_id.ids().filter_map(id => {
    manifest = Manifest.of(plan, id)
    lab = manifest.lab
    fingerprint = manifest.fingerprint(cruise_name)
    revision =
      try revision_due(record.latest_mailing(lab.name), fingerprint, manifest.entries.is_empty())
    samples = manifest.sample_count().with_noun("sample", "samples")
    Letter {
      lab: lab.name,
      mailing: Mailing { revision, fingerprint },
      mail: manifest.mail(sender, cruise_name, revision),
      summary: "revision {revision} to {lab.name} <{lab.email.as_str()}>, with {samples}",
    }
  })
}

fn revision_due(latest: Mailing?, fingerprint: Str, is_empty: Bool) -> Int? {
  // A lab goes without only if it has nothing to hear, and a revision never has two contents.
  claim (result is none)
    == if latest is some(last) {
      last.is_confirmed and last.fingerprint == fingerprint
    } else {
      is_empty
    }

  claim if result is some(revision) and latest is some(last) {
    revision > last.revision or (revision == last.revision and last.fingerprint == fingerprint)
  }

  mailing = latest else return if is_empty { none } else { 1 }
  if mailing.fingerprint != fingerprint { return mailing.revision + 1 }
  if mailing.is_confirmed { none } else { mailing.revision }
}

pub fn Letter.preview(self) -> Text {
  "would send {@summary}\nSubject: {@mail.subject}\n\n{@mail.text}\n"
}

// `unsaved` is why the record doesn't say that the relay took the mail, though it did.
pub data Delivery { verdict: error.Verdict<Text>, unsaved: io.Error? = none }

// The plan is saved at the last moment before the mail can leave. So no lab is told what the record
// lacks, and a relay that can't be reached commits nobody to anything. It's the whole plan that is
// saved, so that a run that is cut short is finished later with the same one.
pub fn deliver(
  relay: mail.Relay,
  letter: Letter,
  plan: Plan,
  edit record: Record,
  folder: Path,
) -> Delivery {
  proved require keeps_all(plan, record.promises)
  claim keeps_all(plan, record.promises)
  claim record.promises == old record.promises or holds_plan(record.promises, plan)
  claim before mail.try_send_smtp_if(m: sent) { sent == letter.mail }
  claim if result.verdict is :done(_) { mail.try_send_smtp_if returned :done(_) }

  // No save drops a promise. It has those that there were, or the whole of a plan that keeps them.
  claim before save_record(to, saved) {
    to == folder and (saved.promises == old record.promises or holds_plan(saved.promises, plan))
  }

  verdict = mail.try_send_smtp_if(relay, "", copy letter.mail, mail.Options {}, confirm: () => {
    invariant keeps_all(plan, record.promises)

    commit(letter, plan, edit record, folder)
  })

  if verdict is :done(_) {
    record.note_mailing(letter.lab, Mailing { ..letter.mailing, is_confirmed: true })
    save_record(folder, record) catch e { return Delivery { verdict, unsaved: e } }
  }

  Delivery { verdict }
}

// Returns why the relay takes no mail. The library words a login that is refused for good as an
// outage, and only its message has the reply's code and step, as in "(535 at sign_in)".
pub fn why_busy(e: error.Error) -> Text {
  message = "{e}"
  (before_step, rest) = message.cut_text(" at sign_in")
  code = before_step.last_bytes(3)
  if rest is not none and code.starts_with("5") {
    return "the relay refused the login ({code}); check SMTP_LOGIN"
  }

  message
}

// Makes the plan binding, and returns whether the letter may leave.
fn commit(letter: Letter, plan: Plan, edit record: Record, folder: Path) -> Bool {
  proved require keeps_all(plan, record.promises)
  claim keeps_all(plan, record.promises) and holds_plan(record.promises, plan)
  claim if succeeds {
    result and any save_record(to, saved) returned _ {
      to == folder and holds_plan(saved.promises, plan)
    }
  }

  record.promise(plan)
  record.note_mailing(letter.lab, letter.mailing)
  save_record(folder, record) catch e { fail error.other("the record can't be saved: {e}") }
  true
}
