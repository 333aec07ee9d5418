// The files in a cruise's folder.
import io
import ./inputs
import ./plan { Plan }
import ./planner
import ./record { Record, check_is_whole, file_name, is_kept }

fn record_path(folder: Path) -> Path { "{folder}/{file_name}" }

pub fn load_record(folder: Path) -> Record {
  claim before io.read(path, _) { path == record_path(folder) }

  // Only a missing file is taken to mean that nothing has been promised.
  claim if succeeds {
    io.read failed io.Error { reason: :missing, .. }
      or any io.read(_, _) returned saved { Record.decode(saved).promises == result.promises }
  }

  saved = io.read(record_path(folder)) catch io.Error { reason: :missing, .. } {
    return Record.new()
  }

  record = Record.decode(saved)
  check_is_whole(saved)
  record
}

// The caller has to hold the folder's lock, from before it loaded the record.
pub fn save_record(folder: Path, record: Record) {
  claim if succeeds {
    any io.save(path, saved, durable) returned _ {
      path == record_path(folder) and saved == record.encode().bytes and durable
    }
  }

  io.save(record_path(folder), record.encode())
}

pub fn make_plan(folder: Path, record: Record) -> Plan {
  claim if succeeds {
    every promise in record.promises { is_kept(promise, result) }
  }

  // The plan is for a cruise that was read without a mistake.
  claim if succeeds {
    last inputs.read_cruise returned cruise and identical(result.cruise, cruise)
  }

  // A `rest` that isn't promised is all that the other assignments leave in its bottle.
  claim if succeeds {
    last Record.promised_plan returned kept and every request, _ in result.rest_volumes {
      kept.rest_volumes.has(request) or result.is_emptied_for(request)
    }
  }

  files = inputs.Files {
    analyses: io.read_text("{folder}/analyses.csv"),
    labs: io.read_text("{folder}/labs.csv"),
    bottles: io.read_text("{folder}/bottles.csv"),
    requests: io.read_text("{folder}/requests.csv"),
  }

  var plan = record.promised_plan(inputs.read_cruise(files))
  planner.complete(edit plan)
  record.check_rests(plan)
  plan
}
