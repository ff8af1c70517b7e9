// A run's folder, which holds its record. One runner at a time works on it.
import file_details
import io
import tasks
import ./evidence { Trial }
import ./pauses { despite_pauses }
import ./record { Record }

// Other runners are kept out until this is dropped.
pub type RunFolder { pub readonly path: Path, lock: io.Lock, record_size: Size }

fn record_path(folder: Path) -> Path { "{folder}/record" }

// Makes the next of run-1, run-2 and so on. Runs that start together get different ones.
pub fn create(results: Path, record: Record) -> RunFolder {
  despite_pauses(() => io.make_folders(results))

  // It only gets its name once it's locked and has a record, so any run that's there can be
  // resumed.
  draft = make_draft(results)
  lock = despite_pauses(() => io.lock("{draft}/"))
  text = record.text()
  despite_pauses(() => io.save(record_path(draft), text))

  names = despite_pauses(() => io.list_names(results))
  numbers = names.filter_map(name => u32.of(try (try name.strip_prefix("run-")).to_int()))
  var number = Int(numbers.max() else 0)
  loop {
    number += 1
    path: Path = "{results}/run-{number}"
    io.rename_new(draft, path, durable: false) catch io.Error { reason: :exists, .. } { continue }
    despite_pauses(() => io.sync(results))
    return RunFolder { path, lock, record_size: text.size }
  }
}

fn make_draft(results: Path) -> Path {
  var number = 0
  loop {
    number += 1
    draft: Path = "{results}/.starting-{number}"
    file_details.make_folder(draft, 0o777, durable: false) catch io.Error { reason: :exists, .. } {
      continue
    }

    return draft
  }
}

// The result is safely on disk when this returns, even if a signal is stopping the run.
pub fn RunFolder.add_result(edit self, number: Int, trial: Trial) {
  line = record.result_line(number, trial)
  tasks.uncanceled(forever, () => despite_pauses(() => {
    var file = io.open_appender(record_path(@path))
    file.cut_to(@record_size)  // A try that a pause cut short may have left the line there.
    file.add(line)
    file.sync()
  }))

  @record_size += line.size
}
