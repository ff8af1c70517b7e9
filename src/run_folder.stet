// A run's folder, which holds its record. One runner at a time works on it.
import file_details
import io
import tasks
import ./cover { Cover }
import ./evidence { Trial }
import ./pauses { despite_pauses }
import ./plan { Plan }
import ./recheck
import ./record { Record }
import ./strategy

// Other runners are kept out until this is dropped.
pub type RunFolder { pub readonly path: Path, lock: io.Lock, record_size: Size }

// Why an earlier run can't be picked up. Nothing has been changed.
pub data Refusal { message: Text }

pub fn refusal(folder: Path, reason: Str) -> Refusal { Refusal { message: "{folder}: {reason}" } }

fn record_path(folder: Path) -> Path { "{folder}/record" }

// Makes the next of run-1, run-2 and so on. Runs that start together get different ones.
pub fn create(results: Path, record: Record) -> RunFolder {
  despite_pauses(() => io.make_folders(results))

  // It only gets its name once it's locked and has a record, so any run that's there can be
  // resumed.
  draft = make_draft(results)
  lock = despite_pauses(() => io.lock("{draft}/"))
  text = record.text()
  despite_pauses(() => io.save(record_path(draft), text))

  names = despite_pauses(() => io.list_names(results))
  numbers = names.filter_map(name => u32.of(try (try name.strip_prefix("run-")).to_int()))
  var number = Int(numbers.max() else 0)
  loop {
    number += 1
    path: Path = "{results}/run-{number}"
    io.rename_new(draft, path, durable: false) catch io.Error { reason: :exists, .. } { continue }
    despite_pauses(() => io.sync(results))
    return RunFolder { path, lock, record_size: text.size }
  }
}

fn make_draft(results: Path) -> Path {
  var number = 0
  loop {
    number += 1
    draft: Path = "{results}/.starting-{number}"
    file_details.make_folder(draft, 0o777, durable: false) catch io.Error { reason: :exists, .. } {
      continue
    }

    return draft
  }
}

// Takes over an earlier run, and makes its folder ready for the next launch.
pub fn resume(path: Path, plan: Plan, plan_folder: Str, cover: Cover) -> (RunFolder, Record) {
  claim if succeeds {
    result.1.header.plan_words == plan.words
      and result.1.header.plan_folder == plan_folder
      and strategy.is_on_course(
        plan.space,
        recheck.series(result.1.header.rechecks, cover),
        result.1.trials,
      )
  }

  // The results are those of this run's own record, and a refusal changes nothing.
  claim if succeeds { last read_record(path) returned saved and saved == result.1 }
  claim if fails Refusal(_) { io.save never called and set_aside never called }

  lock = lock_or_refuse(path, is_shared: false)
  record = read_record(path)
  if record.header.plan_folder != plan_folder {
    fail refusal(path, "it began with a plan in another folder, {record.header.plan_folder}")
  }

  if record.header.plan_words != plan.words { fail refusal(path, "it began with a different plan") }
  if not strategy.can_go_on(
    plan.space,
    recheck.series(record.header.rechecks, cover),
    record.trials,
  ) {
    fail refusal(path, "its record is damaged, since its launches don't fit the plan")
  }

  // This drops a half-written result, and syncs whatever the last runner didn't live to.
  text = record.text()
  despite_pauses(() => io.save(record_path(path), text))
  despite_pauses(() => io.sync_parent(path))

  cut_off = record.trials.size + 1
  if io.exists("{path}/{cut_off}") {
    aside = set_aside(path, cut_off, :stopped)
    despite_pauses(() => io.sync(path))
    io.print_error("launch {cut_off} was cut off, so it starts again (its files are in {aside})")
  }

  (RunFolder { path, lock, record_size: text.size }, record)
}

// Reads an earlier run, and leaves it as it is.
pub fn read(path: Path) -> Record {
  _lock = lock_or_refuse(path, is_shared: true)
  read_record(path)
}

fn lock_or_refuse(path: Path, is_shared: Bool) -> io.Lock {
  despite_pauses(() => {
    folder = if is_shared { io.Folder.open_to_read(path) } else { io.Folder.open_to_edit(path) }
    folder.lock(0s, is_shared)
  }) catch io.Error { reason: :busy, .. } {
    fail refusal(path, "another runner is working on it")
  }
}

fn read_record(path: Path) -> Record {
  contents = despite_pauses(
    () => io.read(record_path(path))
  ) catch io.Error { reason: :missing, .. } {
    fail refusal(path, "it has no record, so it isn't a run, or an older pairlaunch made it")
  }

  saved = record.parse(contents) else fail refusal(path, "its record is damaged")

  // A launch only starts once the result before it is on disk, so no crash could have lost that.
  next = saved.trials.size + 1
  if io.exists("{path}/{next + 1}") {
    fail refusal(path, "its record is damaged, since it has lost the result of launch {next}")
  }

  saved
}

// Why an attempt doesn't count.
pub type Discard = paused | stopped

// Moves an attempt's files to the first free name such as 7-paused-1, and returns that.
pub fn set_aside(run_folder: Path, number: Int, why: Discard) -> Path {
  var count = 0
  loop {
    count += 1
    aside: Path = "{run_folder}/{number}-{why.name}-{count}"
    io.rename_new(
      "{run_folder}/{number}",
      aside,
      durable: false,
    ) catch io.Error { reason: :exists, .. } {
      continue
    }

    return aside
  }
}

// The result is safely on disk when this returns, even if a signal is stopping the run.
pub fn RunFolder.add_result(edit self, number: Int, trial: Trial) {
  claim if succeeds { last io.Appender.sync returned _ }

  line = record.result_line(number, trial)
  tasks.uncanceled(forever, () => despite_pauses(() => {
    var file = io.open_appender(record_path(@path))
    file.cut_to(@record_size)  // A try that a pause cut short may have left the line there.
    file.add(line)
    file.sync()
  }))

  @record_size += line.size
}
