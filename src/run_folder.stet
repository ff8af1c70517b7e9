// A run's folder, which holds its record. One runner at a time works on it.
import file_details
import io
import system
import tasks
import ./cover { Cover }
import ./evidence { Trial }
import ./pauses { despite_pauses }
import ./plan { Plan }
import ./record { Record }
import ./series { Series }
import ./strategy

// Other runners are kept out until this is dropped. The folder is only changed through `files`,
// which stays with it, wherever `path` may come to lead.
pub type RunFolder {
  pub readonly path: Path,
  real_path: Text,
  files: io.Folder,
  lock: io.Lock,
  record_size: Size,
}

// A run that this runner has opened. `earlier` has its results from before it was resumed.
pub data Run { folder: RunFolder, series: Series, earlier: List<Trial> }

// The run's folder has been moved, removed or replaced.
pub data Moved {}

// Fails with Moved unless `path` still leads to this folder. It may be moved at any moment, so each
// step that depends on that asks again, and says why.
pub fn RunFolder.check_place(self) {
  is_there = @is_at_path() catch e {
    // Any other failure is the disk's, and doesn't say where the folder is.
    e.reason is not :missing | :not_folder | :denied | :invalid
  }

  if not is_there { fail Moved {} }
}

fn RunFolder.is_at_path(self) -> Bool {
  (some(found), some(own)) = (io.stat(@path), @files.stat()) else return false
  found.is_same_file(own) and io.real_path(@path) == @real_path
}

// Why an earlier run can't be picked up. Nothing has been changed.
pub data Refusal { message: Text }

pub fn refusal(folder: Path, reason: Str) -> Refusal { Refusal { message: "{folder}: {reason}" } }

const record_name = "record"

// Makes the next of run-1, run-2 and so on. Runs that start together get different ones.
pub fn create(results_path: Path, record: Record) -> RunFolder {
  results = despite_pauses(() => io.Folder.open_or_create(results_path))
  real_results = io.real_path(results_path)

  // It only gets its name once it's locked and has a record, so any run that's there can be
  // resumed.
  (draft_name, draft, lock) = make_draft(results)
  text = record.text()
  despite_pauses(() => draft.save(record_name, text))

  names = despite_pauses(() => results.list_names())
  numbers = names.filter_map(name => u32.of(try (try name.strip_prefix("run-")).to_int()))
  var number = Int(numbers.max() else 0)
  loop {
    number += 1
    name = "run-{number}"
    results.rename_new(draft_name, name, durable: false) catch io.Error { reason: :exists, .. } {
      continue
    }

    despite_pauses(() => results.sync())
    return RunFolder {
      path: "{results_path}/run-{number}",
      real_path: "{real_results.trim_suffix("/")}/{name}",
      // It's the same handle, but its failures give the new name.
      files: file_details.folder_of(io.File.of(draft.into_handle(), results.name_of(name))),
      lock,
      record_size: text.size,
    }
  }
}

// Returns the name of an empty folder, opened and locked. Other runners may be after the same one.
fn make_draft(results: io.Folder) -> (Text, io.Folder, io.Lock) {
  var number = 0
  loop {
    number += 1
    name = ".starting-{number}"
    if results.exists(name) { continue }
    results.make_folders(name, durable: false)
    draft = results.subfolder(name) catch io.Error { reason: :missing, .. } { continue }
    lock = draft.lock(0s) catch io.Error { reason: :busy, .. } { continue }
    if despite_pauses(() => draft.list_names()).is_empty() { return (name, draft, lock) }
  }
}

// Takes over an earlier run, and makes its folder ready for the next launch.
pub fn resume(path: Path, plan: Plan, plan_folder: Str, cover: Cover) -> Run {
  // The rechecks and the results are those of this run's own record, which is of this plan.
  claim if succeeds {
    last read_record(path, _) returned saved
      and saved.header.plan_words == plan.words
      and saved.header.plan_folder == plan_folder
      and saved.trials == result.earlier
      and Series.new(saved.header.rechecks, cover) == result.series
  }

  claim if succeeds {
    strategy.is_on_course(plan.space, result.series, result.earlier)
  }

  // A refusal changes nothing.
  claim if fails Refusal(_) { io.Folder.save never called and set_aside never called }

  files = io.Folder.open_to_edit(path)
  real_path = io.real_path(path)
  lock = lock_or_refuse(path, files, is_shared: false)
  record = read_record(path, files)
  if record.header.plan_folder != plan_folder {
    fail refusal(path, "it began with a plan in another folder, {record.header.plan_folder}")
  }

  if record.header.plan_words != plan.words { fail refusal(path, "it began with a different plan") }
  series = Series.new(record.header.rechecks, cover)
  if not strategy.can_go_on(plan.space, series, record.trials) {
    fail refusal(path, "its record is damaged, since its launches don't fit the plan")
  }

  // This drops a half-written result, and syncs whatever the last runner didn't live to.
  text = record.text()
  despite_pauses(() => files.save(record_name, text))
  despite_pauses(() => io.sync_parent(path))

  cut_off = record.trials.size + 1
  if files.exists("{cut_off}") {
    aside = set_aside(files, cut_off, :stopped)
    despite_pauses(() => files.sync())
    io.print_error("launch {cut_off} was cut off, so it starts again (its files are in {aside})")
  }

  folder = RunFolder { path, real_path, files, lock, record_size: text.size }
  Run { folder, series, earlier: record.trials }
}

// Reads an earlier run, and leaves it as it is.
pub fn read(path: Path) -> Record {
  files = io.Folder.open_to_read(path)
  _lock = lock_or_refuse(path, files, is_shared: true)
  read_record(path, files)
}

fn lock_or_refuse(path: Path, files: io.Folder, is_shared: Bool) -> io.Lock {
  despite_pauses(() => files.lock(0s, is_shared)) catch io.Error { reason: :busy, .. } {
    fail refusal(path, "another runner is working on it")
  }
}

fn read_record(path: Path, files: io.Folder) -> Record {
  contents = despite_pauses(() => files.read(record_name)) catch io.Error { reason: :missing, .. } {
    fail refusal(path, "it has no record, so it isn't a run, or an older pairlaunch made it")
  }

  saved = record.parse(contents) else fail refusal(path, "its record is damaged")

  // A launch only starts once the result before it is on disk, so no crash could have lost that.
  next = saved.trials.size + 1
  if files.exists("{next + 1}") {
    fail refusal(path, "its record is damaged, since it has lost the result of launch {next}")
  }

  saved
}

// The empty folder that a launch starts in, from the run's.
fn home_of(number: Int) -> Text { "{number}/home" }

// The absolute path by which a launch's game is told of its home.
pub fn RunFolder.real_home(self, number: Int) -> Text { "{@real_path}/{home_of(number)}" }

// A program can only be started in a folder by its path, which mustn't have come to lead to another
// run's. A long pause may have passed since the attempt began.
pub fn RunFolder.home_to_start_in(self, number: Int) -> Path {
  @check_place()
  @path.inside(home_of(number)) else panic("a run's path isn't empty")
}

// Makes a launch's folder, which mustn't exist yet, with its home and its command.sh. Returns its
// output.log, which is empty.
pub fn RunFolder.begin_attempt(self, number: Int, script: Str) -> io.File {
  if @files.exists("{number}") { fail @files.error("{number}", :exists) }
  @files.make_folders(home_of(number), durable: false)
  despite_pauses(
    () => @files.save("{number}/command.sh", system.raw_name_bytes(script), durable: false)
  )
  @files.create_new("{number}/output.log", replacing: none)
}

// Returns the path that the attempt's files then have.
pub fn RunFolder.set_aside_paused(self, number: Int) -> Text { set_aside(@files, number, :paused) }

// Why an attempt doesn't count.
type Discard = paused | stopped

// Moves an attempt's files to the first free name such as 7-paused-1, and returns its path.
fn set_aside(files: io.Folder, number: Int, why: Discard) -> Text {
  var count = 0
  loop {
    count += 1
    aside = "{number}-{why.name}-{count}"
    files.rename_new("{number}", aside, durable: false) catch io.Error { reason: :exists, .. } {
      continue
    }

    return files.name_of(aside)
  }
}

// The result is safely on disk when this returns, even if a signal is stopping the run.
pub fn RunFolder.add_result(edit self, number: Int, trial: Trial) {
  claim if succeeds { last io.Appender.sync returned _ }

  // The launch may have failed because its home was taken away.
  @check_place()

  line = record.result_line(number, trial)
  tasks.uncanceled(forever, () => despite_pauses(() => {
    var file = @files.open_appender(record_name)
    file.cut_to(@record_size)  // A try that a pause cut short may have left the line there.
    file.add(line)
    file.sync()
  }))

  @record_size += line.size
}

pub fn RunFolder.save_report(self, text: Str) {
  despite_pauses(() => @files.save("report.txt", text))
}
