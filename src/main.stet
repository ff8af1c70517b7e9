// pairlaunch PLAN: smoke-tests a program with every allowed pair of its options' values.
import cli
import exec
import file_details
import io
import sockets
import system
import ./cover { Cover }
import ./evidence { Trial }
import ./launcher { Launcher }
import ./leader
import ./links
import ./pauses { despite_pauses }
import ./plan { BadPlan, Plan }
import ./recheck { Recheck }
import ./record { Header, Record }
import ./report
import ./run_folder { Refusal, Run, RunFolder, refusal }
import ./series { Series }
import ./session
import ./space { Launch, Pair, Space }
import ./strategy

// Nothing is started but through Launcher.run, which only takes an allowed launch, and by the
// leader that it hands the launch to.
claim never uses programs except [Launcher.run, leader.lead]

// A run's path may come to lead to another run. So nothing is changed by its path, but only through
// a folder or a file that the runner has open.
claim never uses files except [
  files.read,
  exec.start,
  io.sync_parent,
  file_details.folder_of,
  io.Folder.open_or_create,
  io.Folder.open_to_edit,
  io.Folder.lock,
  io.Folder.make_folders,
  io.Folder.save,
  io.Folder.create_new,
  io.Folder.rename_new,
  io.Folder.sync,
  io.Folder.open_appender,
  io.File.add,
  io.File.write_at,
  io.Appender.cut_to,
  io.Appender.add,
  io.Appender.sync,
]

type LaunchLimit = Int where it >= 1

// Launches a program with every allowed pair of option values, and reports which pairs crash it.
data Options {
  plan: cli.File,
  out: cli.File?,              // keep each run's folders and report in DIR (default: launches)
  resume: cli.File?,           // carry on the run in the folder RUN
  recheck: cli.File?,          // start a new run with the launches that the run in RUN blamed
  max_launches: LaunchLimit?,  // stop after N new launches
  dry_run: Bool,               // list the covering launches, and run nothing
}
  where resume is none or recheck is none, "--resume can't be given with --recheck",
    resume is none or out is none, "--resume can't be given with --out",
    resume is none or not dry_run, "--resume can't be given with --dry-run",
    recheck is none or not dry_run, "--recheck can't be given with --dry-run"

Options is cli.Cli {
  plan as "PLAN", out as "--out DIR", resume as "--resume RUN", recheck as "--recheck RUN"
}

// Whether the trial is this run's own: it was launched just now, or before the run was resumed.
spec fn is_own(trial: Trial) -> Bool { session.has_happened(trial) or was_resumed_with(trial) }

spec fn was_resumed_with(trial: Trial) -> Bool {
  any run_folder.resume(_, _, _, _) returned resumed { resumed.earlier.has(trial) }
}

spec fn has_passed_with(pair: Pair) -> Bool {
  (any Launcher.run(_, launch, _) returned outcome { launch.holds(pair) and outcome.passed() })
    or any run_folder.resume(_, _, _, _) returned resumed {
      evidence.is_cleared(resumed.earlier, pair)
    }
}

spec fn has_any_result() -> Bool {
  Launcher.run returned _
    or any run_folder.resume(_, _, _, _) returned resumed { not resumed.earlier.is_empty() }
}

spec fn have_all_passed() -> Bool {
  (every Launcher.run(_, _, _) returned outcome { outcome.passed() })
    and every run_folder.resume(_, _, _, _) returned resumed {
      every trial in resumed.earlier { trial.outcome.passed() }
    }
}

fn run(options: Options) -> u8 {
  claim never uses programs except [Launcher.run]
  claim if options.dry_run { Launcher.run never called }
  claim if fails Refusal(_) {
    Launcher.run never called and run_folder.create never called and report.full never called
  }

  // The report only counts the run's own launches, and never those of a run that it rechecks.
  claim if options.resume is none { run_folder.resume never called }
  claim before report.full(_, _, done) {
    every trial in done.trials { is_own(trial) }
  }

  // Exit code 0 promises that the program was launched, that no launch failed, and that each pair
  // that the plan lets any launch hold was in one that passed.
  claim if succeeds and result == 0 and not options.dry_run {
    has_any_result() and have_all_passed()
  }

  claim if succeeds and result == 0 and not options.dry_run {
    any plan.parse(_) returned parsed {
      every pair: Pair {
        if parsed.space.can_launch(pair) { has_passed_with(pair) }
      }
    }
  }

  // A healthy program does get 0, unless there's a limit or the results can't be written.
  claim if succeeds and result != 0 and options.max_launches is none {
    not has_any_result()
      or Launcher.run failed _
      or RunFolder.add_result failed _
      or RunFolder.check_place failed _
      or not have_all_passed()
  }

  // Even a dry run only exits with 0 if the plan allows a launch.
  claim if succeeds and result == 0 {
    any plan.parse(_) returned parsed {
      any launch: Launch { parsed.space.allows(launch) }
    }
  }

  // A signal that stopped the run also ends the runner, whatever becomes of the report.
  claim after sockets.until_signal<session.Session>(_, _, _) returned (_, some(received)) {
    Signals.exit_with_signal(received) called
  }

  test_plan = plan.parse(despite_pauses(() => io.read_text(options.plan.path())))
  covering = cover.build(test_plan.space)
  if options.dry_run { return preview(test_plan.space, covering) }

  plan_folder = folder_of(options.plan.path())
  var opened = open_run(options, test_plan, plan_folder, covering)
  launcher = Launcher { plan: test_plan, plan_folder }
  done = session.run_until_signal(launcher, edit opened, options.max_launches)
  publish(report.full(test_plan.space, opened.series, done), opened.folder, done.end)
  done.exit_code()
}

fn preview(space: Space, covering: Cover) -> u8 {
  io.write_stdout(report.preview(space, covering))
  if covering.launches.is_empty() {
    return io.report(2, "pairlaunch: the forbidden pairs rule out every launch")
  }

  0
}

// Saves the report and prints it. Each is attempted, even if the other can't be done.
fn publish(text: Str, folder: RunFolder, end: session.End) {
  saving = try_to_save(text, folder, end)
  io.write_stdout(text)
  match saving {
    :saved => io.print_error("The report and each launch's folder are in {folder.path}.")
    :skipped => {}
    :failed(failure) => fail failure
  }
}

type Saving = saved | skipped | failed(io.Error)

fn try_to_save(text: Str, folder: RunFolder, end: session.End) -> Saving {
  // The report may have a last result that the moved folder's record doesn't.
  if end is :moved { return :skipped }
  folder.save_report(text) catch e { return :failed(e) }
  :saved
}

fn open_run(options: Options, plan: Plan, plan_folder: Text, covering: Cover) -> Run {
  proved require every launch in covering.launches { plan.space.allows(launch) }
  proved require covering.launches.all_distinct(launch => launch)
  proved require cover.is_complete(covering.launches, plan.space)
  claim if succeeds {
    strategy.is_on_course(plan.space, result.series, result.earlier)
      and cover.is_complete(result.series.launches, plan.space)
      and result.series.launches.all_distinct(launch => launch)
  }

  if options.resume is some(stopped) {
    return run_folder.resume(stopped.path(), plan, plan_folder, covering)
  }

  results: Path = options.out?.path() else "launches"
  var header = Header { plan_folder, plan_words: plan.words, options: plan.space.options }
  if options.recheck is some(earlier) {
    header.rechecks = rechecks_of(earlier.path(), plan.space, results)
  }

  series = Series.new(header.rechecks, covering)
  Run { folder: run_folder.create(results, Record { header, trials: [] }), series, earlier: [] }
}

fn rechecks_of(earlier: Path, space: Space, results: Path) -> List<Recheck> {
  claim if succeeds {
    every each in result {
      if each.launch is some(launch) { space.allows(launch) }
    }
  }

  record = run_folder.read(earlier)
  rechecks = recheck.list(record.header.options, record.trials, space)
  if rechecks.is_empty() { fail refusal(earlier, "it has no culprit to recheck") }
  if io.is_within(results, earlier) { fail refusal(earlier, "the new run would go inside it") }
  rechecks
}

// A plan that's there but isn't in any folder, such as a shell's pipe, gets the current one.
fn folder_of(plan_file: Path) -> Text {
  real_path = io.real_path(plan_file) catch e {
    if e.reason is :missing and io.exists(plan_file) { return io.real_path(".") }
    fail e
  }

  (above, _) = real_path.cut_last('/')
  if above.is_empty() { "/" } else { above }
}

fn main() -> u8 {
  // The only other ways to exit with 0 are a request such as --help, and being a launch's leader.
  claim if result == 0 {
    run returned 0 or cli.report returned 0 or leader.lead returned 0
  }

  claim if run returned 0 { result == 0 }

  if Env.args() is [only] and only == leader.flag { return leader.lead() }

  options = cli.read<Options>("pairlaunch") catch e { return cli.report(e) }
  run(options) catch e {
    message = match e {
      BadPlan(bad) =>
        "{options.plan.path()}{bad.line_number.map(n => ":{n}") else ""}: {bad.message}"
      Refusal(refused) => refused.message
      io.Error(failure) =>
        links.explain(failure, [options.plan, options.resume, options.recheck, options.out])
    }

    io.report(2, "pairlaunch: {system.unquoted_line(message)}")
  }
}
