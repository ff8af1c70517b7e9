// pairlaunch PLAN: smoke-tests a program with every allowed pair of its options' values.
import cli
import io
import sockets
import system
import ./cover
import ./launcher { Launcher }
import ./plan { BadPlan }
import ./report
import ./session

// Nothing is started but through Launcher.run, which only takes an allowed launch.
claim never uses programs except [Launcher.run]

// How long after a signal the report is given up on. With a huge plan, the choice of the next
// launch can take a while, and isn't interrupted. A second Ctrl-C doesn't wait.
const time_to_stop = 2m

type LaunchLimit = Int where it >= 1

// Launches a program with every allowed pair of option values, and reports which pairs crash it.
data Options {
  plan: cli.File,
  out: cli.File?,              // keep each run's folders and report in DIR (default: launches)
  max_launches: LaunchLimit?,  // stop after N launches
  dry_run: Bool,               // list the covering launches, and run nothing
}

Options is cli.Cli { plan as "PLAN", out as "--out DIR" }

fn run(options: Options) -> u8 {
  test_plan = plan.parse(io.read_text(options.plan.path()))
  series = cover.build(test_plan.space)
  if options.dry_run {
    io.write_stdout(report.preview(test_plan.space, series))
    return 0
  }

  (plan_folder, _) = io.real_path(options.plan.path()).cut_last('/')
  folder = session.make_run_folder(options.out?.path() else "launches")
  launcher = Launcher { plan: test_plan, plan_folder }
  (done, signal) = sockets.until_signal(
    [:int, :term, :hup],
    time_to_stop,
    () => session.run(launcher, series, folder, options.max_launches),
  )
  text = report.full(test_plan.space, series, done)

  // Each copy of the report is attempted, even if the other can't be written.
  io.save("{folder}/report.txt", text) catch e {
    io.write_stdout(text)
    fail e
  }

  io.write_stdout(text)
  io.print_error("The report and each launch's folder are in {folder}.")

  // Shells expect a program to end by the signal that it received.
  if signal is some(received) { Signals.exit_with_signal(received) }
  done.exit_code()
}

fn main() -> u8 {
  options = cli.read<Options>("pairlaunch") catch e { return cli.report(e) }
  run(options) catch e {
    message = match e {
      BadPlan(bad) =>
        "{options.plan.path()}{bad.line_number.map(n => ":{n}") else ""}: {bad.message}"
      io.Error(failure) => failure.unquoted()
    }

    io.report(2, "pairlaunch: {system.unquoted_line(message)}")
  }
}
