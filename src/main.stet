// pairlaunch PLAN: smoke-tests a program with every allowed pair of its options' values.
import cli
import io
import system
import ./cover
import ./plan { BadPlan }
import ./report

// Lists the launches that cover every allowed pair of option values.
data Options { plan: cli.File }

Options is cli.Cli { plan as "PLAN" }

fn run(options: Options) -> u8 {
  space = plan.parse(io.read_text(options.plan.path())).space
  io.write_stdout(report.preview(space, cover.build(space)))
  0
}

fn main() -> u8 {
  options = cli.read<Options>("pairlaunch") catch e { return cli.report(e) }
  run(options) catch e {
    message = match e {
      BadPlan(bad) =>
        "{options.plan.path()}{bad.line_number.map(n => ":{n}") else ""}: {bad.message}"
      io.Error(failure) => failure.unquoted()
    }

    io.report(2, "pairlaunch: {system.unquoted_line(message)}")
  }
}
