// These draw a plan's text and a game, run the real main on them, and judge only what a user could
// see: the words that the game was given, the report and the exit code. They share no code with the
// tool, so a position that's turned into the wrong name can't fool both.
import exec { Script, ScriptStep }
import tasks
import server/scenarios { power_loss, read_file, run_command, start_command, write_file }
import ./machine { launched, variables_of, with_plan }

// Each value as a plan spells it, as the game should get it, and as the report should print it.
table Value | written: Str | given: Str | printed: Str {
  on        | "on"         | "on"       | "on"
  longer    | "only"       | "only"     | "only"
  capital   | "ON"         | "ON"       | "ON"
  spaced    | `"in cloud"` | "in cloud" | "'in cloud'"
  empty     | "''"         | ""         | "''"
  equals    | "save=on"    | "save=on"  | "'save=on'"
  gap       | `{save}`     | `{save}`   | `'{save}'`
  sharp     | "C#"         | "C#"       | "'C#'"
  wide      | "日本語"     | "日本語"   | "'日本語'"
  newline   | `$'\n'`      | "\n"       | `$'\x0a'`
  enter     | `$'\r'`      | "\r"       | `$'\x0d'`
}

// These aren't in alphabetical order, and one begins another.
const names: List<Text> = ["save", "language", "save_slot", "FX"]

data Setting { name: Text, value: Value }

fn Setting.written(self) -> Text { "{@name}={@value.written}" }
fn Setting.given(self) -> Text { "{@name}={@value.given}" }

fn printed(settings: [Setting]) -> Text {
  settings.map(each => "{each.name}={each.value.printed}").join(" ")
}

data DrawnOption { values: List<Value>, is_variable: Bool } where 1 <= values.size <= 3
data DrawnPair { pick: u8, is_reversed: Bool }

data DrawnPlan {
  options: List<DrawnOption>,
  forbidden: List<DrawnPair>,
  forbids_first: Bool,
  has_fatal_lines: Bool,
} where 2 <= options.size <= 4, forbidden.size <= 5

fn DrawnPlan.settings(self, option: Int) -> List<Setting> {
  Set.of(@options[option].values).map(value => Setting { name: names[option], value })
}

fn DrawnPlan.pairs(self) -> List<List<Setting>> {
  var pairs = List<List<Setting>>()
  for one in 0..@options.size {
    for other in one + 1..@options.size {
      for first in @settings(one) {
        for second in @settings(other) { pairs.push([first, second]) }
      }
    }
  }

  pairs
}

fn DrawnPlan.pair(self, pick: u8) -> List<Setting> { @pairs()[Int(pick) % @pairs().size] }

fn holds(launch: [Setting], pair: [Setting]) -> Bool { pair.all(each => launch.has(each)) }

fn DrawnPlan.keep_allowed(self, rows: [List<Setting>]) -> List<List<Setting>> {
  forbidden = @forbidden.map(each => @pair(each.pick))
  rows.filter(row => not forbidden.any(pair => holds(row, pair)))
}

fn DrawnPlan.allowed_launches(self) -> List<List<Setting>> {
  var rows: List<List<Setting>> = [[]]
  for option in 0..@options.size {
    rows = rows.flat_map(row => @settings(option).map(setting => row + [setting]))
  }

  @keep_allowed(rows)
}

// The game gets each option as NAME=VALUE, in an argument or in a variable.
fn DrawnPlan.text(self) -> Text {
  var command = "run game", options = "", forbids = ""
  for at, option in @options {
    name = names[at]
    options.add("option {name} {@settings(at).map(each => each.value.written).join(" ")}\n")
    word = "{name}=\{{name}}"
    if option.is_variable { options.add("env {word}\n") } else { command.add(" {word}") }
  }

  for drawn in @forbidden {
    var words = @pair(drawn.pick).map(each => each.written())
    if drawn.is_reversed { words.reverse() }
    forbids.add("forbid {words.join(" ")}\n")
  }

  fatal = if @has_fatal_lines { "fatal panic\nfatal 'no GPU'\nfatal Loading\n" } else { "" }
  "{command}\nready up\n{fatal}"
    + if @forbids_first { forbids + options } else { options + forbids }
}

table Act       | prints: Str         | lasts: Duration | code: Int | verdict: Str {
  plays         | "up\n"              | 1h              | 0         | "passed"
  quits         | "up\n"              | 0s              | 0         | "passed"
  crashes       | "loading\n"         | 0s              | 1         | "exited with 1 before it was ready"
  crashes_later | "up\n"              | 500ms           | 3         | "exited with 3 after it was ready"
  gives_up      | "loading\n"         | 0s              | 0         | "exited with 0 before it was ready"
  hangs         | "loading\n"         | 1h              | 0         | "not ready in time"
  complains     | "no GPU\nup\n"      | 1h              | 0         | "logged 'no GPU'"
  panics        | "up\nno GPU: panic" | 0s              | 0         | "logged panic"
  panics_early  | "panic\n"           | 1h              | 0         | "not ready in time"
}

fn Act.script(self) -> Script {
  Script { steps: [:stdout(@prints), :sleep(@lasts)], code: @code }
}

// Its first launches go as `opening` says. A later one crashes if a bad pair is in its arguments.
data Game { opening: List<Act>, bad_pairs: List<u8> } where opening.size <= 4, bad_pairs.size <= 2

fn Game.bugs(self, plan: DrawnPlan) -> List<List<Text>> {
  @bad_pairs.map(pick => plan.pair(pick).map(each => each.given()))
}

fn Game.install(self, plan: DrawnPlan) {
  Exec.register("game", Act.plays.script())
  for bug in @bugs(plan) { Exec.register("game", Act.crashes.script(), bug) }
  for act in @opening { Exec.register_once("game", act.script()) }
}

// One launch, as the game saw it.
data Received { settings: List<Setting>, act: Act }

fn Received.passed(self) -> Bool { @act.verdict == "passed" }

fn Game.received(self, plan: DrawnPlan, at: Int) -> Received {
  arguments = launched()[at]
  words = arguments + variables_of(at).map(each => "{each.name}={each.value}")
  settings = List.filled_by(plan.options.size, option => {
    given = plan.settings(option).filter(each => words.has(each.given()))
    expect given.size == 1
    given[0]
  })

  has_bug = @bugs(plan).any(bug => bug.all(word => arguments.has(word)))
  act: Act = @opening.get(at) else if has_bug { :crashes } else { :plays }
  is_overlooked = act is :complains | :panics and not plan.has_fatal_lines
  Received { settings, act: if is_overlooked { :plays } else { act } }
}

// The rows under a heading, without the spaces that line up their columns.
fn rows_under(heading: Str, report: Str) -> List<Text> {
  var rows = List<Text>(), is_inside = false
  for line in report.lines() {
    if not line.starts_with(" ") {
      is_inside = line == "{heading}:"
    } else if is_inside {
      rows.push(line.words().list().join(" "))
    }
  }

  rows
}

fn check_pairs(plan: DrawnPlan, launches: [Received], is_finished: Bool, report: Str) {
  pairs = plan.keep_allowed(plan.pairs())
  allowed = plan.allowed_launches()
  var cleared = List<Text>(), suspect = List<Text>(), untested = List<Text>()
  for pair in pairs {
    tries = launches.filter(launch => holds(launch.settings, pair))
    if tries.any(launch => launch.passed()) {
      cleared.push(printed(pair))
    } else if not tries.is_empty() {
      suspect.push(printed(pair))
    } else if allowed.any(launch => holds(launch, pair)) {
      expect not is_finished
      untested.push("{printed(pair)} not reached")
    } else {
      untested.push("{printed(pair)} ruled out by the forbidden pairs")
    }
  }

  expect rows_under("Cleared", report).sorted() == cleared.sorted()
  expect rows_under("Suspect", report).sorted() == suspect.sorted()
  expect rows_under("Untested", report).sorted() == untested.sorted()
  expect report.lines().has(
    "{pairs.size.with_noun("allowed pair", "allowed pairs")}: "
      + "{cleared.size} cleared, {suspect.size} suspect, {untested.size} untested."
  )
}

// Whether a row of the report names some of this launch's values, and nothing else.
fn Received.is_named_by(self, row: Str) -> Bool {
  printed(@settings.filter(each => " {row} ".contains(" {printed([each])} "))) == row
}

fn check_blame(launches: [Received], report: Str) {
  var culprits = List<Text>()
  for row in rows_under("Most likely responsible", report) {
    if row.starts_with("failed ") {
      culprit = culprits[culprits.size - 1]
      times = launches.count(launch => launch.is_named_by(culprit)).with_noun("time", "times")
      last = launches.find_last_where(launch => launch.is_named_by(culprit)) else panic("it ran")
      expect row == "failed {times}, last in launch {last + 1}: {launches[last].act.verdict}"
    } else if row.has('=') {
      named = launches.filter(launch => launch.is_named_by(row.trim_prefix("or ")))
      expect not named.is_empty() and not named.any(launch => launch.passed())
      if not row.starts_with("or ") { culprits.push(row) }
    }
  }

  var flukes = List<Text>()
  for at, launch in launches {
    if launch.passed() { continue }
    if launches.find_where(each => each.settings == launch.settings and each.passed())
        is some(twin) {
      flukes.push("launch {at + 1} failed, but launch {twin + 1} passed with the same values")
    } else {
      expect culprits.any(row => launch.is_named_by(row)) == launches.any(each => each.passed())
    }
  }

  expect rows_under("Unreliable", report) == flukes
}

table expected_code(can_launch: Bool, has_failure: Bool, is_finished: Bool) -> Int {
  false | _     | _     => 2
  true  | true  | _     => 1
  true  | false | false => 3
  true  | false | true  => 0
}

type Limit = Int where 1 <= it <= 12

fn check_run(plan: DrawnPlan, game: Game, limit: Limit?) {
  with_plan(plan.text(), () => {
    game.install(plan)
    result = run_command(if limit is some(most) { "plan --max-launches {most}" } else { "plan" })
    report = result.stdout
    expect read_file("launches/run-1/report.txt") == report

    launches = List.filled_by(launched().size, at => game.received(plan, at))
    allowed = plan.allowed_launches()
    expect launches.all(launch => allowed.has(launch.settings))
    expect rows_under("Launches", report) == List.filled_by(launches.size, at => {
      "{at + 1} {printed(launches[at].settings)} {launches[at].act.verdict}"
    })

    is_finished = not report.contains("Stopped early, at the limit")
    expect launches.size <= (limit else launches.size) and (is_finished or launches.size == limit)
    check_pairs(plan, launches, is_finished, report)
    check_blame(launches, report)

    has_failure = launches.any(launch => not launch.passed())
    expect result.exit_code == expected_code(not allowed.is_empty(), has_failure, is_finished)
  })
}

with scenarios

test "the game gets only allowed launches, and the report tells how they went" (
  plan: DrawnPlan,
  game: Game,
  limit: Limit?,
) {
  check_run(plan, game, limit)
}

test "a dry run lists the launches that a healthy game then gets" (plan: DrawnPlan) {
  with_plan(plan.text(), () => {
    result = run_command("plan --dry-run")
    preview = result.stdout
    expect launched().is_empty()

    allowed = plan.allowed_launches()
    expect result.exit_code == if allowed.is_empty() { 2 } else { 0 }
    ruled_out =
      plan.keep_allowed(plan.pairs()).filter(pair => not allowed.any(each => holds(each, pair)))
    expect rows_under("Ruled out by the forbidden pairs", preview)
      == ruled_out.map(pair => printed(pair))

    game = Game { opening: [], bad_pairs: [] }
    game.install(plan)
    _ = run_command("plan")
    expect rows_under("Launches", preview)
      == List.filled_by(launched().size, at => printed(game.received(plan, at).settings))
  })
}

// Both times are in tenths of a second.
data Pause { after: u8, lasts: u16 }
type Pauses = List<Pause> where it.size <= 5

test "pauses change neither the report, nor the exit code, nor any launch's log" (
  plan: DrawnPlan,
  usual: Act,
  odd: Act,
  odd_pair: u8,
  limit: Limit,
  pauses: Pauses,
) {
  with_plan(plan.text(), () => {
    Exec.register("game", usual.script())
    Exec.register("game", odd.script(), plan.pair(odd_pair).map(each => each.given()))
    expected = run_command("plan --max-launches {limit}")
    launch_count = launched().size

    process = start_command("plan --max-launches {limit}")
    for pause in pauses {
      _ = tasks.sleep(100ms * pause.after)
      process.signal(:stop)
      _ = tasks.sleep(100ms * pause.lasts)
      process.signal(:cont)
    }

    expect process.wait_for_exit(1h) == expected.exit_code
    expect process.stdout() == expected.stdout
    for number in 1..=launch_count {
      expect read_file("launches/run-2/{number}/output.log")
        == read_file("launches/run-1/{number}/output.log")
    }

    // Each extra attempt takes a pause, and is owned up to.
    extra_attempts = launched().size - 2 * launch_count
    expect extra_attempts <= pauses.size
    expect process.stderr().lines().size == expected.stderr.lines().size + extra_attempts
  })
}

// The time is in milliseconds.
type Stop = limit(Limit) | signal(u16) | killed(u16) | power_cut(u16)
type Stops = List<Stop> where it.size <= 4

fn run_until(stop: Stop, arguments: Str) {
  process = start_command(
    if stop is :limit(most) { "{arguments} --max-launches {most}" } else { arguments }
  )
  if stop is :signal(time) | :killed(time) | :power_cut(time) {
    _ = tasks.sleep(1ms * (time % 5000))
  }

  match stop {
    :limit(_) => {}
    :signal(_) => process.signal(:int)
    :killed(_) => process.signal(:kill)
    :power_cut(_) => if process.exit_code() is none { power_loss() }
  }

  expect process.wait_for_exit(1h) is not none
}

// Runs `arguments` twice, the second time with stops. `folder` is where that run should go.
fn check_stops(arguments: Str, folder: Str, stops: [Stop]) {
  expected = run_command(arguments)
  launch_count = launched().size
  var next = "{arguments}"
  for stop in stops {
    run_until(stop, next)

    // A stop can come before the run's folder is on disk, but only if nothing has been launched.
    has_begun = read_file("{folder}/record") is not none
    expect has_begun or launched().size == launch_count
    next = if has_begun { "plan --resume {folder}" } else { arguments }
  }

  result = run_command(next)
  expect (result.exit_code, result.stdout) == (expected.exit_code, expected.stdout)
  expect read_file("{folder}/report.txt") == expected.stdout
}

test "stops change neither the report nor the exit code, and each costs at most one launch" (
  plan: DrawnPlan,
  usual: Act,
  odd: Act,
  odd_pair: u8,
  stops: Stops,
) {
  with_plan(plan.text(), () => {
    Exec.register("game", usual.script())
    Exec.register("game", odd.script(), plan.pair(odd_pair).map(each => each.given()))
    check_stops("plan", "launches/run-2", stops)

    report = read_file("launches/run-2/report.txt") else ""
    extra_attempts = launched().size - 2 * rows_under("Launches", report).size
    expect 0 <= extra_attempts <= stops.count(stop => stop is not :limit(_))
  })
}

// The culprits that a report names, each with the values of its "last in launch N".
fn culprits_in(report: Str, launches: [Received]) -> List<(Text, List<Setting>)> {
  rows_under("Most likely responsible", report)
    .filter(row => row.has('=') and not row.starts_with("or "))
    .map(row => {
      last = launches.last_where(launch => launch.is_named_by(row)) else panic("it ran")
      (row, copy last.settings)
    })
}

// The later plan has its values in another order, and may have other options, values and forbidden
// pairs.
fn DrawnPlan.edited(self, edits: DrawnPlan, is_changed: Bool) -> DrawnPlan {
  if not is_changed { return self }
  options = List.filled_by(
    if edits.forbids_first { edits.options.size } else { @options.size },
    at => {
      earlier = @options.get(at) else edits.options[at]
      DrawnOption { ..earlier, values: (earlier.values.reversed() + [Value.on]).last_items(3) }
    },
  )

  DrawnPlan { ..edits, options }
}

test "a recheck launches the culprits and then the series, and only its own launches count" (
  plan: DrawnPlan,
  edits: DrawnPlan,
  is_changed: Bool,
  game: Game,
  limit: Limit,
  is_fixed: Bool,
  stops: Stops,
) {
  with_plan(plan.text(), () => {
    game.install(plan)
    old_report = run_command("plan --max-launches {limit}").stdout
    old_count = launched().size
    culprits = culprits_in(old_report, List.filled_by(old_count, at => game.received(plan, at)))

    later = plan.edited(edits, is_changed)
    write_file("plan", later.text().replace("run game", "run later"))
    act: Act = if is_fixed { :plays } else { :crashes }
    Exec.register("later", act.script())
    result = run_command("plan --recheck launches/run-1")
    if culprits.is_empty() {
      expect (result.exit_code, result.stdout, launched().size) == (2, "", old_count)
      return
    }

    launches = List.filled_by(launched().size - old_count, at => {
      Received { ..game.received(later, old_count + at), act }
    })

    allowed = later.allowed_launches()
    rechecks = Set.of(culprits.map(each => each.1).filter(each => allowed.has(each))).keys()
    expect rows_under("Rechecked", result.stdout) == culprits.map(((culprit, settings)) => {
      at = rechecks.find(settings) else return "{culprit} doesn't fit the plan"
      "{culprit} {if is_fixed { "passed" } else { "failed" }} in launch {at + 1}"
    })

    first = rechecks.map(each => printed(each))
    series = first + rows_under("Launches", run_command("plan --dry-run").stdout)
      .filter(row => not first.has(row))
    expect launches.map(each => printed(each.settings)).first_items(series.size) == series
    expect launches.all(launch => launches.count(each => each.settings == launch.settings) <= 3)
    expect result.stderr.count("(recheck)") == rechecks.size
    check_pairs(later, launches, true, result.stdout)
    expect result.exit_code == expected_code(not allowed.is_empty(), not is_fixed, true)

    check_stops("plan --recheck launches/run-1", "launches/run-4", stops)
  })
}
