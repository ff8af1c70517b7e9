// The words that people read. A report ends with what matters most, which is what a terminal shows.
import printf
import unicode
import ./blame { Culprit }
import ./cover { Cover }
import ./evidence { Coverage, Trial }
import ./recheck { Recheck }
import ./series { Series }
import ./session { Session }
import ./space { Launch, Pair, Space }

// The suspects are all listed anyway, so a culprit only names the first few of its rivals.
const max_rivals_named = 3

// What a dry run prints.
pub fn preview(space: Space, cover: Cover) -> Text {
  allowed = space.allowed_pairs()
  launches = cover.launches.map(launch => launch_cells(space, launch))
  impossible = allowed.intersection(cover.impossible).map(pair => pair_row(space, pair, ""))
  covered = allowed.size - impossible.size
  section("Launches", launches)
    + section("Ruled out by the forbidden pairs", impossible)
    + "{launch_count(launches.size)} would cover {covered.with_commas()} of "
    + "{pair_count(allowed.size)}.\n"
}

pub fn full(space: Space, series: Series, session: Session) -> Text {
  coverage = evidence.coverage(space, session.trials)
  untested = coverage.untested.map(pair => pair_row(space, pair, why_untested(series, pair)))
  section("Launches", launch_rows(space, session))
    + section("Cleared", coverage.cleared.map(pair => pair_row(space, pair, "")))
    + section("Untested", untested)
    + section("Suspect", coverage.suspect.map(pair => pair_row(space, pair, "")))
    + findings(space, session.trials, series.recheck_count())
    + section("Rechecked", series.rechecks.map(recheck => [
      recheck.culprit,
      verdict(recheck, session.trials),
    ]))
    + summary(coverage, session)
}

fn why_untested(series: Series, pair: Pair) -> Str {
  if series.impossible.has(pair) { "ruled out by the forbidden pairs" } else { "not reached" }
}

fn launch_rows(space: Space, session: Session) -> List<List<Text>> {
  List.filled_by(session.trials.size, at => {
    trial = session.trials[at]
    ["{at + 1}"] + launch_cells(space, trial.launch) + [trial.outcome.describe()]
  })
}

fn launch_cells(space: Space, launch: Launch) -> List<Text> {
  launch.choices().map(choice => space.describe([choice]))
}

// Rechecks come first, so a later launch with the same values is a follow-up.
fn verdict(recheck: Recheck, trials: [Trial]) -> Text {
  launch = recheck.launch else return "doesn't fit the plan"
  at = trials.find_where(trial => trial.launch == launch) else return "not reached"
  "{if trials[at].passed() { "passed" } else { "failed" }} in launch {at + 1}"
}

fn findings(space: Space, trials: [Trial], recheck_count: Size) -> Text {
  // Rechecks may well all fail with nothing wrong in the plan.
  if trials.size > recheck_count and not trials.any(trial => trial.passed()) {
    return "No launch passed, so no pair stands out. Check the command and the ready message.\n\n"
  }

  rows = blame.culprits(trials).flat_map(culprit => culprit_rows(space, trials, culprit))
  section("Most likely responsible", rows) + section("Unreliable", fluke_rows(trials))
}

// No combination can explain a launch that has both failed and passed.
fn fluke_rows(trials: [Trial]) -> List<List<Text>> {
  var rows = List<List<Text>>()
  for at, trial in trials {
    if trial.passed() { continue }
    twin = trials.find_where(other => other.launch == trial.launch and other.passed()) else continue
    rows.push(["launch {at + 1} failed, but launch {twin + 1} passed with the same values"])
  }

  rows
}

fn culprit_rows(space: Space, trials: [Trial], culprit: Culprit) -> List<List<Text>> {
  var lines: List<Text> = [space.describe(culprit.combination)]
  for rival in culprit.rivals.first_items(max_rivals_named) {
    lines.push("  or {space.describe(rival)}")
  }

  unnamed = culprit.rivals.size - max_rivals_named
  if unnamed > 0 { lines.push("  or {unnamed.with_noun("other", "others")}") }

  count = trials.count(trial => trial.launch.has_all(culprit.combination))
  last = culprit.last_failure(trials)
  how = trials[last].outcome.describe()
  lines.push("  failed {count.with_noun("time", "times")}, last in launch {last + 1}: {how}")
  lines.map(line => [line])
}

fn summary(coverage: Coverage, session: Session) -> Text {
  launches = session.trials.size
  passes = session.trials.count(trial => trial.passed())
  (cleared, suspect, untested) =
    (coverage.cleared.size, coverage.suspect.size, coverage.untested.size)
  counts = "{launch_count(launches)}: "
    + "{passes.with_commas()} passed, {(launches - passes).with_commas()} failed.\n"
    + "{pair_count(cleared + suspect + untested)}: "
    + "{cleared.with_commas()} cleared, {suspect.with_commas()} suspect, "
    + "{untested.with_commas()} untested.\n"
  match session.end {
    :finished => counts
    :out_of_launches => "{counts}Stopped early, at the limit on launches.\n"
    :interrupted => "{counts}Stopped early, by a signal.\n"
    :moved => "{counts}Stopped early: the run's folder was moved or removed\n"
    :broke(reason) => "{counts}Stopped early: {printf.replace_control_chars(reason)}\n"
  }
}

fn launch_count(count: Int) -> Text { count.with_noun("launch", "launches") }
fn pair_count(count: Int) -> Text { count.with_noun("allowed pair", "allowed pairs") }

fn pair_row(space: Space, pair: Pair, note: Str) -> List<Text> {
  [space.describe(pair.choices()), note]
}

// A section with nothing in it is left out.
fn section(title: Str, rows: [List<Text>]) -> Text {
  if rows.is_empty() { return "" }
  lines = unicode.format_table(rows, []).lines().map(line => "  {line}\n")
  "{title}:\n{lines.join("")}\n"
}
