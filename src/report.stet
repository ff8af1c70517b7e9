// The words that people read. A report ends with what matters most, which is what a terminal shows.
import printf
import unicode
import ./cover { Cover }
import ./evidence { Coverage }
import ./session { Session }
import ./space { Launch, Pair, Space }

// What a dry run prints.
pub fn preview(space: Space, cover: Cover) -> Text {
  allowed = space.allowed_pairs()
  launches = cover.launches.map(launch => launch_cells(space, launch))
  impossible = allowed.intersection(cover.impossible).map(pair => pair_row(space, pair, ""))
  section("Launches", launches)
    + section("Ruled out by the forbidden pairs", impossible)
    + "{launch_count(launches.size)} would cover {allowed.size - impossible.size} of "
    + "{pair_count(allowed.size)}.\n"
}

pub fn full(space: Space, cover: Cover, session: Session) -> Text {
  coverage = evidence.coverage(space, session.trials)
  untested = coverage.untested.map(pair => {
    pair_row(
      space,
      pair,
      if cover.impossible.has(pair) { "ruled out by the forbidden pairs" } else { "not reached" },
    )
  })

  section("Launches", launch_rows(space, session))
    + section("Cleared", coverage.cleared.map(pair => pair_row(space, pair, "")))
    + section("Untested", untested)
    + section("Suspect", coverage.suspect.map(pair => pair_row(space, pair, "")))
    + summary(coverage, session)
}

fn launch_rows(space: Space, session: Session) -> List<List<Text>> {
  List.filled_by(session.trials.size, at => {
    trial = session.trials[at]
    ["{at + 1}"] + launch_cells(space, trial.launch) + [trial.outcome.describe()]
  })
}

fn launch_cells(space: Space, launch: Launch) -> List<Text> {
  launch.choices().map(choice => space.describe([choice]))
}

fn summary(coverage: Coverage, session: Session) -> Text {
  launches = session.trials.size
  passes = session.trials.count(trial => trial.passed())
  (cleared, suspect, untested) =
    (coverage.cleared.size, coverage.suspect.size, coverage.untested.size)
  counts = "{launch_count(launches)}: {passes} passed, {launches - passes} failed.\n"
    + "{pair_count(cleared + suspect + untested)}: "
    + "{cleared} cleared, {suspect} suspect, {untested} untested.\n"
  match session.end {
    :finished => counts
    :out_of_launches => "{counts}Stopped early, at the limit on launches.\n"
    :interrupted => "{counts}Stopped early, by a signal.\n"
    :broke(reason) => "{counts}Stopped early: {printf.replace_control_chars(reason)}\n"
  }
}

fn launch_count(count: Int) -> Text { count.with_noun("launch", "launches") }
fn pair_count(count: Int) -> Text { count.with_noun("allowed pair", "allowed pairs") }

fn pair_row(space: Space, pair: Pair, note: Str) -> List<Text> {
  [space.describe(pair.choices()), note]
}

// A section with nothing in it is left out.
fn section(title: Str, rows: [List<Text>]) -> Text {
  if rows.is_empty() { return "" }
  lines = unicode.format_table(rows, []).lines().map(line => "  {line}\n")
  "{title}:\n{lines.join("")}\n"
}
