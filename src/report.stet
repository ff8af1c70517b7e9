// The words that people read.
import ./cover { Cover }
import ./space { Space }

// What a dry run prints.
pub fn preview(space: Space, cover: Cover) -> Text {
  allowed = space.allowed_pairs().size
  var text = "{cover.launches.size.with_noun("launch", "launches")} would cover "
  text.add("{allowed - cover.impossible.size} of {allowed} allowed pairs.\n")
  text.add(section("Launches", cover.launches.map(launch => space.describe(launch.choices()))))
  impossible = space.allowed_pairs().intersection(cover.impossible)
  text + section(
    "Ruled out by the forbidden pairs",
    impossible.map(pair => space.describe(pair.choices())),
  )
}

// A section with nothing in it is left out.
fn section(title: Str, lines: [Text]) -> Text {
  if lines.is_empty() { return "" }
  "\n{title}:\n" + lines.map(line => "  {line}\n").join("")
}
