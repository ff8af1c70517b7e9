// A launch's command.sh, with which someone can repeat the launch by hand.
import shlex
import ./job { Job }

// The script runs the job in a fresh folder beside `home`. It has env set the variables, since a
// shell can't export some names, and gives others its own meaning.
pub fn text(job: Job, home: Str) -> Text {
  var script = "HOME=$(mktemp -d {shlex.quote(home)}-XXXXXX) && cd || exit\nexec env -- \\\n"
  for name, value in job.variables { script.add("  {name}={quote(value, home)} \\\n") }

  // env would take such a program for a variable, so nice runs it, and changes nothing.
  prefix = if job.words[0].has('=') { `"$(command -v nice)" -n 0 -- ` } else { "" }
  script + "  {prefix}{job.words.map(word => quote(word, home)).join(" ")}\n"
}

// Quotes a word, with the script's own folder in place of the launch's.
fn quote(word: Str, home: Str) -> Text {
  if word.is_empty() { return "''" }
  parts = word.split_text(home).map(part => if part.is_empty() { "" } else { shlex.quote(part) })
  parts.join(`"$HOME"`)
}
