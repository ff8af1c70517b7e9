// The limits in package.stet don't let a link lead out of a folder that the runner may edit, since
// a game could have planted it. All that a call then says is that access is denied.
import cli
import io
import system { Setting }
import unix { FileInfo }

// Words a failure. If such a link in one of the `given` paths is behind it, this says so.
pub fn explain(failure: io.Error, given: [cli.File?]) -> Text {
  // Only the system's own denials have a cause.
  if failure.reason is :denied and FileInfo.take_cause(:denied) is none {
    for each in given {
      file = each else continue
      if failure.path.starts_with(file.text()) and last_link_in(file.setting()) is some(link) {
        return "{link}: it's a link that can't be followed from there, so give its real path"
      }
    }
  }

  failure.unquoted()
}

fn last_link_in(path: Setting) -> Text? {
  var found: Text? = none, above: Setting = ""
  for name in path.split_settings("/") {
    // What's beyond the limits can't be looked at, and so isn't the link that leads there.
    stat = io.stat_no_follow("{above}{name}") catch _ { none }
    if stat?.kind is some(:link) { found = "{above}{name}" }
    above = "{above}{name}/"
  }

  found
}
