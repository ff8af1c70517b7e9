// What a launch runs: the plan's command and variables, filled in with the launch's values.
import json { Json }
import ./plan { Plan }
import ./space { Launch }
import ./template { Folders }

pub data Job { words: List<Text>, variables: Map<Text, Text> }

pub Job is Json

pub fn Job.new(plan: Plan, launch: Launch, folders: Folders) -> Job {
  Job { words: words_for(plan, launch, folders), variables: variables_for(plan, launch, folders) }
}

fn words_for(plan: Plan, launch: Launch, folders: Folders) -> List<Text> {
  var words = plan.command.map(word => word.fill(plan.space, launch, folders))

  // The program starts in its fresh folder, where a relative path would find nothing.
  if words[0].has('/') and not words[0].starts_with("/") {
    words[0] = "{folders.plan}/{words[0].trim_prefix("./")}"
  }

  words
}

fn variables_for(plan: Plan, launch: Launch, folders: Folders) -> Map<Text, Text> {
  // Games keep settings and saves under these, which would carry over to the next launch.
  home = folders.launch
  var variables = Map<Text, Text>.of_pairs([
    ("HOME", home),
    ("XDG_CACHE_HOME", "{home}/.cache"),
    ("XDG_CONFIG_HOME", "{home}/.config"),
    ("XDG_DATA_HOME", "{home}/.local/share"),
    ("XDG_STATE_HOME", "{home}/.local/state"),
    ("TERM", "dumb"),  // Color codes could break up the ready message.
  ])

  // Without this, X11 looks for the key to the display in the new HOME, and no window opens.
  if Env.get("XAUTHORITY") is none and Env.get("HOME") is some(real_home) {
    variables["XAUTHORITY"] = "{real_home}/.Xauthority"
  }

  for variable in plan.variables {
    variables[variable.name] = variable.value.fill(plan.space, launch, folders)
  }

  variables
}
