// A word of the command, or the value of a variable, with gaps such as {language} to fill in.
import ./space { Launch, Option, Space }

type Piece = text(Text) | value_of(Size) | plan_folder | launch_folder

pub type Template { pieces: List<Piece> }

// The absolute paths that {here} and {folder} stand for.
pub data Folders { plan: Text, launch: Text }

pub type Mistake = unclosed_brace | unknown_name(Text)

fn folder_named(name: Str) -> Piece? {
  match name {
    "here" => :plan_folder
    "folder" => :launch_folder
    else => none
  }
}

pub fn is_reserved(name: Str) -> Bool { folder_named(name) is not none }

fn gap_named(name: Str, options: [Option]) -> Piece {
  if options.find_where(option => option.name == name) is some(at) { return :value_of(at) }
  folder_named(name) else fail Mistake.unknown_name(name)
}

// A doubled opening brace stands for a single one.
pub fn parse(word: Str, options: [Option]) -> Template {
  var pieces = List<Piece>(), rest = word
  loop {
    (text, after_brace) = rest.cut('{')
    pieces.push(:text(text))
    gap = after_brace else return Template { pieces }
    if gap.strip_prefix("\{") is some(after_escape) {
      pieces.push(:text("\{"))
      rest = after_escape
    } else {
      (name, some(after_gap)) = gap.cut('}') else fail Mistake.unclosed_brace
      pieces.push(gap_named(name, options))
      rest = after_gap
    }
  }
}

pub fn Template.mentions(self, option: Size) -> Bool { @pieces.has(:value_of(option)) }

pub fn Template.fill(self, space: Space, launch: Launch, folders: Folders) -> Text {
  var filled = ""
  for piece in @pieces {
    match piece {
      :text(text) => filled.add(text)
      :value_of(option) => filled.add(space.options[option].values[launch.values[option]])
      :plan_folder => filled.add(folders.plan)
      :launch_folder => filled.add(folders.launch)
    }
  }

  filled
}
