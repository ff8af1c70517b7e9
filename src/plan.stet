// Reads the plan: the file in which a team says what to launch, and with which options.
import shlex
import time
import ./space { Choice, Option, Pair, Space }
import ./template { Template }

pub data Variable { name: Text, value: Template }

pub data Plan {
  space: Space,
  command: List<Template>,
  variables: List<Variable>,
  ready_message: Text,
  fatal_texts: List<Text>,  // In the plan's order.
  time_limit: Duration,     // How long a launch has to print the ready message.
  watch_time: Duration,     // How long it then has to go without crashing.
  words: List<List<Text>>,  // Each line's words, without comments, spacing or quotes.
}

pub data BadPlan { line_number: Int?, message: Text }

table Keyword | usage: Str {
  run         | "run PROGRAM ARGUMENT..."
  env         | "env NAME=VALUE"
  ready       | "ready 'MESSAGE'"
  timeout     | "timeout DURATION, such as 30s"
  watch       | "watch DURATION, such as 1s"
  option      | "option NAME VALUE..."
  forbid      | "forbid OPTION=VALUE OPTION=VALUE"
  fatal       | "fatal 'TEXT'"
}

type Line { number: Int, keyword: Keyword, words: List<Text> }

pub fn parse(text: Str) -> Plan {
  lines = split_lines(text)
  options = read_options(lines)
  forbidden = Set.of(lines_of(lines, :forbid).map(line => line.forbidden_pair(options)))
  plan = Plan {
    space: Space { options, forbidden },
    command: required_line(lines, :run).command(options),
    variables: read_variables(lines, options),
    ready_message: required_line(lines, :ready).ready_message(),
    fatal_texts: lines_of(lines, :fatal).map(line => line.fatal_text()),
    time_limit: if only_line(lines, :timeout) is some(line) { line.time_limit() } else { 30s },
    watch_time: if only_line(lines, :watch) is some(line) { line.duration() } else { 1s },
    words: lines.map(line => ["{line.keyword.name}"] + line.words),
  }

  // The values of an option that never reaches the program would be cleared without being tried.
  for option, line in lines_of(lines, :option) {
    if not plan.passes_on(option) {
      fail line.mistake("no run or env line uses \{{options[option].name}}")
    }
  }

  plan
}

fn Plan.passes_on(self, option: Size) -> Bool {
  @command.any(word => word.mentions(option))
    or @variables.any(variable => variable.value.mentions(option))
}

fn split_lines(text: Str) -> List<Line> {
  var lines = List<Line>()
  for index, line in text.trim_prefix("\u{feff}").lines() {
    number = index + 1
    if line.has(0) { fail mistake_at(number, "this line has a NUL byte") }
    words =
      shlex.split(line, skip_comments: true) else fail mistake_at(number, why_unsplittable(line))
    first = words.first() else continue
    keyword = Keyword.from_name(first) else {
      known = Keyword.all.map(each => each.name).join(", ")
      fail mistake_at(number, "{shlex.quote(first)} isn't one of {known}")
    }

    lines.push(Line { number, keyword, words: words[1..] })
  }

  lines
}

// shlex doesn't say why it refuses a line, so this sees which escapes it has to be rid of.
fn why_unsplittable(line: Str) -> Str {
  if splits_without(line, escape => has_code_above_zero(escape)) {
    return "a word on this line isn't UTF-8 text"
  }

  if splits_without(line, escape => escape.get(0) is some(c) and (c.is_letter() or c.is_digit())) {
    return `an escape in $'...' can't be \c, stand for NUL or lack its number`
  }

  "a quote or a backslash is left open"
}

// Tries the line with \n in place of some escapes. `is_replaced` gets what follows each backslash.
fn splits_without(line: Str, is_replaced: fn(Str) -> Bool) -> Bool {
  pieces = line.split('\\').map(piece => if is_replaced(piece) { "n{piece}" } else { "{piece}" })
  shlex.split(pieces.join(`\`), skip_comments: true) is not none
}

fn has_code_above_zero(escape: [u8]) -> Bool {
  (digits, radix) = match escape.first() {
    some('x') => (escape[1..].first_items(2), 16)
    some('u') => (escape[1..].first_items(4), 16)
    some('U') => (escape[1..].first_items(8), 16)
    else => (escape.first_items(3), 8)
  }

  digits.first_where(digit => digit != '0') is some(first) and first.to_digit(radix) is not none
}

fn lines_of(lines: [Line], keyword: Keyword) -> List<Line> {
  lines.filter(line => line.keyword == keyword)
}

fn only_line(lines: [Line], keyword: Keyword) -> Line? {
  found = lines_of(lines, keyword)
  if found.get(1) is some(second) { fail second.mistake("there's already a {keyword.name} line") }
  found.first()
}

fn required_line(lines: [Line], keyword: Keyword) -> Line {
  only_line(lines, keyword) else fail mistake_at(none, "it needs a line: {keyword.usage}")
}

fn read_options(lines: [Line]) -> List<Option> {
  var options = List<Option>()
  for line in lines_of(lines, :option) {
    option = line.option()
    if options.any(earlier => earlier.name == option.name) {
      fail line.mistake("there's already an option named {option.name}")
    }

    options.push(option)
  }

  if options.size < 2 { fail mistake_at(none, "it takes two options to make a pair") }
  options
}

fn read_variables(lines: [Line], options: [Option]) -> List<Variable> {
  var variables = List<Variable>()
  for line in lines_of(lines, :env) {
    (name, some(value)) = line.only_word().cut('=') else fail line.misused()
    line.check_name(name)
    if variables.any(earlier => earlier.name == name) { fail line.mistake("{name} is already set") }
    variables.push(Variable { name, value: line.template(value, options) })
  }

  variables
}

fn Line.option(self) -> Option {
  [name, _, ..] = @words else fail @misused()
  @check_name(name)
  if template.is_reserved(name) { fail @mistake("\{{name}} already stands for a folder") }
  values = @words[1..]
  if Set.of(values).size < values.size { fail @mistake("{name} has the same value twice") }
  Option { name, values }
}

fn Line.forbidden_pair(self, options: [Option]) -> Pair {
  [one, other] = @words.map(word => @choice(word, options)) else fail @misused()
  if one.option == other.option { fail @mistake("a pair needs two different options") }
  Pair.of(one, other)
}

fn Line.choice(self, word: Str, options: [Option]) -> Choice {
  (name, some(text)) = word.cut('=') else fail @misused()
  option = options.find_where(each => each.name == name)
    else fail @mistake("there's no option named {shlex.quote(name)}")
  value =
    options[option].values.find(text) else fail @mistake("{name} has no value {shlex.quote(text)}")
  Choice { option, value }
}

fn Line.command(self, options: [Option]) -> List<Template> {
  if @words.is_empty() { fail @misused() }
  @words.map(word => @template(word, options))
}

fn Line.template(self, word: Str, options: [Option]) -> Template {
  template.parse(word, options) catch mistake {
    problem = match mistake {
      :unclosed_brace => "a brace is left open"
      :unknown_name(name) => "there's no option named {shlex.quote(name)}"
    }

    fail @mistake("{problem} (for a plain brace, write \{\{)")
  }
}

fn Line.ready_message(self) -> Text {
  message = @only_word()
  if message.is_blank() { fail @mistake("the ready message can't be blank") }
  message
}

fn Line.fatal_text(self) -> Text {
  text = @only_word()
  if text.is_blank() { fail @mistake("a fatal text can't be blank") }
  text
}

fn Line.duration(self) -> Duration {
  duration = time.parse_duration(@only_word()) else fail @misused()
  if duration < 0s { fail @mistake("a time can't be negative") }
  duration
}

fn Line.time_limit(self) -> Duration {
  limit = @duration()
  if limit == 0s { fail @mistake("nothing can be ready in no time") }
  limit
}

fn Line.only_word(self) -> Str {
  [word] = @words else fail @misused()
  word
}

fn Line.check_name(self, name: Str) {
  if name.is_empty() or not name.bytes.all(c => c.is_letter() or c.is_digit() or c is '_' | '-') {
    fail @mistake("a name is made of ASCII letters, digits, _ and -, unlike {shlex.quote(name)}")
  }
}

fn Line.misused(self) -> BadPlan { @mistake("expected: {@keyword.usage}") }
fn Line.mistake(self, message: Str) -> BadPlan { mistake_at(@number, message) }
fn mistake_at(line_number: Int?, message: Str) -> BadPlan { BadPlan { line_number, message } }
