import ./small_spaces { launch, pair }
import ./template { Folders }

const smallest = "run game \{a} \{b}\nready up\noption a 0 1\noption b 0 1\n"

test "a plan with every kind of line" {
  plan = parse(
    [
      `# A forbid line may come before its options.`,
      `forbid save='in cloud' language=ja`,
      `run ./game --language {language}  # a comment`,
      `env SAVE={folder}/{save}`,
      "",
      `fatal "no {save}"`,
      `ready "Main menu"`,
      `fatal FATAL`,
      `timeout 1m30s`,
      `watch 0s`,
      `option language en ja`,
      `option save local "in cloud"`,
    ].join("\r\n")
  )

  expect plan.space.options == [
    Option { name: "language", values: ["en", "ja"] },
    Option { name: "save", values: ["local", "in cloud"] },
  ]
  expect plan.space.forbidden.keys() == [pair("a1 b1")]
  expect (plan.ready_message, plan.time_limit, plan.watch_time) == ("Main menu", 90s, 0s)
  expect plan.fatal_texts == [`no {save}`, "FATAL"]

  folders = Folders { plan: "/game", launch: "/fresh" }
  expect plan.command.map(word => word.fill(plan.space, launch("01"), folders))
    == ["./game", "--language", "en"]
  expect plan.variables.map(each => (each.name, each.value.fill(plan.space, launch("01"), folders)))
    == [("SAVE", "/fresh/in cloud")]
}

test "the times have defaults, and a byte-order mark is skipped" {
  plan = parse("\u{feff}{smallest}")
  expect (plan.time_limit, plan.watch_time) == (30s, 1s)
}

// What's wrong with this line, when it follows a plan that's fine.
fn mistake_in(line: Str) -> Text {
  _ = parse("{smallest}{line}") catch e {
    expect e.line_number == 5
    return e.message
  }

  "nothing"
}

test mistake_in {
  `launch x`           => "launch isn't one of run, env, ready, timeout, watch, option, forbid, fatal"
  `option c 'x`        => "a quote or a backslash is left open"
  `option c $'\xff'`   => "a word on this line isn't UTF-8 text"
  "env X=\u{0}"        => "this line has a NUL byte"
  `option c`           => "expected: option NAME VALUE..."
  `option a 2`         => "there's already an option named a"
  `option c 1 1`       => "c has the same value twice"
  `option c 1 2`       => `no run or env line uses {c}`
  `option here 1`      => `{here} already stands for a folder`
  `option c:d 1`       => "a name is made of ASCII letters, digits, _ and -, unlike c:d"
  `forbid a=0`         => "expected: forbid OPTION=VALUE OPTION=VALUE"
  `forbid a=0 b=0 b=1` => "expected: forbid OPTION=VALUE OPTION=VALUE"
  `forbid a=0 b`       => "expected: forbid OPTION=VALUE OPTION=VALUE"
  `forbid a=0 a=1`     => "a pair needs two different options"
  `forbid a=0 c=1`     => "there's no option named c"
  `forbid a=0 b=2`     => "b has no value 2"
  `run again`          => "there's already a run line"
  `env X`              => "expected: env NAME=VALUE"
  `env X={c}`          => `there's no option named c (for a plain brace, write {{)`
  `env X={a`           => `a brace is left open (for a plain brace, write {{)`
  `timeout 5`          => "expected: timeout DURATION, such as 30s"
  `timeout 0s`         => "nothing can be ready in no time"
  `watch -1s`          => "a time can't be negative"
  `fatal`              => "expected: fatal 'TEXT'"
  `fatal two words`    => "expected: fatal 'TEXT'"
  `fatal ''`           => "a fatal text can't be blank"
  `fatal $' \t'`       => "a fatal text can't be blank"
}

table Word   | spelling: Str   | mistake: Str = "" {
  escaped    | `$'\xc3\xa9\303\251\u00e9\n\'\\x'`
  plain      | `'\xff\0\'"\xff"\xff\c`
  stray_byte | `$'a\xff'`      | "isn't UTF-8 text"
  octal_byte | `$'\303'`       | "isn't UTF-8 text"
  surrogate  | `$'\ud800'`     | "isn't UTF-8 text"
  too_high   | `$'\U00110000'` | "isn't UTF-8 text"
  nul        | `$'\0'`         | "an escape"
  hex_nul    | `$'\x00ff'`     | "an escape"
  no_number  | `$'\xg'`        | "an escape"
  control    | `$'\cA'`        | "an escape"
}

test "a line that can't be split is refused for a mistake that it has" {
  words = [each(Word.all), each(Word.all)]
  open = each("", "'x", `"x`, "$'x", `\`)
  message = mistake_in("fatal {words.map(word => word.spelling).join("")}{open}")
  mistakes = words.map(word => word.mistake).filter(mistake => not mistake.is_empty())
  if not open.is_empty() {
    expect message.contains("left open")
  } else if mistakes.is_empty() {
    expect message == "nothing"
  } else {
    expect mistakes.any(mistake => message.contains(mistake))
  }
}

test "a plan needs a command, a ready message and two options" {
  for (old_text, new_text, message) in [
    ("run", "#", "it needs a line: run PROGRAM ARGUMENT..."),
    ("run", "run #", "expected: run PROGRAM ARGUMENT..."),
    ("ready", "#", "it needs a line: ready 'MESSAGE'"),
    ("up", "''", "the ready message can't be blank"),
    ("up", "two words", "expected: ready 'MESSAGE'"),
    ("option b", "#", "it takes two options to make a pair"),
  ] {
    expect (parse(smallest.replace(old_text, new_text)).ready_message catch e { e.message })
      == message
  }
}

test "a variable is only set once" {
  expect parse("{smallest}env X=1\nenv X=2") fails BadPlan { message: "X is already set", .. }
}
