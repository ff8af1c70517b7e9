import ./small_spaces { launch, space_of }

fn filled(word: Str) -> Text {
  var space = space_of([3, 1])
  space.options[1].values = [`{a}`]
  parse(word, space.options).fill(space, launch("20"), Folders { plan: "/game", launch: "/fresh" })
}

test filled {
  ""                     => ""
  `--level={a}{a}.`      => "--level=22."
  `{here}/data:{folder}` => "/game/data:/fresh"
  `{{"level":{a}}`       => `{"level":2}`
}

test "a value isn't searched for more gaps" { expect filled(`{b}`) == `{a}` }

test "a gap has to be closed, and to name something" {
  expect filled(`{a`) fails Mistake.unclosed_brace
  expect filled(`{c}`) fails Mistake.unknown_name("c")
}
