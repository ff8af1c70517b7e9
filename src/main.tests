// These tests run the real main on a simulated machine.
import server/scenarios { CommandResult, run_command, write_file }

const game_plan = """
  run game \{language} \{subtitles} \{save}
  ready "Main menu"
  option language en ja
  option subtitles on off
  option save local cloud
  forbid language=ja subtitles=off
  """

fn with_tool(scene: fn()) {
  scenarios.run(main, autostart: false, files: [("plan", game_plan)], scene)
}

test "the launches are listed, along with the pairs that none could hold" with scenarios {
  with_tool(() => {
    write_file("plan", "{game_plan}\nforbid subtitles=on save=cloud")
    expected = """
      4 launches would cover 9 of 10 allowed pairs.

      Launches:
        language=en subtitles=on save=local
        language=en subtitles=off save=local
        language=en subtitles=off save=cloud
        language=ja subtitles=on save=local

      Ruled out by the forbidden pairs:
        language=ja save=cloud

      """
    expect run_command("plan") == CommandResult { stdout: expected }
  })
}

test "a plan that's missing or wrong is refused" with scenarios {
  with_tool(() => {
    expect run_command("x")
      == CommandResult { exit_code: 2, stderr: "pairlaunch: x: no such file or folder\n" }
    write_file("plan", "{game_plan}\nforbid language=de save=cloud")
    expect run_command("plan")
      == CommandResult { exit_code: 2, stderr: "pairlaunch: plan:7: language has no value de\n" }
    write_file("plan", "")
    expect run_command("plan").stderr == "pairlaunch: plan: it takes two options to make a pair\n"
  })
}
