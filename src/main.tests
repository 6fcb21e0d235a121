// These tests run the real main on a simulated machine.
import server/scenarios { run_command }

fn with_tool(scene: fn()) { scenarios.run(main, autostart: false, scene) }

test "computers play a whole game, and its seed repeats it" with scenarios {
  with_tool(() => {
    game_run = run_command("--players 2 --seed 7")
    expect game_run.exit_code == 0 and game_run.stdout.count(" drafts ") == 24
    expect game_run.stdout.ends_with(" wins!\n")
    expect run_command("--players 2 --seed 7") == game_run
  })
}

test "a table of the wrong size is refused" with scenarios {
  with_tool(() => {
    for arguments in ["-p 1", "-p 5", "-s -1"] { expect run_command(arguments).exit_code == 2 }
  })
}
