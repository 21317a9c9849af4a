// These tests run the real main on a simulated machine.
import server/scenarios { becomes_true, run_command, start_command }

fn with_program(scene: fn()) { scenarios.run(main, autostart: false, scene) }

test "each line is answered as it arrives, and quit ends the game" with scenarios {
  with_program(() => {
    player = start_command("--seed 1")
    expect becomes_true(1s, () => player.stdout().contains("-- July, year 1 of 5"))
    player.type_text("next\n")
    expect becomes_true(1s, () => player.stdout().contains("-- August, year 1 of 5"))
    player.type_text("quit\n")
    expect player.wait_for_exit(1s) == 0
  })
}

test "a game can be played again from its number" with scenarios {
  with_program(() => {
    first = run_command("", input: "next\n")
    (_, some(rest)) = first.stdout.cut_text("This is game ") else panic("the number is shown")
    expect run_command("--seed {rest.cut('.').0}", input: "next\n") == first
  })
}

test "a bad option exits with 2, and a bad line is only refused" with scenarios {
  with_program(() => {
    expect run_command("--seed soon").exit_code == 2
    result = run_command("--seed 1", input: "dance\n\n")
    expect result.exit_code == 0 and result.stdout.count("I don't follow that.") == 1
  })
}

test "a blank line gets no reply, and then the prompt again" with scenarios {
  with_program(() => {
    prompt = "\n-- July, year 1 of 5 -- Shed: 6 slabs, 6 hedges, 1 bench, 4 beds --\n"
    result = run_command("--seed 1", input: "\n   \n")
    expect result.stdout.ends_with("This is game 1.\n{prompt.repeat(3)}")
  })
}
