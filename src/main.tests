// These tests run the real main on a simulated machine.
import server/scenarios { run_command }

test "walking takes a turn, and looking and bumping into the edge don't" with scenarios {
  scenarios.run(main, autostart: false, () => {
    result = run_command("--seed 1", input: "west\nlook\neast\n")
    expect result.exit_code == 0 and result.stderr == ""
    expect result.stdout.count("-- 9:00, your own roof --") == 3
    expect result.stdout.contains("-- 9:03, the ")
  })
}

test "nothing is read after quit" with scenarios {
  scenarios.run(main, autostart: false, () => {
    expect run_command("--seed 1", input: "quit\neast\n") == run_command("--seed 1", input: "")
  })
}

test "a new night prints its seed, which plays it again" with scenarios {
  scenarios.run(main, autostart: false, () => {
    first = run_command("", input: "say\ne\ne\n")
    seed = (first.stdout.cut_text("(seed ").1 else panic("no seed")).cut(')').0
    expect run_command("--seed {seed}", input: "say\ne\ne\n") == first
    expect run_command("--seed dusk").exit_code == 2
  })
}

test "what's typed can't drive the terminal" with scenarios {
  scenarios.run(main, autostart: false, () => {
    result = run_command("--seed 1", input: "say\thello \u{1b}[2J\n")
    expect result.stdout.contains("Mama. Hello") and not result.stdout.contains("\u{1b}")
  })
}

const example_output = """
  Milo stands up on the mattress and fills his lungs.

  Milo calls the goodnight to Captain Moss:
      "Goodnight, Mama. I love you."

  -- 9:03, your own roof; Captain Moss has the goodnight --

  You wait. Somewhere a piano is being played by feel.

  Captain Moss calls the goodnight to Miss Okafor:
      "Goodnight, Mama. I love ye."

  -- 9:06, your own roof; Miss Okafor has the goodnight --

  The goodnight of 9:03 started out with it. Captain Moss, on the flagpole roof,
  took it out of the goodnight.

  -- 9:06, your own roof; Miss Okafor has the goodnight --

  Mend the Old Line, which stays dark the longest:
  GO PRUITT, LEND CANDLE.

  -- 9:06, your own roof; Miss Okafor has the goodnight --
  """

test "the example in README.md prints what's shown there" with scenarios {
  scenarios.run(main, autostart: false, () => {
    expect run_command("--seed 3", input: "say I love you\nwait\ntrace you\nhint\n").stdout
      .contains(example_output)
  })
}
