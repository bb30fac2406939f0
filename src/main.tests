// These tests run the real main on a simulated machine.
import server/scenarios { run_command }

test "walking takes a turn, and looking and bumping into the edge don't" with scenarios {
  scenarios.run(main, autostart: false, () => {
    result = run_command("", input: "west\nlook\neast\n")
    expect result.exit_code == 0 and result.stderr == ""
    expect result.stdout.count("-- 9:00, your own roof --") == 3
    expect result.stdout.contains("-- 9:03, the geranium roof --")
  })
}

test "nothing is read after quit" with scenarios {
  scenarios.run(main, autostart: false, () => {
    expect run_command("", input: "quit\neast\n") == run_command("", input: "")
  })
}
