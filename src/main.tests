// These tests run the real main on a simulated machine.
import server/scenarios { becomes_true, run_command, start_command }

fn with_tool(scene: fn()) { scenarios.run(main, autostart: false, scene) }

test "each line is answered before the next is read" with scenarios {
  with_tool(() => {
    process = start_command("")
    expect becomes_true(1s, () => process.stdout().ends_with("What are your orders?\n"))
    process.type_text("hire c\n")
    expect becomes_true(1s, () => process.stdout().contains("Coldwell now has 2 operators"))
    process.type_text("quit\n")
    expect process.wait_for_exit(1s) == 0
  })
}

test "a seed repeats a game, which stops at the end of its input" with scenarios {
  with_tool(() => {
    input = "wire a c 2\r\nwire b c\nroute all all via c or b c\nrun"
    result = run_command("--seed 3", input: input)
    expect result.exit_code == 0 and result.stdout.contains("=== February")
    expect run_command("--seed 3", input: input) == result
    expect result.stdout.starts_with("THE VALLEY TELEPHONE COMPANY (seed 3)")
  })
}

test "the help is shown, and nothing is read after quit" with scenarios {
  with_tool(() => {
    result = run_command("--seed 3", input: "help\nquit\nhire a\n")
    expect result.exit_code == 0
    expect result.stdout.contains("Poles cost $5 a mile. Each circuit costs $15 a mile,")
    expect result.stdout.ends_with("a quarter may give it up.\nRinging off. Goodbye.\n")
  })
}

test "a bad option stops the program, but a bad line doesn't" with scenarios {
  with_tool(() => {
    refused = run_command("--seed x")
    expect refused.exit_code == 2 and refused.stdout == "" and refused.stderr.contains("integer")
    result = run_command("", input: [255, 10])
    expect result.exit_code == 0 and result.stdout.contains("There's no command")
  })
}
