// These tests run the real main on a simulated machine.
import server/scenarios { CommandResult, run_command, start_command, write_file }

const kidney: Str = embed "../examples/kidney.track"

const strip = """
  paper 30,2
  limit 4
  start 0,1
  checkpoint 4,0 4,2 right
  checkpoint 5,0 5,2 right
  checkpoint 14,0 14,2 right
  """

fn with_tool(scene: fn()) {
  scenarios.run(
    main,
    autostart: false,
    files: [("kidney", kidney.bytes), ("strip", strip.bytes)],
    scene,
  )
}

test "solve prints par and a fastest run" with scenarios {
  with_tool(() => {
    stdout = """
      Par is 5 turns.

      turn  position  velocity  speed
         0       0,1       0,0      0  start
         1       1,1       1,0      1
         2       3,1       2,0      2
         3       6,1       3,0      3  checkpoint 1, checkpoint 2
         4      10,1       4,0      4
         5      14,1       4,0      4  finish

      """
    expect run_command("solve strip") == CommandResult { stdout }
  })
}

test "solve says so if no run finishes" with scenarios {
  with_tool(() => {
    write_file("blocked", "{strip}\nwall 8,0 8,2")
    expect run_command("solve blocked")
      == CommandResult { exit_code: 1, stdout: "No legal run finishes this track.\n" }
  })
}

test "a mistake names its file and line" with scenarios {
  with_tool(() => {
    write_file("bad", "{strip}\nwall 8,0")
    write_file("empty", "")
    expect run_command("solve bad")
      == CommandResult { exit_code: 2, stderr: "par: bad:7: a wall needs at least two corners\n" }
    expect run_command("solve empty")
      == CommandResult { exit_code: 2, stderr: "par: empty: there's no paper line\n" }
    expect run_command("solve x")
      == CommandResult { exit_code: 2, stderr: "par: x: no such file or folder\n" }
  })
}

test "a reader that goes away ends the tool with 141" with scenarios {
  with_tool(() => {
    process = start_command("solve strip")
    process.close_output()
    expect process.wait_for_exit(1m) == 141
  })
}
