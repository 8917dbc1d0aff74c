// These tests run the real main on a simulated machine.
import tasks
import server/scenarios { becomes_true, run_command, start_command }

// Returns what the program prints after its welcome.
fn printed(input: [u8]) -> Text {
  var output = ""
  scenarios.run(main, autostart: false, () => {
    outcome = run_command("", input: input)
    expect outcome.exit_code == 0 and outcome.stderr == ""
    output = outcome.stdout.strip_prefix("{Session().welcome()}\n") else panic("there's no welcome")
  })

  output
}

test "a tale is read with its events numbered" with scenarios {
  expect printed("  READ  Bell \r\n").starts_with("""
    The Bell That Called the Tide
    =============================

    1  In Gullhaven the tide did not come by itself. It had to be rung for, and
       the one who rang was a fisherman's widow called Oda.
    """)
}

test "blank lines are ignored, and so is everything after quit" with scenarios {
  expect printed("\n \nquit\ntales\n") == ""
}

test "a line that isn't a command gets advice, even if it isn't text" with scenarios {
  advice = "The gardener doesn't follow. Type help to see the commands.\n\n"
  expect printed(concat(["prune\nread\n", [0xff, 0x1b]])) == advice.repeat(3)
}

test "each line is answered as it's typed" with scenarios {
  scenarios.run(main, autostart: false, () => {
    process = start_command("")
    process.type_text("read oak\n")
    expect becomes_true(1s, () => process.stdout().contains("No such tale grows here."))
    process.type_text("quit\n")
    expect process.wait_for_exit(1s) == 0
  })
}
