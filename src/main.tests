// These tests run the real main on a simulated machine.
import tasks
import server/scenarios { becomes_true, run_command, start_command, write_file }
import ./helpers { comb, edited }

// Returns what the program prints after its welcome.
fn printed(input: [u8]) -> Text {
  var output = ""
  scenarios.run(main, autostart: false, () => {
    outcome = run_command("", input: input)
    expect outcome.exit_code == 0 and outcome.stderr == ""
    output = outcome.stdout.strip_prefix("{Session().welcome()}\n") else panic("there's no welcome")
  })

  output
}

test "a tale is read with its events numbered" with scenarios {
  expect printed("  READ  Bell \r\n").starts_with("""
    The Bell That Called the Tide
    =============================

    1  In Gullhaven the tide did not come by itself. It had to be rung for, and
       the one who rang was a fisherman's widow called Oda.
    """)
}

test "blank lines are ignored, and so is everything after quit" with scenarios {
  expect printed("\n \nquit\ntales\n") == ""
}

test "a line that isn't a command gets advice, even if it isn't text" with scenarios {
  advice = "The gardener doesn't follow. Type help to see the commands.\n\n"
  expect printed(concat(["prune\nread\n", [0xff, 0x1b]])) == advice.repeat(3)
}

test "each line is answered as it's typed" with scenarios {
  scenarios.run(main, autostart: false, () => {
    process = start_command("")
    process.type_text("read oak\n")
    expect becomes_true(1s, () => process.stdout().contains("No such tale grows here."))
    process.type_text("quit\n")
    expect process.wait_for_exit(1s) == 0
  })
}

test "files on the command line are planted in order, before the welcome" with scenarios {
  scenarios.run(main, autostart: false, () => {
    write_file("comb.tale", comb)
    write_file("brush.tale", edited(comb, [("tale: comb", "tale: brush")]))
    outcome = run_command("comb.tale brush.tale", input: "cut bell 3\n")
    expect outcome.exit_code == 0 and outcome.stderr == ""
    expect outcome.stdout.starts_with("The Orchard of Grafted Tales\n")
    expect outcome.stdout.contains(
      "The Morning Egg\n  comb     The Comb of the Wind\n  brush    The Comb of the Wind\n"
    )
    expect outcome.stdout.ends_with("  graft comb     2 or 3*\n  graft brush    2 or 3*\n\n")
  })
}

test "a file on the command line that can't be planted ends the program" with scenarios {
  scenarios.run(main, autostart: false, () => {
    write_file("good.tale", edited(comb, [("tale: comb", "tale: good")]))
    write_file("comb.tale", edited(comb, [("| friend", "| hero")]))
    (file, message) = each(
      ("comb.tale", "comb.tale:10: Dob can't be the hero, since Wren is already.\n"),
      ("no.tale", "Can't read no.tale: no such file or folder. Check the name, and try again.\n"),
    )
    outcome = run_command("good.tale {file}", input: "tales\n")
    expect outcome.exit_code == 1 and outcome.stdout == "" and outcome.stderr == message
  })
}
