// These tests run the real main on a simulated machine, where waiting takes no time.
import extra/tui
import server/scenarios { HostProcess, becomes_true, run_command, start_command, write_file }
import ./helpers { feed_text }

fn screen(program: HostProcess) -> Text {
  var pane = tui.Pane.new(80, 24, 0)
  _ = pane.push(program.terminal_output().bytes)
  pane.frame(0).text().words().list().join(" ")
}

fn comes_to_show(program: HostProcess, text: Str) -> Bool {
  becomes_true(2s, () => screen(program).contains(text))
}

test "the board follows the feed until q is pressed" with scenarios {
  scenarios.run(main, autostart: false, () => {
    first = feed_text(Clock.now(), "-50 sign_in Ana Somali\n-45 call a Somali")
    write_file("feed", first)
    program = start_command("feed --target 1m", has_terminal: true)
    expect comes_to_show(program, "1 agent free, and every caller is covered")

    write_file("feed", first + feed_text(Clock.now(), "0 answer a Ana"))
    expect comes_to_show(program, "Within 60s 0 – 0 0 100%")

    program.type_text("q")
    expect program.wait_for_exit(1s) == 0
  })
}

test "the demo needs no feed" with scenarios {
  scenarios.run(main, autostart: false, () => {
    program = start_command("--demo", has_terminal: true)
    expect comes_to_show(program, "DEMO") and comes_to_show(program, "Once Somali has cover")
    program.type_text("q")
    expect program.wait_for_exit(1s) == 0
  })
}

test "Ctrl-C isn't a success" with scenarios {
  scenarios.run(main, autostart: false, () => {
    write_file("feed", "")
    program = start_command("feed", has_terminal: true)
    expect comes_to_show(program, "no events yet")
    program.type_text("\x03")
    expect program.wait_for_exit(1s) == 130
  })
}

test "it says why it can't start" with scenarios {
  scenarios.run(main, autostart: false, () => {
    write_file("feed", "")
    (arguments, exit_code, reason) = each(
      ("missing", 1, `can't read the feed: "missing": no such file or folder`),
      (".", 1, "it's a folder"),
      ("feed", 1, "can't use the terminal"),
      ("", 2, "give either a FEED or --demo"),
      ("feed --demo", 2, "give either a FEED or --demo"),
      ("feed --break 0s", 2, "must be longer than 0s"),
    )
    ended = run_command(arguments)
    expect ended.exit_code == exit_code and ended.stderr.contains(reason)
  })
}
