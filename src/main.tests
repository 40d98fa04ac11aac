// These tests run the real main on a simulated machine, where waiting takes no time.
import extra/tui
import server/scenarios { HostProcess, becomes_true, run_command, start_command, write_file }
import /test/keystrokes { down }
import ./helpers { feed_text }

fn screen(program: HostProcess) -> Text {
  var pane = tui.Pane.new(80, 24, 0)
  _ = pane.push(program.terminal_output().bytes)
  pane.frame(0).text().words().list().join(" ")
}

fn comes_to_show(program: HostProcess, text: Str) -> Bool {
  becomes_true(2s, () => screen(program).contains(text))
}

test "the board follows the feed until q is pressed" with scenarios {
  scenarios.run(main, autostart: false, () => {
    first = feed_text(Clock.now(), "-50 sign_in Ana Somali\n-45 call a Somali")
    write_file("feed", first)
    program = start_command("feed --target 1m", has_terminal: true)
    expect comes_to_show(program, "1 agent free, and every caller is covered")

    write_file("feed", first + feed_text(Clock.now(), "0 answer a Ana"))
    expect comes_to_show(program, "Within 60s 0 – 0 0 100%")

    program.type_text("q")
    expect program.wait_for_exit(1s) == 0
  })
}

test "the example in README.md goes from a shortage to a break" with scenarios {
  scenarios.run(main, autostart: false, () => {
    var feed = feed_text(Clock.now(), """
      0 sign_in Ana Spanish Somali
      0 sign_in Ben English
      0 call 1 Somali
      0 call 2 Spanish
      """)
    write_file("feed", feed)
    program = start_command("feed", has_terminal: true)
    expect comes_to_show(program, "2 agents free, but 1 caller uncovered: Spanish 1")
    program.type_text("b")
    expect comes_to_show(program, "1 Ana 15m no cover")

    feed.add(feed_text(Clock.now(), "0 sign_in Cy Somali\n0 sign_in Dee Spanish"))
    write_file("feed", feed)
    expect comes_to_show(program, "1 Ana 15m GO NOW")
    program.type_text("s")
    expect comes_to_show(program, "1 Ana 15m sent")

    write_file("feed", feed + feed_text(Clock.now(), "0 break Ana"))
    expect comes_to_show(program, "Select an agent") and comes_to_show(program, "Ana back 09:")
  })
}

test "a wait grows while the feed is silent" with scenarios {
  scenarios.run(main, autostart: false, () => {
    write_file("feed", feed_text(Clock.now(), "0 call a Somali"))
    program = start_command("feed", has_terminal: true)
    expect comes_to_show(program, "Somali 1 0:01")
    expect becomes_true(5s, () => screen(program).contains("Somali 1 0:05"))
  })
}

test "--break sets the length of a request, even after the feed is replaced" with scenarios {
  scenarios.run(main, autostart: false, () => {
    (option, length) = each(("", "15m"), ("--break 7m", "7m"))
    write_file("feed", feed_text(Clock.now(), "0 sign_in Ana Somali\n0 sign_in Ben Somali"))
    program = start_command("feed {option}", has_terminal: true)
    expect comes_to_show(program, "Within 30s")
    program.type_text("b")
    expect comes_to_show(program, "1 Ana {length} GO NOW")

    write_file("feed", feed_text(Clock.now(), "0 sign_in Cy Hmong\n0 sign_in Dee Hmong"))
    expect comes_to_show(program, "The feed was replaced") and not screen(program).contains("Ana")
    program.type_text("{down}b")
    expect comes_to_show(program, "1 Cy {length} GO NOW")
  })
}

test "--break sets the length of the demo's requests" with scenarios {
  scenarios.run(main, autostart: false, () => {
    program = start_command("--demo --break 7m", has_terminal: true)
    expect comes_to_show(program, "1 Hodan 7m")
  })
}

test "--lost sets when a call is set aside, even after the feed is replaced" with scenarios {
  scenarios.run(main, autostart: false, () => {
    (option, state, total) =
      each(("", "Ana free", "30s 0 – 0"), ("--lost 6h", "Ana on a call", "30s 1 4:00:0"))
    calls = feed_text(Clock.now(), """
      -18000 sign_in Ana Somali
      -18000 call 1 Somali
      -18000 answer 1 Ana
      -17000 ready Ana
      -14400 call 2 Spanish
      """)
    write_file("feed", calls + feed_text(Clock.now(), "0 sign_in Ben Hmong"))
    program = start_command("feed {option}", has_terminal: true)
    expect comes_to_show(program, state) and comes_to_show(program, total)
    expect screen(program).contains("set aside") == option.is_empty()

    write_file("feed", calls + feed_text(Clock.now(), "0 sign_in Cy Hmong"))
    expect comes_to_show(program, "The feed was replaced")
    expect comes_to_show(program, state) and comes_to_show(program, total)
  })
}

test "--absent sets when an agent is absent, even after the feed is replaced" with scenarios {
  scenarios.run(main, autostart: false, () => {
    (option, state, advice) =
      each(("", "Ben absent", "no cover"), ("--absent 100h", "Ben free", "GO NOW"))
    ben = feed_text(Clock.now() - 72h, "0 sign_in Ben English")
    write_file("feed", ben + feed_text(Clock.now(), "-60 sign_in Ana English"))
    program = start_command("feed {option}", has_terminal: true)
    expect comes_to_show(program, state)
    program.type_text("b")
    expect comes_to_show(program, "1 Ana 15m {advice}")

    write_file("feed", ben)
    expect comes_to_show(program, "The feed was replaced") and comes_to_show(program, state)
  })
}

test "--absent works with the demo" with scenarios {
  scenarios.run(main, autostart: false, () => {
    program = start_command("--demo --absent {each("1s", "5m")}", has_terminal: true)
    expect comes_to_show(program, " absent ")
  })
}

test "--keep sets minimums, even after the feed is replaced" with scenarios {
  scenarios.run(main, autostart: false, () => {
    write_file("feed", feed_text(Clock.now(), "0 sign_in Ana English"))
    option = each(`"English=1,Haitian Creole=2"`, `English=1 --keep "Haitian Creole=2"`)
    program = start_command("feed --keep {option}", has_terminal: true)
    expect comes_to_show(program, "Haitian Creole 0 – 0 0 0/2 0 0 – │ │ English 0 – 0 1 1/1")

    write_file("feed", feed_text(Clock.now(), "0 sign_in Cy Hmong"))
    expect comes_to_show(program, "English 0 – 0 0 0/1 0 0 – │ │ Haitian Creole 0 – 0 0 0/2")
  })
}

test "spaces around a name or a number in --keep don't lose its minimum" with scenarios {
  scenarios.run(main, autostart: false, () => {
    write_file("feed", feed_text(Clock.now(), "-60 sign_in Ana Spanish\n-60 sign_in Ben Spanish"))
    program = start_command(`feed --keep "English=2, Spanish = 2"`, has_terminal: true)
    expect comes_to_show(
      program,
      "Prompt │ │ English 0 – 0 0 0/2 0 0 – │ │ Spanish 0 – 0 2 2/2 0 0 – │ ╰",
    )
    program.type_text("b")
    expect comes_to_show(program, "1 Ana 15m no cover")
  })
}

test "--keep works with the demo" with scenarios {
  scenarios.run(main, autostart: false, () => {
    program = start_command("--demo --keep Mandarin=2", has_terminal: true)
    expect comes_to_show(program, " 1/2 ")
  })
}

// The simulated clock starts just after 09:00 UTC.
test "times are shown in the local zone" with scenarios {
  scenarios.run(main, autostart: false, settings: ["TZ=EST5"], () => {
    write_file("feed", feed_text(Clock.now().round_down(1h), "0 sign_in Ana Somali\n0 break Ana"))
    program = start_command("feed --break 40m", has_terminal: true)
    expect comes_to_show(program, "ago 04:0") and comes_to_show(program, "Ana back 04:40")
  })
}

test "the demo needs no feed" with scenarios {
  scenarios.run(main, autostart: false, () => {
    program = start_command("--demo", has_terminal: true)
    expect comes_to_show(program, "DEMO") and comes_to_show(program, "Once Somali has cover")
    program.type_text("q")
    expect program.wait_for_exit(1s) == 0
  })
}

test "Ctrl-C isn't a success" with scenarios {
  scenarios.run(main, autostart: false, () => {
    write_file("feed", "")
    program = start_command("feed", has_terminal: true)
    expect comes_to_show(program, "no events yet")
    program.type_text("\x03")
    expect program.wait_for_exit(1s) == 130
  })
}

test "a signal ends it as that signal would" with scenarios {
  scenarios.run(main, autostart: false, () => {
    write_file("feed", "")
    program = start_command("feed", has_terminal: true)
    expect comes_to_show(program, "no events yet")
    program.signal(:term)
    expect program.wait_for_exit(1s) == 143
  })
}

test "it says why it can't start" with scenarios {
  scenarios.run(main, autostart: false, () => {
    write_file("feed", "")
    (arguments, exit_code, reason) = each(
      ("missing", 1, `can't read the feed: "missing": no such file or folder`),
      (".", 1, "it's a folder"),
      ("/dev/null", 1, "it's a pipe, a socket or a device"),
      ("feed", 1, "can't use the terminal"),
      ("", 2, "give either a FEED or --demo"),
      ("feed --demo", 2, "give either a FEED or --demo"),
      ("feed --break 0s", 2, "must be longer than 0s"),
      ("feed --lost 0s", 2, "must be longer than 0s"),
      ("feed --absent 0s", 2, "must be longer than 0s"),
    )
    ended = run_command(arguments)
    expect ended.exit_code == exit_code and ended.stderr.contains(reason)
  })
}

test "a bad --keep is refused in one line" with scenarios {
  scenarios.run(main, autostart: false, () => {
    write_file("feed", "")
    list = each(
      "English",
      "=2",
      "English=0",
      "English=100",
      "English=2,English=3",
      "English=2 --keep English=3",
      `"Spanish=2, Spanish=3"`,
      `Spanish=2 --keep "Spanish =3"`,
      `" =2"`,
    )
    ended = run_command("{each("feed", "--demo")} --keep {list}")
    expect ended.exit_code == 2 and ended.stderr.trim().lines().size == 1
    expect ended.stderr.starts_with("wallboard: --keep: must be like English=4,Spanish=2")
  })
}
