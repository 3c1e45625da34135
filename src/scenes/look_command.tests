// Typing "look" or "look a" at a pause.
import server/scenarios { start_command }
import ../board { Machine, weeks }
import ../main {
  Setup, alone, each_line, first_lines, four_friends, handover, keystrokes, pause, pink_friends,
  pink_week, screens_at_prompts, to_last_pause, two_friends, unclear, whole_game, with_game,
  with_go,
}

test "after week 3, look shows the week to come, and quitting abandons it" with scenarios {
  with_game(() => {
    output = alone.output_of("{first_lines(whole_game, 16)}, look, quit")
    expect not output.contains("The final count")
    answer = """
      Machine A, 0 of 5, Priya's dial
      Machine B, 0 of 5, your dial
      Machine C, 0 of 5, Bea's dial
      Your hamper
        summer dress      5 points  soak 2  clean, 2 drops
        painter's smock   3 points  soak 2  clean, 2 drops
        woolly mittens    2 points  soak 1  clean
        nylon shorts      1 point   soak 0  clean
      Points (and coins): You 60 (6), Bea 41 (2), Otis 36 (6), Priya 39 (3)

      """
    expect output.ends_with(pause + answer + pause + alone.goodbye())
  })
}

test "after the last wash, look says that the washing is done" with scenarios {
  set_time_limit(120s)
  with_game(() => {
    ending = "\n=== The final count ==="
    answer = """
      All the washing is done.
      Points (and coins): You 79 (6), Bea 50 (1), Otis 45 (6), Priya 52 (2)

      """
    expect alone.output_of("{to_last_pause}, look, quit")
      == alone.output_of(whole_game).replace(ending, answer + pause + ending)
  })
}

test "at the pause, and only there, look a shows that wash again" with scenarios {
  wash = """
    Machine A runs hot. The door opens:
      Raj's red sock           bleeds              1500 -> 150 drops   +4
      Kim's cricket trousers   flamingo pink       0 -> 336 drops      STAINED
      Ann's silk blouse        flamingo pink       0 -> 336 drops      STAINED
      Raj's string vest        bubblegum pink      0 -> 168 drops      STAINED
      The culprit: Raj's red sock, which bled 1350 drops of red.

    """
  lines = "{pink_week}, LOOK A, look d, Enter, look a, go, look a"
  with_game(() => {
    output = pink_friends.output_of(lines)
    expect output.contains("{pause}{wash}{pause}{unclear}{pause}\n=== Week 2 of 4 ===\n")
    expect output.contains("{handover("Raj")}{unclear}{handover("Raj")}\nMachine A")
    expect output.contains("(6 coins)\n{unclear}> Add a garment")
  })
}

test "help has a line for look a, which shows an empty machine too" with scenarios {
  moves = "towel a, sock b, trousers c, shirt c, smock a, raincoat b, swimsuit b, blanket b, "
    + "mittens a, blouse a, hoodie a, cardigan b, hot, hot, cold, done, done"
  lines = "{with_go(moves)}, go, pull 3, done, go, pull 4, done"
  with_game(() => {
    output = four_friends.output_of("{lines}, help, look c")
    expect output.contains(
      "\nlook a        at the pause after the washes, show that machine's wash again\n"
    )
    expect output.contains("{pause}Machine C stands empty.\n{pause}")
  })
}

test "a wash that's seen again on a terminal has the same colors" with scenarios {
  with_game(() => {
    process = start_command(alone.arguments(), has_terminal: true)
    process.type_text(keystrokes("{first_lines(whole_game, 5)}, look b, quit"))
    expect process.wait_for_exit(1m) == 0
    expect process.terminal_output().count("  Bea's \u{1b}[38;5;196mred sock\u{1b}[0m ") == 2
  })
}

test "each wash can be seen again at its pause, just as it was, and nothing else changes"
    with scenarios {
  set_time_limit(120s)
  setup = each(
    Setup { seed: 7 },
    Setup { seed: 8 },
    Setup { ..two_friends, seed: 9 },
    Setup { seed: 10, players: "Bea,Alexandria,q" },
  )
  lines = setup.played_directly().lines
  with_game(() => {
    plain = setup.output_of(lines)
    var asking = "", expected = "", done = 0
    for answered, printed in screens_at_prompts(plain) {
      latest = printed[done..]
      done = printed.size
      expected += latest
      if latest.ends_with(pause) {
        // The three washes and the tally each come after a blank line.
        washes = latest.split_text("\n\n").list().last_items(4).map(block => "{block}\n")
        for machine in [Machine.c, :a, :b, :a] {
          asking += "look {machine.name}, "
          expected += washes[Int(machine)] + pause
        }
      }

      asking += "{each_line(lines)[answered]}, "
    }

    expect asking.count("look c") == weeks
    expect setup.output_of(asking) == expected + plain[done..]
  })
}
