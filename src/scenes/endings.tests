// How a game ends: by its last wash, by leaving or by a signal.
import unix
import server/scenarios { becomes_true, start_command }
import ../board { Machine }
import ../main {
  Setup, alone, first_lines, four_friends, friends_to_pause, keystrokes, pause, screens_at_prompts,
  to_last_pause, two_friends, whole_game, wiped, with_game,
}

test "quitting, or the end of the input, leaves politely" with scenarios {
  with_game(() => {
    lines = each("", "quit, towel a", "rules, help, notes")
    expect alone.output_of(lines).ends_with("(6 coins)\n{alone.goodbye()}")
  })
}

test "quitting at the very last call runs no machine, and names no winner" with scenarios {
  with_game(() => {
    (_, some(week)) = alone.output_of("{first_lines(whole_game, 21)}, quit").cut_text("=== Week 4")
      else panic("the last week didn't begin")
    expect not week.contains("The door opens") and not week.contains("The final count")
    last_call = "> Last call: Enter to wash. Or inspect N, pull N, help. (6 coins)\n"
    expect week.ends_with(last_call + alone.goodbye())
  })
}

test "leaving after the last wash prints just what going on does" with scenarios {
  set_time_limit(120s)
  with_game(() => {
    finished = alone.output_of(whole_game)
    expect finished.ends_with("""
      > Enter to go on. Or look a, b or c to see a wash again.

      === The final count ===
               washes  wardrobe  coins  total
        You        79        16      6    101
        Priya      52        16      2     70
        Otis       45        16      6     67
        Bea        50        13      1     64

      It was Bea's red sock.
        Stained for good: Bea's white tee, in baby blue.

      You win!
      To play this deal again: --seed 7

      """)
    for leaving in ["quit", "q", ""] {
      expect alone.output_of("{to_last_pause}, {leaving}") == finished
    }
  })
}

test "three who tie share the win, in the order of their seats" with scenarios {
  lines = "blouse a, bathrobe a, vest a, hot, done, done, "
    + "blouse a, bathrobe a, vest b, done, done, "
    + "blouse a, bathrobe a, raincoat a, hot, done, done, "
    + "blouse a, bathrobe a, raincoat a, hot, done"
  with_game(() => {
    expect Setup { seed: 127 }.output_of(lines).ends_with("""
      === The final count ===
               washes  wardrobe  coins  total
        You        55        16      6     77
        Otis       55        16      6     77
        Priya      60        16      1     77
        Bea        39        11      6     56

      It was your red sock.
        Stained for good: Bea's cricket trousers, in pea green.

      You and Otis and Priya share the win.
      To play this deal again: --seed 127

      """)
  })
}

test "a signal during a turn wipes the screen, and at a handover just ends the game"
    with scenarios {
  (signal, code) = each((unix.SignalKind.int, 130), (:quit, 131), (:term, 143), (:hup, 129))
  (lines, prompt, ending) = each(("go", "(6 coins)\n", wiped), ("", "\"go\".\n", ""))
  with_game(() => {
    process = start_command(two_friends.arguments())
    process.type_text(keystrokes(lines))
    expect becomes_true(1m, () => process.stdout().ends_with(prompt))
    process.signal(signal)
    expect process.wait_for_exit(1s) == code
    expect process.stdout().ends_with("{prompt}{ending}") and process.stderr() == ""
  })
}

test "Ctrl-C at the last pause prints what Enter does, and then ends the program" with scenarios {
  with_game(() => {
    looking = "{to_last_pause}, look b"
    process = start_command("NO_COLOR=1 {alone.arguments()}", has_terminal: true)
    process.type_text(keystrokes(looking))
    expect becomes_true(1m, () => process.stdout().count(pause) == 5)
    process.signal(:int)
    expect process.wait_for_exit(1s) == 130
    expect process.stdout() == alone.output_of("{looking}, Enter")
    expect process.stdout().ends_with("You win!\n{alone.replay_line()}")

    (_, some(last_week)) = process.stdout().cut_text("=== Week 4") else panic("it never began")
    wash = last_week.split_text("\n\n").first_where(block => block.starts_with("Machine B runs"))
      else panic("machine B never ran")
    expect last_week.contains("{pause}{wash}\n{pause}\n=== The final count ===\n")
  })
}

// A game that's cut short at a prompt. `lines` lead up to it, `printed` is the output so far, and
// `expected` is the whole output once the game has ended there.
data Cut { lines: Text, printed: Text, expected: Text }

// Cuts a whole game at each of its prompts. If every wash has run, it has to end as the whole game
// does. Otherwise a friend's turn has to be wiped, and then only `farewell` may be printed.
fn every_cut(setup: Setup, lines: Str, farewell: Str) -> List<Cut> {
  finished = setup.output_of(lines)
  expect finished.count("=== The final count ===") == 1

  var cuts = List<Cut>()
  for answered, printed in screens_at_prompts(finished) {
    washes = printed.count("The door opens:") + printed.count("stands empty.")
    is_turn = printed.ends_with(" coins)\n") or printed.ends_with(" coin)\n")
    wiping = if is_turn and setup.roster().is_shared() { wiped } else { "" }
    expected = if washes == 12 { finished } else { printed + wiping + farewell }
    cuts.push(Cut { lines: first_lines(lines, answered), printed, expected })
  }

  cuts
}

fn leave_at_every_prompt(setup: Setup, lines: Str, leaving: Str) {
  for cut in every_cut(setup, lines, farewell: setup.goodbye()) {
    expect setup.output_of("{cut.lines}, {leaving}") == cut.expected
  }
}

test "wherever you leave, there's a final count exactly if every wash has run" with scenarios {
  set_time_limit(120s)
  (setup, leaving) = each((Setup { seed: 1 }, "quit"), (Setup { seed: 2 }, ""))
  lines = setup.played_directly().lines
  with_game(() => leave_at_every_prompt(setup, lines, leaving))
}

test "wherever friends leave, a turn is wiped first, and only a finished game is counted"
    with scenarios {
  set_time_limit(120s)
  leaving = each("quit", "")
  with_game(() => leave_at_every_prompt(four_friends, "{friends_to_pause(4)}, Enter", leaving))
}

test "wherever a signal comes, there's a final count exactly if every wash has run" with scenarios {
  set_time_limit(120s)
  setup = Setup { ..each(alone, two_friends), seed: 3 }
  lines = setup.played_directly().lines
  with_game(() => {
    for cut in every_cut(setup, lines, farewell: "") {
      signals: List<unix.SignalKind> = if cut.printed.ends_with(pause) {
        [:int, :quit, :term, :hup]
      } else {
        [:int]
      }

      for signal in signals {
        process = start_command(setup.arguments())
        process.type_text(keystrokes(cut.lines))
        expect becomes_true(1m, () => process.stdout() == cut.printed)
        process.signal(signal)
        expect process.wait_for_exit(1s) == Int(signal.exit_code())
        expect process.stdout() == cut.expected and process.stderr() == ""
      }
    }
  })
}
