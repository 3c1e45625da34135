// Sharing a keyboard: the handovers, the wipes and what everyone watches.
import server/scenarios
import ../board { Machine, Seat }
import ../command
import ../deck { Garment }
import ../guide
import ../main {
  Played, Setup, alone, four_friends, friends_to_pause, handover, pause, two_friends, typed,
  unclear, wiped, with_game,
}

test "the welcome names all four housemates, and the first is asked for go" with scenarios {
  with_game(() => {
    for (players, house) in [
      ("Ann,Bea", "Ann, Bea, Otis and Priya"),
      ("Bea,Ann", "Bea, Ann, Otis and Priya"),
      ("Priya,Otis,Bea,Ann", "Priya, Otis, Bea and Ann"),
      ("Alexandria,q", "Alexandria, q, Otis and Priya"),
    ] {
      setup = Setup { players }
      output = setup.output_of("quit")
      expect output.contains("\n{house} share three washing machines, to save money.\n")
      expect output.ends_with("of 4 ===\n" + handover(players.cut(',').0) + setup.goodbye())
    }
  })
}

test "each friend has the screen to themselves, from go to the wipe" with scenarios {
  with_game(() => {
    output = two_friends.output_of("go, towel a, go, inspect 1, sock b, go, quit")
    [anns, rajs, anns_again, ending] = output.split_text(wiped).list() else panic("not three wipes")
    expect anns.ends_with("You put your hotel towel in machine A (#1).\n")
    expect rajs.starts_with(handover("Raj") + "Ann puts something in machine A (#1).\n\nMachine A")
    expect rajs.contains("#1 Ann's, face down\n") and rajs.contains("Machine B, 0 of 5, your dial")
    expect rajs.contains("\n  red sock  ")
    expect rajs.contains("You pay 1 to inspect #1. It's Ann's hotel towel (clean).\n")
    expect anns_again.starts_with(
      handover("Ann") + """
        Raj pays 1 to inspect #1, one of yours.
        Raj puts something in machine B (#2).
        Otis puts something in machine C (#3).
        Priya puts something in machine B (#4).

        Machine A
        """
    )
    expect anns_again.ends_with("(6 coins)\n")
    expect ending == two_friends.goodbye()
  })
}

test "only go opens a turn, and until then every card is face down" with scenarios {
  with_game(() => {
    output = two_friends.output_of("go, towel a, Enter, inspect 1, look, notes, quit")
    [_, enter, inspect, look, notes, quit] =
      output.split_text(handover("Raj")).list() else panic("Raj wasn't asked five times")
    expect enter == "It isn't the time for that.\n" and inspect == enter
    expect look == """
      Machine A, 1 of 5, Ann's dial
         #1 Ann's, face down
      Machine B, 0 of 5, Raj's dial
      Machine C, 0 of 5, Otis's dial
      Points (and coins): Ann 0 (6), Raj 0 (6), Otis 0 (6), Priya 0 (6)

      """
    expect notes.count("  Ann or Raj or Otis or Priya  ") == Garment.all.size
    expect quit == two_friends.goodbye() and output.count(wiped) == 1
  })
}

test "a handover answers rules, help and nonsense, and go means nothing elsewhere" with scenarios {
  with_game(() => {
    output = two_friends.output_of("rules, help, go on, GO, go")
    expect output.contains(
      ["", "{guide.rules()}\n", "{command.help}\n", unclear, "\nMachine A"].join(handover("Ann"))
    )
    expect output.contains("(6 coins)\n{unclear}")
    expect alone.output_of("go").contains("(6 coins)\n{unclear}")
    expect four_friends.output_of("{friends_to_pause(1)}, go").contains("{pause}{unclear}")
  })
}

test "a friend who is also the next to play keeps the screen" with scenarios {
  lines = "go, towel a, go, blouse a, go, smock a, go, tee a, go, mittens a, go, raincoat b, "
    + "go, hot, go, hot, go, done, go, done, Enter, "
    + "go, blouse a, go, dress a, go, tee a, go, towel a, go, raincoat b, go, smock b, "
    + "go, hot, done, go, done, Enter, "
    + "go, dress a, go, blouse a, go, towel a, go, tee a, go, smock a, go, hanky b, "
    + "go, hot, done, go, done, Enter"
  with_game(() => {
    output = two_friends.output_of(lines)
    [rajs, anns] = output.split_text(wiped).filter(shown => shown.count("Or inspect N") > 1)
      else panic("not just two screens had two turns")
    expect rajs.starts_with(handover("Raj")) and rajs.ends_with("You stand back.\n")
    expect rajs.contains("""
      You set machine A to hot.
      Otis sets machine B to cold.
      Priya sets machine C to cold.
      """)
    expect anns.starts_with(handover("Ann")) and anns.ends_with("You stand back.\n")
    expect anns.contains("You set machine C to hot.\nOtis stands back.\nPriya stands back.\n")

    // The computer leads in week 3, and its moves wait for Ann's go.
    expect output.contains("=== Week 3 of 4 ===\n{handover("Ann")}Otis puts something")
  })
}

test "at the pause, notes and look go by the washes alone" with scenarios {
  with_game(() => {
    output = four_friends.output_of("{friends_to_pause(1)}, notes, look, quit")
    [_, notes, look, quit] =
      output.split_text(pause).list() else panic("the pause didn't ask three times")
    expect notes.contains("  red sock          Raj  ")
    expect notes.contains("  summer dress      Ann  ")
    expect notes.contains("  yellow scarf      Ann or Lou  ")
    expect look.starts_with("Machine A, 0 of 5, Raj's dial\n") and not look.contains("hamper")
    expect quit == four_friends.goodbye()
  })
}

test "four friends play a whole game, and go by name in what they all watch" with scenarios {
  with_game(() => {
    lines = friends_to_pause(4)
    output = four_friends.output_of("{lines}, Enter")
    expect output.count("> Pass the keyboard") == 76 and output.count(wiped) == 76
    stood_back = four_friends.players.split(',').map(name => "{name} stands back.\n").join("")
    expect output.split_text(wiped).list()[19].starts_with("{stood_back}\nMachine A runs")
    expect output.contains(
      "  The culprit: Lou's blue jeans, which bled 40 drops of blue.\n\nWhere the dye is\n"
    )
    expect not output.contains(": \"")  // Nobody complains.

    (_, some(count)) = output.cut_text("coins  total\n") else panic("the game didn't end")
    totals = count.lines()[..4].map(line => line.words().list()).map(row => "{row[0]} {row[4]}")
    expect totals == ["Ann 101", "Lou 74", "Raj 69", "Kim 67"]
    expect count.contains("\nIt was Raj's red sock.\n")
    expect count.ends_with("\nAnn wins.\n{four_friends.replay_line()}")
    expect four_friends.output_of("{lines}, quit") == output
    expect four_friends.output_of(lines) == output
  })
}

// Returns the words of every wash, every tally and the final count, with Ann's name for yours. It
// leaves out the complaints, which only the computer makes.
fn results(output: Str) -> List<Text> {
  var lines = List<Text>(), is_result = false
  for line in output.lines() {
    if line.ends_with("The door opens:")
        or line.ends_with("stands empty.")
        or line == "=== The final count ===" {
      is_result = true
    } else if line.starts_with("> ") or line.starts_with("To play this deal again") {
      is_result = false
    }

    if is_result and not line.contains(": \"") {
      named = line.replace("You win!", "Ann wins.").replace("You", "Ann").replace("your", "Ann's")
      lines.push(named.words().list().join(" "))
    }
  }

  lines
}

test "people who copy the computer's moves get the same washes and scores" with scenarios {
  set_time_limit(120s)
  seed = each(1, 2)
  Played { lines, moves, .. } = Setup { seed }.played_directly()
  var copied = "", at_keyboard: Seat? = none
  for at, (seat, move) in moves {
    if seat != at_keyboard { copied += "go, " }
    copied += "{typed(move)}, "
    at_keyboard = seat

    // The fourth last call of a week is followed by its pause.
    if move == :done and moves[..=at].count(((_, made)) => made == :done) % 4 == 0 {
      copied += "Enter, "
      at_keyboard = none
    }
  }

  with_game(() => {
    together = Setup { seed, players: "Ann,Bea,Otis,Priya" }.output_of(copied)
    expect results(together) == results(Setup { seed }.output_of(lines))
    expect results(together).has("washes wardrobe coins total")
  })
}
