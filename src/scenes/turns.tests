// Playing alone: the moves, the mistakes and a whole game.
import server/scenarios { run_command }
import ../board { Seat }
import ../main { Played, Setup, alone, pause, to_last_pause, unclear, with_game }
import ../report
import ../roster { Roster }

test "the others' cards are announced face down" with scenarios {
  with_game(() => {
    expect alone.output_of("towel a").contains("""
      You put your hotel towel in machine A (#1).
      Bea puts something in machine B (#2).
      Otis puts something in machine C (#3).
      Priya puts something in machine C (#4).
      """)
  })
}

test "a mistake is explained, and costs neither a coin nor the turn" with scenarios {
  with_game(() => {
    prompt = "> Add a garment, as in \"towel a\". Or inspect N, pull N, help. (6 coins)\n"
    output = alone.output_of("sock a, hot, inspect 1, spin, towel a")
    expect output.contains(
      [
        "That isn't in your hamper.\n",
        "It isn't the time for that.\n",
        "No machine has a card with that number.\n",
        unclear,
        "You put your hotel towel in machine A (#1).\n",
      ].join(prompt)
    )
  })
}

test "the prompt suggests a machine with room, and trying a full one costs nothing" with scenarios {
  with_game(() => {
    expect Setup { seed: 26 }.output_of("trousers a, blanket a, cardigan a, cardigan b")
      .contains("""
        > Add a garment, as in "cardigan b". Or inspect N, pull N, help. (6 coins)
        That machine is full.
        > Add a garment, as in "cardigan b". Or inspect N, pull N, help. (6 coins)
        You put your ivory cardigan in machine B (#9).

        """)
  })
}

test "a line may end in CR LF or in nothing, and ? is help" with scenarios {
  with_game(() => {
    outcome = run_command(alone.arguments(), input: "towel a\r\n?\r\nlook")
    expect outcome.exit_code == 0 and outcome.stdout == alone.output_of("towel a, help, look")
  })
}

test "another's card stays face down until you pay to see it" with scenarios {
  with_game(() => {
    (before, some(after)) = alone.output_of("towel a, inspect 2, look").cut_text("You pay 1")
      else panic("nothing was inspected")
    expect before.contains("#2 Bea's, face down") and not before.contains("#2 Bea's ")
    expect after.contains("#2 Bea's ") and after.contains("#3 Otis's, face down")
    expect after.contains("You 0 (5), Bea 0 (6)")
  })
}

test "you can pull a garment out and play it elsewhere" with scenarios {
  with_game(() => {
    output = alone.output_of("towel a, pull 1, towel c")
    expect output.contains("You pay 2 and pull #1 out.\n")
    expect output.contains("You put your hotel towel in machine C (#5).\n")
  })
}

test "you can't pull another's card, pay to see your own, or overspend" with scenarios {
  with_game(() => {
    (_, some(after)) = alone.output_of(
      "towel a, pull 2, inspect 1, inspect 2, inspect 3, inspect 4, smock a, pull 1, pull 5"
    ).cut_text("(#4).\n") else panic("the first round wasn't played")
    expect after.contains("(6 coins)\nYou can only pull out your own.\n")
    expect after.contains("(6 coins)\nYou already know what that is.\n")
    expect after.contains("(1 coin)\nYou can't afford that.\n")
  })
}

test "between weeks, a move is refused and only Enter goes on" with scenarios {
  with_game(() => {
    week = "towel a, smock b, mittens c, hot, Enter"
    refused = "{pause}It isn't the time for that.\n"
    expect alone.output_of("{week}, dress a, inspect 1, Enter")
      .contains("{refused}{refused}{pause}\n=== Week 2 of 4 ===\n")
  })
}

test "the notes have a single drop in the singular" with scenarios {
  with_game(() => {
    expect alone.output_of("{to_last_pause}, notes")
      .contains("\n  summer dress      You                    clean, 1 drop\n")
  })
}

test "a whole game that's typed in goes as it does when it's played directly" with scenarios {
  set_time_limit(120s)
  setup = Setup { seed: each(1, 2, 3) }
  Played { game, lines, reports, .. } = setup.played_directly()
  standings = Seat.all.map(seat => game.standing(seat))
  ending = report.final_lines(standings, game.board.dyes, Roster.alone(), :you).join("\n")
  with_game(() => {
    output = setup.output_of(lines)
    expect output.ends_with("{ending}\n{setup.replay_line()}")
    expect output.count("Where the dye is") == 4
    for week in reports.chunks(3) {
      expect output.contains("\n\n{week.join("\n\n")}\n\nWhere the dye is\n")
    }
  })
}
