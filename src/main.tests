// These tests run the real main on a simulated machine.
import unix
import extra/tui
import server/scenarios { HostProcess, becomes_true, run_command, start_command }
import ./deck { Garment }

fn with_game(scene: fn()) { scenarios.run(main, autostart: false, scene) }

// A game's command line. With no players, it's a game alone.
data Setup { seed: Int = 7, players: Text = "" }

// With seed 7 you lead, with the towel, the smock, the mittens and the shorts in your hamper.
const alone = Setup {}
const two_friends = Setup { players: "Ann,Raj" }
const four_friends = Setup { players: "Ann,Raj,Kim,Lou" }

fn Setup.arguments(self) -> Text {
  if @players == "" { "--seed {@seed}" } else { "--seed {@seed} --players {@players}" }
}

fn Setup.roster(self) -> Roster {
  if @players == "" { Roster.alone() } else { Roster.parse(@players) }
}

// The lines to type are always written with commas between them, and "Enter" for an empty one, as
// in "towel a, Enter, quit". Nothing between two commas is no line at all.
fn each_line(lines: Str) -> List<Str> { lines.split_text(", ").filter(line => line != "") }

fn first_lines(lines: Str, count: Size) -> Text { each_line(lines)[..count].join(", ") }

fn keystrokes(lines: Str) -> Text {
  each_line(lines).map(line => if line == "Enter" { "\n" } else { "{line}\n" }).join("")
}

// Opens a turn for each of these moves.
fn with_go(moves: Str) -> Text { each_line(moves).map(move => "go, {move}").join(", ") }

// Types the lines and then ends the input. Returns all that was printed.
fn Setup.output_of(self, lines: Str) -> Text {
  outcome = run_command(@arguments(), input: keystrokes(lines))
  expect outcome.exit_code == 0 and outcome.stderr == ""
  outcome.stdout
}

const pause = "> Enter to go on. Or look a, b or c to see a wash again.\n"
const unclear = "I didn't follow that. Type \"help\" for the commands.\n"
const wiped = "--- screen wiped ---\n"

fn handover(name: Str) -> Text { "> Pass the keyboard to {name}, who types \"go\".\n" }

fn Setup.replay_line(self) -> Text { "To play this deal again: {@arguments()}\n" }

fn Setup.goodbye(self) -> Text { "You leave your washing to its fate.\n{@replay_line()}" }

// A whole game for `alone`. Each week's last line answers its pause.
const whole_game = "towel a, smock a, mittens a, hot, done, done, "
  + "dress c, towel c, smock c, done, done, "
  + "dress c, towel c, smock c, hot, done, done, "
  + "dress b, smock b, mittens b, hot, done, done"

const to_last_pause = first_lines(whole_game, 22)

const last_calls = "done, done, done, done"

const friends_moves: List<Text> = [
  "towel a, sock b, trousers c, shirt c, smock a, raincoat b, swimsuit b, blanket c, "
    + "mittens a, blouse a, hoodie a, cardigan c, hot, hot, cold",
  "sock a, trousers b, shirt b, dress c, raincoat a, sheet b, blanket b, towel c, "
    + "blouse b, hoodie a, cape c, smock c, hot, cold, hot",
  "trousers b, shirt c, dress c, blouse b, sheet b, blanket a, towel c, tee b, "
    + "swimsuit b, boxers a, smock c, sock c, cold, cold, hot",
  "jeans c, dress b, blouse a, polo a, shirt a, smock b, bathrobe a, vest a, "
    + "blanket b, mittens b, tee c, swimsuit b, cold, hot, cold",
]

// Returns what `four_friends` type, up to this week's pause.
fn friends_to_pause(week: Int) -> Text {
  friends_moves[..week].map(moves => with_go("{moves}, {last_calls}")).join(", Enter, ")
}

// In this deal, `pink_week` stains three garments by its pause.
const pink_friends = Setup { ..four_friends, seed: 3 }

const pink_week = with_go(
  "bathrobe c, sock a, trousers a, scarf b, blouse a, polo b, jeans b, boxers b, smock c, "
    + "vest a, hanky b, tee c, hot, cold, hot, {last_calls}"
)

fn typed(move: Move) -> Text {
  match move {
    :add(garment, machine) => "{garment.name} {machine.name}"
    :dial(temperature) => "{temperature}"
    :done => "Enter"
    :inspect(number) => "inspect {number}"
    :pull(number) => "pull {number}"
  }
}

// A game that was played directly, with the lines to type for it, its wash reports and its moves.
data Played { game: Game, lines: Text, reports: List<Text>, moves: List<(Seat, Move)> }

// `asides` are typed before each of the other lines.
fn Setup.played_directly(self, asides: Str = "") -> Played {
  roster = @roster()
  var game = Game(@seed), theirs = random.stream(@seed, 1), yours = random.new(0)
  var lines = List<Text>(), reports = List<Text>(), moves = List<(Seat, Move)>()
  var at_keyboard = roster.watcher()
  while game.board.turn() != :over {
    if game.board.turn() is :decide(seat, _) {
      edit rng = if roster.is_person(seat) { yours } else { theirs }
      move = housemate.choose(game.view(seat), edit rng)
      if roster.is_person(seat) {
        if seat != at_keyboard { lines.push("go") }
        at_keyboard = seat
        lines.push(typed(move))
      }

      game.play(move)
      moves.push((seat, move))
    } else if game.board.turn() is :wash(machine) {
      at_keyboard = roster.watcher()
      wash = game.run_machine()
      view = view_for(game, roster.watcher())
      reports.push(report.wash_lines(view, roster, machine, wash).join("\n"))
      if game.board.step % steps_per_week == 0 { lines.push("Enter") }
    }
  }

  Played { game, lines: lines.map(line => "{asides}, {line}").join(", "), reports, moves }
}

test "a whole game that's typed in goes as it does when it's played directly" with scenarios {
  set_time_limit(120s)
  setup = Setup { seed: each(1, 2, 3) }
  Played { game, lines, reports, .. } = setup.played_directly()
  standings = Seat.all.map(seat => game.standing(seat))
  ending = report.final_lines(standings, game.board.dyes, Roster.alone(), :you).join("\n")
  with_game(() => {
    output = setup.output_of(lines)
    expect output.ends_with("{ending}\n{setup.replay_line()}")
    expect output.count("Where the dye is") == 4
    for week in reports.chunks(3) {
      expect output.contains("\n\n{week.join("\n\n")}\n\nWhere the dye is\n")
    }
  })
}

// Reads a game's output as a player would, and keeps its own record of what they may know.
type Onlooker {
  viewer: Seat?,  // none for one who only sees what everyone does
  roster: Roster,
  owners: Map<Garment, Seat>,
  known: Set<Garment>,          // those that are yours, or that you've inspected or seen washed
  paid_for: Set<Text> = Set(),  // this week's inspected cards, such as "#3"
  heading: Text = "",           // the last line that wasn't indented
}

fn Onlooker.new(game: Game, viewer: Seat?, roster: Roster) -> Onlooker {
  var owners = Map<Garment, Seat>()
  for seat in Seat.all {
    for garment in game.standing(seat).wardrobe { owners[garment] = seat }
  }

  known = Set.of(Garment.all.filter(garment => owners[garment] == viewer))
  Onlooker { viewer, roster, owners, known }
}

fn Onlooker.could_hold(self, seat: Seat, garment: Garment) -> Bool {
  if @known.has(garment) { return @owners.get(garment) == seat }

  not @known.any(other => other.pile == garment.pile and @owners.get(other) == seat)
}

fn Onlooker.whose(self, garment: Garment) -> Text {
  if Seat.all.count(seat => @could_hold(seat, garment)) > 1 { return "somebody's" }

  @roster.possessive(@owners[garment], @viewer)
}

fn Onlooker.read(edit self, line: Str) {
  words = line.split_in(ascii_set(" .,:\"()")).filter(word => word != "")
  named = Garment.all.filter(garment => words.has(garment.name))
  if not line.starts_with(" ") { @heading = line }
  if line.starts_with("=== Week") { @paid_for.clear() }

  if line.starts_with("You pay 1 to inspect") {
    @paid_for.add(words[5])
    @known.extend(named)
  } else if @heading.ends_with("The door opens:") {
    @known.extend(named)
  } else if @heading == "Who could hold what" {
    for garment in named {
      expect Seat.all.all(
        seat => words.has(@roster.title(seat, @viewer)) == @could_hold(seat, garment)
      )
    }
  } else if @heading == "Where the dye is" {
    for garment in named {
      expect line.ends_with(" in {@whose(garment)} {garment.title}")
    }
  } else if words.first() is some(card) and @paid_for.has(card) {
    expect named.size == 1 and @known.has(named[0])
  } else if not line.contains("could hide:") {
    expect named.all(garment => @owners.get(garment) == @viewer)
  }
}

test "no line names another's garment, unless you paid to see it or it's washed" with scenarios {
  set_time_limit(120s)
  setup = Setup { seed: each(4, 5, 6, 7) }
  Played { game, lines, .. } = setup.played_directly(asides: "look, notes, dye")
  with_game(() => {
    output = setup.output_of(lines)
    (during, some(_)) = output.trim_prefix(guide.welcome(Roster.alone()))
        .cut_text("=== The final count ===")
      else panic("the game didn't end")
    var onlooker = Onlooker(game, :you, Roster.alone())
    for line in during.lines() { onlooker.read(line) }
  })
}

test "the others' cards are announced face down" with scenarios {
  with_game(() => {
    expect alone.output_of("towel a").contains("""
      You put your hotel towel in machine A (#1).
      Bea puts something in machine B (#2).
      Otis puts something in machine C (#3).
      Priya puts something in machine C (#4).
      """)
  })
}

test "a mistake is explained, and costs neither a coin nor the turn" with scenarios {
  with_game(() => {
    prompt = "> Add a garment, as in \"towel a\". Or inspect N, pull N, help. (6 coins)\n"
    output = alone.output_of("sock a, hot, inspect 1, spin, towel a")
    expect output.contains(
      [
        "That isn't in your hamper.\n",
        "It isn't the time for that.\n",
        "No machine has a card with that number.\n",
        unclear,
        "You put your hotel towel in machine A (#1).\n",
      ].join(prompt)
    )
  })
}

test "another's card stays face down until you pay to see it" with scenarios {
  with_game(() => {
    (before, some(after)) = alone.output_of("towel a, inspect 2, look").cut_text("You pay 1")
      else panic("nothing was inspected")
    expect before.contains("#2 Bea's, face down") and not before.contains("#2 Bea's ")
    expect after.contains("#2 Bea's ") and after.contains("#3 Otis's, face down")
    expect after.contains("You 0 (5), Bea 0 (6)")
  })
}

test "you can pull a garment out and play it elsewhere" with scenarios {
  with_game(() => {
    output = alone.output_of("towel a, pull 1, towel c")
    expect output.contains("You pay 2 and pull #1 out.\n")
    expect output.contains("You put your hotel towel in machine C (#5).\n")
  })
}

test "you can't pull another's card, pay to see your own, or overspend" with scenarios {
  with_game(() => {
    (_, some(after)) = alone.output_of(
      "towel a, pull 2, inspect 1, inspect 2, inspect 3, inspect 4, smock a, pull 1, pull 5"
    ).cut_text("(#4).\n") else panic("the first round wasn't played")
    expect after.contains("(6 coins)\nYou can only pull out your own.\n")
    expect after.contains("(6 coins)\nYou already know what that is.\n")
    expect after.contains("(1 coin)\nYou can't afford that.\n")
  })
}

test "between weeks, a move is refused and only Enter goes on" with scenarios {
  with_game(() => {
    week = "towel a, smock b, mittens c, hot, Enter"
    refused = "{pause}It isn't the time for that.\n"
    expect alone.output_of("{week}, dress a, inspect 1, Enter")
      .contains("{refused}{refused}{pause}\n=== Week 2 of 4 ===\n")
  })
}

// Plays alone up to a pause, and returns the culprits of that week's wash in this machine.
fn culprits_in(machine: Machine, seed: Int, lines: Str) -> List<Text> {
  output = Setup { seed }.output_of(lines)
  wash = output.split_text("\n\n")
      .list()
      .last_where(block => block.starts_with("Machine {machine.letter} runs"))
    else panic("the machine never ran")
  wash.lines().filter_map(line => line.strip_prefix("  The culprit: ")).map(line => "{line}")
}

test "a stain of two colors has two culprits" with scenarios {
  with_game(() => {
    expect culprits_in(:b, 20, "dress b, sock a, polo b, warm, done") == [
      "Priya's blue jeans, which bled 180 drops of blue.",
      "Bea's yellow scarf, which bled 108 drops of yellow.",
    ]
  })
}

test "two colors that tie are both blamed, and a trace of the third isn't" with scenarios {
  lines = "cardigan c, sock c, shorts b, warm, done, done, sock c, cardigan a, bathrobe a, done"
  with_game(() => {
    expect culprits_in(:a, -397, lines) == [
      "your ivory cardigan, which passed on 82 drops of red.",
      "Bea's yellow scarf, which bled 108 drops of yellow.",
    ]
  })
}

test "a color that's exactly a fifth of the gain is blamed" with scenarios {
  lines = "blanket a, tee a, mittens a, hot, done, done, sock b, mittens c, tee a, done"
  with_game(() => {
    expect culprits_in(:c, 387, lines) == [
      "Priya's blue jeans, which bled 18 drops of blue.",
      "Otis's yellow scarf, which bled 10 drops of yellow.",
    ]
  })
}

test "a stain of three colors has its culprits in the order red, blue, yellow" with scenarios {
  lines = "sheet a, tee a, mittens a, hot, done, done, sheet b, mittens c, jeans c, done"
  with_game(() => {
    expect culprits_in(:c, 1016, lines) == [
      "your woolly mittens, which passed on 108 drops of red.",
      "your blue jeans, which bled 180 drops of blue.",
      "Priya's yellow scarf, which bled 86 drops of yellow.",
    ]
  })
}

test "the seed, which would give the deal away, is printed only as you leave" with scenarios {
  with_game(() => {
    output = Setup { seed: 987654 }.output_of("rules, help, look, notes")
    expect output.count("987654") == 1 and output.ends_with("--seed 987654\n")
  })
}

test "quitting, or the end of the input, leaves politely" with scenarios {
  with_game(() => {
    lines = each("", "quit, towel a", "rules, help, notes")
    expect alone.output_of(lines).ends_with("(6 coins)\n{alone.goodbye()}")
  })
}

test "leaving after the last wash prints just what going on does" with scenarios {
  set_time_limit(120s)
  with_game(() => {
    finished = alone.output_of(whole_game)
    expect finished.ends_with("""
      > Enter to go on. Or look a, b or c to see a wash again.

      === The final count ===
               washes  wardrobe  coins  total
        You        79        16      6    101
        Priya      52        16      2     70
        Otis       45        16      6     67
        Bea        50        13      1     64

      It was Bea's red sock.
        Stained for good: Bea's white tee, in baby blue.

      You win!
      To play this deal again: --seed 7

      """)
    for leaving in ["quit", "q", ""] {
      expect alone.output_of("{to_last_pause}, {leaving}") == finished
    }
  })
}

test "quitting at the very last call runs no machine, and names no winner" with scenarios {
  with_game(() => {
    (_, some(week)) = alone.output_of("{first_lines(whole_game, 21)}, quit").cut_text("=== Week 4")
      else panic("the last week didn't begin")
    expect not week.contains("The door opens") and not week.contains("The final count")
    last_call = "> Last call: Enter to wash. Or inspect N, pull N, help. (6 coins)\n"
    expect week.ends_with(last_call + alone.goodbye())
  })
}

// Returns all that had been printed when each line of input was asked for.
fn screens_at_prompts(output: Str) -> List<Text> {
  var screens = List<Text>(), printed = ""
  for line in output.lines() {
    printed += "{line}\n"
    if line.starts_with("> ") { screens.push(printed) }
  }

  screens
}

// A game that's cut short at a prompt. `lines` lead up to it, `printed` is the output so far, and
// `expected` is the whole output once the game has ended there.
data Cut { lines: Text, printed: Text, expected: Text }

// Cuts a whole game at each of its prompts. If every wash has run, it has to end as the whole game
// does. Otherwise a friend's turn has to be wiped, and then only `farewell` may be printed.
fn every_cut(setup: Setup, lines: Str, farewell: Str) -> List<Cut> {
  finished = setup.output_of(lines)
  expect finished.count("=== The final count ===") == 1

  var cuts = List<Cut>()
  for answered, printed in screens_at_prompts(finished) {
    washes = printed.count("The door opens:") + printed.count("stands empty.")
    is_turn = printed.ends_with(" coins)\n") or printed.ends_with(" coin)\n")
    wiping = if is_turn and setup.roster().is_shared() { wiped } else { "" }
    expected = if washes == 12 { finished } else { printed + wiping + farewell }
    cuts.push(Cut { lines: first_lines(lines, answered), printed, expected })
  }

  cuts
}

fn leave_at_every_prompt(setup: Setup, lines: Str, leaving: Str) {
  for cut in every_cut(setup, lines, farewell: setup.goodbye()) {
    expect setup.output_of("{cut.lines}, {leaving}") == cut.expected
  }
}

test "wherever you leave, there's a final count exactly if every wash has run" with scenarios {
  set_time_limit(120s)
  (setup, leaving) = each((Setup { seed: 1 }, "quit"), (Setup { seed: 2 }, ""))
  lines = setup.played_directly().lines
  with_game(() => leave_at_every_prompt(setup, lines, leaving))
}

test "wherever friends leave, a turn is wiped first, and only a finished game is counted"
    with scenarios {
  set_time_limit(120s)
  leaving = each("quit", "")
  with_game(() => leave_at_every_prompt(four_friends, "{friends_to_pause(4)}, Enter", leaving))
}

test "wherever a signal comes, there's a final count exactly if every wash has run" with scenarios {
  set_time_limit(120s)
  setup = Setup { ..each(alone, two_friends), seed: 3 }
  lines = setup.played_directly().lines
  with_game(() => {
    for cut in every_cut(setup, lines, farewell: "") {
      signals: List<unix.SignalKind> = if cut.printed.ends_with(pause) {
        [:int, :quit, :term, :hup]
      } else {
        [:int]
      }

      for signal in signals {
        process = start_command(setup.arguments())
        process.type_text(keystrokes(cut.lines))
        expect becomes_true(1m, () => process.stdout() == cut.printed)
        process.signal(signal)
        expect process.wait_for_exit(1s) == Int(signal.exit_code())
        expect process.stdout() == cut.expected and process.stderr() == ""
      }
    }
  })
}

test "after the last wash, look says that the washing is done" with scenarios {
  set_time_limit(120s)
  with_game(() => {
    ending = "\n=== The final count ==="
    answer = """
      All the washing is done.
      Points (and coins): You 79 (6), Bea 50 (1), Otis 45 (6), Priya 52 (2)

      """
    expect alone.output_of("{to_last_pause}, look, quit")
      == alone.output_of(whole_game).replace(ending, answer + pause + ending)
  })
}

test "after week 3, look shows the week to come, and quitting abandons it" with scenarios {
  with_game(() => {
    output = alone.output_of("{first_lines(whole_game, 16)}, look, quit")
    expect not output.contains("The final count")
    answer = """
      Machine A, 0 of 5, Priya's dial
      Machine B, 0 of 5, your dial
      Machine C, 0 of 5, Bea's dial
      Your hamper
        summer dress      5 points  soak 2  clean, 2 drops
        painter's smock   3 points  soak 2  clean, 2 drops
        woolly mittens    2 points  soak 1  clean
        nylon shorts      1 point   soak 0  clean
      Points (and coins): You 60 (6), Bea 41 (2), Otis 36 (6), Priya 39 (3)

      """
    expect output.ends_with(pause + answer + pause + alone.goodbye())
  })
}

test "dye lists who holds each color, and asks the same prompt again" with scenarios {
  setup = Setup { seed: 59 }
  week = "blouse a, towel a, polo a, hot, done"
  list = """
    Where the dye is
      red    1095 drops in clothes +  405 rinsed away = 1500
              405 in your hotel towel
              270 in your silk blouse
              270 in your tennis polo
              150 in Priya's red sock
      blue    146 drops in clothes +   54 rinsed away =  200
               54 in your hotel towel
               36 in your silk blouse
               36 in your tennis polo
               20 in Otis's blue jeans
      yellow   12 drops in clothes +  108 rinsed away =  120
               12 in Bea's yellow scarf

    """
  with_game(() => {
    expect setup.output_of("{week}, dye").ends_with("{pause}{list}{pause}{setup.goodbye()}")

    output = setup.output_of("{week}, dye, done, DYE")
    [prompt, _, _] = output.lines().last_items(3) else panic("too little was printed")
    expect prompt.starts_with("> Add a garment") and prompt.ends_with("(6 coins)")
    expect output.ends_with("{prompt}\n{list}{prompt}\n{setup.goodbye()}")
  })
}

test "after the last wash, dye lists even one drop, and the count is the same" with scenarios {
  set_time_limit(120s)
  list = """
    Where the dye is
      red       9 drops in clothes + 1491 rinsed away = 1500
                3 in your hotel towel
                2 in Priya's interview shirt
                2 in Bea's red sock
                1 in your summer dress
                1 in your painter's smock
      blue    176 drops in clothes +   24 rinsed away =  200
              160 in Priya's blue jeans
               16 in Bea's white tee
      yellow  120 drops in clothes +    0 rinsed away =  120
              120 in your yellow scarf

    """
  ending = "\n=== The final count ==="
  with_game(() => {
    expect alone.output_of("{to_last_pause}, dye, Enter")
      == alone.output_of(whole_game).replace(ending, list + pause + ending)
  })
}

test "help has a line for dye, which takes no color" with scenarios {
  with_game(() => {
    output = alone.output_of("help, dye red")
    expect output.contains("\ndye           show which clothes hold the dye\n")
    expect output.contains("(6 coins)\n{unclear}")
  })
}

test "a wash that's seen again on a terminal has the same colors" with scenarios {
  with_game(() => {
    process = start_command(alone.arguments(), has_terminal: true)
    process.type_text(keystrokes("{first_lines(whole_game, 5)}, look b, quit"))
    expect process.wait_for_exit(1m) == 0
    expect process.terminal_output().count("  Bea's \u{1b}[38;5;196mred sock\u{1b}[0m ") == 2
  })
}

test "dye colors the dyed garments on a terminal" with scenarios {
  with_game(() => {
    process = start_command(alone.arguments(), has_terminal: true)
    process.type_text(keystrokes("dye, quit"))
    expect process.wait_for_exit(1m) == 0
    expect process.terminal_output()
      .contains("1500 in somebody's \u{1b}[38;5;196mred sock\u{1b}[0m")
  })
}

test "there's color on a terminal, and none in a pipe" with scenarios {
  with_game(() => {
    expect not alone.output_of("notes").contains("\u{1b}")

    process = start_command(alone.arguments(), has_terminal: true)
    process.type_text(keystrokes("notes, quit"))
    expect process.wait_for_exit(1m) == 0
    expect process.terminal_output().contains("\u{1b}[38;5;196mred sock\u{1b}[0m")
  })
}

test "NO_COLOR turns the color off" with scenarios {
  with_game(() => {
    process = start_command("NO_COLOR=1 {alone.arguments()}", has_terminal: true)
    process.type_text(keystrokes("notes, quit"))
    expect process.wait_for_exit(1m) == 0
    expect process.terminal_output().contains("red sock")
    expect not process.terminal_output().contains("\u{1b}")
  })
}

test "a seed that isn't a number is refused" with scenarios {
  with_game(() => { expect run_command("--seed pink").exit_code == 2 })
}

test "a bad list of players is refused, and nothing else is printed" with scenarios {
  with_game(() => {
    for (players, why) in [
      ("Ann", "two to four"),
      ("A,B,C,D,E", "two to four"),
      ("''", "two to four"),
      ("Ann,ann", "twice"),
      ("Ann,", "1 to 10 letters"),
      ("Ann,R2", "1 to 10 letters"),
      ("Ann,Christopher", "1 to 10 letters"),
      ("You,Raj", "\"you\""),
      ("otis,Raj", "computer housemate"),
    ] {
      outcome = run_command("--seed 7 --players {players}")
      expect outcome.exit_code == 2 and outcome.stdout == "" and outcome.stderr.contains(why)
    }
  })
}

test "nobody can be called somebody, though a longer name may begin with it" with scenarios {
  with_game(() => {
    outcome = run_command("--players Ann,SomeBody")
    expect outcome.exit_code == 2 and outcome.stdout == ""
    expect outcome.stderr == "red-sock: --players can't call anyone \"somebody\" (see --help)\n"

    setup = Setup { players: "somebodys,Ann" }
    expect setup.output_of("quit").ends_with(handover("somebodys") + setup.goodbye())
  })
}

test "the welcome names all four housemates, and the first is asked for go" with scenarios {
  with_game(() => {
    for (players, house) in [
      ("Ann,Bea", "Ann, Bea, Otis and Priya"),
      ("Bea,Ann", "Bea, Ann, Otis and Priya"),
      ("Priya,Otis,Bea,Ann", "Priya, Otis, Bea and Ann"),
      ("Alexandria,q", "Alexandria, q, Otis and Priya"),
    ] {
      setup = Setup { players }
      output = setup.output_of("quit")
      expect output.contains("\n{house} share three washing machines, to save money.\n")
      expect output.ends_with("of 4 ===\n" + handover(players.cut(',').0) + setup.goodbye())
    }
  })
}

test "each friend has the screen to themselves, from go to the wipe" with scenarios {
  with_game(() => {
    output = two_friends.output_of("go, towel a, go, inspect 1, sock b, go, quit")
    [anns, rajs, anns_again, ending] = output.split_text(wiped).list() else panic("not three wipes")
    expect anns.ends_with("You put your hotel towel in machine A (#1).\n")
    expect rajs.starts_with(handover("Raj") + "Ann puts something in machine A (#1).\n\nMachine A")
    expect rajs.contains("#1 Ann's, face down\n") and rajs.contains("Machine B, 0 of 5, your dial")
    expect rajs.contains("\n  red sock  ")
    expect rajs.contains("You pay 1 to inspect #1. It's Ann's hotel towel (clean).\n")
    expect anns_again.starts_with(
      handover("Ann") + """
        Raj pays 1 to inspect #1, one of yours.
        Raj puts something in machine B (#2).
        Otis puts something in machine C (#3).
        Priya puts something in machine B (#4).

        Machine A
        """
    )
    expect anns_again.ends_with("(6 coins)\n")
    expect ending == two_friends.goodbye()
  })
}

test "only go opens a turn, and until then every card is face down" with scenarios {
  with_game(() => {
    output = two_friends.output_of("go, towel a, Enter, inspect 1, look, notes, quit")
    [_, enter, inspect, look, notes, quit] =
      output.split_text(handover("Raj")).list() else panic("Raj wasn't asked five times")
    expect enter == "It isn't the time for that.\n" and inspect == enter
    expect look == """
      Machine A, 1 of 5, Ann's dial
         #1 Ann's, face down
      Machine B, 0 of 5, Raj's dial
      Machine C, 0 of 5, Otis's dial
      Points (and coins): Ann 0 (6), Raj 0 (6), Otis 0 (6), Priya 0 (6)

      """
    expect notes.count("  Ann or Raj or Otis or Priya  ") == Garment.all.size
    expect quit == two_friends.goodbye() and output.count(wiped) == 1
  })
}

test "a handover answers rules, help and nonsense, and go means nothing elsewhere" with scenarios {
  with_game(() => {
    output = two_friends.output_of("rules, help, go on, GO, go")
    expect output.contains(
      ["", "{guide.rules()}\n", "{command.help}\n", unclear, "\nMachine A"].join(handover("Ann"))
    )
    expect output.contains("(6 coins)\n{unclear}")
    expect alone.output_of("go").contains("(6 coins)\n{unclear}")
    expect four_friends.output_of("{friends_to_pause(1)}, go").contains("{pause}{unclear}")
  })
}

test "a friend who is also the next to play keeps the screen" with scenarios {
  lines = "go, towel a, go, blouse a, go, smock a, go, tee a, go, mittens a, go, raincoat b, "
    + "go, hot, go, hot, go, done, go, done, Enter, "
    + "go, blouse a, go, dress a, go, tee a, go, towel a, go, raincoat b, go, smock b, "
    + "go, hot, done, go, done, Enter, "
    + "go, dress a, go, blouse a, go, towel a, go, tee a, go, smock a, go, hanky b, "
    + "go, hot, done, go, done, Enter"
  with_game(() => {
    output = two_friends.output_of(lines)
    [rajs, anns] = output.split_text(wiped).filter(shown => shown.count("Or inspect N") > 1)
      else panic("not just two screens had two turns")
    expect rajs.starts_with(handover("Raj")) and rajs.ends_with("You stand back.\n")
    expect rajs.contains("""
      You set machine A to hot.
      Otis sets machine B to cold.
      Priya sets machine C to cold.
      """)
    expect anns.starts_with(handover("Ann")) and anns.ends_with("You stand back.\n")
    expect anns.contains("You set machine C to hot.\nOtis stands back.\nPriya stands back.\n")

    // The computer leads in week 3, and its moves wait for Ann's go.
    expect output.contains("=== Week 3 of 4 ===\n{handover("Ann")}Otis puts something")
  })
}

test "four friends play a whole game, and go by name in what they all watch" with scenarios {
  with_game(() => {
    lines = friends_to_pause(4)
    output = four_friends.output_of("{lines}, Enter")
    expect output.count("> Pass the keyboard") == 76 and output.count(wiped) == 76
    stood_back = four_friends.players.split(',').map(name => "{name} stands back.\n").join("")
    expect output.split_text(wiped).list()[19].starts_with("{stood_back}\nMachine A runs")
    expect output.contains(
      "  The culprit: Lou's blue jeans, which bled 40 drops of blue.\n\nWhere the dye is\n"
    )
    expect not output.contains(": \"")  // Nobody complains.

    (_, some(count)) = output.cut_text("coins  total\n") else panic("the game didn't end")
    totals = count.lines()[..4].map(line => line.words().list()).map(row => "{row[0]} {row[4]}")
    expect totals == ["Ann 101", "Lou 74", "Raj 69", "Kim 67"]
    expect count.contains("\nIt was Raj's red sock.\n")
    expect count.ends_with("\nAnn wins.\n{four_friends.replay_line()}")
    expect four_friends.output_of("{lines}, quit") == output
    expect four_friends.output_of(lines) == output
  })
}

test "at the pause, notes and look go by the washes alone" with scenarios {
  with_game(() => {
    output = four_friends.output_of("{friends_to_pause(1)}, notes, look, quit")
    [_, notes, look, quit] =
      output.split_text(pause).list() else panic("the pause didn't ask three times")
    expect notes.contains("  red sock          Raj  ")
    expect notes.contains("  summer dress      Ann  ")
    expect notes.contains("  yellow scarf      Ann or Lou  ")
    expect look.starts_with("Machine A, 0 of 5, Raj's dial\n") and not look.contains("hamper")
    expect quit == four_friends.goodbye()
  })
}

test "at the pause, and only there, look a shows that wash again" with scenarios {
  wash = """
    Machine A runs hot. The door opens:
      Raj's red sock           bleeds              1500 -> 150 drops   +4
      Kim's cricket trousers   flamingo pink       0 -> 336 drops      STAINED
      Ann's silk blouse        flamingo pink       0 -> 336 drops      STAINED
      Raj's string vest        bubblegum pink      0 -> 168 drops      STAINED
      The culprit: Raj's red sock, which bled 1350 drops of red.

    """
  lines = "{pink_week}, LOOK A, look d, Enter, look a, go, look a"
  with_game(() => {
    output = pink_friends.output_of(lines)
    expect output.contains("{pause}{wash}{pause}{unclear}{pause}\n=== Week 2 of 4 ===\n")
    expect output.contains("{handover("Raj")}{unclear}{handover("Raj")}\nMachine A")
    expect output.contains("(6 coins)\n{unclear}> Add a garment")
  })
}

test "help has a line for look a, which shows an empty machine too" with scenarios {
  moves = "towel a, sock b, trousers c, shirt c, smock a, raincoat b, swimsuit b, blanket b, "
    + "mittens a, blouse a, hoodie a, cardigan b, hot, hot, cold, done, done"
  lines = "{with_go(moves)}, go, pull 3, done, go, pull 4, done"
  with_game(() => {
    output = four_friends.output_of("{lines}, help, look c")
    expect output.contains(
      "\nlook a        at the pause after the washes, show that machine's wash again\n"
    )
    expect output.contains("{pause}Machine C stands empty.\n{pause}")
  })
}

test "dye goes by names at a pause and a handover, and says your on a turn" with scenarios {
  list = """
    Where the dye is
      red     990 drops in clothes +  510 rinsed away = 1500
              336 in Ann's silk blouse
              336 in Kim's cricket trousers
              168 in Raj's string vest
              150 in Raj's red sock
      blue    180 drops in clothes +   20 rinsed away =  200
              160 in Kim's blue jeans
               10 in Raj's tennis polo
                5 in Lou's lucky boxers
                5 in Kim's spare hanky
      yellow  108 drops in clothes +   12 rinsed away =  120
               96 in Lou's yellow scarf
                6 in Raj's tennis polo
                3 in Lou's lucky boxers
                3 in Kim's spare hanky

    """
  lines = "{pink_week}, dye, done, dye, go, dye"
  with_game(() => {
    output = pink_friends.output_of(lines)
    expect output.contains("{pause}{list}{pause}\n=== Week 2 of 4 ===\n")
    expect output.contains("{handover("Raj")}{list}{handover("Raj")}\nMachine A")
    expect output.contains("(6 coins)\n{list.replace("Raj's", "your")}> Add a garment")
  })
}

// Takes each answer to "dye", and the prompt that it repeats, out of a game's output. Returns the
// rest of the lines, and the answers.
fn without_dye_lists(output: Str) -> (List<Str>, List<List<Str>>) {
  var rest = List<Str>(), lists = List<List<Str>>(), is_listing = false
  for line in output.lines() {
    if line == "Where the dye is" and rest.last() != "" {
      lists.push([])
      is_listing = true
    } else if not is_listing {
      rest.push(line)
    } else if line.starts_with("> ") {
      expect line == rest.last()
      is_listing = false
    } else {
      lists[lists.size - 1].push(line)
    }
  }

  (rest, lists)
}

test "dye adds up at every prompt, and the game goes on as if nobody had asked" with scenarios {
  set_time_limit(120s)
  setup = each(Setup { seed: 1 }, Setup { ..two_friends, seed: 2 })
  lines = setup.played_directly().lines
  asking = each_line(lines).map(line => "dye, {line}").join(", ")
  with_game(() => {
    output = setup.output_of(asking)
    (rest, lists) = without_dye_lists(output)
    expect rest == setup.output_of(lines).lines()
    expect lists.size == each_line(lines).size

    for list in lists {
      var unlisted = 0
      for line in list {
        drops = line[9..13].trim().to_int() else panic("a number is out of its column")
        if line.contains("drops in clothes") {
          expect unlisted == 0
          unlisted = drops
        } else {
          unlisted -= drops
        }
      }

      expect unlisted == 0
    }
  })
}

test "each wash can be seen again at its pause, just as it was, and nothing else changes"
    with scenarios {
  set_time_limit(120s)
  setup = each(
    Setup { seed: 7 },
    Setup { seed: 8 },
    Setup { ..two_friends, seed: 9 },
    Setup { seed: 10, players: "Bea,Alexandria,q" },
  )
  lines = setup.played_directly().lines
  with_game(() => {
    plain = setup.output_of(lines)
    var asking = "", expected = "", done = 0
    for answered, printed in screens_at_prompts(plain) {
      latest = printed[done..]
      done = printed.size
      expected += latest
      if latest.ends_with(pause) {
        // The three washes and the tally each come after a blank line.
        washes = latest.split_text("\n\n").list().last_items(4).map(block => "{block}\n")
        for machine in [Machine.c, :a, :b, :a] {
          asking += "look {machine.name}, "
          expected += washes[Int(machine)] + pause
        }
      }

      asking += "{each_line(lines)[answered]}, "
    }

    expect asking.count("look c") == weeks
    expect setup.output_of(asking) == expected + plain[done..]
  })
}

// An input that can't be read past its first line.
type BrokenInput { line: Text? }

BrokenInput is Stdin {
  fn read(self, _max_bytes: Int) -> Stdin.read { panic("a Reader uses read_into") }

  fn read_into(edit self, edit into: [u8]) -> Stdin.read_into {
    line = @line.take() else return :failed(:denied)
    for at, byte in line.bytes { into[at] = byte }
    :ok(line.size)
  }

  fn open_file(self) -> Stdin.open_file { :stream }

  fn stat_file(self) -> Stdin.stat_file { :stream }
}

test "an error in reading the input wipes a turn, and exits with 2 and nothing more" {
  (line, last_line) = each(("go", wiped), ("look", handover("Ann")))
  with Stdin = BrokenInput { line: keystrokes(line) } { expect run(7, two_friends.roster()) == 2 }

  expect Console.print.calls.last() is some(call) and "{call.args.t}\n" == last_line
}

test "people who copy the computer's moves get the same washes and scores" with scenarios {
  set_time_limit(120s)
  seed = each(1, 2)
  Played { lines, moves, .. } = Setup { seed }.played_directly()
  var copied = "", at_keyboard: Seat? = none
  for at, (seat, move) in moves {
    if seat != at_keyboard { copied += "go, " }
    copied += "{typed(move)}, "
    at_keyboard = seat

    // The fourth last call of a week is followed by its pause.
    if move == :done and moves[..=at].count(((_, made)) => made == :done) % 4 == 0 {
      copied += "Enter, "
      at_keyboard = none
    }
  }

  with_game(() => {
    together = Setup { seed, players: "Ann,Bea,Otis,Priya" }.output_of(copied)
    expect results(together) == results(Setup { seed }.output_of(lines))
    expect results(together).has("washes wardrobe coins total")
  })
}

// Returns the words of every wash, every tally and the final count, with Ann's name for yours. It
// leaves out the complaints, which only the computer makes.
fn results(output: Str) -> List<Text> {
  var lines = List<Text>(), is_result = false
  for line in output.lines() {
    if line.ends_with("The door opens:")
        or line.ends_with("stands empty.")
        or line == "=== The final count ===" {
      is_result = true
    } else if line.starts_with("> ") or line.starts_with("To play this deal again") {
      is_result = false
    }

    if is_result and not line.contains(": \"") {
      named = line.replace("You win!", "Ann wins.").replace("You", "Ann").replace("your", "Ann's")
      lines.push(named.words().list().join(" "))
    }
  }

  lines
}

// Splits what's printed between two wipes into what everyone watches and what follows the "go",
// and says who typed that.
fn split_at_go(shown: Str, roster: Roster) -> (List<Str>, Seat?, List<Str>) {
  lines = shown.lines()
  at = lines.find_last_where(line => line.starts_with("> Pass the keyboard"))
    else return (lines, none, [])
  seat = Seat.all.first_where(seat => "{lines[at]}\n" == handover(roster.name(seat)))
    else panic("a stranger was asked for go")
  (copy lines[..=at], seat, copy lines[at + 1..])
}

test "a friend's screen has only what they may know, and any other what everyone does"
    with scenarios {
  set_time_limit(120s)
  setup = each(
    Setup { ..two_friends, seed: 4 },
    Setup { seed: 5, players: "Bea,Alexandria,q" },
    Setup { ..four_friends, seed: 6 },
  )
  roster = setup.roster()
  Played { game, lines, .. } = setup.played_directly(asides: "look, notes, dye")
  with_game(() => {
    output = setup.output_of(lines)
    (during, some(_)) = output.trim_prefix(guide.welcome(roster))
        .cut_text("=== The final count ===")
      else panic("the game didn't end")
    expect during.contains("You pay 1 to inspect")

    var everyone = Onlooker(game, none, roster)
    var friends = Seat.all.map(seat => Onlooker(game, seat, roster))
    for shown in during.split_text(wiped) {
      (watched, viewer, private) = split_at_go(shown, roster)
      for line in watched {
        expect not line.contains("could hide") and not line.starts_with("You")
        everyone.read(line)
        if line.starts_with("=== Week") {
          for edit friend in friends { friend.read(line) }
        }
      }

      if viewer is some(seat) {
        edit friend = friends[Int(seat)]
        friend.known.add_all(everyone.known)
        for line in private {
          expect not line.split_in(ascii_set(" .,'")).has(roster.name(seat))
          friend.read(line)
        }
      }
    }
  })
}

// Returns all that can be read on the terminal, by scrolling back too.
fn readable(process: HostProcess) -> Text {
  var pane = tui.Pane.new(80, 10, 1000)
  _ = pane.push(process.terminal_output().bytes)
  List.filled_by(pane.scrollback_size() + 1, back => pane.frame(back).text()).join("\n")
}

test "a terminal's screen and scrollback are cleared, with or without color" with scenarios {
  with_game(() => {
    process =
      start_command("{each("", "NO_COLOR=1")} {two_friends.arguments()}", has_terminal: true)
    process.type_text(keystrokes("go, rules"))
    expect becomes_true(1m, () => readable(process).contains("The odds."))
    expect readable(process).contains("woolly mittens")

    process.type_text(keystrokes("towel a"))
    expect becomes_true(1m, () => readable(process).contains("keyboard to Raj"))
    expect readable(process).trim() == handover("Raj").trim()

    process.type_text(keystrokes("go, inspect 1, sock b, go, quit"))
    expect process.wait_for_exit(1m) == 0
    expect readable(process).trim() == two_friends.goodbye().trim()
    expect process.terminal_output().count("\u{1b}[2J\u{1b}[3J") == 3
    expect not process.terminal_output().contains("screen wiped")
  })
}

const cant_wipe =
  "red-sock: the output isn't a terminal, so hampers can't be wiped from the screen\n"

test "friends who record their game are warned once, and play as they would in a pipe"
    with scenarios {
  with_game(() => {
    process = start_command(two_friends.arguments(), has_piped_output: true, has_terminal: true)
    expect becomes_true(1m, () => process.stdout().ends_with(handover("Ann")))
    expect process.stderr() == cant_wipe

    process.type_text(keystrokes("go, towel a, go, quit"))
    expect process.wait_for_exit(1m) == 0 and process.stderr() == cant_wipe
    expect process.stdout() == two_friends.output_of("go, towel a, go, quit")
  })
}

test "friends at a keyboard get a real wipe or a warning, and nobody else is warned"
    with scenarios {
  (has_friends, is_typed, has_piped_output) =
    (each(true, false), each(true, false), each(true, false))
  (setup, lines) = if has_friends { (two_friends, "go, quit") } else { (alone, "quit") }
  input = keystrokes(lines)
  with_game(() => {
    process = start_command(
      setup.arguments(),
      piped_input: if is_typed { none } else { input.bytes },
      has_piped_output: has_piped_output,
      has_terminal: true,
    )
    if is_typed { process.type_text(input) }
    expect process.wait_for_exit(1m) == 0

    shown = process.terminal_output().replace("\r", "")
    is_exposed = has_friends and is_typed and not shown.contains(clear_terminal)
    expect shown.count("red-sock:") == Int(is_exposed)
    expect shown.contains(cant_wipe) == is_exposed
  })
}

test "a name with a shade in it is printed as typed on a terminal" with scenarios {
  with_game(() => {
    process = start_command("--seed 7 --players Araminta,peach", has_terminal: true)
    process.type_text(keystrokes("notes, quit"))
    expect process.wait_for_exit(1m) == 0
    expect process.terminal_output()
      .contains("red sock\u{1b}[0m          Araminta or peach or Otis")
  })
}

test "a signal during a turn wipes the screen, and at a handover just ends the game"
    with scenarios {
  (signal, code) = each((unix.SignalKind.int, 130), (:quit, 131), (:term, 143), (:hup, 129))
  (lines, prompt, ending) = each(("go", "(6 coins)\n", wiped), ("", "\"go\".\n", ""))
  with_game(() => {
    process = start_command(two_friends.arguments())
    process.type_text(keystrokes(lines))
    expect becomes_true(1m, () => process.stdout().ends_with(prompt))
    process.signal(signal)
    expect process.wait_for_exit(1s) == code
    expect process.stdout().ends_with("{prompt}{ending}") and process.stderr() == ""
  })
}

test "Ctrl-C at the last pause prints what Enter does, and then ends the program" with scenarios {
  with_game(() => {
    looking = "{to_last_pause}, look b"
    process = start_command("NO_COLOR=1 {alone.arguments()}", has_terminal: true)
    process.type_text(keystrokes(looking))
    expect becomes_true(1m, () => process.stdout().count(pause) == 5)
    process.signal(:int)
    expect process.wait_for_exit(1s) == 130
    expect process.stdout() == alone.output_of("{looking}, Enter")
    expect process.stdout().ends_with("You win!\n{alone.replay_line()}")

    (_, some(last_week)) = process.stdout().cut_text("=== Week 4") else panic("it never began")
    wash = last_week.split_text("\n\n").first_where(block => block.starts_with("Machine B runs"))
      else panic("machine B never ran")
    expect last_week.contains("{pause}{wash}\n{pause}\n=== The final count ===\n")
  })
}
