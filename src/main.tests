// The helpers that run the real main on a simulated machine, and the tests of its command line and
// its errors. The tests that play the game are in scenes/, with a file for each subject.
import sockets { FakeSignals }
import system { FakeEnv }
import server/scenarios { run_command }

pub fn with_game(scene: fn()) { scenarios.run(main, autostart: false, scene) }

// A game's command line. With no players, it's a game alone.
pub data Setup { seed: Int = 7, players: Text = "" }

// With seed 7 you lead, with the towel, the smock, the mittens and the shorts in your hamper.
pub const alone = Setup {}
pub const two_friends = Setup { players: "Ann,Raj" }
pub const four_friends = Setup { players: "Ann,Raj,Kim,Lou" }

pub fn Setup.arguments(self) -> Text {
  if @players == "" { "--seed {@seed}" } else { "--seed {@seed} --players {@players}" }
}

pub fn Setup.roster(self) -> Roster {
  if @players == "" { Roster.alone() } else { Roster.parse(@players) }
}

// The lines to type are always written with commas between them, and "Enter" for an empty one, as
// in "towel a, Enter, quit". Nothing between two commas is no line at all.
pub fn each_line(lines: Str) -> List<Str> { lines.split_text(", ").filter(line => line != "") }

pub fn first_lines(lines: Str, count: Size) -> Text { each_line(lines)[..count].join(", ") }

pub fn keystrokes(lines: Str) -> Text {
  each_line(lines).map(line => if line == "Enter" { "\n" } else { "{line}\n" }).join("")
}

// Opens a turn for each of these moves.
pub fn with_go(moves: Str) -> Text { each_line(moves).map(move => "go, {move}").join(", ") }

// Types the lines and then ends the input. Returns all that was printed.
pub fn Setup.output_of(self, lines: Str) -> Text {
  outcome = run_command(@arguments(), input: keystrokes(lines))
  expect outcome.exit_code == 0 and outcome.stderr == ""
  outcome.stdout
}

pub const pause = "> Enter to go on. Or look a, b or c to see a wash again.\n"
pub const unclear = "I didn't follow that. Type \"help\" for the commands.\n"
pub const wiped = "--- screen wiped ---\n"

pub fn handover(name: Str) -> Text { "> Pass the keyboard to {name}, who types \"go\".\n" }

pub fn Setup.replay_line(self) -> Text { "To play this deal again: {@arguments()}\n" }

pub fn Setup.goodbye(self) -> Text { "You leave your washing to its fate.\n{@replay_line()}" }

// A whole game for `alone`. Each week's last line answers its pause.
pub const whole_game = "towel a, smock a, mittens a, hot, done, done, "
  + "dress c, towel c, smock c, done, done, "
  + "dress c, towel c, smock c, hot, done, done, "
  + "dress b, smock b, mittens b, hot, done, done"

pub const to_last_pause = first_lines(whole_game, 22)

const last_calls = "done, done, done, done"

const friends_moves: List<Text> = [
  "towel a, sock b, trousers c, shirt c, smock a, raincoat b, swimsuit b, blanket c, "
    + "mittens a, blouse a, hoodie a, cardigan c, hot, hot, cold",
  "sock a, trousers b, shirt b, dress c, raincoat a, sheet b, blanket b, towel c, "
    + "blouse b, hoodie a, cape c, smock c, hot, cold, hot",
  "trousers b, shirt c, dress c, blouse b, sheet b, blanket a, towel c, tee b, "
    + "swimsuit b, boxers a, smock c, sock c, cold, cold, hot",
  "jeans c, dress b, blouse a, polo a, shirt a, smock b, bathrobe a, vest a, "
    + "blanket b, mittens b, tee c, swimsuit b, cold, hot, cold",
]

// Returns what `four_friends` type, up to this week's pause.
pub fn friends_to_pause(week: Int) -> Text {
  friends_moves[..week].map(moves => with_go("{moves}, {last_calls}")).join(", Enter, ")
}

// In this deal, `pink_week` stains three garments by its pause.
pub const pink_friends = Setup { ..four_friends, seed: 3 }

pub const pink_week = with_go(
  "bathrobe c, sock a, trousers a, scarf b, blouse a, polo b, jeans b, boxers b, smock c, "
    + "vest a, hanky b, tee c, hot, cold, hot, {last_calls}"
)

pub fn typed(move: Move) -> Text {
  match move {
    :add(garment, machine) => "{garment.name} {machine.name}"
    :dial(temperature) => "{temperature}"
    :done => "Enter"
    :inspect(number) => "inspect {number}"
    :pull(number) => "pull {number}"
  }
}

// A game that was played directly, with the lines to type for it, its wash reports and its moves.
pub data Played { game: Game, lines: Text, reports: List<Text>, moves: List<(Seat, Move)> }

// `asides` are typed before each of the other lines.
pub fn Setup.played_directly(self, asides: Str = "") -> Played {
  roster = @roster()
  var game = Game(@seed), theirs = random.stream(@seed, 1), yours = random.new(0)
  var lines = List<Text>(), reports = List<Text>(), moves = List<(Seat, Move)>()
  var at_keyboard = roster.default_viewer()
  while game.board.turn() != :over {
    if game.board.turn() is :decide(seat, _) {
      edit rng = if roster.is_person(seat) { yours } else { theirs }
      move = housemate.choose(game.view(seat), edit rng)
      if roster.is_person(seat) {
        if seat != at_keyboard { lines.push("go") }
        at_keyboard = seat
        lines.push(typed(move))
      }

      game.play(move)
      moves.push((seat, move))
    } else if game.board.turn() is :wash(machine) {
      at_keyboard = roster.default_viewer()
      wash = game.run_machine()
      view = view_for(game, roster.default_viewer())
      reports.push(report.wash_lines(view, roster, machine, wash).join("\n"))
      if game.board.step % steps_per_week == 0 { lines.push("Enter") }
    }
  }

  Played { game, lines: lines.map(line => "{asides}, {line}").join(", "), reports, moves }
}

// Returns all that had been printed when each line of input was asked for.
pub fn screens_at_prompts(output: Str) -> List<Text> {
  var screens = List<Text>(), printed = ""
  for line in output.lines() {
    printed += "{line}\n"
    if line.starts_with("> ") { screens.push(printed) }
  }

  screens
}

test "--help and -h print the usage" with scenarios {
  with_game(() => {
    outcome = run_command(each("--help", "-h"))
    expect outcome.exit_code == 0
    expect outcome.stdout == """
      usage: red-sock [options]
      A face-down card game at a shared laundry.

      Friends can share the keyboard. Each types "go" to open their turn, and the
      screen is wiped when it ends. The computer plays any seats that are left.
        --seed N         replay the deal with this number
        --players NAMES  two to four people, as in Ann,Raj, of 1 to 10 letters each
        -h, --help

      """
  })
}

test "a seed that isn't a number is refused" with scenarios {
  with_game(() => { expect run_command("--seed pink").exit_code == 2 })
}

test "a bad list of players is refused, and nothing else is printed" with scenarios {
  with_game(() => {
    for (players, why) in [
      ("Ann", "two to four"),
      ("A,B,C,D,E", "two to four"),
      ("''", "two to four"),
      ("Ann,ann", "twice"),
      ("Ann,", "1 to 10 letters"),
      ("Ann,R2", "1 to 10 letters"),
      ("Ann,Christopher", "1 to 10 letters"),
      ("You,Raj", "\"you\""),
      ("otis,Raj", "computer housemate"),
    ] {
      outcome = run_command("--seed 7 --players {players}")
      expect outcome.exit_code == 2 and outcome.stdout == "" and outcome.stderr.contains(why)
    }
  })
}

test "nobody can be called somebody, though a longer name may begin with it" with scenarios {
  with_game(() => {
    outcome = run_command("--players Ann,SomeBody")
    expect outcome.exit_code == 2 and outcome.stdout == ""
    expect outcome.stderr == "red-sock: --players can't call anyone \"somebody\" (see --help)\n"

    setup = Setup { players: "somebodys,Ann" }
    expect setup.output_of("quit").ends_with(handover("somebodys") + setup.goodbye())
  })
}

// An input that can't be read past its first line.
type BrokenInput { line: Text? }

BrokenInput is Stdin {
  fn read(self, _max_bytes: Int) -> Stdin.read { panic("a Reader uses read_into") }

  fn read_into(edit self, edit into: [u8]) -> Stdin.read_into {
    line = @line.take() else return :failed(:denied)
    for at, byte in line.bytes { into[at] = byte }
    :ok(line.size)
  }

  fn open_file(self) -> Stdin.open_file { :stream }

  fn stat_file(self) -> Stdin.stat_file { :stream }
}

test "an error in reading the input wipes a turn, and exits with 2 and nothing more" {
  (line, last_line) = each(("go", wiped), ("look", handover("Ann")))
  arguments = two_friends.arguments().words().map(word => "{word}")
  with Env = FakeEnv { arguments },
      Signals = FakeSignals(),
      Stdin = BrokenInput { line: keystrokes(line) } {
    expect main() == 2
  }

  expect Console.print.calls.last() is some(call) and "{call.args.t}\n" == last_line
}
