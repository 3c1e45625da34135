// red-sock [--seed N] [--players NAMES]
//
// Runs a game between one to four people and the computer. This is the only module that reads or
// prints, and the only one that holds a Game: the housemates and the screen are handed views.
import cli
import io
import random
import sockets
import ./board { Machine, Move, Seat, Task, steps_per_week, weeks }
import ./command { Command }
import ./game { Game }
import ./guide
import ./housemate
import ./news { News }
import ./report
import ./roster { Roster }
import ./screen
import ./shade
import ./view { View }

// A face-down card game at a shared laundry.
//
// Friends can share the keyboard. Each types "go" to open their turn, and the
// screen is wiped when it ends. The computer plays any seats that are left.
data Options {
  seed: Int?,      // replay the deal with this number
  players: Text?,  // two to four people, as in Ann,Raj, of 1 to 10 letters each
}

Options is cli.Cli { seed as "--seed N", players as "--players NAMES" }

fn Options.roster(self) -> Roster {
  if @players is some(list) { Roster.parse(list) } else { Roster.alone() }
}

// A player quit, or the input ended.
type Left {}

// A game in progress. `rng` is for the computer's choices, and has no say in the deal or the
// hampers.
type Session {
  game: Game,
  roster: Roster,
  input: io.Reader,
  rng: random.Rng,
  news: News = News(),
  washes: [List<Text>; 3] = [[], [], []],  // the lines that each machine's latest run printed
}

// A view reaches the screen only by `view_for`. Any other is only made to choose a move.
claim never uses Game.view except [view_for, housemate_choice]
claim never uses housemate.choose except [housemate_choice]

// With no viewer, everyone is watching.
fn view_for(game: Game, viewer: Seat?) -> View {
  claim result == if viewer is some(seat) { game.view(seat) } else { game.public_view() }

  if viewer is some(seat) { game.view(seat) } else { game.public_view() }
}

fn housemate_choice(game: Game, edit rng: random.Rng) -> Move uses nothing {
  // A housemate chooses from the view of whoever's turn it is, just as the referee gave it.
  claim before housemate.choose(view, _) {
    game.board.turn() is :decide(mover, _) and view == game.view(mover)
  }

  // Nobody else's view is looked at, and nothing overrules the choice.
  claim before Game.view(_, viewer) { game.board.turn() is :decide(mover, _) and viewer == mover }
  claim last housemate.choose returned choice and result == choice

  :decide(seat, _) = game.board.turn() else panic("it's a housemate's turn")
  housemate.choose(game.view(seat), edit rng)
}

fn print(roster: Roster, lines: [Text]) {
  is_colored = Terminal.is_terminal(:output) and Env.get("NO_COLOR") is none
  for line in lines {
    Console.print(if is_colored { shade.paint(line, roster.players) } else { line })
  }
}

// Moves the cursor home, clears the screen and then clears the scrollback. It has to be that order,
// since some terminals clear the screen by scrolling it away.
const clear_terminal = "\u{1b}[H\u{1b}[2J\u{1b}[3J"

fn wipe() {
  Console.print(if Terminal.is_terminal(:output) { clear_terminal } else { "--- screen wiped ---" })
}

// Returns none for a line that isn't understood.
fn read_command(edit input: io.Reader, prompt: Str) -> Command? {
  Console.print(prompt)
  line = input.read_line() else fail Left {}
  command.parse(line.utf8_lossy())
}

// Answers a line that isn't what the prompt was waiting for.
fn answer(typed: Command?, view: View, roster: Roster) {
  match typed {
    some(:play(_)) => Console.print(guide.explain(:wrong_time))
    some(:look) =>
      print(roster, screen.table_lines(view, roster) + [report.score_line(view, roster)])
    some(:notes) => print(roster, screen.note_lines(view, roster))
    some(:dye) => print(roster, report.holder_lines(view, roster))
    some(:rules) => Console.print(guide.rules())
    some(:help) => Console.print(command.help)
    some(:quit) => fail Left {}
    some(:go | :look_at(_)) | none =>
      Console.print("I didn't follow that. Type \"help\" for the commands.")
  }
}

// Prompts until a command that's wanted is typed, and answers any other line meanwhile.
fn ask(
  edit input: io.Reader,
  view: View,
  roster: Roster,
  prompt: Str,
  is_wanted: fn(Command) -> Bool,
) -> Command {
  loop {
    typed = read_command(edit input, prompt)
    if typed is some(wanted) and is_wanted(wanted) { return wanted }
    answer(typed, view, roster)
  }
}

// Every move is made here, whether a person or the computer chose it.
fn Session.make(edit self, move: Move) {
  claim @game.board.washes_run() == (old @game.board).washes_run()
  claim @game.board.step
    == old @game.board.step + Int(succeeds and move is not :inspect(_) | :pull(_))

  :decide(mover, task) = @game.board.turn() else panic("it's a housemate's turn")
  @game.play(move)
  @news.record(mover, task, move, @game.public_view())
}

fn Session.your_turn(edit self, seat: Seat, task: Task) {
  // Nobody moves for another, or hears why another's move would be refused.
  proved require @game.board.turn() == :decide(seat, task)

  claim @game.board.step == old @game.board.step + Int(succeeds)
  claim if succeeds { io.Reader.read_line never failed }

  print(@roster, [""] + screen.table_lines(view_for(@game, seat), @roster))
  step = @game.board.step
  while @game.board.step == step {
    view = view_for(@game, seat)
    prompt = screen.prompt(view, task)
    :play(move) = ask(edit @input, view, @roster, prompt, typed => typed is :play(_))
      else panic("only a move was wanted")
    @make(move) catch refusal {
      Console.print(guide.explain(refusal))
      continue
    }

    print(@roster, [screen.announce(view_for(@game, seat), @roster, seat, move)])
  }
}

// With no viewer, the move waits in the news for the next person.
fn Session.housemate_move(edit self, seat: Seat, viewer: Seat?) uses Console {
  // The move that's made is the one that the housemate chose.
  claim before Game.play(_, made) { last housemate_choice returned chosen and made == chosen }

  // The move may name a face-down card, so all that's printed is its announcement to the viewer.
  claim Console.line never called
  claim before Console.print(line) {
    any screen.announce(seen, _, _, _) returned words { seen.seat == viewer and line == words }
  }

  move = housemate_choice(@game, edit @rng)
  @make(move) catch refusal { panic("{seat.title} made an illegal move: {refusal}") }
  if viewer is not none {
    Console.print(screen.announce(view_for(@game, viewer), @roster, seat, move))
  }
}

fn Session.hand_over(edit self, seat: Seat) {
  claim succeeds == last command.parse returned some(:go)
  claim (fails io.Error(_)) == io.Reader.read_line failed

  prompt = "> Pass the keyboard to {@roster.name(seat)}, who types \"go\"."
  _ = ask(edit @input, view_for(@game, none), @roster, prompt, typed => typed == :go)
}

// Brings this person up to date, and plays on while they're the next person to play this week.
fn Session.keep_keyboard(edit self, seat: Seat) {
  claim @game.board.washes_run() == (old @game.board).washes_run()
  claim if succeeds { io.Reader.read_line never failed }

  print(@roster, @news.missed_by(seat, @roster))
  while @game.board.turn() is :decide(mover, task) and @roster.next_person(@game.board) == seat {
    if mover == seat { @your_turn(seat, task) } else { @housemate_move(mover, viewer: seat) }
  }
}

// Gives a person the screen to themselves, from their "go" until it's wiped.
fn Session.private_turns(edit self, seat: Seat) {
  proved require @game.board.turn() is :decide(mover, _) and mover == seat

  // However a turn that was opened ends, the last thing that's printed is one wipe.
  claim wipe.calls.size == Int(Session.hand_over returned _)
  claim before Console.print(_) { not wipe returned _ }

  claim @game.board.washes_run() == (old @game.board).washes_run()
  claim if succeeds { io.Reader.read_line never failed }

  @hand_over(seat)
  @keep_keyboard(seat) catch ending {
    wipe()
    fail ending
  }

  wipe()
}

fn Session.run_machine(edit self, machine: Machine) {
  claim @game.board.step == old @game.board.step + 1 and Game.run_machine.calls.size == 1

  wash = @game.run_machine()
  lines = report.wash_lines(view_for(@game, @roster.watcher()), @roster, machine, wash)
  print(@roster, [""] + lines)
  @washes[Int(machine)] = lines
}

// Plays a week's turns, and then runs its machines.
fn Session.play_week(edit self) {
  @news = News()
  print(@roster, ["", "=== Week {@game.board.week()} of {weeks} ==="])
  while @game.board.turn() is :decide(seat, task) {
    if not @roster.is_person(seat) {
      @housemate_move(seat, viewer: @roster.watcher())
    } else if @roster.is_shared() {
      @private_turns(seat)
    } else {
      @your_turn(seat, task)
    }
  }

  // No later turn this week will tell friends of the last calls, so they hear of them together.
  if @roster.is_shared() { print(@roster, @news.last_calls(@roster)) }
  for machine in Machine.all { @run_machine(machine) }
}

// Prints the tally and waits, so that the washes can be read, and seen again if they scrolled away.
fn Session.tally_and_pause(edit self) {
  // Nothing that's typed here changes the game, or what the computer will choose.
  claim identical(self, Session { ..old self, input: @input })

  claim (fails io.Error(_)) == io.Reader.read_line failed
  claim if fails io.Error(error) {
    every io.Reader.read_line(_, _) failed cause { cause.reason == error.reason }
  }

  view = view_for(@game, @roster.watcher())
  print(@roster, ["", report.dye_heading] + report.dye_lines(view.board.dyes))
  print(@roster, [report.score_line(view, @roster)])
  prompt = "> Enter to go on. Or look a, b or c to see a wash again."
  loop {
    wanted = ask(edit @input, view, @roster, prompt, typed => typed is :play(:done) | :look_at(_))
    :look_at(machine) = wanted else return
    print(@roster, @washes[Int(machine)])
  }
}

fn print_replay(seed: Int, roster: Roster) {
  players = if roster.is_shared() { " --players {roster.players.join(",")}" } else { "" }
  Console.print("To play this deal again: --seed {seed}{players}")
}

// After the last wash there's no game left to abandon, so leaving is the same as going on, even by
// a signal.
fn Session.end_game(edit self, seed: Int) {
  proved require @game.board.turn() == :over

  claim succeeds == every io.Reader.read_line(_, _) failed error { error.reason == :canceled }

  @tally_and_pause() catch e {
    if e is io.Error(error) and error.reason != :canceled { fail error }
  }

  standings = Seat.all.map(seat => @game.standing(seat))
  count = report.final_lines(standings, @game.board.dyes, @roster, @roster.watcher())
  print(@roster, ["", "=== The final count ==="] + count)
  print_replay(seed, @roster)
}

// Puts off Ctrl-C, or another signal to stop, until the work is done. The signal cancels the read
// that the work waits for, and ends the program when main returns.
fn until_stopped<R, E>(work: fn() -> R fails E) -> R fails E {
  (outcome, received) = sockets.until_signal([:int, :quit, :term, :hup], 5s, work)
  if received is some(signal) { Signals.exit_with_signal(signal) }
  outcome
}

fn play(seed: Int, roster: Roster) {
  // A game is finished once its three machines have run four times, unless the input can't be read.
  // A read that a signal cancels doesn't count as that.
  claim succeeds
    == (Game.run_machine.calls.size == 12
      and every io.Reader.read_line(_, _) failed error { error.reason == :canceled })

  // A finished game is counted once. Any other turns up nobody's cards, and has no winner.
  claim report.final_lines.calls.size == Int(succeeds)
  claim if fails { Game.standing never called }

  // A friend's view is shown only between their "go" and the next wipe. Alone, you're shown yours.
  claim before view_for(_, viewer) {
    if roster.players.is_empty() {
      viewer == :you
    } else {
      viewer is none
        or (last Session.hand_over(_, asked) returned _
          and viewer == asked
          and wipe.calls.size == Session.hand_over.calls.size - 1)
    }
  }

  // Alone, you never lose the screen.
  claim if roster.players.is_empty() { Session.hand_over never called and wipe never called }

  var session = Session { game: Game(seed), roster, input: io.stdin(), rng: random.stream(seed, 1) }
  Console.print(guide.welcome(roster))
  for week in 1..=weeks {
    invariant session.game.board.step == (week - 1) * steps_per_week
    invariant Game.run_machine.calls.size == 3 * (week - 1)
    invariant wipe.calls.size == Session.hand_over.calls.size

    session.play_week()
    if week < weeks { session.tally_and_pause() }
  }

  // A game alone catches no signal before this, so that Ctrl-C abandons it at once.
  until_stopped(() => session.end_game(seed))
}

// Returns the exit code.
fn run(seed: Int, roster: Roster) -> u8 {
  play(seed, roster) catch e {
    match e {
      Left(_) => {
        Console.print("You leave your washing to its fate.")
        print_replay(seed, roster)
      }
      io.Error(error) if error.reason == :canceled => return 2  // A signal needs no message.
      io.Error(error) => return io.report(2, "red-sock: {error}")
    }
  }

  0
}

fn main() -> u8 {
  options = cli.read<Options>("red-sock") catch e { return cli.report(e) }
  roster = options.roster() catch problem {
    return cli.report(cli.invalid("red-sock", "--players {problem.message}"))
  }

  seed = options.seed else Random.below(1_000_000)
  if not roster.is_shared() { return run(seed, roster) }

  if Terminal.is_terminal(:input) and not Terminal.is_terminal(:output) {
    Log.line("red-sock: the output isn't a terminal, so hampers can't be wiped from the screen")
  }

  // Ctrl-C mustn't leave a hamper on the screen, so it first fails the read that a turn waits for.
  until_stopped(() => run(seed, roster))
}
