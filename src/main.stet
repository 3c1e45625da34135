// red-sock [--seed N] [--players NAMES]
//
// Runs a game between one to four people and the computer. This is the only module that reads or
// prints, and the only one that holds a Game: the housemates and the screen are handed views.
import cli
import io
import random
import sockets
import ./board { Machine, Move, Seat, Task, first_wash, steps_per_week, weeks }
import ./command { Command }
import ./game { Game }
import ./guide
import ./housemate
import ./news { News }
import ./report
import ./roster { Roster }
import ./screen
import ./shade
import ./view { View }

// A face-down card game at a shared laundry.
//
// Friends can share the keyboard. Each types "go" to open their turn, and the
// screen is wiped when it ends. The computer plays any seats that are left.
data Options {
  seed: Int?,      // replay the deal with this number
  players: Text?,  // two to four people, as in Ann,Raj, of 1 to 10 letters each
}

Options is cli.Cli { seed as "--seed N", players as "--players NAMES" }

fn Options.roster(self) -> Roster {
  if @players is some(list) { Roster.parse(list) } else { Roster.alone() }
}

// Why a prompt got no answer. `play` decides how each of these ends the game.
type Interruption =
  | left    // a player quit, or the input ended
  | signal  // Ctrl-C, or another signal that `catching_signals` caught
  | unreadable(io.Error)

// A game in progress. `rng` is for the computer's choices, and has no say in the deal or the
// hampers.
type Session {
  game: Game,
  roster: Roster,
  input: io.Reader,
  rng: random.Rng,
  news: News = News(),
  washes: [List<Text>; 3] = [[], [], []],  // the lines that each machine's latest run printed
}

// A view reaches the screen only by `view_for`. Any other is only made to choose a move.
claim never uses Game.view except [view_for, housemate_choice]
claim never uses housemate.choose except [housemate_choice]

// With no viewer, everyone is watching.
fn view_for(game: Game, viewer: Seat?) -> View {
  claim result == if viewer is some(seat) { game.view(seat) } else { game.public_view() }

  if viewer is some(seat) { game.view(seat) } else { game.public_view() }
}

fn housemate_choice(game: Game, edit rng: random.Rng) -> Move uses nothing {
  // A housemate chooses from the view of whoever's turn it is, just as the referee gave it.
  claim before housemate.choose(view, _) {
    game.board.turn() is :decide(mover, _) and view == game.view(mover)
  }

  // Nobody else's view is looked at, and nothing overrules the choice.
  claim before Game.view(_, viewer) { game.board.turn() is :decide(mover, _) and viewer == mover }
  claim last housemate.choose returned choice and result == choice

  :decide(seat, _) = game.board.turn() else panic("it's a housemate's turn")
  housemate.choose(game.view(seat), edit rng)
}

fn print(roster: Roster, lines: [Text]) {
  is_colored = Terminal.is_terminal(:output) and Env.get("NO_COLOR") is none
  for line in lines {
    Console.print(if is_colored { shade.paint(line, roster.players) } else { line })
  }
}

// Moves the cursor home, clears the screen and then clears the scrollback. It has to be that order,
// since some terminals clear the screen by scrolling it away.
const clear_terminal = "\u{1b}[H\u{1b}[2J\u{1b}[3J"

fn wipe() {
  Console.print(if Terminal.is_terminal(:output) { clear_terminal } else { "--- screen wiped ---" })
}

// Returns none for a line that isn't understood.
fn read_command(edit input: io.Reader, prompt: Str) -> Command? {
  Console.print(prompt)
  line = input.read_line() catch error {
    if error.reason == :canceled { fail Interruption.signal }
    fail Interruption.unreadable(error)
  }

  command.parse((line else fail Interruption.left).utf8_lossy())
}

// Returns whether there's been an error in reading the input. A signal's canceled read isn't one.
spec fn was_unreadable() -> Bool {
  not every io.Reader.read_line(_, _) failed error { error.reason == :canceled }
}

// Answers a line that isn't what the prompt was waiting for.
fn answer(typed: Command?, view: View, roster: Roster) {
  match typed {
    some(:play(_)) => Console.print(guide.explain(:wrong_time))
    some(:look) =>
      print(roster, screen.table_lines(view, roster) + [report.score_line(view, roster)])
    some(:notes) => print(roster, screen.note_lines(view, roster))
    some(:dye) => print(roster, report.holder_lines(view, roster))
    some(:rules) => Console.print(guide.rules())
    some(:help) => Console.print(command.help)
    some(:quit) => fail Interruption.left
    some(:go | :look_at(_)) | none =>
      Console.print("I didn't follow that. Type \"help\" for the commands.")
  }
}

// Prompts until a command that's wanted is typed, and answers any other line meanwhile.
fn ask(
  edit input: io.Reader,
  view: View,
  roster: Roster,
  prompt: Str,
  is_wanted: fn(Command) -> Bool,
) -> Command {
  claim succeeds == (last command.parse returned some(typed) and is_wanted(typed))
  claim (fails :signal | :unreadable(_)) == io.Reader.read_line failed
  claim (fails :unreadable(_)) == was_unreadable()
  claim if fails :unreadable(error) {
    every io.Reader.read_line(_, _) failed cause { cause.reason == error.reason }
  }

  loop {
    invariant not (last command.parse returned some(earlier) and is_wanted(earlier))
    invariant io.Reader.read_line never failed  // This spares the prover a long search.

    typed = read_command(edit input, prompt)
    if typed is some(wanted) and is_wanted(wanted) { return wanted }
    answer(typed, view, roster)
  }
}

// Every move is made here, whether a person or the computer chose it.
fn Session.make(edit self, move: Move) {
  claim @game.board.washes_run() == (old @game.board).washes_run()
  claim @game.board.step
    == old @game.board.step + Int(succeeds and move is not :inspect(_) | :pull(_))

  :decide(mover, task) = @game.board.turn() else panic("it's a housemate's turn")
  @game.play(move)
  @news.record(mover, task, move, @game.public_view())
}

fn Session.your_turn(edit self, seat: Seat, task: Task) {
  // Nobody moves for another, or hears why another's move would be refused.
  proved require @game.board.turn() == :decide(seat, task)

  claim @game.board.step == old @game.board.step + Int(succeeds)
  claim if succeeds { io.Reader.read_line never failed }
  claim (fails :unreadable(_)) == was_unreadable()

  print(@roster, [""] + screen.table_lines(view_for(@game, seat), @roster))
  step = @game.board.step
  while @game.board.step == step {
    view = view_for(@game, seat)
    prompt = screen.prompt(view, task)
    :play(move) = ask(edit @input, view, @roster, prompt, typed => typed is :play(_))
      else panic("only a move was wanted")
    @make(move) catch refusal {
      Console.print(guide.explain(refusal))
      continue
    }

    print(@roster, [screen.announce(view_for(@game, seat), @roster, seat, move)])
  }
}

// With no viewer, the move waits in the news for the next person.
fn Session.housemate_move(edit self, seat: Seat, viewer: Seat?) uses Console {
  // The move that's made is the one that the housemate chose.
  claim before Game.play(_, made) { last housemate_choice returned chosen and made == chosen }

  // The move may name a face-down card, so all that's printed is its announcement to the viewer.
  claim Console.line never called
  claim before Console.print(line) {
    any screen.announce(seen, _, _, _) returned words { seen.viewer == viewer and line == words }
  }

  move = housemate_choice(@game, edit @rng)
  @make(move) catch refusal { panic("{seat.title} made an illegal move: {refusal}") }
  if viewer is not none {
    Console.print(screen.announce(view_for(@game, viewer), @roster, seat, move))
  }
}

fn Session.hand_over(edit self, seat: Seat) {
  claim succeeds == last command.parse returned some(:go)
  claim (fails :signal | :unreadable(_)) == io.Reader.read_line failed

  prompt = "> Pass the keyboard to {@roster.name(seat)}, who types \"go\"."
  _ = ask(edit @input, view_for(@game, none), @roster, prompt, typed => typed == :go)
}

// Brings this person up to date, and plays on while they're the next person to play this week.
fn Session.keep_keyboard(edit self, seat: Seat) {
  claim @game.board.washes_run() == (old @game.board).washes_run()
  claim if succeeds { io.Reader.read_line never failed }

  print(@roster, @news.missed_by(seat, @roster))
  while @game.board.turn() is :decide(mover, task) and @roster.next_person(@game.board) == seat {
    if mover == seat { @your_turn(seat, task) } else { @housemate_move(mover, viewer: seat) }
  }
}

// Gives a person the screen to themselves, from their "go" until it's wiped.
fn Session.private_turns(edit self, seat: Seat) {
  proved require @game.board.turn() is :decide(mover, _) and mover == seat

  // However a turn that was opened ends, the last thing that's printed is one wipe.
  claim wipe.calls.size == Int(Session.hand_over returned _)
  claim before Console.print(_) { not wipe returned _ }

  claim @game.board.washes_run() == (old @game.board).washes_run()
  claim if succeeds { io.Reader.read_line never failed }
  claim (fails :unreadable(_)) == was_unreadable()

  @hand_over(seat)
  @keep_keyboard(seat) catch interruption {
    wipe()
    fail interruption
  }

  wipe()
}

fn Session.run_machine(edit self, machine: Machine) {
  claim @game.board.step == old @game.board.step + 1 and Game.run_machine.calls.size == 1

  wash = @game.run_machine()
  lines = report.wash_lines(view_for(@game, @roster.default_viewer()), @roster, machine, wash)
  print(@roster, [""] + lines)
  @washes[Int(machine)] = lines
}

// Plays a week's turns, and then runs its machines.
fn Session.play_week(edit self) {
  proved require @game.board.step % steps_per_week == 0 and @game.board.week() <= weeks

  claim if succeeds { @game.board.step == old @game.board.step + steps_per_week }
  claim Game.run_machine.calls.size == 3 * Int(succeeds)
  claim if succeeds { io.Reader.read_line never failed }
  claim (fails :unreadable(_)) == was_unreadable()

  @news = News()
  print(@roster, ["", "=== Week {@game.board.week()} of {weeks} ==="])
  while @game.board.turn() is :decide(seat, task) {
    invariant @game.board.washes_run() == (old @game.board).washes_run()
    invariant old @game.board.step <= @game.board.step <= old @game.board.step + first_wash
    invariant io.Reader.read_line never failed
    invariant wipe.calls.size == Session.hand_over.calls.size

    if not @roster.is_person(seat) {
      @housemate_move(seat, viewer: @roster.default_viewer())
    } else if @roster.is_shared() {
      @private_turns(seat)
    } else {
      @your_turn(seat, task)
    }
  }

  // No later turn this week will tell friends of the last calls, so they hear of them together.
  if @roster.is_shared() { print(@roster, @news.last_calls(@roster)) }
  for machine in Machine.all { @run_machine(machine) }
}

// Prints the tally and waits, so that the washes can be read, and seen again if they scrolled away.
fn Session.tally_and_pause(edit self) {
  // Nothing that's typed here changes the game, or what the computer will choose.
  claim identical(self, Session { ..old self, input: @input })

  claim (fails :signal | :unreadable(_)) == io.Reader.read_line failed
  claim (fails :unreadable(_)) == was_unreadable()
  claim if fails :unreadable(error) {
    every io.Reader.read_line(_, _) failed cause { cause.reason == error.reason }
  }

  view = view_for(@game, @roster.default_viewer())
  print(@roster, [""] + report.tally_lines(view.board.dyes))
  print(@roster, [report.score_line(view, @roster)])
  prompt = "> Enter to go on. Or look a, b or c to see a wash again."
  loop {
    wanted = ask(edit @input, view, @roster, prompt, typed => typed is :play(:done) | :look_at(_))
    :look_at(machine) = wanted else return
    print(@roster, @washes[Int(machine)])
  }
}

// Plays every week, up to the pause that follows the last one.
fn Session.play_to_last_wash(edit self) {
  proved require @game.board.step == 0

  claim succeeds == (Game.run_machine.calls.size == 12)
  claim if succeeds {
    @game.board.turn() == :over and io.Reader.read_line never failed
  }

  claim (fails :unreadable(_)) == was_unreadable()

  for week in 1..=weeks {
    invariant @game.board.step == (week - 1) * steps_per_week
    invariant Game.run_machine.calls.size == 3 * (week - 1)
    invariant io.Reader.read_line never failed
    invariant wipe.calls.size == Session.hand_over.calls.size

    @play_week()
    if week < weeks { @tally_and_pause() }
  }
}

fn print_replay(seed: Int, roster: Roster) {
  players = if roster.is_shared() { " --players {roster.players.join(",")}" } else { "" }
  Console.print("To play this deal again: --seed {seed}{players}")
}

fn print_goodbye(seed: Int, roster: Roster) {
  Console.print("You leave your washing to its fate.")
  print_replay(seed, roster)
}

fn print_final_count(game: Game, seed: Int, roster: Roster) {
  proved require game.board.turn() == :over

  standings = Seat.all.map(seat => game.standing(seat))
  count = report.final_lines(standings, game.board.dyes, roster, roster.default_viewer())
  print(roster, ["", "=== The final count ==="] + count)
  print_replay(seed, roster)
}

// How long the work has to finish after a signal, before the signal ends the program anyway. A wipe
// or a final count takes an instant, so this is ample, and a program that's stuck on an output that
// nobody reads still stops soon.
const grace_period = 5s

// Puts off Ctrl-C, or another signal to stop, until the work is done. The signal interrupts the
// prompt that the work waits at. When main returns, the program ends by it, whatever the exit code.
//
// One call may run inside another. A signal reaches both, and the inner one only asks for that same
// ending, so the outer one's work still finishes.
fn catching_signals<E>(work: fn() fails E) fails E {
  (_, received) = sockets.until_signal([:int, :quit, :term, :hup], grace_period, work)
  if received is some(signal) { Signals.exit_with_signal(signal) }
}

// A game is finished once its three machines have run four times, unless the input can't be read.
spec fn is_finished() -> Bool { Game.run_machine.calls.size == 12 and not was_unreadable() }

// Plays a game, and ends it in one of these ways. It fails only if the input can't be read.
//
//                       before the last wash    at the pause after it
//     Enter                                     the final count
//     left              a goodbye               the final count
//     signal            no message              the final count
//     unreadable        it fails                it fails
fn play(seed: Int, roster: Roster) {
  claim fails == was_unreadable()

  // A finished game is counted once. Any other turns up nobody's cards, and has no winner.
  claim report.final_lines.calls.size == Int(is_finished())
  claim if not is_finished() { Game.standing never called }

  // A friend's view is shown only between their "go" and the next wipe. Alone, you're shown yours.
  claim before view_for(_, viewer) {
    if roster.players.is_empty() {
      viewer == :you
    } else {
      viewer is none
        or (last Session.hand_over(_, asked) returned _
          and viewer == asked
          and wipe.calls.size == Session.hand_over.calls.size - 1)
    }
  }

  // Alone, you never lose the screen.
  claim if roster.players.is_empty() { Session.hand_over never called and wipe never called }

  var session = Session { game: Game(seed), roster, input: io.stdin(), rng: random.stream(seed, 1) }
  Console.print(guide.welcome(roster))
  session.play_to_last_wash() catch interruption {
    match interruption {
      :left => print_goodbye(seed, roster)
      :signal => {}
      :unreadable(error) => fail error
    }

    return
  }

  // From here on there's no game left to abandon, so even a signal has to wait for the count.
  catching_signals(() => {
    session.tally_and_pause() catch interruption {
      if interruption is :unreadable(error) { fail error }
    }

    print_final_count(session.game, seed, roster)
  })
}

fn main() -> u8 {
  options = cli.read<Options>("red-sock") catch e { return cli.report(e) }
  roster = options.roster() catch problem {
    return cli.report(cli.invalid("red-sock", "--players {problem.message}"))
  }

  seed = options.seed else Random.below(1_000_000)
  if roster.is_shared() and Terminal.is_terminal(:input) and not Terminal.is_terminal(:output) {
    Log.line("red-sock: the output isn't a terminal, so hampers can't be wiped from the screen")
  }

  // Friends catch signals from the start, so that Ctrl-C can't leave a hamper on the screen. A game
  // alone has nothing to wipe, so until its last pause Ctrl-C ends it at once.
  {
    if roster.is_shared() { catching_signals(() => play(seed, roster)) } else { play(seed, roster) }
  } catch error {
    return io.report(2, "red-sock: {error}")
  }

  0
}
