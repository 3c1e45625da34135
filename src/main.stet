// red-sock [--seed N]
//
// Runs a game between you and three computer housemates. This is the only module that reads or
// prints, and the only one that holds a Game: the housemates and the screen are handed views.
import cli
import io
import random
import ./board { Machine, Move, Seat, Task, steps_per_week, weeks }
import ./command
import ./game { Game }
import ./guide
import ./housemate
import ./report
import ./roster { Roster }
import ./screen
import ./shade
import ./view { View }

// A face-down card game at a shared laundry.
data Options {
  seed: Int?,  // replay the deal with this number
}

Options is cli.Cli { seed as "--seed N" }

// The player quit, or the input ended.
type Left {}

// Any view that could reach the screen is yours. Another's is only made to choose their move.
claim never uses Game.view except [your_view, housemate_choice]
claim never uses housemate.choose except [housemate_choice]

fn your_view(game: Game) -> View {
  claim result == game.view(:you)

  game.view(:you)
}

fn housemate_choice(game: Game, edit rng: random.Rng) -> Move uses nothing {
  // A housemate chooses from the view of whoever's turn it is, just as the referee gave it.
  claim before housemate.choose(view, _) {
    game.board.turn() is :decide(mover, _) and view == game.view(mover)
  }

  // Nobody else's view is looked at, and nothing overrules the choice.
  claim before Game.view(_, viewer) { game.board.turn() is :decide(mover, _) and viewer == mover }
  claim last housemate.choose returned choice and result == choice

  :decide(seat, _) = game.board.turn() else panic("it's a housemate's turn")
  housemate.choose(game.view(seat), edit rng)
}

fn print(lines: [Text]) {
  is_colored = Terminal.is_terminal(:output) and Env.get("NO_COLOR") is none
  for line in lines {
    Console.print(if is_colored { shade.paint(line) } else { line })
  }
}

// Prompts until the player names a move, and answers their other commands meanwhile.
fn ask(edit input: io.Reader, view: View, roster: Roster, prompt: Str) -> Move {
  loop {
    Console.print(prompt)
    line = input.read_line() else fail Left {}
    match command.parse(line.utf8_lossy()) {
      some(:play(move)) => return move
      some(:look) => print(screen.table_lines(view, roster) + [report.score_line(view, roster)])
      some(:notes) => print(screen.note_lines(view, roster))
      some(:rules) => Console.print(guide.rules())
      some(:help) => Console.print(command.help)
      some(:quit) => fail Left {}
      none => Console.print("I didn't follow that. Type \"help\" for the commands.")
    }
  }
}

fn your_turn(edit game: Game, edit input: io.Reader, roster: Roster, task: Task) {
  claim game.board.step == old game.board.step + Int(succeeds)

  print([""] + screen.table_lines(your_view(game), roster))
  step = game.board.step
  while game.board.step == step {
    invariant step <= game.board.step <= step + 1

    view = your_view(game)
    move = ask(edit input, view, roster, screen.prompt(view, task))
    game.play(move) catch refusal {
      Console.print(guide.explain(refusal))
      continue
    }

    print([screen.announce(your_view(game), roster, :you, move)])
  }
}

fn housemate_move(edit game: Game, roster: Roster, seat: Seat, edit rng: random.Rng) uses Console {
  // The move that's made is the one that the housemate chose.
  claim before Game.play(_, made) { last housemate_choice returned chosen and made == chosen }

  // The move may name a face-down card, so all that's printed is its announcement in your view.
  claim Console.line never called
  claim before Console.print(line) {
    any screen.announce(seen, _, _, _) returned words { seen.seat == :you and line == words }
  }

  move = housemate_choice(game, edit rng)
  game.play(move) catch refusal { panic("{seat.title} made an illegal move: {refusal}") }
  Console.print(screen.announce(your_view(game), roster, seat, move))
}

fn run_machine(edit game: Game, roster: Roster, machine: Machine) {
  wash = game.run_machine()
  print([""] + report.wash_lines(your_view(game), roster, machine, wash))
}

// Prints the tally and waits, so that the washes don't scroll away unread.
fn end_week(edit input: io.Reader, view: View, roster: Roster) {
  print(["", "Where the dye is"] + report.dye_lines(view.board.dyes))
  print([report.score_line(view, roster)])
  while ask(edit input, view, roster, "> Enter to go on.") != :done {
    Console.print(guide.explain(:wrong_time))
  }
}

fn play(seed: Int, roster: Roster) {
  // A game is finished once its three machines have run four times, unless the input can't be read.
  claim succeeds == (Game.run_machine.calls.size == 12 and io.Reader.read_line never failed)

  // A finished game is counted once. Any other turns up nobody's cards, and has no winner.
  claim report.final_lines.calls.size == Int(succeeds)
  claim if fails { Game.standing never called }

  var game = Game(seed), rng = random.stream(seed, 1), input = io.stdin()
  Console.print(guide.welcome)
  for week in 1..=weeks {
    invariant game.board.step == (week - 1) * steps_per_week
    invariant Game.run_machine.calls.size == 3 * (week - 1)

    print(["", "=== Week {week} of {weeks} ==="])
    while game.board.step < week * steps_per_week {
      invariant game.board.step <= week * steps_per_week
      invariant Game.run_machine.calls.size == game.board.washes_run()

      match game.board.turn() {
        :decide(:you, task) => your_turn(edit game, edit input, roster, task)
        :decide(seat, _) => housemate_move(edit game, roster, seat, edit rng)
        :wash(machine) => run_machine(edit game, roster, machine)
        :over => panic("the game lasts until its last week ends")
      }
    }

    end_week(edit input, your_view(game), roster) catch Left(left) {
      // After the last wash there's no game left to abandon, so leaving is the same as going on.
      if game.board.turn() != :over { fail left }
    }
  }

  standings = Seat.all.map(seat => game.standing(seat))
  print(
    ["", "=== The final count ==="] + report.final_lines(standings, game.board.dyes, roster, :you)
  )
}

fn main() -> u8 {
  options = cli.read<Options>("red-sock") catch e { return cli.report(e) }
  seed = options.seed else Random.below(1_000_000)
  play(seed, Roster.alone()) catch e {
    match e {
      Left(_) => Console.print("You leave your washing to its fate.")
      io.Error(reason) => return io.report(2, "red-sock: {reason}")
    }
  }

  Console.print("To play this deal again: --seed {seed}")
  0
}
