// The computer housemates. One imagines many deals that fit its view, washes each in its head, and
// makes the move that does best on average. The limits in package.stet keep it from the referee.
import random
import ./board {
  Machine, Move, Seat, inspect_price, loads_each, machine_capacity, pull_price, weeks,
}
import ./deck { Garment, Temperature }
import ./tracking { Guess, Tracker }
import ./view { View }
import ./wash { Wash, kept_points, stain_drops, total_drops }

const guess_count = 200

// A garment with this many drops can stain a whole load.
const dangerous_drops = 8 * stain_drops

// Bea keeps to herself and likes to be sure, Otis enjoys a disaster, and Priya plays to win.
// This is how many points of its own a housemate would give to cost a rival one.
table spite(seat: Seat) -> F64 {
  :bea           => 0.2
  :otis          => 0.5
  :priya or :you => 0.33
}

// This is how many points an inspection is worth just for the peace of mind.
table curiosity(seat: Seat) -> F64 {
  :bea           => 0.8
  :otis          => 0.4
  :priya or :you => 0.6
}

// A move, and what it would gain in each guess.
data Plan { move: Move, gains: List<F64> }

fn Plan.worth(self) -> F64 { mean(@gains) }

fn mean(values: [F64]) -> F64 { values.sum() / F64(values.size) }

pub fn choose(view: View, edit rng: random.Rng) -> Move {
  // A housemate is never handed someone else's view.
  require view.board.turn() is :decide(mover, _) and mover == view.viewer

  :decide(_, task) = view.board.turn() else panic("it's a housemate's turn")
  tracker = Tracker(view)
  var guesses = List.filled_by(guess_count, _ => tracker.guess(edit rng))
  match task {
    :load => {
      for edit guess in guesses { add_rivals_to_come(view, edit guess, edit rng) }
      best_addition(view, guesses)
    }
    :dial(machine) => decide(view, guesses, machine, dial_plans(view, guesses, machine))
    :last_call => {
      moves = Machine.all.map(
        machine => decide(view, guesses, machine, pull_plans(view, guesses, machine))
      )
      moves.first_where(move => move != :done) else :done
    }
  }
}

// Returns what a wash is worth to the viewer: its own points, now and at the end, less its rivals'.
fn value(view: View, guess: Guess, load: [Garment], temperature: Temperature) -> F64 {
  wash = Wash(view.board.dyes, load, temperature)
  load.sum(garment => {
    kept = kept_points(wash.after, garment) - kept_points(wash.before, garment)
    gain = F64(wash.points(garment) + kept)
    if guess.owners[Int(garment)] == view.viewer { gain } else { -spite(view.viewer_seat()) * gain }
  })
}

// Adds the cards that the others have yet to play this week, leaving room for one of the viewer's.
fn add_rivals_to_come(view: View, edit guess: Guess, edit rng: random.Rng) {
  for seat in Seat.all {
    if seat == view.viewer { continue }

    unplayed =
      guess.hampers[Int(seat)].filter(garment => { not guess.loads.any(load => load.has(garment)) })

    for garment in rng.sample(unplayed, loads_each - view.cards.count(card => card.owner == seat)) {
      roomy = Machine.all.filter(machine => guess.loads[Int(machine)].size < machine_capacity - 1)
      machine = rng.choice(roomy) else panic("the machines hold a week's cards with room to spare")
      guess.loads[Int(machine)].push(garment)
    }
  }
}

// Returns what a machine is worth with these garments added, before its dial has been set.
fn prospect(view: View, guesses: [Guess], machine: Machine, added: [Garment]) -> F64 {
  proved require view.board.turn() != :over

  by_temperature = Temperature.all.map(temperature => {
    mean(guesses.map(guess => value(view, guess, guess.loads[Int(machine)] + added, temperature)))
  })

  if view.board.dial_setter(machine) != view.viewer { return mean(by_temperature) }

  by_temperature.max_by(worth => worth) else panic("there are three temperatures")
}

fn best_addition(view: View, guesses: [Guess]) -> Move {
  proved require view.board.turn() != :over

  var choices = List<(Move, F64)>()
  for machine in Machine.all.filter(machine => view.has_room(machine)) {
    without = prospect(view, guesses, machine, [])
    for garment in view.hamper {
      choices.push((:add(garment, machine), prospect(view, guesses, machine, [garment]) - without))
    }
  }

  (move, _) = choices.max_by(((_, gain)) => gain) else panic("there's a garment, and room for it")
  move
}

fn dial_plans(view: View, guesses: [Guess], machine: Machine) -> List<Plan> {
  Temperature.all.map(temperature => Plan {
    move: :dial(temperature),
    gains: guesses.map(guess => value(view, guess, guess.loads[Int(machine)], temperature)),
  })
}

// Returns the plan to leave a machine alone, and one to pull each of the viewer's garments from it.
fn pull_plans(view: View, guesses: [Guess], machine: Machine) -> List<Plan> {
  var plans: List<Plan> = [Plan { move: :done, gains: List.filled(guesses.size, 0.0) }]
  if view.coins() < pull_price { return plans }

  temperature = view.board.dials[Int(machine)] else panic("every dial is set before the last call")
  for at, card in view.cards {
    if card.machine != machine or card.owner != view.viewer { continue }

    gains = guesses.map(guess => {
      load = guess.loads[Int(machine)]
      rest = load.filter(garment => garment != card.face)
      value(view, guess, rest, temperature)
        - value(view, guess, load, temperature)
        - F64(pull_price)
    })

    plans.push(Plan { move: :pull(at + 1), gains })
  }

  plans
}

// Returns the best plan's move, unless it would pay to inspect a card in the machine first.
fn decide(view: View, guesses: [Guess], machine: Machine, plans: [Plan]) -> Move {
  best = plans.max_by(plan => plan.worth()) else panic("there's always a plan")
  var move = best.move, to_beat = best.worth()

  // Bad news is no use at the last call without the coins to act on it.
  kept_back = if view.board.turn() is :decide(_, :last_call) { pull_price } else { 0 }
  if view.coins() < inspect_price + kept_back { return move }

  for at, card in view.cards {
    if card.machine != machine or card.face is not none { continue }

    worth = worth_knowing(view, guesses, at + 1, plans)
      - F64(inspect_price)
      + curiosity(view.viewer_seat())
    if worth > to_beat { (move, to_beat) = (:inspect(at + 1), worth) }
  }

  move
}

// Returns the average gain if the plan is picked after learning whether this card is dangerous.
fn worth_knowing(view: View, guesses: [Guess], number: Int, plans: [Plan]) -> F64 {
  is_dangerous = guesses.map(guess => {
    face = guess.faces.get(number) else panic("the card is in a machine")
    total_drops(view.board.dyes, face) >= dangerous_drops
  })

  total = [true, false].sum(answer => {
    gains = plans.map(plan => {
      var gain = 0.0
      for at, one in plan.gains {
        if is_dangerous[at] == answer { gain += one }
      }

      gain
    })

    gains.max_by(gain => gain) else panic("there's always a plan")
  })

  total / F64(guesses.size)
}
