import ./board { Board, steps_per_week, weeks }
import ./dye { Dyes }
import ./game { Game }
import ./view { CardView }

// Bea's view when her shirt shares machine B with one of Otis's cards.
fn beas_view(turn: Int, known: [(Garment, Seat)], otis_played: Garment?) -> View {
  var owners: [Seat?; 24] = [none; 24]
  for (garment, seat) in known { owners[Int(garment)] = seat }
  owners[Int(Garment.shirt)] = :bea
  View {
    viewer: :bea,
    board: Board { step: turn, dials: [:cold, :hot, :cold], dyes: Dyes.new() },
    hamper: [],
    cards: [
      CardView { owner: :bea, machine: :b, face: :shirt },
      CardView { owner: :otis, machine: :b, face: otis_played },
    ],
    owners,
  }
}

const beas_dial = 13
const beas_last_call = 16

fn choice(view: View) -> Move {
  var rng = random.new(1)
  choose(view, edit rng)
}

test "Bea pulls her shirt away from the red sock, but not from a raincoat" {
  expect choice(beas_view(beas_last_call, [(:sock, :otis)], :sock)) == :pull(1)
  expect choice(beas_view(beas_last_call, [(:raincoat, :otis)], :raincoat)) == :done
}

test "Bea inspects a card of the sock's owner, but not of someone she has cleared" {
  expect choice(beas_view(beas_last_call, [(:sock, :otis)], none)) == :inspect(2)
  expect choice(beas_view(beas_last_call, [(:hoodie, :otis)], none)) == :done

  // She has never seen the sock, but nobody else could have it.
  others: List<(Garment, Seat)> = [(:hoodie, :bea), (:jeans, :you), (:scarf, :priya)]
  expect choice(beas_view(beas_last_call, others, none)) == :inspect(2)
}

test "Bea washes hot when it's safe, and cold beside the scarf" {
  expect choice(beas_view(beas_dial, [(:hoodie, :otis)], none)) == :dial(:hot)

  var view = beas_view(beas_dial, [(:scarf, :otis), (:towel, :bea)], :scarf)
  view.cards.push(CardView { owner: :bea, machine: :b, face: :towel })
  expect choice(view) == :dial(:cold)
}

test "Bea doesn't expect the sock from a hamper that's full of stained clothes" (seed: Int) {
  stained: List<Garment> = [:blouse, :towel, :tee, :boxers]
  var view = beas_view(2, (stained + [:sock]).map(garment => (garment, Seat.otis)), none)
  view.board.dyes.wash(stained + [:sock], :cold)

  var rng = random.new(seed), guess = Tracker(view).guess(edit rng)
  add_rivals_to_come(view, edit guess, edit rng)
  his = guess.loads.flat_map(load => load.filter(garment => guess.owners[Int(garment)] == :otis))
  expect his.size == 3 and his.all(garment => stained.has(garment))
}

test "housemates make only legal moves, to the end of a game" {
  seed = each(0..8)
  var game = Game(seed), rng = random.new(seed)
  while game.board.step < weeks * steps_per_week {
    if game.board.turn() is :decide(seat, _) {
      game.play(choose(game.view(seat), edit rng))
    } else {
      _ = game.run_machine()
    }
  }

  expect game.board.turn() == :over
}

// Plays the first card in the hamper into any machine with room, and never pays for anything.
fn careless_move(view: View, edit rng: random.Rng) -> Move {
  if view.board.turn() is :decide(_, :last_call) { return :done }
  if view.board.turn() is :decide(_, :dial(_)) { return :dial(Temperature.all[rng.below(3)]) }

  roomy = Machine.all.filter(machine => view.has_room(machine))
  :add(view.hamper[0], roomy[rng.below(roomy.size)])
}

test "housemates make only legal moves, whatever the others pull, inspect and replay" (
  seed: Int,
  seat: Seat,
) {
  set_time_limit(120s)
  var game = Game(seed), rng = random.new(seed)
  while game.board.turn() != :over {
    match game.board.turn() {
      :decide(mover, _) if mover == seat => game.play(choose(game.view(seat), edit rng))
      :decide(mover, _) => {
        number = rng.between(1, 12)
        game.play(if rng.chance(0.7) { :pull(number) } else { :inspect(number) }) catch _ {
          game.play(careless_move(game.view(mover), edit rng))
        }
      }
      :wash(_) | :over => _ = game.run_machine()
    }
  }

  expect game.board.step == weeks * steps_per_week
}

test "housemates beat a careless player" {
  set_time_limit(120s)
  var careless = 0, housemates = 0
  for seed in 0..10 {
    var game = Game(seed), rng = random.new(seed)
    while game.board.turn() != :over {
      match game.board.turn() {
        :decide(:you, _) => game.play(careless_move(game.view(:you), edit rng))
        :decide(seat, _) => game.play(choose(game.view(seat), edit rng))
        :wash(_) | :over => _ = game.run_machine()
      }
    }

    careless += game.standing(:you).total()
    housemates += [Seat.bea, :otis, :priya].sum(seat => game.standing(seat).total())
  }

  expect housemates / 3 > careless
}
