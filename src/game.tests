import ./board { loads_each, weeks }
import ./deck { Pile, Temperature }
import ./tracking { Tracker }

fn Game.wardrobe(self, seat: Seat) -> List<Garment> {
  Garment.all.filter(garment => @owner(garment) == seat)
}

fn Game.hamper(self, seat: Seat) -> List<Garment> { @view(seat).hamper }

fn every_move() -> List<Move> {
  var moves: List<Move> = [:done]
  for temperature in Temperature.all { moves.push(:dial(temperature)) }
  for number in 0..=13 { moves += [:inspect(number), :pull(number)] }
  for garment in Garment.all {
    for machine in Machine.all { moves.push(:add(garment, machine)) }
  }

  moves
}

// Runs a machine or makes any legal move. Returns the wash, if there was one.
fn Game.advance(edit self, edit rng: random.Rng) -> Wash? {
  if @board.turn() is :wash(_) { return @run_machine() }

  legal = every_move().filter(move => @refusal(move) is none)
  free = legal.filter(move => price(move) == 0)
  expect not free.is_empty()  // The turn can be ended, even with no coins.

  // Paying less often leaves some coins for the later weeks.
  @play(rng.choice(if rng.chance(0.4) { legal } else { free }) else panic("the game is stuck"))
  none
}

test "everyone is dealt one garment from each pile, and has four in the hamper" (seed: Int) {
  game = Game(seed)
  for seat in Seat.all {
    expect game.wardrobe(seat).map(garment => garment.pile) == Pile.all
    expect game.hamper(seat).size == 4
  }
}

test "anyone may be dealt the red sock" {
  owners = List.filled_by(40, seed => Game(seed).owner(:sock))
  expect Set.of(owners) == Set.of(Seat.all)
}

test "a move that's out of place is refused" {
  var game = Game(1)
  unworn = game.wardrobe(:you).filter(garment => not game.hamper(:you).has(garment))
  expect game.play(:add(unworn[0], :a)) fails :not_in_hamper
  expect game.play(:add(game.hamper(:bea)[0], :a)) fails :not_in_hamper
  expect game.play(:dial(:hot)) fails :wrong_time
  expect game.play(:done) fails :wrong_time

  for seat in [Seat.you, :bea, :otis, :priya, :you] { game.play(:add(game.hamper(seat)[0], :a)) }
  expect game.play(:add(game.hamper(:bea)[0], :a)) fails :machine_full
}

// Each housemate has put one garment in machine A, and it's your turn again.
fn after_one_round() -> Game {
  var game = Game(1)
  for seat in Seat.all { game.play(:add(game.hamper(seat)[0], :a)) }
  game
}

test "inspecting costs a coin, and doesn't end the turn" {
  var game = after_one_round()
  game.play(:inspect(3))
  expect game.board.coins == [5, 6, 6, 6]
  expect game.cards[2].is_seen_by == [true, false, true, false]
  expect game.board.turn() == :decide(:you, :load)

  expect game.play(:inspect(each(1, 3))) fails :already_seen
  expect game.play(:inspect(each(0, 5, Int.min_value(), Int.max_value()))) fails :no_such_card
}

test "a pulled garment isn't washed, and may be played again" {
  var game = after_one_round()
  mine = game.cards[0].garment
  expect game.play(:pull(2)) fails :not_yours
  game.play(:pull(1))
  expect game.board.coins == [4, 6, 6, 6]
  expect not game.load(:a).has(mine)
  expect game.play(:pull(1)) fails :no_such_card

  game.play(:add(mine, :b))
  expect game.load(:b) == [mine]
}

test "nothing is sold on credit" {
  var game = after_one_round()
  game.board.coins[0] = 1
  expect game.play(:pull(1)) fails :too_few_coins
  game.play(:inspect(2))
  expect game.play(:inspect(3)) fails :too_few_coins
}

test "a card is face down to all but its owner and whoever inspected it" {
  var game = after_one_round()
  game.play(:inspect(3))
  (first, third) = (game.cards[0].garment, game.cards[2].garment)
  expect game.view(:you).cards.map(card => card.face) == [first, none, third, none]
  expect game.view(:otis).cards.map(card => card.face) == [none, none, third, none]
  expect game.view(:otis).cards.map(card => card.owner) == Seat.all
  expect game.view(:you).owners[Int(third)] == :otis
  expect game.view(:bea).owners[Int(third)] is none
}

test "a card that everyone has inspected isn't public until it's washed" {
  var game = after_one_round()
  game.play(:add(game.hamper(:you)[0], :b))
  for seat in [Seat.bea, :otis, :priya] {
    game.play(:inspect(1))
    game.play(:add(game.hamper(seat)[0], :b))
  }

  expect game.cards[0].is_seen_by == [true; 4]
  expect game.public_view().cards.all(card => card.face is none)
  expect game.public_view().owners.all(owner => owner is none)
}

test "a wash hands back its own load, and leaves the other machines alone" (seed: Int) {
  var game = Game(seed), rng = random.new(seed)
  while game.board.turn() != :over {
    var loads = Machine.all.map(machine => game.load(machine))
    turn = game.board.turn()
    if game.advance(edit rng) is some(wash) and turn is :wash(ran) {
      expect wash.load == replace(edit loads[Int(ran)], [])
      expect Machine.all.map(machine => game.load(machine)) == loads
    }
  }
}

test "trading two garments that I've never seen changes nothing that I see or may do" (
  seed: Int,
  seat: Seat,
) {
  var game = Game(seed), rng = random.new(seed)
  while game.board.turn() != :over {
    unseen = Garment.all.filter(garment => not game.has_seen(seat, garment))
    first = rng.choice(unseen) else Garment.sock

    // Any other trade would leave someone with two from one pile, which is never dealt.
    partners = unseen.filter(garment => {
      garment != first and (garment.pile == first.pile or game.owner(garment) == game.owner(first))
    })

    if rng.choice(partners) is some(second) {
      var other = copy game
      other.owners.swap(Int(first), Int(second))
      other.is_in_hamper.swap(Int(first), Int(second))
      for edit card in other.cards {
        if card.garment == first {
          card.garment = second
        } else if card.garment == second {
          card.garment = first
        }
      }

      expect other.view(seat) == game.view(seat)
      if game.board.turn() is :decide(mover, _) and mover == seat {
        expect every_move().all(move => other.refusal(move) == game.refusal(move))
      }
    }

    _ = game.advance(edit rng)
  }
}

test "any legal play reaches the end, and everyone gets their clothes back" (seed: Int) {
  var game = Game(seed), rng = random.new(seed), washed = 0, pulled = 0
  dealt = Seat.all.map(seat => game.wardrobe(seat))
  while game.board.turn() != :over {
    if game.board.turn() == :wash(:a) { pulled += game.cards.count(card => card.machine is none) }
    if game.advance(edit rng) is some(wash) {
      expect wash.load.size <= 5
      washed += wash.load.size
    }

    if game.board.step % steps_per_week == 0 {
      expect game.cards.is_empty()
      expect Seat.all.map(seat => game.wardrobe(seat)) == dealt
      expect Seat.all.all(seat => game.hamper(seat).size == 4)
    }
  }

  expect washed + pulled == weeks * 4 * loads_each
  expect every_move().all(move => game.refusal(move) == :wrong_time)
}

test "tracking never rules out the truth, and its odds add up to each load's size" (
  seed: Int,
  seat: Seat,
) {
  var game = Game(seed), rng = random.new(seed)
  while game.board.turn() != :over {
    view = game.view(seat)
    expect Garment.all.all(garment => tracking.suspects(view, garment).has(game.owner(garment)))

    tracker = Tracker(view)
    machine = Machine.all[rng.below(3)]
    load = game.load(machine)
    odds = Garment.all.map(garment => tracker.chance(machine, garment))
    expect load.all(garment => odds[Int(garment)] > 0.0)
    expect (odds.sum() - F64(load.size)).abs() < 1e-9
    expect Set.of(tracker.guess(edit rng).loads[Int(machine)]).size == load.size
    _ = game.advance(edit rng)
  }
}

test "stained garments come back in the hamper" (seed: Int, seat: Seat) {
  var game = Game(seed), rng = random.new(seed)
  while game.board.turn() != :over {
    if game.board.step % steps_per_week == 0 {
      stained = game.wardrobe(seat).filter(garment => is_stained(game.board.dyes, garment))
      expect stained.all(garment => game.hamper(seat).has(garment))
    }

    _ = game.advance(edit rng)
  }
}

test "the final count adds clean clothes and coins to the washes' points" {
  var game = Game(1)
  game.board.step = weeks * steps_per_week
  game.board.points[0] = 30
  expect game.standing(:you).total() == 30 + 16 + 6

  game.board.dyes.wash([:sock, game.wardrobe(:you)[0]], :hot)
  expect game.standing(:you).total() == 30 + 11 + 6
}
