import ./board { loads_each, weeks }
import ./deck { Temperature }

fn Game.wardrobe(self, seat: Seat) -> List<Garment> {
  Garment.all.filter(garment => @owner(garment) == seat)
}

fn Game.hamper(self, seat: Seat) -> List<Garment> {
  @wardrobe(seat).filter(garment => @is_in_hamper[Int(garment)])
}

fn every_move() -> List<Move> {
  var moves: List<Move> = [:done]
  for temperature in Temperature.all { moves.push(:dial(temperature)) }
  for garment in Garment.all {
    for machine in Machine.all { moves.push(:add(garment, machine)) }
  }

  moves
}

// Runs a machine or makes any legal move. Returns the wash, if there was one.
fn Game.advance(edit self, edit rng: random.Rng) -> Wash? {
  if @board.turn() is :wash(_) { return @run_machine() }

  legal = every_move().filter(move => @refusal(move) is none)
  @play(rng.choice(legal) else panic("the game is stuck"))
  none
}

test "everyone is dealt one garment from each pile, and has four in the hamper" (seed: Int) {
  game = Game(seed)
  for seat in Seat.all {
    expect game.wardrobe(seat).map(garment => garment.pile) == Pile.all
    expect game.hamper(seat).size == 4
  }
}

test "anyone may be dealt the red sock" {
  owners = List.filled_by(40, seed => Game(seed).owner(:sock))
  expect Set.of(owners) == Set.of(Seat.all)
}

test "a move that's out of place is refused" {
  var game = Game(1)
  unworn = game.wardrobe(:you).filter(garment => not game.hamper(:you).has(garment))
  expect game.play(:add(unworn[0], :a)) fails :not_in_hamper
  expect game.play(:add(game.hamper(:bea)[0], :a)) fails :not_in_hamper
  expect game.play(:dial(:hot)) fails :wrong_time
  expect game.play(:done) fails :wrong_time

  for seat in [Seat.you, :bea, :otis, :priya, :you] { game.play(:add(game.hamper(seat)[0], :a)) }
  expect game.play(:add(game.hamper(:bea)[0], :a)) fails :machine_full
}

test "any legal play reaches the end, and everyone gets their clothes back" (seed: Int) {
  var game = Game(seed), rng = random.new(seed), washed = 0
  dealt = Seat.all.map(seat => game.wardrobe(seat))
  while game.board.turn() != :over {
    if game.advance(edit rng) is some(wash) {
      expect wash.load.size <= 5
      washed += wash.load.size
    }

    if game.board.step % steps_per_week == 0 {
      expect game.cards.is_empty()
      expect Seat.all.map(seat => game.wardrobe(seat)) == dealt
      expect Seat.all.all(seat => game.hamper(seat).size == 4)
    }
  }

  expect washed == weeks * 4 * loads_each
  expect every_move().all(move => game.refusal(move) == :wrong_time)
}
