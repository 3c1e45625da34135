// The referee. It alone knows the deal and the face-down cards, and it checks every move.
import random
import ./board { Board, Machine, Move, Seat, hamper_size, machine_capacity, price, steps_per_week }
import ./deck { Garment, Pile, garment_count }
import ./dye { Dyes }
import ./wash { Wash }

// A garment that was played this week. `machine` is none once it's back with its owner.
type Card { garment: Garment, machine: Machine?, is_seen_by: [Bool; 4] }

pub type Game {
  pub readonly board: Board,
  owners: [Seat; garment_count],
  is_in_hamper: [Bool; garment_count],
  cards: List<Card>,
  rng: random.Rng,
}
  // No garment ever changes hands.
  claim every method { @owners == old @owners }
  // No garment is in two places at once.
  claim every card in @cards {
    if card.machine is not none { not @is_in_hamper[Int(card.garment)] }
  }
  claim every i in 0..@cards.size, j in 0..i {
    if @cards[i].machine is not none and @cards[j].machine is not none {
      @cards[i].garment != @cards[j].garment
    }
  }
  // Nobody is ever in debt.
  claim every coins in @board.coins { coins >= 0 }

pub type Refusal =
  | wrong_time
  | not_in_hamper
  | machine_full
  | no_such_card
  | already_seen
  | not_yours
  | too_few_coins

pub fn Game.new(seed: Int) -> Game {
  var rng = random.new(seed), owners = [Seat.you; garment_count]
  for pile in Pile.all {
    var seats = copy Seat.all
    rng.shuffle(edit seats)
    for at, garment in pile.garments() { owners[Int(garment)] = seats[at] }
  }

  is_in_hamper = fill_hampers(owners, edit rng)
  Game { board: Board { dyes: Dyes.new() }, owners, is_in_hamper, cards: [], rng }
}

// Picks the garments that each housemate wore this week.
fn fill_hampers(owners: [Seat; garment_count], edit rng: random.Rng) -> [Bool; garment_count] {
  var is_in_hamper = [false; garment_count]
  for seat in Seat.all {
    wardrobe = Garment.all.filter(garment => owners[Int(garment)] == seat)
    for garment in rng.sample(wardrobe, hamper_size) { is_in_hamper[Int(garment)] = true }
  }

  is_in_hamper
}

fn Game.owner(self, garment: Garment) -> Seat { @owners[Int(garment)] }

fn Game.load(self, machine: Machine) -> List<Garment> {
  claim every garment: Garment {
    result.has(garment) == @cards.any(card => card.garment == garment and card.machine == machine)
  }

  @cards.filter(card => card.machine == machine).map(card => card.garment)
}

fn Game.card_in_machine(self, number: Int) -> Card? {
  if 1 <= number <= @cards.size and @cards[number - 1].machine is not none {
    @cards[number - 1]
  } else {
    none
  }
}

// The answer mustn't depend on anything that's hidden from the mover, since asking is free.
fn Game.refusal(self, move: Move) -> Refusal? {
  :decide(seat, task) = @board.turn() else return :wrong_time
  match move {
    :add(_, _) if task != :load => :wrong_time
    :add(garment, _) if @owner(garment) != seat or not @is_in_hamper[Int(garment)] => :not_in_hamper
    :add(_, machine) if @load(machine).size >= machine_capacity => :machine_full
    :add(_, _) => none
    :dial(_) => if task is :dial(_) { none } else { :wrong_time }
    :done => if task == :last_call { none } else { :wrong_time }
    :inspect(number) | :pull(number) => {
      card = @card_in_machine(number) else return :no_such_card
      if move is :inspect(_) and card.is_seen_by[Int(seat)] { return :already_seen }
      if move is :pull(_) and @owner(card.garment) != seat { return :not_yours }
      if @board.coins[Int(seat)] < price(move) { :too_few_coins } else { none }
    }
  }
}

// Makes a move for whoever's turn it is.
pub fn Game.play(edit self, move: Move) {
  claim if fails { identical(self, old self) }

  // Only a wash moves dye or scores points.
  claim @board.dyes == old @board.dyes and @board.points == old @board.points

  // Nobody plays another's garment.
  claim if succeeds and move is :add(garment, _) {
    (old @board).turn() is :decide(seat, _) and @owner(garment) == seat
  }

  // Nobody pulls another's garment, and one that's pulled goes back to its owner's hamper.
  claim if succeeds and move is :pull(number) {
    (old @board).turn() is :decide(seat, _)
      and @owner(@cards[number - 1].garment) == seat
      and @is_in_hamper[Int(@cards[number - 1].garment)]
  }

  // The mover pays 1 coin to inspect and 2 to pull, and nobody pays anything else.
  spec cost = if move is :inspect(_) { 1 } else if move is :pull(_) { 2 } else { 0 }
  claim if succeeds and (old @board).turn() is :decide(mover, _) {
    every seat: Seat {
      @board.coins[Int(seat)]
        == (old @board).coins[Int(seat)] - if seat == mover { cost } else { 0 }
    }
  }

  if @refusal(move) is some(reason) { fail reason }
  :decide(seat, task) = @board.turn() else panic("a move was allowed on nobody's turn")
  @board.coins[Int(seat)] -= price(move)
  match move {
    :add(garment, machine) => {
      @is_in_hamper[Int(garment)] = false
      var is_seen_by = [false; 4]
      is_seen_by[Int(seat)] = true
      @cards.push(Card { garment, machine, is_seen_by })
    }
    :dial(temperature) => {
      :dial(machine) = task else panic("a dial was allowed on another kind of turn")
      @board.dials[Int(machine)] = temperature
    }
    :done => {}
    :inspect(number) => @cards[number - 1].is_seen_by[Int(seat)] = true
    :pull(number) => {
      @cards[number - 1].machine = none
      @is_in_hamper[Int(@cards[number - 1].garment)] = true
    }
  }

  if move is not :inspect(_) | :pull(_) { @board.step += 1 }
}

// Runs the machine whose turn it is, scores its load and hands it back.
pub fn Game.run_machine(edit self) -> Wash {
  require @board.turn() is :wash(_)

  // It washes what was put in, at the temperature that was set, and nothing is left inside.
  claim (old @board).turn() is :wash(machine)
    and result.load == (old self).load(machine)
    and (old @board).dials[Int(machine)] == result.temperature
    and every card in @cards { card.machine != machine }
  claim result.before == old @board.dyes and result.after == @board.dyes
  claim @board.coins == old @board.coins

  // Each garment scores for its owner, and for nobody else.
  claim every seat: Seat {
    @board.points[Int(seat)]
      == (old @board).points[Int(seat)] + result.load.sum(garment => if @owner(garment) == seat {
        result.points(garment)
      } else {
        0
      })
  }

  :wash(machine) = @board.turn() else panic("it's a machine's turn")
  temperature = @board.dials[Int(machine)] else panic("every dial is set before the washes")
  wash = Wash(@board.dyes, @load(machine), temperature)
  @board.dyes = wash.after
  for garment in wash.load {
    @board.points[Int(@owners[Int(garment)])] += wash.points(garment)
  }

  for edit card in @cards {
    if card.machine == machine { card.machine = none }
  }

  @board.step += 1
  if @board.step % steps_per_week == 0 {
    @cards.clear()
    @board.dials = [none, none, none]
    @is_in_hamper = fill_hampers(@owners, edit @rng)
  }

  wash
}
