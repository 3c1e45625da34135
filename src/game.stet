// The referee. It alone knows the deal and the face-down cards, and it checks every move.
import random
import ./board {
  Board, Machine, Move, Seat, Task, first_dial, first_wash, machine_capacity, price, steps_per_week,
  weeks,
}
import ./dealer
import ./deck { Color, Garment, garment_count }
import ./dye { Dyes, has_no_repeats }
import ./view { CardView, View }
import ./wash { Wash, is_stained, kept_points }

// A garment that was played this week. `machine` is none once it's back with its owner.
type Card { garment: Garment, machine: Machine?, is_seen_by: [Bool; 4], pulled_after: Size? = none }

pub type Game {
  pub readonly board: Board,
  owners: [Seat; garment_count],
  is_in_hamper: [Bool; garment_count],
  cards: List<Card>,
  seen_privately: [[Bool; 4]; garment_count],  // by its owner, and whoever has ever inspected it
  is_washed: [Bool; garment_count],  // whether a wash has ever turned it face up, for all to see
  rng: random.Rng,
}
  // No garment ever changes hands.
  claim every method { @owners == old @owners }
  // Everyone owns one garment from each pile.
  claim dealer.is_fair_deal(@owners)
  // No garment is in two places at once.
  claim every card in @cards {
    if card.machine is not none { not @is_in_hamper[Int(card.garment)] }
  }
  claim every i in 0..@cards.size, j in 0..i {
    if @cards[i].machine is not none and @cards[j].machine is not none {
      @cards[i].garment != @cards[j].garment
    }
  }
  // No garment is left in a machine that has run, so none is there when a week ends.
  claim every card in @cards {
    if card.machine is some(machine) { @board.step % steps_per_week <= first_wash + Int(machine) }
  }
  // There's a card for each loading turn, and each took at most one garment from its hamper.
  claim @cards.size == min(@board.step % steps_per_week, first_dial)
  claim every seat: Seat {
    dealer.hamper_count(@owners, @is_in_hamper, seat) >= 4 - @board.loads_made(seat)
  }
  // A dial is set once its turn has passed, and not before.
  claim every machine: Machine {
    (@board.dials[Int(machine)] is not none)
      == (@board.step % steps_per_week > first_dial + Int(machine))
  }
  // A game stops after its last week. No wash scores 100, so the points can't overflow.
  claim @board.step <= weeks * steps_per_week
  claim every points in @board.points { 0 <= points <= 100 * @board.step }
  // Nobody is ever in debt.
  claim every coins in @board.coins { coins >= 0 }

pub type Refusal =
  | wrong_time
  | not_in_hamper
  | machine_full
  | no_such_card
  | already_seen
  | not_yours
  | too_few_coins

pub fn Game.new(seed: Int) -> Game {
  // Everyone starts level, with a full hamper, and all the dye is in its sources.
  claim result.board.step == 0 and result.board.dyes == Dyes.new()
  claim every seat: Seat {
    result.board.points[Int(seat)] == 0
      and result.board.coins[Int(seat)] == 6
      and result.hamper_count(seat) == 4
  }

  // At first, everyone has seen their own cards and no others.
  claim result.cards.is_empty()
  claim every seat: Seat, garment: Garment {
    result.has_seen(seat, garment) == (result.owner(garment) == seat)
  }

  claim every garment: Garment { not result.is_washed[Int(garment)] }

  var rng = random.new(seed)
  owners = dealer.deal(edit rng)
  is_in_hamper = dealer.fill_hampers(owners, Dyes.new(), edit rng)
  var seen_privately = [[false; 4]; garment_count]
  for at in 0..garment_count { seen_privately[at] = only(owners[at]) }
  is_washed = [false; garment_count]
  board = Board { dyes: Dyes.new() }
  Game { board, owners, is_in_hamper, cards: [], seen_privately, is_washed, rng }
}

// Returns a flag for each seat, with just this one's set.
fn only(seat: Seat) -> [Bool; 4] { [seat == :you, seat == :bea, seat == :otis, seat == :priya] }

fn Game.owner(self, garment: Garment) -> Seat { @owners[Int(garment)] }

fn Game.can_load(self, seat: Seat, garment: Garment) -> Bool {
  @owner(garment) == seat and @is_in_hamper[Int(garment)]
}

spec fn Game.hamper_count(self, seat: Seat) -> Int {
  dealer.hamper_count(@owners, @is_in_hamper, seat)
}

fn Game.has_seen(self, seat: Seat, garment: Garment) -> Bool {
  @is_washed[Int(garment)] or @seen_privately[Int(garment)][Int(seat)]
}

// A garment that's in no machine is with its owner, in their hamper or their wardrobe.
spec fn Game.is_in(self, garment: Garment, machine: Machine) -> Bool {
  @cards.any(card => card.garment == garment and card.machine == machine)
}

// Returns the owners of the garments whose faces the viewer has seen. With no viewer, that's those
// that everyone has seen in a wash.
fn Game.known_owners(self, viewer: Seat?) -> [Seat?; garment_count] {
  claim every garment: Garment {
    is_known = if viewer is some(seat) {
      @has_seen(seat, garment)
    } else {
      @is_washed[Int(garment)]
    }

    result[Int(garment)] == if is_known { some(@owner(garment)) } else { none }
  }

  var known: [Seat?; garment_count] = [none; garment_count]
  for at in 0..garment_count {
    if @is_washed[at] or is_among(viewer, @seen_privately[at]) { known[at] = @owners[at] }
  }

  known
}

fn Game.card_views(self, viewer: Seat?) -> List<CardView> {
  @cards.map(card => CardView {
    owner: @owner(card.garment),
    machine: card.machine,
    face: if is_among(viewer, card.is_seen_by) { some(card.garment) } else { none },
    pulled_after: card.pulled_after,
  })
}

fn is_among(viewer: Seat?, seats: [Bool; 4]) -> Bool { viewer is some(seat) and seats[Int(seat)] }

// Every view has the board as it is, and the back of each card.
spec fn Game.is_table_in(self, view: View) -> Bool {
  view.board == @board and view.cards.size == @cards.size and every at, card in @cards {
    view.cards[at].owner == @owners[Int(card.garment)]
      and view.cards[at].machine == card.machine
      and view.cards[at].pulled_after == card.pulled_after
  }
}

pub fn Game.view(self, viewer: Seat) -> View {
  claim result.viewer == viewer and @is_table_in(result)

  // What it shows is true, and it leaves out nothing that the housemate has seen.
  claim every garment: Garment {
    result.hamper.has(garment) == (@owners[Int(garment)] == viewer and @is_in_hamper[Int(garment)])
      and result.owners[Int(garment)]
        == if @has_seen(viewer, garment) { some(@owners[Int(garment)]) } else { none }
  }

  claim every at, card in @cards {
    result.cards[at].face == if card.is_seen_by[Int(viewer)] { some(card.garment) } else { none }
  }

  hamper = Garment.all.filter(garment => @can_load(viewer, garment))
  View { viewer, board: @board, hamper, cards: @card_views(viewer), owners: @known_owners(viewer) }
}

// Returns what everyone knows: the backs of the cards, and whose garments have been washed.
pub fn Game.public_view(self) -> View {
  claim result.viewer is none and @is_table_in(result)
  claim result.hamper.is_empty() and every card in result.cards { card.face is none }
  claim every at in 0..garment_count {
    result.owners[at] == if @is_washed[at] { some(@owners[at]) } else { none }
  }

  View {
    viewer: none,
    board: @board,
    hamper: [],
    cards: @card_views(none),
    owners: @known_owners(none),
  }
}

// Two games look the same to a housemate, however they differ in the others' hampers, the unseen
// part of the deal, the unseen cards' faces and the shuffles to come.
pub proof fn secrets_dont_show(a: Game, b: Game, viewer: Seat) {
  require a.board == b.board
  require every garment: Garment { a.has_seen(viewer, garment) == b.has_seen(viewer, garment) }
  require every garment: Garment {
    if a.has_seen(viewer, garment) or a.owner(garment) == viewer or b.owner(garment) == viewer {
      a.owner(garment) == b.owner(garment)
    }
  }

  require every at in 0..garment_count {
    if a.owners[at] == viewer { a.is_in_hamper[at] == b.is_in_hamper[at] }
  }

  require a.cards.size == b.cards.size
  require every at in 0..a.cards.size {
    a.cards[at].machine == b.cards[at].machine
      and a.cards[at].pulled_after == b.cards[at].pulled_after
      and a.owner(a.cards[at].garment) == b.owner(b.cards[at].garment)
      and a.cards[at].is_seen_by[Int(viewer)] == b.cards[at].is_seen_by[Int(viewer)]
      and (if a.cards[at].is_seen_by[Int(viewer)] { a.cards[at].garment == b.cards[at].garment })
  }

  claim a.view(viewer) == b.view(viewer)

  filter_same(
    Garment.all,
    garment => a.can_load(viewer, garment),
    garment => b.can_load(viewer, garment),
  )

  prove every at in 0..a.cards.size { a.view(viewer).cards[at] == b.view(viewer).cards[at] }
  prove every at in 0..garment_count { a.view(viewer).owners[at] == b.view(viewer).owners[at] }
}

fn Game.load(self, machine: Machine) -> List<Garment> {
  claim has_no_repeats(result)
  claim every garment: Garment { result.has(garment) == @is_in(garment, machine) }

  @cards.filter(card => card.machine == machine).map(card => card.garment)
}

fn Game.card_in_machine(self, number: Int) -> Card? {
  if 1 <= number <= @cards.size and @cards[number - 1].machine is not none {
    @cards[number - 1]
  } else {
    none
  }
}

fn Game.refusal(self, move: Move) -> Refusal? {
  :decide(seat, task) = @board.turn() else return :wrong_time
  match move {
    :add(_, _) if task != :load => :wrong_time
    :add(garment, _) if not @can_load(seat, garment) => :not_in_hamper
    :add(_, machine) if @load(machine).size >= machine_capacity => :machine_full
    :add(_, _) => none
    :dial(_) => if task is :dial(_) { none } else { :wrong_time }
    :done => if task == :last_call { none } else { :wrong_time }
    :inspect(number) | :pull(number) => {
      card = @card_in_machine(number) else return :no_such_card
      if move is :inspect(_) and card.is_seen_by[Int(seat)] { return :already_seen }
      if move is :pull(_) and @owner(card.garment) != seat { return :not_yours }
      if @board.coins[Int(seat)] < price(move) { :too_few_coins } else { none }
    }
  }
}

// Asking is free, so a refusal tells the mover nothing that their view didn't.
pub proof fn refusals_tell_no_secret(a: Game, b: Game, mover: Seat, move: Move) {
  require a.board.turn() is :decide(seat, _) and seat == mover
  require a.view(mover) == b.view(mover)

  claim a.refusal(move) == b.refusal(move)

  prove a.board == b.board and a.cards.size == b.cards.size
  prove every machine: Machine {
    a.load(machine).size == a.view(mover).cards.count(card => card.machine == machine)
  }

  prove every machine: Machine {
    b.load(machine).size == b.view(mover).cards.count(card => card.machine == machine)
  }
}

// The rules of play, in their own numbers. It's kept apart from `refusal`, which it checks.
spec fn Game.is_fair(self, move: Move) -> Bool {
  :decide(seat, task) = @board.turn() else return false
  coins = @board.coins[Int(seat)]
  match move {
    :add(garment, machine) => task == :load
      and @owners[Int(garment)] == seat
      and @is_in_hamper[Int(garment)]
      and @cards.count(card => card.machine == machine) < 5
    :dial(_) => task is :dial(_)
    :done => task == :last_call
    :inspect(number) => coins >= 1
      and @cards.get(number - 1) is some(card)
      and card.machine is not none
      and not card.is_seen_by[Int(seat)]
    :pull(number) => coins >= 2
      and @cards.get(number - 1) is some(card)
      and card.machine is not none
      and @owners[Int(card.garment)] == seat
  }
}

// Whoever's turn it is has a free move that ends it, and every machine has a temperature to run at.
pub proof fn nobody_is_stuck(game: Game) {
  claim if game.board.turn() is :decide(_, _) {
    any move: Move { game.is_fair(move) and move is not :inspect(_) | :pull(_) }
  }

  claim if game.board.turn() is :wash(machine) { game.board.dials[Int(machine)] is not none }

  if game.board.turn() is :decide(seat, task) {
    if task == :load {
      prove game.hamper_count(seat) > 0
      garment = Garment.all.first_where(each => game.can_load(seat, each)) else Garment.sock
      prove game.can_load(seat, garment)
      prove game.cards.count(card => card.machine == :a)
          + game.cards.count(card => card.machine == :b)
          + game.cards.count(card => card.machine == :c)
        <= game.cards.size
      prove game.is_fair(:add(garment, :a))
        or game.is_fair(:add(garment, :b))
        or game.is_fair(:add(garment, :c))
    } else {
      prove game.is_fair(:dial(:cold)) or game.is_fair(:done)
    }
  }
}

// What a move does to the board. The mover pays 1 coin to inspect and 2 to pull, and keeps the
// turn. Any other move is free, and ends it. A dial changes only on its own turn, to the
// temperature that was asked for. Only a wash moves dye or scores points.
spec fn Game.board_follows(self, before: Game, mover: Seat, task: Task, move: Move) -> Bool {
  cost = if move is :inspect(_) { 1 } else if move is :pull(_) { 2 } else { 0 }
  @board.step == before.board.step + Int(cost == 0)
    and @board.dyes == before.board.dyes
    and @board.points == before.board.points
    and (every seat: Seat {
      @board.coins[Int(seat)]
        == before.board.coins[Int(seat)] - if seat == mover { cost } else { 0 }
    })
    and every machine: Machine {
      @board.dials[Int(machine)]
        == if move is :dial(temperature) and task == :dial(machine) {
          some(temperature)
        } else {
          before.board.dials[Int(machine)]
        }
    }
}

// Where a move leaves the garments. One that's added leaves its hamper, and is a new card in the
// machine that was named. One that's pulled goes back, and its card is noted with just what
// everyone saw: how many had been played. Nothing else moves.
spec fn Game.garments_follow(self, before: Game, move: Move) -> Bool {
  @cards.size == before.cards.size + Int(move is :add(_, _))
    and (every at, card in @cards {
      if at == before.cards.size {
        move is :add(garment, machine)
          and card.garment == garment
          and card.machine == machine
          and card.pulled_after is none
      } else if move == :pull(at + 1) {
        card.garment == before.cards[at].garment
          and card.machine is none
          and card.pulled_after == @cards.size
      } else {
        card.garment == before.cards[at].garment
          and card.machine == before.cards[at].machine
          and card.pulled_after == before.cards[at].pulled_after
      }
    })
    and every garment: Garment {
      @is_in_hamper[Int(garment)] == match move {
        :add(added, _) if added == garment => false
        :pull(number) if @is_card(number, garment) => true
        else => before.is_in_hamper[Int(garment)]
      }
    }
}

// What a move shows, and to whom. The mover sees the card that they play or inspect. Nobody else
// sees anything new, nobody loses sight of a card, and no garment becomes public.
spec fn Game.sight_follows(self, before: Game, mover: Seat, move: Move) -> Bool {
  @is_washed == before.is_washed
    and (every at in 0..@cards.size, seat in Seat.all {
      @cards[at].is_seen_by[Int(seat)]
        == if at < before.cards.size {
          before.cards[at].is_seen_by[Int(seat)] or (seat == mover and move == :inspect(at + 1))
        } else {
          seat == mover
        }
    })
    and every seat: Seat, garment: Garment {
      @has_seen(seat, garment)
        == (before.has_seen(seat, garment)
          or (seat == mover and move is :inspect(number) and @is_card(number, garment)))
    }
}

// Returns whether the card with this number is that garment.
spec fn Game.is_card(self, number: Int, garment: Garment) -> Bool {
  @cards.get(number - 1) is some(card) and card.garment == garment
}

// Makes a move for whoever's turn it is.
pub fn Game.play(edit self, move: Move) {
  claim never panics

  // Every fair move is accepted, and no other. One that's refused changes nothing.
  claim succeeds == (old self).is_fair(move)
  claim if fails reason {
    (old self).refusal(move) == reason and identical(self, old self)
  }

  // One that's accepted has just these effects.
  claim if succeeds and (old @board).turn() is :decide(mover, task) {
    @board_follows(old self, mover, task, move)
      and @garments_follow(old self, move)
      and @sight_follows(old self, mover, move)
  }

  // Nobody plays or pulls another's garment.
  claim if succeeds and (old @board).turn() is :decide(mover, _) {
    (if move is :add(garment, _) { @owner(garment) == mover })
      and (if move is :pull(number) { @owner(@cards[number - 1].garment) == mover })
  }

  if @refusal(move) is some(reason) { fail reason }
  :decide(seat, task) = @board.turn() else panic("a move was allowed on nobody's turn")
  @board.coins[Int(seat)] -= price(move)
  match move {
    :add(garment, machine) => {
      @is_in_hamper[Int(garment)] = false
      proof dealer.one_flag_differs(@owners, old @is_in_hamper, @is_in_hamper, garment)
      @cards.push(Card { garment, machine, is_seen_by: only(seat) })
    }
    :dial(temperature) => {
      :dial(machine) = task else panic("a dial was allowed on another kind of turn")
      @board.dials[Int(machine)] = temperature
    }
    :done => {}
    :inspect(number) => {
      @cards[number - 1].is_seen_by[Int(seat)] = true
      @seen_privately[Int(@cards[number - 1].garment)][Int(seat)] = true
    }
    :pull(number) => {
      @cards[number - 1].machine = none
      @cards[number - 1].pulled_after = @cards.size
      @is_in_hamper[Int(@cards[number - 1].garment)] = true
      proof dealer.one_flag_differs(
        @owners,
        old @is_in_hamper,
        @is_in_hamper,
        @cards[number - 1].garment,
      )
    }
  }

  if move is not :inspect(_) | :pull(_) { @board.step += 1 }
}

fn mark_washed(edit is_washed: [Bool; garment_count], load: [Garment]) {
  claim every garment: Garment {
    is_washed[Int(garment)] == ((old is_washed)[Int(garment)] or load.has(garment))
  }

  for garment in load { is_washed[Int(garment)] = true }
}

fn score(edit points: [Int; 4], owners: [Seat; garment_count], wash: Wash) {
  claim every seat: Seat {
    points[Int(seat)]
      == (old points)[Int(seat)] + wash.load.sum(garment => if owners[Int(garment)] == seat {
        wash.points(garment)
      } else {
        0
      })
  }

  claim every at in 0..4 { 0 <= points[at] - (old points)[at] <= 8 * wash.load.size }

  for done, garment in wash.load {
    invariant every at in 0..4 { 0 <= points[at] - (old points)[at] <= 8 * done }

    points[Int(owners[Int(garment)])] += wash.points(garment)
  }
}

// Runs the machine whose turn it is, scores its load and hands it back.
pub fn Game.run_machine(edit self) -> Wash {
  require @board.turn() is :wash(_)

  claim never panics

  // It washes what was put in, at the temperature that was set, and nothing is left inside.
  claim (old @board).turn() is :wash(machine)
    and result.load == (old self).load(machine)
    and (old @board).dials[Int(machine)] == result.temperature
    and every card in @cards { card.machine != machine }
  claim result.before == old @board.dyes and result.after == @board.dyes
  claim @board.coins == old @board.coins

  // The load goes back to its owners, and every other garment stays in the machine that it's in.
  claim every garment: Garment, machine: Machine {
    @is_in(garment, machine)
      == ((old self).is_in(garment, machine) and not result.load.has(garment))
  }

  // The last machine ends the week, and everyone's hamper is refilled with their own clothes. Until
  // then, the cards, the hampers and the dials stay put.
  claim @board.step == old @board.step + 1
  claim if (old @board).turn() == :wash(:c) {
    @cards.is_empty() and every seat: Seat { @hamper_count(seat) == 4 }
  } else {
    @cards.size == (old @cards).size
      and @is_in_hamper == old @is_in_hamper
      and @board.dials == old @board.dials
      and every at, card in old @cards {
        @cards[at].machine == card.machine
          or (@cards[at].machine is none and result.load.has(card.garment))
      }
  }

  // The refill takes stained clothes first, which the tracking relies on.
  claim if (old @board).turn() == :wash(:c) {
    dealer.has_stained_first(@owners, @is_in_hamper, @board.dyes)
  }

  // The dye is what that one wash makes of it, and no garment outside the machine is touched.
  claim @board.dyes.is_washed_from(old @board.dyes, result.load, result.temperature)
  claim every color: Color, garment: Garment {
    if not result.load.has(garment) {
      @board.dyes.drops(garment, color) == (old @board).dyes.drops(garment, color)
    }
  }

  // Each garment scores for its owner, and for nobody else.
  claim every seat: Seat {
    @board.points[Int(seat)]
      == (old @board).points[Int(seat)]
        + result.load.sum(garment => if @owners[Int(garment)] == seat {
          result.points(garment)
        } else {
          0
        })
  }

  // Everyone sees this load's faces, and no others.
  claim every seat: Seat, garment: Garment {
    @has_seen(seat, garment) == ((old self).has_seen(seat, garment) or result.load.has(garment))
  }

  claim every garment: Garment {
    @is_washed[Int(garment)] == ((old @is_washed)[Int(garment)] or result.load.has(garment))
  }

  claim every at, card in @cards {
    card.garment == (old @cards)[at].garment
      and card.is_seen_by == (old @cards)[at].is_seen_by
      and card.pulled_after == (old @cards)[at].pulled_after
  }

  :wash(machine) = @board.turn() else panic("it's a machine's turn")
  temperature = @board.dials[Int(machine)] else panic("every dial is set before the washes")
  wash = Wash(@board.dyes, @load(machine), temperature)
  @board.dyes = wash.after
  score(edit @board.points, @owners, wash)
  mark_washed(edit @is_washed, wash.load)
  for edit card in @cards {
    if card.machine == machine { card.machine = none }
  }

  @board.step += 1
  if @board.step % steps_per_week == 0 {
    @cards.clear()
    @board.dials = [none, none, none]
    @is_in_hamper = dealer.fill_hampers(@owners, @board.dyes, edit @rng)
  }

  wash
}

// A housemate's final count. `clean` is the points of their whole wardrobe's clean garments.
pub data Standing { seat: Seat, wardrobe: List<Garment>, washed: Int, clean: Int, coins: Int }

pub fn Standing.total(self) -> Int { @washed + @clean + @coins }

// This turns up the housemate's cards, so it's only for a game that's over.
pub fn Game.standing(self, seat: Seat) -> Standing {
  require @board.turn() == :over
  proved require @board.turn() == :over

  claim every garment: Garment { result.wardrobe.has(garment) == (@owner(garment) == seat) }
  claim has_no_repeats(result.wardrobe)
  claim result.seat == seat
    and result.washed == @board.points[Int(seat)]
    and result.coins == @board.coins[Int(seat)]
  claim result.total()
    == @board.points[Int(seat)]
      + @board.coins[Int(seat)]
      + result.wardrobe.sum(garment => if is_stained(@board.dyes, garment) {
        0
      } else {
        garment.pile.points
      })

  wardrobe = Garment.all.filter(garment => @owner(garment) == seat)
  prove wardrobe.all_distinct(garment => garment)
  clean = wardrobe.sum(garment => kept_points(@board.dyes, garment))
  Standing {
    seat,
    wardrobe,
    washed: @board.points[Int(seat)],
    clean,
    coins: @board.coins[Int(seat)],
  }
}
