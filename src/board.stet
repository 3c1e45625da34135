// The part of a game that's in plain sight: whose turn it is, the dials, the dye and the scores.
import ./deck { Garment, Temperature }
import ./dye { Dyes }

// A seat is named for whoever has it when you play alone. The roster says who has it in this game.
pub table Seat | title: Str {
  you          | "You"
  bea          | "Bea"
  otis         | "Otis"
  priya        | "Priya"
}

pub table Machine | letter: Str {
  a               | "A"
  b               | "B"
  c               | "C"
}

// Every four weeks, each housemate leads once and sets each dial once.
pub const weeks = 4
pub const hamper_size = 4
pub const loads_each = 3
pub const machine_capacity = 5
pub const starting_coins = 6
pub const inspect_price = 1
pub const pull_price = 2

pub type Task = load | dial(Machine) | last_call
pub type Turn = decide(Seat, Task) | wash(Machine) | over

// Each week's cards are numbered from 1, in the order that they were played. Inspecting or pulling
// one is allowed on any of your turns, and doesn't end it.
pub type Move = add(Garment, Machine) | dial(Temperature) | done | inspect(Int) | pull(Int)

pub table price(move: Move) -> Size {
  :inspect(_)                     => inspect_price
  :pull(_)                        => pull_price
  :add(_, _) or :dial(_) or :done => 0
}

// A week is three rounds of loading, the three dials, a round of last calls and the three washes.
pub const first_dial = 4 * loads_each
const first_last_call = first_dial + 3
pub const first_wash = first_last_call + 4
pub const steps_per_week = first_wash + 3

pub data Board {
  step: Size = 0,  // counts the turns that have ended, in all weeks
  dials: [Temperature?; 3] = [none, none, none],
  dyes: Dyes,
  points: [Int; 4] = [0; 4],
  coins: [Int; 4] = [starting_coins; 4],
}

// The first week is week 1.
pub fn Board.week(self) -> Int { @step / steps_per_week + 1 }

// Returns whoever sits this many places after the week's leader.
fn Board.seat_at(self, places: Size) -> Seat { Seat.all[(@week() - 1 + places) % 4] }

// Whoever loads last has seen the most, and so gets no dial that week.
pub fn Board.dial_setter(self, machine: Machine) -> Seat {
  // Nobody has a dial in a week that never comes.
  proved require @week() <= weeks

  @seat_at(Int(machine))
}

pub fn Board.turn(self) -> Turn {
  if @week() > weeks { return :over }

  at = @step % steps_per_week
  if at < first_dial {
    :decide(@seat_at(at), :load)
  } else if at < first_last_call {
    machine = Machine.all[at - first_dial]
    :decide(@dial_setter(machine), :dial(machine))
  } else if at < first_wash {
    :decide(@seat_at(at - first_last_call), :last_call)
  } else {
    :wash(Machine.all[at - first_wash])
  }
}

// Returns how many loading turns this housemate has had this week.
pub spec fn Board.loads_made(self, seat: Seat) -> Int {
  places = (Int(seat) - @step / steps_per_week).floor_mod(4)
  (min(@step % steps_per_week, first_dial) + 3 - places) / 4
}

// Returns how many times a machine has run, in all weeks.
pub spec fn Board.washes_run(self) -> Int {
  3 * (@step / steps_per_week) + max(@step % steps_per_week - first_wash, 0)
}

// Returns the turn that ended most recently.
pub fn Board.last_turn(self) -> Turn {
  require @step > 0

  Board { ..self, step: @step - 1 }.turn()
}

test "in a game, everyone gets each task equally often" {
  turns = List.filled_by(weeks * steps_per_week, step => Board { step, dyes: Dyes.new() }.turn())
  seat = each(Seat.all)
  expect turns.count(turn => turn == :decide(seat, :load)) == weeks * loads_each
  expect turns.count(turn => turn == :decide(seat, :last_call)) == weeks
  for machine in Machine.all {
    expect turns.count(turn => turn == :decide(seat, :dial(machine))) * 4 == weeks
  }
}

test "the lead moves on one seat a week, and the last to load sets no dial" {
  (week, order) = each(
    (1, [Seat.you, :bea, :otis, :priya]),
    (2, [Seat.bea, :otis, :priya, :you]),
    (3, [Seat.otis, :priya, :you, :bea]),
    (4, [Seat.priya, :you, :bea, :otis]),
  )
  loads = order.map(seat => Turn.decide(seat, :load))
  dials = Machine.all.map(machine => Turn.decide(order[Int(machine)], :dial(machine)))
  last_calls = order.map(seat => Turn.decide(seat, :last_call))
  washes = Machine.all.map(machine => Turn.wash(machine))

  turns = List.filled_by(weeks * steps_per_week, step => Board { step, dyes: Dyes.new() }.turn())
  expect turns[(week - 1) * steps_per_week..week * steps_per_week]
    == loads + loads + loads + dials + last_calls + washes
}
