// Works out from one view who could still hold what, and what each machine may have in it. It
// doesn't guess at motives: an unseen card is taken to be drawn from its owner's hamper at random.
import random
import ./board { Machine, Seat, hamper_size }
import ./deck { Garment, Pile, garment_count }
import ./view { View }
import ./wash { is_stained }

// Everyone holds one garment from each pile, so being seen with one rules out the other three.
pub fn suspects(view: View, garment: Garment) -> List<Seat> {
  if view.owners[Int(garment)] is some(owner) { return [owner] }

  Seat.all.filter(seat => not garment.pile.garments().any(other => view.owners[Int(other)] == seat))
}

// Returns a garment's owner, if they've been seen with it or nobody else is left.
pub fn known_owner(view: View, garment: Garment) -> Seat? {
  [owner] = suspects(view, garment) else return none
  owner
}

// One way that a housemate's week could have gone: the hamper that they began with, and each card
// that they played, by its position in the view. A pile stands for their garment from that pile.
data Week { hamper: List<Pile>, played: List<(Int, Pile)> = [] }

// Returns the hampers that this housemate could have been given. Stained garments go in first, and
// everyone knows whose those are, since they've been washed.
fn possible_hampers(view: View, seat: Seat) -> List<List<Pile>> {
  stained = Garment.all
    .filter(garment => view.owners[Int(garment)] == seat and is_stained(view.board.dyes, garment))
    .map(garment => garment.pile)

  var hampers: List<List<Pile>> = [stained]
  for pile in Pile.all.filter(pile => not stained.has(pile)) {
    hampers += hampers.map(hamper => hamper + [pile])
  }

  hampers.filter(hamper => hamper.size == hamper_size)
}

// Returns whether the card at `next` could be the garment from this pile. One that was played
// before has to have been pulled in between.
fn Week.allows(self, view: View, next: Int, pile: Pile) -> Bool {
  if view.cards[next].face is some(face) and face.pile != pile { return false }

  @played.all(((at, other)) => {
    other != pile or (view.cards[at].pulled_after is some(count) and count <= next)
  })
}

// Returns every week that fits the view. If the housemate loads at random, all are equally likely.
fn possible_weeks(view: View, seat: Seat) -> List<Week> {
  var weeks = possible_hampers(view, seat).map(hamper => Week { hamper })
  for at, card in view.cards {
    if card.owner != seat { continue }

    weeks = weeks.flat_map(week => {
      piles = week.hamper.filter(pile => week.allows(view, at, pile))
      piles.map(pile => Week { ..week, played: week.played + [(at, pile)] })
    })
  }

  weeks
}

// All that can be told from one view.
pub type Tracker { view: read View, weeks_by_seat: List<List<Week>> }

pub fn Tracker.new(view: View) -> Tracker {
  Tracker { view, weeks_by_seat: Seat.all.map(seat => possible_weeks(view, seat)) }
}

// Returns the chance, from 0 to 1, that the garment is in the machine.
pub fn Tracker.chance(self, machine: Machine, garment: Garment) -> F64 {
  owners = suspects(@view, garment)
  owners.sum(owner => {
    weeks = @weeks_by_seat[Int(owner)]
    hiding = weeks.count(week => {
      week.played.any(((at, pile)) => pile == garment.pile and @view.cards[at].machine == machine)
    })

    F64(hiding) / F64(weeks.size * owners.size)
  })
}

// One way that the deal, the hampers and the loads could be.
// The viewer's own hamper is guessed like the others', so read that one from the view.
pub data Guess {
  owners: [Seat; garment_count],
  hampers: [List<Garment>; 4],  // as the week began
  loads: [List<Garment>; 3],
  faces: Map<Int, Garment>,  // by card number, for the cards that are in a machine
}

// Draws a guess that fits the view. All that fit are equally likely.
pub fn Tracker.guess(self, edit rng: random.Rng) -> Guess {
  var owners = [Seat.you; garment_count]
  for pile in Pile.all {
    garments = pile.garments()
    var free =
      Seat.all.filter(seat => not garments.any(garment => @view.owners[Int(garment)] == seat))
    rng.shuffle(edit free)
    for garment in garments {
      owners[Int(garment)] =
        @view.owners[Int(garment)] else free.pop() else panic("a pile has a garment for each seat")
    }
  }

  var guess = Guess { owners, hampers: [[], [], [], []], loads: [[], [], []], faces: Map() }
  for seat in Seat.all {
    // This is in the order of the piles.
    wardrobe = Garment.all.filter(garment => owners[Int(garment)] == seat)
    week = rng.choice(@weeks_by_seat[Int(seat)]) else panic("what really happened fits the view")
    guess.hampers[Int(seat)] = week.hamper.map(pile => wardrobe[Int(pile)])
    for (at, pile) in week.played {
      if @view.cards[at].machine is some(machine) {
        guess.loads[Int(machine)].push(wardrobe[Int(pile)])
        guess.faces[at + 1] = wardrobe[Int(pile)]
      }
    }
  }

  guess
}
