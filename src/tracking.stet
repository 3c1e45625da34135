// Works out from one view who could still hold what, and what each machine may have in it. It
// doesn't guess at motives: an unseen card is taken to be any of its owner's garments, at random.
import random
import ./board { Machine, Seat }
import ./deck { Garment, Pile, garment_count }
import ./view { View }

// Everyone holds one garment from each pile, so being seen with one rules out the other three.
pub fn suspects(view: View, garment: Garment) -> List<Seat> {
  if view.owners[Int(garment)] is some(owner) { return [owner] }

  Seat.all.filter(seat => not garment.pile.garments().any(other => view.owners[Int(other)] == seat))
}

// Returns the piles that this housemate's unseen cards could be from.
fn open_piles(view: View, seat: Seat) -> List<Pile> {
  Pile.all.filter(pile => {
    not view.cards.any(
      card => card.machine is not none and card.owner == seat and card.face?.pile == pile
    )
  })
}

// Returns the chance, from 0 to 1, that the garment is in the machine.
pub fn chance(view: View, machine: Machine, garment: Garment) -> F64 {
  owners = suspects(view, garment)
  var total = 0.0
  for card in view.cards {
    if card.machine != machine { continue }

    piles = open_piles(view, card.owner)
    if card.face == garment {
      total += 1.0
    } else if card.face is none and owners.has(card.owner) and piles.has(garment.pile) {
      total += 1.0 / F64(owners.size * piles.size)
    }
  }

  total
}

// One way that the deal and the loads could be.
pub data Guess {
  owners: [Seat; garment_count],
  loads: [List<Garment>; 3],
  faces: Map<Int, Garment>,  // by card number, for the cards that are in a machine
}

// Draws a guess that fits the view. All that fit are equally likely.
pub fn guess(view: View, edit rng: random.Rng) -> Guess {
  var owners = [Seat.you; garment_count]
  for pile in Pile.all {
    garments = pile.garments()
    var free =
      Seat.all.filter(seat => not garments.any(garment => view.owners[Int(garment)] == seat))
    rng.shuffle(edit free)
    for garment in garments {
      owners[Int(garment)] =
        view.owners[Int(garment)] else free.pop() else panic("a pile has a garment for each seat")
    }
  }

  var loads: [List<Garment>; 3] = [[], [], []], faces = Map<Int, Garment>()
  for seat in Seat.all {
    piles = open_piles(view, seat)
    var unplaced =
      Garment.all.filter(garment => owners[Int(garment)] == seat and piles.has(garment.pile))
    rng.shuffle(edit unplaced)
    for at, card in view.cards {
      if card.owner == seat and card.machine is some(machine) {
        face = card.face else unplaced.pop() else panic("nobody plays more cards than they own")
        loads[Int(machine)].push(face)
        faces[at + 1] = face
      }
    }
  }

  Guess { owners, loads, faces }
}
