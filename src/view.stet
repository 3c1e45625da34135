// What one housemate can see of a game, or what everyone can. The computer housemates and the
// screen get only this.
import ./board { Board, Machine, Seat, machine_capacity }
import ./deck { Garment, garment_count }

// A card's back shows its owner. `face` is none unless the viewer played it or inspected it, and
// `machine` is none once it has left its machine. If it was pulled, `pulled_after` is how many
// cards had been played by then.
pub data CardView { owner: Seat, machine: Machine?, face: Garment?, pulled_after: Size? = none }

pub data View {
  viewer: Seat?,  // none in the public view
  board: Board,
  hamper: List<Garment>,
  cards: List<CardView>,
  owners: [Seat?; garment_count],  // none for a garment whose face the viewer has never seen
}

pub fn View.has_room(self, machine: Machine) -> Bool {
  @cards.count(card => card.machine == machine) < machine_capacity
}

// Returns the viewer, for a view that's known to be a housemate's.
pub fn View.viewer_seat(self) -> Seat { @viewer else panic("nobody plays from the public view") }

pub fn View.coins(self) -> Int { @board.coins[Int(@viewer_seat())] }
