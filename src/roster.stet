// Who sits in each seat, a person or the computer, and all the words that they're called by.
import ./board { Board, Seat }
import ./deck { Garment }

// The people's names, in the order of their seats. It's empty if you play alone.
pub type Roster { pub readonly players: List<Text> }

pub table BadList | message: LogLine {
  wrong_count     | "needs two to four names, as in Ann,Raj"
  bad_name        | "has a name that isn't 1 to 10 letters from A to Z"
  named_you       | "can't call anyone \"you\""
  named_somebody  | "can't call anyone \"somebody\""
  name_taken      | "has a name twice, or that of a computer housemate in this game"
}

pub fn Roster.alone() -> Roster { Roster { players: [] } }

// Reads a list such as "Ann,Raj".
pub fn Roster.parse(list: Str) -> Roster {
  roster = Roster { players: list.split(',').map(name => "{name}") }
  if not (2 <= roster.players.size <= 4) { fail BadList.wrong_count }
  if not roster.players.all(name => is_name(name)) { fail BadList.bad_name }

  names = Set.of(Seat.all.map(seat => roster.name(seat).lower_ascii()))

  // These two stand in for names, in `title` and `possessive`. A player who had one would be
  // mistaken for the viewer, or would seem to own every garment whose owner is a secret.
  if names.has("you") { fail BadList.named_you }
  if names.has("somebody") { fail BadList.named_somebody }

  if names.size < Seat.all.size { fail BadList.name_taken }
  roster
}

fn is_name(text: Str) -> Bool {
  1 <= text.size <= 10 and text.bytes.all(byte => byte.is_letter())
}

pub fn Roster.is_shared(self) -> Bool { not @players.is_empty() }

pub fn Roster.is_person(self, seat: Seat) -> Bool { seat == :you or Int(seat) < @players.size }

// Returns the person whose turn comes first from here, unless the machines run before any does.
pub fn Roster.next_person(self, board: Board) -> Seat? {
  var later = board
  while later.turn() is :decide(seat, _) {
    if @is_person(seat) { return seat }
    later.step += 1
  }

  none
}

// Returns whom the screen is for when nobody has been handed the keyboard. None is everyone.
pub fn Roster.default_viewer(self) -> Seat? {
  if @is_shared() { none } else { :you }
}

pub fn Roster.name(self, seat: Seat) -> Text {
  if Int(seat) < @players.size { @players[Int(seat)] } else { seat.title }
}

// Returns a housemate's name as it's shown to the viewer, who is "You".
pub fn Roster.title(self, seat: Seat, viewer: Seat?) -> Text {
  if seat == viewer { "You" } else { @name(seat) }
}

// Returns "your" or "Bea's", or "somebody's" for an owner who's still a secret.
pub fn Roster.possessive(self, owner: Seat?, viewer: Seat?) -> Text {
  seat = owner else return "somebody's"
  if seat == viewer { "your" } else { "{@name(seat)}'s" }
}

// Returns the possessive that needs no noun, as in "one of yours" or "one of Bea's".
pub fn Roster.possessive_pronoun(self, owner: Seat, viewer: Seat?) -> Text {
  if owner == viewer { "yours" } else { @possessive(owner, viewer) }
}

// Returns a garment with its owner, as in "your red sock".
pub fn Roster.owned(self, garment: Garment, owner: Seat?, viewer: Seat?) -> Text {
  "{@possessive(owner, viewer)} {garment.title}"
}

// Returns the room that a column leaves for a name. Short names don't narrow it.
pub fn Roster.name_width(self) -> Size {
  Seat.all.map(seat => max(seat.title.size, @name(seat).size)).max()
    else panic("there are four seats")
}
