// What's printed while you play: the machines, your hamper, your notes and everyone's moves.
import ./board { Machine, Move, Seat, Task, inspect_price, machine_capacity, pull_price }
import ./deck { Garment }
import ./roster { Roster }
import ./shade { drops_text, appearance }
import ./tracking { Tracker }
import ./view { View }
import ./wash { stain_drops, total_drops }

// A garment with fewer drops than this isn't worth a warning.
const warning_drops = 3 * stain_drops

// Returns how a garment looks, and its dye, as in "blush pink, 32 drops".
fn condition(view: View, garment: Garment) -> Text {
  (dyes, drops) = (view.board.dyes, total_drops(view.board.dyes, garment))
  if drops == 0 {
    appearance(dyes, garment)
  } else {
    "{appearance(dyes, garment)}, {drops_text(drops)}"
  }
}

fn card_text(view: View, roster: Roster, number: Int) -> Text {
  card = view.cards[number - 1]
  garment = card.face else return "{roster.possessive(card.owner, view.viewer)}, face down"
  "{roster.owned(garment, card.owner, view.viewer)} ({condition(view, garment)})"
}

// Returns the odds on the three garments that are the greatest unseen danger in a machine.
fn warnings(view: View, machine: Machine) -> List<Text> {
  tracker = Tracker(view)
  var dangers = List<(Garment, F64)>()
  for garment in Garment.all {
    is_in_sight = view.cards.any(card => card.machine == machine and card.face == garment)
    chance = tracker.chance(machine, garment)
    if not is_in_sight and chance > 0.0 and total_drops(view.board.dyes, garment) >= warning_drops {
      dangers.push((garment, chance))
    }
  }

  dangers.sort_by(((garment, chance)) => -chance * F64(total_drops(view.board.dyes, garment)))
  dangers.first_items(3)
    .map(((garment, chance)) => "{garment.title} {(100.0 * chance).to_fixed(0)}%")
}

fn machine_lines(view: View, roster: Roster, machine: Machine) -> List<Text> {
  proved require view.board.turn() != :over

  setter = view.board.dial_setter(machine)
  dial = if view.board.dials[Int(machine)] is some(temperature) {
    "set to {temperature}"
  } else {
    "{roster.possessive(setter, view.viewer)} dial"
  }

  count = view.cards.count(card => card.machine == machine)
  var lines: List<Text> = ["Machine {machine.letter}, {count} of {machine_capacity}, {dial}"]
  for at, card in view.cards {
    if card.machine == machine {
      lines.push("{"#{at + 1}".pad_start(5)} {card_text(view, roster, at + 1)}")
    }
  }

  if view.viewer is none { return lines }

  odds = warnings(view, machine)
  if not odds.is_empty() { lines.push("      could hide: {odds.join(", ")}") }
  lines
}

fn garment_line(view: View, garment: Garment) -> Text {
  points = garment.pile.points.with_noun("point", "points")
  "  {garment.title.pad_end(18)}{points.pad_end(10)}soak {garment.pile.soak}  {condition(view, garment)}"
}

// Returns the machines, and the viewer's hamper too while it's time to load them.
pub fn table_lines(view: View, roster: Roster) -> List<Text> {
  if view.board.turn() == :over { return ["All the washing is done."] }

  var lines = Machine.all.flat_map(machine => machine_lines(view, roster, machine))
  if view.viewer is not none and view.board.turn() is :decide(_, :load) {
    lines.push("Your hamper")
    for garment in view.hamper { lines.push(garment_line(view, garment)) }
  }

  lines
}

pub fn prompt(view: View, task: Task) -> Text {
  ask = match task {
    :load => {
      machine = Machine.all.first_where(machine => view.has_room(machine))
        else panic("the machines never all fill")
      "Add a garment, as in \"{view.hamper[0].name} {machine.name}\""
    }
    :dial(machine) => "Set machine {machine.letter}: cold, warm or hot"
    :last_call => "Last call: Enter to wash"
  }

  "> {ask}. Or inspect N, pull N, help. ({view.coins().with_noun("coin", "coins")})"
}

// Returns what the viewer knows of the deal, by the same tracking that the housemates use.
pub fn note_lines(view: View, roster: Roster) -> List<Text> {
  suspects = Garment.all.map(garment => {
    tracking.suspects(view, garment).map(seat => roster.title(seat, view.viewer)).join(" or ")
  })

  width = suspects.map(names => max(names.size + 3, 23)).max() else panic("there are garments")
  var lines: List<Text> = ["Who could hold what"]
  for garment in Garment.all {
    names = suspects[Int(garment)].pad_end(width)
    lines.push("  {garment.title.pad_end(18)}{names}{condition(view, garment)}")
  }

  lines
}

// Describes a move that was just made. `view` is from after it.
pub fn announce(view: View, roster: Roster, mover: Seat, move: Move) -> Text {
  (who, s) = (roster.title(mover, view.viewer), if mover == view.viewer { "" } else { "s" })
  match move {
    :add(_, machine) => {
      what = if view.cards.last()?.face is some(garment) {
        "your {garment.title}"
      } else {
        "something"
      }

      "{who} put{s} {what} in machine {machine.letter} (#{view.cards.size})."
    }
    :dial(temperature) => {
      :decide(_, :dial(machine)) = view.board.last_turn() else panic("a dial was just set")
      "{who} set{s} machine {machine.letter} to {temperature}."
    }
    :done => "{who} stand{s} back."
    :inspect(number) if mover == view.viewer =>
      "{who} pay{s} {inspect_price} to inspect #{number}. It's {card_text(view, roster, number)}."
    :inspect(number) => {
      whose = roster.possessive_pronoun(view.cards[number - 1].owner, view.viewer)
      "{who} pay{s} {inspect_price} to inspect #{number}, one of {whose}."
    }
    :pull(number) => "{who} pay{s} {pull_price} and pull{s} #{number} out."
  }
}

// The move that's announced names its garment, but the words don't give it away.
pub proof fn announcing_tells_no_secret(
  view: View,
  roster: Roster,
  mover: Seat,
  a: Garment,
  b: Garment,
  machine: Machine,
) {
  claim announce(view, roster, mover, :add(a, machine))
    == announce(view, roster, mover, :add(b, machine))
}
