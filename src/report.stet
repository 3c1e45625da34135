// What's printed when the machines have run: each wash, where the dye is and the final count.
import ./board { Machine, Seat }
import ./deck { Color, Garment }
import ./dye { Dyes }
import ./game { Standing }
import ./roster { Roster }
import ./shade { drops_text, appearance }
import ./tracking
import ./view { View }
import ./wash { Wash, is_stained, total_drops }

fn owner(view: View, garment: Garment) -> Seat {
  view.owners[Int(garment)] else panic("everyone has seen a garment that was washed")
}

// `view` is from after the wash, when its cards have been turned up.
pub fn wash_lines(view: View, roster: Roster, machine: Machine, wash: Wash) -> List<Text> {
  if wash.load.is_empty() { return ["Machine {machine.letter} stands empty."] }

  var lines: List<Text> = ["Machine {machine.letter} runs {wash.temperature}. The door opens:"]
  for garment in wash.load {
    (before, after) = (total_drops(wash.before, garment), total_drops(wash.after, garment))
    drops = if before == 0 and after == 0 { "" } else { "{before} -> {after} drops" }
    name = roster.owned(garment, owner(view, garment), view.viewer)
    lines.push(
      "  {name.pad_end(roster.name_width() + 20)}"
        + "{appearance(wash.after, garment).pad_end(20)}{drops.pad_end(20)}{outcome(wash, garment)}"
    )
  }

  culprits = wash.culprits()
  for (color, culprit) in culprits {
    lost = drops_text(wash.lost(culprit, color))
    verb = if culprit == color.source { "bled" } else { "passed on" }
    name = roster.owned(culprit, owner(view, culprit), view.viewer)
    lines.push("  The culprit: {name}, which {verb} {lost} of {color}.")
  }

  if culprits.is_empty() { lines.push("  No new stains, and no culprit.") }
  if complaint(view, roster, wash) is some(words) { lines.push("  {words}") }
  lines
}

fn outcome(wash: Wash, garment: Garment) -> Text {
  match (is_stained(wash.before, garment), is_stained(wash.after, garment)) {
    (false, false) => "+{wash.points(garment)}"
    (true, false) => "+{wash.points(garment)} rescued!"
    (false, true) => "STAINED"
    (true, true) => "no points"
  }
}

// The computer housemate with the best garment that was newly stained has something to say.
fn complaint(view: View, roster: Roster, wash: Wash) -> Text? {
  ruined = wash.load.filter(garment => {
    is_stained(wash.after, garment)
      and not is_stained(wash.before, garment)
      and not roster.is_person(owner(view, garment))
  })

  garment = try ruined.max_by(garment => garment.pile.points)
  culprit = wash.culprit(wash.most_gained(garment)) else panic("a new stain has a culprit")
  (speaker, blamed) = (owner(view, garment), owner(view, culprit))
  stain = appearance(wash.after, garment)

  // Each housemate has two lines, and changes between them by the week so as not to repeat one all
  // game. The view is from after the wash, so after machine C it already has the next week's
  // number.
  is_even_week = view.board.week() % 2 == 0
  words = if blamed == speaker {
    "I meant to do that."
  } else {
    match (speaker, is_even_week) {
      (:bea, false) => "My {garment.title}! I'm calling a house meeting."
      (:bea, true) => "I left a NOTE about the {culprit.name}."
      (:otis, false) => "Honestly? I can pull off {stain}."
      (:otis, true) => "So that's how it is. I know where you keep your whites."
      (:priya, false) => "I'm adding the {garment.name} to the spreadsheet."
      (:priya, true) => "I did not order {stain}."
      (:you, _) => panic("the first seat is always a person's")
    }
  }

  "{roster.name(speaker)}: \"{words}\""
}

// Returns everyone's points and coins.
pub fn score_line(view: View, roster: Roster) -> Text {
  scores = Seat.all.map(seat => {
    (points, coins) = (view.board.points[Int(seat)], view.board.coins[Int(seat)])
    "{roster.title(seat, view.viewer)} {points} ({coins})"
  })

  "Points (and coins): {scores.join(", ")}"
}

// The dye table's columns. A holder's row has no label, and its drops line up under their color's.
const label_width = 7
const drops_width = 4
const holder_width = "  ".size + label_width + drops_width

// Returns the tally of each color, as it's printed after a week's washes.
pub fn tally_lines(dyes: Dyes) -> List<Text> {
  dye_table(dyes, (_, edit _lines) => {})
}

// Returns the tally, with the garments that hold each color listed under its line.
pub fn holder_lines(view: View, roster: Roster) -> List<Text> {
  dyes = view.board.dyes
  dye_table(dyes, (color, edit lines) => {
    for garment in dyes.holders(color) {
      // A dyed garment holds dye before anyone has seen it, so its owner may still be a secret.
      whose = roster.possessive(tracking.known_owner(view, garment), view.viewer)
      lines.push("{column(dyes.drops(garment, color), holder_width)} in {whose} {garment.title}")
    }
  })
}

fn dye_table(dyes: Dyes, add_rows_under: fn(Color, edit List<Text>)) -> List<Text> {
  var lines: List<Text> = ["Where the dye is"]
  for color in Color.all {
    (held, rinsed) = (dyes.in_clothes(color), dyes.rinsed(color))
    lines.push(
      "  {color.name.pad_end(label_width)}{column(held, drops_width)} drops in clothes"
        + " + {column(rinsed, drops_width)} rinsed away = {column(held + rinsed, drops_width)}"
    )
    add_rows_under(color, edit lines)
  }

  lines
}

fn column(number: Int, width: Size) -> Text { "{number}".pad_start(width) }

pub fn final_lines(standings: [Standing], dyes: Dyes, roster: Roster, viewer: Seat?) -> List<Text> {
  ranked = standings.sorted_by(standing => -standing.total())
  width = roster.name_width() + 2
  var lines: List<Text> = ["  {" ".repeat(width)}washes  wardrobe  coins  total"]
  for standing in ranked {
    lines.push(
      "  {roster.title(standing.seat, viewer).pad_end(width)}{column(standing.washed, 6)}"
        + "{column(standing.clean, 10)}{column(standing.coins, 7)}{column(standing.total(), 7)}"
    )
  }

  lines.push("")
  for standing in ranked {
    if standing.wardrobe.has(:sock) {
      lines.push("It was {roster.owned(:sock, standing.seat, viewer)}.")
    }
  }

  for standing in ranked {
    for garment in standing.wardrobe.filter(garment => is_stained(dyes, garment)) {
      name = roster.owned(garment, standing.seat, viewer)
      lines.push("  Stained for good: {name}, in {appearance(dyes, garment)}.")
    }
  }

  winners = ranked.filter(standing => standing.total() == ranked[0].total())
  lines + ["", verdict(winners.map(standing => standing.seat), roster, viewer)]
}

fn verdict(winners: [Seat], roster: Roster, viewer: Seat?) -> Text {
  match winners {
    [seat] if seat == viewer => "You win!"
    [seat] => "{roster.name(seat)} wins."
    else => "{winners.map(seat => roster.title(seat, viewer)).join(" and ")} share the win."
  }
}
