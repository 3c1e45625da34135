// Nothing is printed that whoever is looking shouldn't know.
import server/scenarios
import ../board { Seat }
import ../deck { Garment }
import ../game { Game }
import ../guide
import ../main { Played, Setup, four_friends, handover, two_friends, wiped, with_game }
import ../roster { Roster }

// Reads a game's output as a player would, and keeps its own record of what they may know.
type Onlooker {
  viewer: Seat?,  // none for one who only sees what everyone does
  roster: Roster,
  owners: Map<Garment, Seat>,
  known: Set<Garment>,          // those that are yours, or that you've inspected or seen washed
  paid_for: Set<Text> = Set(),  // this week's inspected cards, such as "#3"
  heading: Text = "",           // the last line that wasn't indented
}

fn Onlooker.new(game: Game, viewer: Seat?, roster: Roster) -> Onlooker {
  var owners = Map<Garment, Seat>()
  for seat in Seat.all {
    for garment in game.standing(seat).wardrobe { owners[garment] = seat }
  }

  known = Set.of(Garment.all.filter(garment => owners[garment] == viewer))
  Onlooker { viewer, roster, owners, known }
}

fn Onlooker.could_hold(self, seat: Seat, garment: Garment) -> Bool {
  if @known.has(garment) { return @owners.get(garment) == seat }

  not @known.any(other => other.pile == garment.pile and @owners.get(other) == seat)
}

fn Onlooker.whose(self, garment: Garment) -> Text {
  if Seat.all.count(seat => @could_hold(seat, garment)) > 1 { return "somebody's" }

  @roster.possessive(@owners[garment], @viewer)
}

fn Onlooker.read(edit self, line: Str) {
  words = line.split_in(ascii_set(" .,:\"()")).filter(word => word != "")
  named = Garment.all.filter(garment => words.has(garment.name))
  if not line.starts_with(" ") { @heading = line }
  if line.starts_with("=== Week") { @paid_for.clear() }

  if line.starts_with("You pay 1 to inspect") {
    @paid_for.add(words[5])
    @known.extend(named)
  } else if @heading.ends_with("The door opens:") {
    @known.extend(named)
  } else if @heading == "Who could hold what" {
    for garment in named {
      expect Seat.all.all(
        seat => words.has(@roster.title(seat, @viewer)) == @could_hold(seat, garment)
      )
    }
  } else if @heading == "Where the dye is" {
    for garment in named {
      expect line.ends_with(" in {@whose(garment)} {garment.title}")
    }
  } else if words.first() is some(card) and @paid_for.has(card) {
    expect named.size == 1 and @known.has(named[0])
  } else if not line.contains("could hide:") {
    expect named.all(garment => @owners.get(garment) == @viewer)
  }
}

test "no line names another's garment, unless you paid to see it or it's washed" with scenarios {
  set_time_limit(120s)
  setup = Setup { seed: each(4, 5, 6, 7) }
  Played { game, lines, .. } = setup.played_directly(asides: "look, notes, dye")
  with_game(() => {
    output = setup.output_of(lines)
    (during, some(_)) = output.trim_prefix(guide.welcome(Roster.alone()))
        .cut_text("=== The final count ===")
      else panic("the game didn't end")
    var onlooker = Onlooker(game, :you, Roster.alone())
    for line in during.lines() { onlooker.read(line) }
  })
}

// Splits what's printed between two wipes into what everyone watches and what follows the "go",
// and says who typed that.
fn split_at_go(shown: Str, roster: Roster) -> (List<Str>, Seat?, List<Str>) {
  lines = shown.lines()
  at = lines.find_last_where(line => line.starts_with("> Pass the keyboard"))
    else return (lines, none, [])
  seat = Seat.all.first_where(seat => "{lines[at]}\n" == handover(roster.name(seat)))
    else panic("a stranger was asked for go")
  (copy lines[..=at], seat, copy lines[at + 1..])
}

test "a friend's screen has only what they may know, and any other what everyone does"
    with scenarios {
  set_time_limit(120s)
  setup = each(
    Setup { ..two_friends, seed: 4 },
    Setup { seed: 5, players: "Bea,Alexandria,q" },
    Setup { ..four_friends, seed: 6 },
  )
  roster = setup.roster()
  Played { game, lines, .. } = setup.played_directly(asides: "look, notes, dye")
  with_game(() => {
    output = setup.output_of(lines)
    (during, some(_)) = output.trim_prefix(guide.welcome(roster))
        .cut_text("=== The final count ===")
      else panic("the game didn't end")
    expect during.contains("You pay 1 to inspect")

    var everyone = Onlooker(game, none, roster)
    var friends = Seat.all.map(seat => Onlooker(game, seat, roster))
    for shown in during.split_text(wiped) {
      (watched, viewer, private) = split_at_go(shown, roster)
      for line in watched {
        expect not line.contains("could hide") and not line.starts_with("You")
        everyone.read(line)
        if line.starts_with("=== Week") {
          for edit friend in friends { friend.read(line) }
        }
      }

      if viewer is some(seat) {
        edit friend = friends[Int(seat)]
        friend.known.add_all(everyone.known)
        for line in private {
          expect not line.split_in(ascii_set(" .,'")).has(roster.name(seat))
          friend.read(line)
        }
      }
    }
  })
}

test "the seed, which would give the deal away, is printed only as you leave" with scenarios {
  with_game(() => {
    output = Setup { seed: 987654 }.output_of("rules, help, look, notes")
    expect output.count("987654") == 1 and output.ends_with("--seed 987654\n")
  })
}
