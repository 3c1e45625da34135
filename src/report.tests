import ./board { Board, steps_per_week }

const alone = Roster.alone()

// A view in which Otis owns the dyed garments, Bea the linen and you the rest.
fn after_washing(wash: Wash) -> View {
  var owners: [Seat?; 24] = [none; 24]
  for garment in wash.load {
    owners[Int(garment)] = match garment.pile {
      :dyed => Seat.otis
      :linen => :bea
      else => :you
    }
  }

  View { viewer: :you, board: Board { dyes: wash.after }, hamper: [], cards: [], owners }
}

fn printed(wash: Wash) -> Text { wash_lines(after_washing(wash), alone, :b, wash).join("\n") }

test "a wash prints the colors and the culprit" {
  expect printed(Wash(Dyes.new(), [:shirt, :sock, :towel, :cape], :warm)) == """
    Machine B runs warm. The door opens:
      your interview shirt     bubblegum pink      0 -> 186 drops      STAINED
      Otis's red sock          bleeds              1500 -> 750 drops   +3
      Bea's hotel towel        flamingo pink       0 -> 279 drops      STAINED
      your vampire cape        clean                                   +3
      The culprit: Otis's red sock, which bled 750 drops of red.
      Bea: "My hotel towel! I'm calling a house meeting."
    """
}

test "a stain that's passed on is blamed on the garment that carried it" {
  pink = Wash(Dyes.new(), [:sock, :towel], :hot).after
  expect printed(Wash(pink, [:towel, :tee], :hot)) == """
    Machine B runs hot. The door opens:
      Bea's hotel towel        flamingo pink       675 -> 293 drops    no points
      your white tee           bubblegum pink      0 -> 150 drops      STAINED
      The culprit: Bea's hotel towel, which passed on 382 drops of red.
    """
}

test "each color that did harm names its own culprit" {
  pink = Wash(Dyes.new(), [:sock, :towel], :cold).after
  faded = Wash(pink, [:sock], :hot).after

  // The tee gains 32 drops of red and 24 of blue, and the towel loses 27 and gains 36.
  expect printed(Wash(faded, [:towel, :sock, :jeans, :tee], :warm)).lines().last_items(2) == [
    "  The culprit: Otis's red sock, which bled 60 drops of red.",
    "  The culprit: Otis's blue jeans, which bled 100 drops of blue.",
  ]
}

test "a complaint blames the culprit, and nobody else" {
  wash = Wash(Dyes.new(), [:shirt, :towel, :sock], :warm)
  var view = after_washing(wash)
  view.board.step = steps_per_week
  expect complaint(view, alone, wash) == "Bea: \"I left a NOTE about the sock.\""

  view.owners[Int(Garment.sock)] = :bea
  expect complaint(view, alone, wash) == "Bea: \"I meant to do that.\""
}

test "the score line has each housemate's own points and coins" {
  board = Board { dyes: Dyes.new(), points: [9, 16, 0, 12], coins: [5, 3, 6, 0] }
  expect score_line(View { viewer: :you, board, hamper: [], cards: [], owners: [none; 24] }, alone)
    == "Points (and coins): You 9 (5), Bea 16 (3), Otis 0 (6), Priya 12 (0)"
}

test "a harmless wash has no culprit" {
  blue = Wash(Dyes.new(), [:jeans, :shirt], :cold).after
  expect printed(Wash(blue, [:shirt], :hot)) == """
    Machine B runs hot. The door opens:
      your interview shirt     clean               16 -> 6 drops       +8 rescued!
      No new stains, and no culprit.
    """
  expect printed(Wash(blue, [], :hot)) == "Machine B stands empty."
}

test "the tally accounts for every drop" {
  expect tally_lines(Wash(Dyes.new(), [:sock, :towel], :hot).after) == [
    "Where the dye is",
    "  red     825 drops in clothes +  675 rinsed away = 1500",
    "  blue    200 drops in clothes +    0 rinsed away =  200",
    "  yellow  120 drops in clothes +    0 rinsed away =  120",
  ]
}

test "each color lists its holders, the most drops first and ties in the order of the deck" {
  wash = Wash(Dyes.new(), [:vest, :tee, :jeans, :cape, :shirt, :sock, :towel], :cold)
  expect holder_lines(after_washing(wash), alone).join("\n") == """
    Where the dye is
      red    1416 drops in clothes +   84 rinsed away = 1500
             1200 in Otis's red sock
               81 in Bea's hotel towel
               54 in your interview shirt
               54 in your white tee
               27 in your string vest
      blue    184 drops in clothes +   16 rinsed away =  200
              160 in Otis's blue jeans
                9 in Bea's hotel towel
                6 in your interview shirt
                6 in your white tee
                3 in your string vest
      yellow  120 drops in clothes +    0 rinsed away =  120
              120 in somebody's yellow scarf
    """
}

test "a holder's owner is named only once they've been seen, or nobody else is left" {
  var view = after_washing(Wash(Dyes.new(), [], :cold))
  view.owners[Int(Garment.hoodie)] = :you
  view.owners[Int(Garment.jeans)] = :bea
  expect holder_lines(view, alone).filter(line => line.starts_with("   ")) == [
    "         1500 in somebody's red sock",
    "          200 in Bea's blue jeans",
    "          120 in somebody's yellow scarf",
  ]

  view.owners[Int(Garment.scarf)] = :priya
  expect holder_lines(view, alone)[2] == "         1500 in Otis's red sock"
}

test "the highest total wins, and a tie is shared" {
  standings = [
    Standing { seat: :you, wardrobe: [:towel], washed: 30, clean: 12, coins: 1 },
    Standing { seat: :bea, wardrobe: [:tee], washed: 25, clean: 16, coins: 6 },
    Standing { seat: :otis, wardrobe: [:sock], washed: 31, clean: 16, coins: 0 },
  ]
  dyes = Wash(Dyes.new(), [:sock, :towel], :hot).after
  expect final_lines(standings, dyes, alone, :you).join("\n") == """
             washes  wardrobe  coins  total
      Bea        25        16      6     47
      Otis       31        16      0     47
      You        30        12      1     43

    It was Otis's red sock.
      Stained for good: your hotel towel, in flamingo pink.

    Bea and Otis share the win.
    """
  expect final_lines(standings[..2], dyes, alone, :you).last() == "Bea wins."
  expect final_lines(standings[..1], dyes, alone, :you).last() == "You win!"
}

test "a long name widens a wash's columns, and a person doesn't complain" {
  wash = Wash(Dyes.new(), [:sock, :bathrobe], :cold)
  expect wash_lines(after_washing(wash), Roster.parse("Ann,Alexandria"), :b, wash).join("\n") == """
    Machine B runs cold. The door opens:
      Otis's red sock               bleeds              1500 -> 1200 drops  +1
      Alexandria's fluffy bathrobe  bubblegum pink      0 -> 150 drops      STAINED
      The culprit: Otis's red sock, which bled 300 drops of red.
    """
}

test "a final count that everyone watches goes by their names" {
  standings = [
    Standing { seat: :you, wardrobe: [:sock], washed: 30, clean: 12, coins: 1 },
    Standing { seat: :bea, wardrobe: [:tee], washed: 25, clean: 12, coins: 6 },
  ]
  roster = Roster.parse("Alexandria,q")
  expect final_lines(standings, Dyes.new(), roster, none).join("\n") == """
                  washes  wardrobe  coins  total
      Alexandria      30        12      1     43
      q               25        12      6     43

    It was Alexandria's red sock.

    Alexandria and q share the win.
    """
  expect final_lines(standings[..1], Dyes.new(), roster, none).last() == "Alexandria wins."
}

// Any word that stands in for a name is found in the lines themselves, so there's no list to keep.
test "whatever a player is called, dye never seems to give them a garment that isn't theirs" {
  var view = after_washing(Wash(Dyes.new(), [], :cold))
  view.owners[Int(Garment.jeans)] = :you
  view.owners[Int(Garment.scarf)] = :otis
  words = holder_lines(view, alone).join(" ").split_in(ascii_set(" '")).map(word => "{word}")
  for word in Set.of(words) {
    for name in [word, word.upper_ascii()] {
      roster = Roster.parse("Ann,{name}") catch _ { continue }
      theirs = " in {name.lower_ascii()}'s "
      expect holder_lines(view, roster).filter(line => line.lower_ascii().contains(theirs)) == []
    }
  }
}
