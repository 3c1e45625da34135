import ./board { Board, steps_per_week }
import ./dye { Dyes }
import ./view { CardView }

const alone = Roster.alone()

// It's your second turn. You hold the hoodie, and you've inspected Bea's jeans.
fn example_view() -> View {
  var owners: [Seat?; 24] = [none; 24]
  for garment in [Garment.shirt, :towel, :tee, :vest, :cape, :hoodie] {
    owners[Int(garment)] = :you
  }

  owners[Int(Garment.jeans)] = :bea
  View {
    viewer: :you,
    board: Board { step: 4, dyes: Dyes.new(), coins: [5, 6, 6, 6] },
    hamper: [:towel, :vest, :hoodie],
    cards: [
      CardView { owner: :you, machine: :a, face: :shirt },
      CardView { owner: :bea, machine: :a, face: :jeans },
      CardView { owner: :otis, machine: :c, face: none },
      CardView { owner: :priya, machine: :c, face: none },
    ],
    owners,
  }
}

test "the table shows the faces that you know, and odds on the rest" {
  expect table_lines(example_view(), alone).join("\n") == """
    Machine A, 2 of 5, your dial
       #1 your interview shirt (clean)
       #2 Bea's blue jeans (bleeds, 200 drops)
    Machine B, 0 of 5, Bea's dial
    Machine C, 2 of 5, Otis's dial
       #3 Otis's, face down
       #4 Priya's, face down
          could hide: red sock 17%, yellow scarf 17%
    Your hamper
      hotel towel       4 points  soak 3  clean
      string vest       2 points  soak 1  clean
      faded hoodie      1 point   soak 0  colorfast
    """
  expect prompt(example_view(), :load)
    == "> Add a garment, as in \"towel a\". Or inspect N, pull N, help. (5 coins)"
}

test "once the loading is over, the table shows the dials as they were set, and no hamper" {
  var view = example_view()
  view.board.step = 14
  view.board.dials = [:hot, :cold, none]
  expect table_lines(view, alone).filter(line => not line.starts_with(" ")) == [
    "Machine A, 2 of 5, set to hot",
    "Machine B, 0 of 5, set to cold",
    "Machine C, 2 of 5, Otis's dial",
  ]
  expect prompt(view, :dial(:c)).starts_with("> Set machine C: cold, warm or hot. ")
}

test "the table shows the machines at every step of the four weeks, and none afterward" {
  step = each(0..=4 * steps_per_week)
  view = View { ..example_view(), board: Board { step, dyes: Dyes.new() }, cards: [] }
  machine_count = table_lines(view, alone).count(line => line.starts_with("Machine "))
  expect machine_count == if step < 4 * steps_per_week { 3 } else { 0 }
}

test "the warnings are of the three worst garments that have 30 drops or more" {
  var view = example_view()
  view.board.dyes.wash([:scarf, :sheet], :warm)
  expect [Garment.scarf, :sheet].map(garment => total_drops(view.board.dyes, garment)) == [60, 30]
  expect warnings(view, :c) == ["red sock 17%", "yellow scarf 17%", "fitted sheet 11%"]

  var paler = copy view
  paler.board.dyes.wash([:sheet], :cold)
  expect warnings(paler, :c) == ["red sock 17%", "yellow scarf 17%"]

  view.board.dyes.wash([:sock, :blouse], :cold)
  expect warnings(view, :c) == ["red sock 17%", "silk blouse 11%", "yellow scarf 17%"]
}

test "the notes say who could still hold each garment" {
  expect note_lines(example_view(), alone).last_items(4) == [
    "  red sock          Otis or Priya          bleeds, 1500 drops",
    "  blue jeans        Bea                    bleeds, 200 drops",
    "  yellow scarf      Otis or Priya          bleeds, 120 drops",
    "  faded hoodie      You                    colorfast",
  ]
}

test "a move is announced without what only its mover saw" {
  var view = example_view()
  expect announce(view, alone, :priya, :add(:sock, :c)) == "Priya puts something in machine C (#4)."
  expect announce(view, alone, :otis, :inspect(1)) == "Otis pays 1 to inspect #1, one of yours."
  expect announce(view, alone, :bea, :inspect(3)) == "Bea pays 1 to inspect #3, one of Otis's."
  expect announce(view, alone, :you, :inspect(2))
    == "You pay 1 to inspect #2. It's Bea's blue jeans (bleeds, 200 drops)."
  expect announce(view, alone, :otis, :pull(3)) == "Otis pays 2 and pulls #3 out."

  view.board.step = 14
  expect announce(view, alone, :bea, :dial(:hot)) == "Bea sets machine B to hot."
}

test "the viewer is \"you\" in any seat, and everyone else is named" {
  roster = Roster.parse("Ann,Raj")
  var view = View { ..example_view(), viewer: :bea }
  view.cards[0].face = none
  expect table_lines(view, roster).first_items(4) == [
    "Machine A, 2 of 5, Ann's dial",
    "   #1 Ann's, face down",
    "   #2 your blue jeans (bleeds, 200 drops)",
    "Machine B, 0 of 5, your dial",
  ]
  expect announce(view, roster, :you, :inspect(2)) == "Ann pays 1 to inspect #2, one of yours."
  expect announce(view, roster, :otis, :inspect(1)) == "Otis pays 1 to inspect #1, one of Ann's."
  expect announce(view, roster, :bea, :done) == "You stand back."
}

test "long names widen the notes" {
  roster = Roster.parse("Ann,Raj,Alexandria,Wilhelmina")
  expect note_lines(example_view(), roster).last_items(3) == [
    "  blue jeans        Raj                               bleeds, 200 drops",
    "  yellow scarf      Alexandria or Wilhelmina          bleeds, 120 drops",
    "  faded hoodie      You                               colorfast",
  ]
}

test "the public table has no hamper and no odds" {
  cards: List<CardView> = [CardView { owner: :you, machine: :a, face: none }]
  view = View { ..example_view(), viewer: none, hamper: [], cards, owners: [none; 24] }
  expect table_lines(view, Roster.parse("Ann,Raj")).join("\n") == """
    Machine A, 1 of 5, Ann's dial
       #1 Ann's, face down
    Machine B, 0 of 5, Raj's dial
    Machine C, 0 of 5, Otis's dial
    """
}
