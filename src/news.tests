import ./game { Game }

// A whole week with seed 7, but for the washes.
const week: List<Move> = [
  :add(:towel, :a),
  :add(:sock, :b),
  :inspect(1),
  :add(:trousers, :c),
  :add(:shirt, :c),
  :pull(1),
  :add(:smock, :a),
  :add(:raincoat, :b),
  :add(:swimsuit, :b),
  :add(:blanket, :c),
  :add(:mittens, :a),
  :add(:blouse, :a),
  :add(:hoodie, :a),
  :add(:cardigan, :c),
  :dial(:hot),
  :dial(:warm),
  :inspect(2),
  :dial(:cold),
  :inspect(2),
  :done,
  :pull(2),
  :done,
  :done,
  :done,
]

fn news_of(moves: [Move]) -> News {
  var game = Game(7), news = News()
  for move in moves {
    :decide(mover, task) = game.board.turn() else panic("the week has too many moves")
    game.play(move)
    news.record(mover, task, move, game.public_view())
  }

  news
}

test "you're told what the others have done since your last turn, in order" {
  roster = Roster.parse("Ann,Raj")
  expect news_of([]).missed_by(:you, roster).is_empty()
  expect news_of(week[..1]).missed_by(:bea, roster) == ["Ann puts something in machine A (#1)."]
  expect news_of(week[..5]).missed_by(:you, roster) == [
    "Raj puts something in machine B (#2).",
    "Otis pays 1 to inspect #1, one of yours.",
    "Otis puts something in machine C (#3).",
    "Priya puts something in machine C (#4).",
  ]
  expect news_of(week[..7]).missed_by(:otis, roster) == [
    "Priya puts something in machine C (#4).",
    "Ann pays 2 and pulls #1 out.",
    "Ann puts something in machine A (#5).",
  ]
  expect news_of(week[..18]).missed_by(:you, roster) == [
    "Raj sets machine B to warm.",
    "Otis pays 1 to inspect #2, one of Raj's.",
    "Otis sets machine C to cold.",
  ]
}

test "the last calls are told by name, with their paid moves and without a face" {
  expect news_of(week).last_calls(Roster.parse("Ann,Raj")) == [
    "Ann pays 1 to inspect #2, one of Raj's.",
    "Ann stands back.",
    "Raj pays 2 and pulls #2 out.",
    "Raj stands back.",
    "Otis stands back.",
    "Priya stands back.",
  ]
}
