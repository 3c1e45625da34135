import ./board { Board }
import ./dye { Dyes }
import ./view { CardView }

// Your view, if you've seen only who owns these garments.
fn view_of(known: [(Garment, Seat)], cards: [CardView]) -> View {
  var owners: [Seat?; garment_count] = [none; garment_count]
  for (garment, seat) in known { owners[Int(garment)] = seat }
  View { seat: :you, board: Board { dyes: Dyes.new() }, hamper: [], cards: copy cards, owners }
}

fn face_down(owner: Seat, machine: Machine) -> CardView { CardView { owner, machine, face: none } }

test "the sock's owner is found by elimination" {
  expect suspects(view_of([(:hoodie, :you)], []), :sock) == [:bea, :otis, :priya]
  expect suspects(view_of([(:hoodie, :you), (:towel, :bea)], []), :sock) == [:bea, :otis, :priya]
  expect suspects(view_of([(:hoodie, :you), (:jeans, :bea)], []), :sock) == [:otis, :priya]
  expect suspects(view_of([(:hoodie, :you), (:jeans, :bea), (:scarf, :priya)], []), :sock)
    == [:otis]
}

test "only a suspect's cards could be the sock" {
  cards = [face_down(:bea, :a), face_down(:otis, :b), face_down(:otis, :c), face_down(:priya, :c)]
  view = view_of([(:hoodie, :you), (:jeans, :bea)], cards)
  expect Machine.all.map(machine => chance(view, machine, :sock)) == [0.0, 1.0 / 12.0, 1.0 / 6.0]
}

test "inspecting one card changes the odds on its owner's others" {
  known: List<(Garment, Seat)> = [(:sock, :otis), (:towel, :otis)]
  innocent =
    view_of(known, [CardView { ..face_down(:otis, :a), face: :towel }, face_down(:otis, :b)])
  expect Machine.all.map(machine => chance(innocent, machine, :sock)) == [0.0, 0.2, 0.0]

  guilty = view_of(known, [CardView { ..face_down(:otis, :a), face: :sock }, face_down(:otis, :b)])
  expect Machine.all.map(machine => chance(guilty, machine, :sock)) == [1.0, 0.0, 0.0]
}

test "a garment that was seen and then pulled could have been played again" {
  pulled = CardView { owner: :otis, machine: none, face: :sock }
  view = view_of([(:sock, :otis)], [pulled, face_down(:otis, :b)])
  expect Machine.all.map(machine => chance(view, machine, :sock)) == [0.0, 1.0 / 6.0, 0.0]
}

test "guesses turn up as often as the odds say" {
  view = view_of(
    [(:hoodie, :you), (:jeans, :bea), (:towel, :otis)],
    [
      face_down(:bea, :a),
      face_down(:otis, :a),
      face_down(:priya, :a),
      face_down(:priya, :b),
      CardView { ..face_down(:otis, :b), face: :towel },
      CardView { owner: :bea, machine: none, face: :jeans },
    ],
  )
  var rng = random.new(1)
  guesses = List.filled_by(4000, _ => guess(view, edit rng))
  for machine in Machine.all {
    for garment in Garment.all {
      share = F64(guesses.count(one => one.loads[Int(machine)].has(garment))) / 4000.0
      odds = chance(view, machine, garment)
      if odds == 0.0 or odds == 1.0 {
        expect share == odds
      } else {
        expect (share - odds).abs() < 0.03
      }
    }
  }
}

test "the sock can't be played from a hamper that's full of stained clothes" {
  load: List<Garment> = [:sock, :shirt, :towel, :tee, :boxers]
  var view = view_of(load.map(garment => (garment, Seat.otis)), [face_down(:otis, :a)])
  view.board.dyes.wash(load, :cold)
  expect load.map(garment => chance(view, :a, garment)) == [0.0, 0.25, 0.25, 0.25, 0.25]
}
