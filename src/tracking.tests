import ./board { Board, Move, steps_per_week }
import ./deck { Temperature }
import ./dye { Dyes }
import ./game { Game }
import ./view { CardView }
import ./wash

// Your view, if you've seen only who owns these garments.
fn view_of(known: [(Garment, Seat)], cards: [CardView]) -> View {
  var owners: [Seat?; garment_count] = [none; garment_count]
  for (garment, seat) in known { owners[Int(garment)] = seat }
  View { viewer: :you, board: Board { dyes: Dyes.new() }, hamper: [], cards: copy cards, owners }
}

fn face_down(owner: Seat, machine: Machine) -> CardView { CardView { owner, machine, face: none } }

test "the sock's owner is found by elimination" {
  expect suspects(view_of([(:hoodie, :you)], []), :sock) == [:bea, :otis, :priya]
  expect suspects(view_of([(:hoodie, :you), (:towel, :bea)], []), :sock) == [:bea, :otis, :priya]
  expect suspects(view_of([(:hoodie, :you), (:jeans, :bea)], []), :sock) == [:otis, :priya]
  expect suspects(view_of([(:hoodie, :you), (:jeans, :bea), (:scarf, :priya)], []), :sock)
    == [:otis]
}

test "only a suspect's cards could be the sock" {
  cards = [face_down(:bea, :a), face_down(:otis, :b), face_down(:otis, :c), face_down(:priya, :c)]
  view = view_of([(:hoodie, :you), (:jeans, :bea)], cards)
  expect Machine.all.map(machine => Tracker(view).chance(machine, :sock))
    == [0.0, 1.0 / 12.0, 1.0 / 6.0]
}

test "inspecting one card changes the odds on its owner's others" {
  known: List<(Garment, Seat)> = [(:sock, :otis), (:towel, :otis)]
  innocent =
    view_of(known, [CardView { ..face_down(:otis, :a), face: :towel }, face_down(:otis, :b)])
  expect Machine.all.map(machine => Tracker(innocent).chance(machine, :sock)) == [0.0, 0.2, 0.0]

  guilty = view_of(known, [CardView { ..face_down(:otis, :a), face: :sock }, face_down(:otis, :b)])
  expect Machine.all.map(machine => Tracker(guilty).chance(machine, :sock)) == [1.0, 0.0, 0.0]
}

test "a garment that was seen and then pulled could have been played again" {
  pulled = CardView { owner: :otis, machine: none, face: :sock, pulled_after: 1 }
  view = view_of([(:sock, :otis)], [pulled, face_down(:otis, :b)])
  expect Machine.all.map(machine => Tracker(view).chance(machine, :sock)) == [0.0, 0.25, 0.0]
}

test "guesses turn up as often as the odds say" {
  view = view_of(
    [(:hoodie, :you), (:jeans, :bea), (:towel, :otis)],
    [
      face_down(:bea, :a),
      face_down(:otis, :a),
      face_down(:priya, :a),
      face_down(:priya, :b),
      CardView { ..face_down(:otis, :b), face: :towel },
      CardView { owner: :bea, machine: none, face: :jeans, pulled_after: 6 },
    ],
  )
  tracker = Tracker(view)
  var rng = random.new(1)
  guesses = List.filled_by(4000, _ => tracker.guess(edit rng))
  for machine in Machine.all {
    for garment in Garment.all {
      share = F64(guesses.count(one => one.loads[Int(machine)].has(garment))) / 4000.0
      odds = tracker.chance(machine, garment)
      if odds == 0.0 or odds == 1.0 {
        expect share == odds
      } else {
        expect (share - odds).abs() < 0.03
      }
    }
  }
}

test "the sock can't be played from a hamper that's full of stained clothes" {
  load: List<Garment> = [:sock, :shirt, :towel, :tee, :boxers]
  var view = view_of(load.map(garment => (garment, Seat.otis)), [face_down(:otis, :a)])
  view.board.dyes.wash(load, :cold)
  expect load.map(garment => Tracker(view).chance(:a, garment)) == [0.0, 0.25, 0.25, 0.25, 0.25]
}

// A slow model of the tracking, from the rules of play. It follows a housemate's week move by move,
// with a story for each way that it could have gone if they load at random. All are equally likely.
data Story { hamper: List<Pile>, cards: Map<Int, Pile> = Map() }

// A week starts with any four of the six garments, as long as the stained ones are among them.
fn first_stories(view: View, seat: Seat) -> List<Story> {
  stained = Garment.all.filter(garment => {
    view.owners[Int(garment)] == seat and wash.is_stained(view.board.dyes, garment)
  })

  List
    .filled_by(64, bits => Pile.all.filter(pile => ((bits >> Int(pile)) & 1) == 1))
    .filter(hamper => hamper.size == 4 and stained.all(garment => hamper.has(garment.pile)))
    .map(hamper => Story { hamper })
}

// Returns the ways that the story could go on, given what this view shows after its owner's move.
fn Story.after(self, move: Move, view: View) -> List<Story> {
  match move {
    :add(_, _) => @hamper.map(pile => {
      var next = Story { ..self, hamper: @hamper.filter(other => other != pile) }
      next.cards[view.cards.size] = pile
      next
    })
    :pull(number) => {
      pulled = @cards.get(number) else panic("only its owner pulls a card")
      [Story { ..self, hamper: @hamper + [pulled] }]
    }
    :dial(_) | :done | :inspect(_) => [self]
  }
}

fn Story.fits(self, faces: Map<Int, Garment>) -> Bool {
  @cards.all((number, pile) => faces.get(number) is not some(face) or face.pile == pile)
}

fn model_chance(view: View, stories: [List<Story>], machine: Machine, garment: Garment) -> F64 {
  holders = garment.pile.garments().map(other => view.owners[Int(other)])
  var total = 0.0
  for at, card in view.cards {
    if card.machine != machine { continue }

    theirs = stories[Int(card.owner)]
    share = F64(theirs.count(story => story.cards.get(at + 1) == garment.pile)) / F64(theirs.size)
    if view.owners[Int(garment)] == card.owner {
      total += share
    } else if view.owners[Int(garment)] is none and not holders.has(card.owner) {
      total += share / F64(holders.count(holder => holder is none))
    }
  }

  total
}

// This may be against the rules, and then the referee refuses it.
fn any_move(view: View, viewers_view: View, edit rng: random.Rng) -> Move {
  if rng.chance(0.3) { return :inspect(rng.between(1, 12)) }
  if rng.chance(0.1) { return :pull(rng.between(1, 12)) }

  // A pull tells the most when the card was seen, which would seldom happen by chance.
  for at, card in viewers_view.cards {
    is_caught =
      card.owner == view.viewer and view.viewer != viewers_view.viewer and card.face is not none
    if is_caught and rng.chance(0.6) { return :pull(at + 1) }
  }

  match view.board.turn() {
    :decide(_, :load) => :add(view.hamper[rng.below(view.hamper.size)], Machine.all[rng.below(3)])
    :decide(_, :dial(_)) => :dial(Temperature.all[rng.below(3)])
    else => :done
  }
}

test "the odds and the guesses are those of loading at random, given all that was seen" (
  seed: Int,
  viewer: Seat,
) {
  set_time_limit(120s)
  var game = Game(seed), rng = random.new(seed), stories = List<List<Story>>()
  while game.board.turn() != :over {
    :decide(mover, _) = game.board.turn() else {
      _ = game.run_machine()
      continue
    }

    if game.board.step % steps_per_week == 0 {
      stories = Seat.all.map(seat => first_stories(game.view(viewer), seat))
    }

    move = any_move(game.view(mover), game.view(viewer), edit rng)
    game.play(move) catch _ { continue }

    view = game.view(viewer)
    stories[Int(mover)] = stories[Int(mover)].flat_map(story => story.after(move, view))
    var faces = Map<Int, Garment>()
    for at, card in view.cards {
      if card.face is some(face) { faces[at + 1] = face }
    }

    for edit theirs in stories { theirs.retain(story => story.fits(faces)) }

    tracker = Tracker(view)
    machine = Machine.all[rng.below(3)]
    for garment in Garment.all {
      odds = model_chance(view, stories, machine, garment)
      expect (tracker.chance(machine, garment) - odds).abs() < 1e-9
    }

    guessed = tracker.guess(edit rng).faces
    expect stories.all(theirs => theirs.any(story => story.fits(guessed)))
  }
}

// Plays a round into machine A, and another into B.
fn after_two_rounds(seed: Int) -> Game {
  var game = Game(seed)
  for machine in [Machine.a, :b] {
    for seat in Seat.all { game.play(:add(game.view(seat).hamper[0], machine)) }
  }

  game
}

test "a garment that was seen and then pulled isn't a card that was already in a machine" {
  var game = after_two_rounds(1)
  game.play(:inspect(2))
  game.play(:add(game.view(:you).hamper[0], :c))
  game.play(:pull(2))

  view = game.view(:you)
  pulled = view.cards[1].face else panic("you inspected it")
  expect Tracker(view).chance(:b, pulled) == 0.0
}
