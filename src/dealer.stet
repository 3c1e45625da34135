// Deals the garments, and fills the hampers for each week. Only the referee may call this module.
import random
import ./board { Seat, hamper_size }
import ./deck { Garment, Pile, garment_count }
import ./dye { Dyes, has_no_repeats }
import ./wash { is_stained }

// A pile has four garments, so each seat has one if no two of them have the same owner.
pub spec fn is_fair_deal(owners: [Seat; garment_count]) -> Bool {
  every a: Garment, b: Garment {
    if a != b and a.pile == b.pile { owners[Int(a)] != owners[Int(b)] }
  }
}

// Returns how many garments are in this housemate's hamper.
pub spec fn hamper_count(
  owners: [Seat; garment_count],
  is_in_hamper: [Bool; garment_count],
  seat: Seat,
) -> Int {
  Garment.all.count(garment => owners[Int(garment)] == seat and is_in_hamper[Int(garment)])
}

// No stained garment is left out of a hamper that has an unstained one in it.
pub spec fn has_stained_first(
  owners: [Seat; garment_count],
  is_in_hamper: [Bool; garment_count],
  dyes: Dyes,
) -> Bool {
  every left: Garment, taken: Garment {
    if owners[Int(left)] == owners[Int(taken)]
        and not is_in_hamper[Int(left)]
        and is_in_hamper[Int(taken)]
        and is_stained(dyes, left) {
      is_stained(dyes, taken)
    }
  }
}

// Returns each garment's owner.
pub fn deal(edit rng: random.Rng) -> [Seat; garment_count] {
  claim is_fair_deal(result)

  var owners = [Seat.you; garment_count]
  for done, pile in Pile.all {
    invariant every a: Garment, b: Garment {
      if a != b and a.pile == b.pile and Int(a.pile) < done { owners[Int(a)] != owners[Int(b)] }
    }

    var seats = copy Seat.all
    rng.shuffle(edit seats)
    prove seats.size == 4 and every i in 0..4, j in 0..i { seats[i] != seats[j] }
    spec before = owners
    for at, garment in pile.garments() {
      invariant every each: Garment {
        owners[Int(each)]
          == if each.pile == pile and Int(each) % 4 < at {
            seats[Int(each) % 4]
          } else {
            before[Int(each)]
          }
      }

      owners[Int(garment)] = seats[at]
    }
  }

  owners
}

// Nobody will wear a stained garment, so those fill a hamper first. The rest are picked at random.
pub fn fill_hampers(
  owners: [Seat; garment_count],
  dyes: Dyes,
  edit rng: random.Rng,
) -> [Bool; garment_count] {
  proved require is_fair_deal(owners)

  claim never panics
  claim every seat: Seat { hamper_count(owners, result, seat) == 4 }
  claim has_stained_first(owners, result, dyes)

  var is_in_hamper = [false; garment_count]
  for done, seat in Seat.all {
    invariant every each: Seat {
      hamper_count(owners, is_in_hamper, each) == if Int(each) < done { 4 } else { 0 }
    }

    invariant every each: Garment {
      if is_in_hamper[Int(each)] { Int(owners[Int(each)]) < done }
    }

    invariant has_stained_first(owners, is_in_hamper, dyes)

    var wardrobe = Garment.all.filter(garment => owners[Int(garment)] == seat)
    spec dealt = wardrobe
    proof everyone_has_six(owners, seat)
    proof nobody_has_two_alike(owners, seat)
    rng.shuffle(edit wardrobe)
    wardrobe.sort_by(garment => not is_stained(dyes, garment))
    proof permutation_distinct(wardrobe, dealt, garment => garment)
    prove has_no_repeats(wardrobe)
    prove every garment in wardrobe { owners[Int(garment)] == seat }
    prove every each: Garment {
      if owners[Int(each)] == seat { wardrobe.has(each) }
    }

    prove every i in 0..wardrobe.size, j in 0..i {
      if is_stained(dyes, wardrobe[i]) { is_stained(dyes, wardrobe[j]) }
    }

    spec before = is_in_hamper
    for at, garment in wardrobe[..hamper_size] {
      invariant every each: Seat {
        hamper_count(owners, is_in_hamper, each)
          == hamper_count(owners, before, each) + if each == seat { at } else { 0 }
      }

      invariant every each: Garment {
        is_in_hamper[Int(each)] == (before[Int(each)] or wardrobe[..at].has(each))
      }

      spec was = is_in_hamper
      is_in_hamper[Int(garment)] = true
      proof one_flag_differs(owners, was, is_in_hamper, garment)
    }
  }

  is_in_hamper
}

// Putting a garment in a hamper, or taking it out, changes only its owner's count.
pub proof fn one_flag_differs(
  owners: [Seat; garment_count],
  a: [Bool; garment_count],
  b: [Bool; garment_count],
  garment: Garment,
) {
  require every other: Garment { other == garment or a[Int(other)] == b[Int(other)] }

  claim every seat: Seat {
    hamper_count(owners, b, seat)
      == hamper_count(owners, a, seat)
        + if owners[Int(garment)] == seat { Int(b[Int(garment)]) - Int(a[Int(garment)]) } else { 0 }
  } by {
    count_differs_at(
      Garment.all,
      Int(garment),
      each => owners[Int(each)] == seat and a[Int(each)],
      each => owners[Int(each)] == seat and b[Int(each)],
    )
  }
}

proof fn everyone_has_six(owners: [Seat; garment_count], seat: Seat) {
  require is_fair_deal(owners)

  claim Garment.all.count(garment => owners[Int(garment)] == seat) == 6

  // It's one from each pile.
  prove every p in 0..6 {
    Int(owners[4 * p] == seat)
        + Int(owners[4 * p + 1] == seat)
        + Int(owners[4 * p + 2] == seat)
        + Int(owners[4 * p + 3] == seat)
      == 1
  }
}

proof fn nobody_has_two_alike(owners: [Seat; garment_count], seat: Seat) {
  claim Garment.all.filter(garment => owners[Int(garment)] == seat).all_distinct(garment => garment)
}
