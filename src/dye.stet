// Where the dye is, and how a wash moves it. No other module can change an amount of dye.
import ./deck { Color, Garment, Temperature, garment_count }

// The shares of the dye in the water that go down the drain.
pub const drain_shares = 3

// Where the drops of one color are.
type Dye { color: Color, held: [Int; garment_count], rinsed: Int }
  claim @held.sum() + @rinsed == @color.supply
  claim @rinsed >= 0 and every drops in @held { drops >= 0 }

fn Dye.new(color: Color) -> Dye {
  var held = [0; garment_count]
  held[Int(color.source)] = color.supply
  Dye { color, held, rinsed: 0 }
}

// The rule of a wash, in the numbers of the rules of play. This many drops run from a garment.
spec fn Dye.runs_from(self, garment: Garment, temperature: Temperature) -> Int {
  @held[Int(garment)] * temperature.bleeds / 100
}

// Each garment of the load then soaks up its shares of all that ran, and the drain takes three.
spec fn Dye.held_after(self, load: [Garment], temperature: Temperature, garment: Garment) -> Int {
  if not load.has(garment) { return @held[Int(garment)] }

  water = load.sum(each => @runs_from(each, temperature))
  share = water / (3 + load.sum(each => each.pile.soak))
  @held[Int(garment)] - @runs_from(garment, temperature) + share * garment.pile.soak
}

pub spec fn has_no_repeats(load: [Garment]) -> Bool {
  every i in 0..load.size, j in 0..i { load[i] != load[j] }
}

fn Dye.wash(edit self, load: [Garment], temperature: Temperature) {
  claim if has_no_repeats(load) {
    every garment: Garment {
      @held[Int(garment)] == (old self).held_after(load, temperature, garment)
    }
  }

  claim @color == old @color
  claim @rinsed >= old @rinsed
  claim every garment: Garment {
    if not load.has(garment) { @held[Int(garment)] == (old @held)[Int(garment)] }
  }

  var water = 0
  for at, garment in load {
    invariant water >= 0 and @held.sum() + water == (old @held).sum()
    invariant if has_no_repeats(load) {
      water == load[..at].sum(each => (old self).runs_from(each, temperature))
    }

    invariant if has_no_repeats(load) {
      every i, each in load {
        @held[Int(each)]
          == (old @held)[Int(each)]
            - if i < at { (old self).runs_from(each, temperature) } else { 0 }
      }
    }

    bled = @held[Int(garment)] * temperature.bleeds / 100
    @held[Int(garment)] -= bled
    water += bled
  }

  share = water / (drain_shares + load.sum(garment => garment.pile.soak))

  // The share is the one that the rule names.
  prove if has_no_repeats(load) {
    share
      == load.sum(each => (old self).runs_from(each, temperature))
        / (3 + load.sum(each => each.pile.soak))
  }

  for at, garment in load {
    // Enough is always left for the garments to come, so the drain never gets less than nothing.
    invariant water >= share * load[at..].sum(later => later.pile.soak)
    invariant if has_no_repeats(load) {
      every i, each in load {
        @held[Int(each)]
          == (old @held)[Int(each)]
            - (old self).runs_from(each, temperature)
            + if i < at { share * each.pile.soak } else { 0 }
      }
    }

    soaked = share * garment.pile.soak
    @held[Int(garment)] += soaked
    water -= soaked
  }

  // This is the drain's shares, and the drops that didn't divide evenly.
  @rinsed += water

  // The loops have covered the load, and the garments outside it are as they were.
  prove if has_no_repeats(load) {
    every each in load {
      @held[Int(each)] == (old self).held_after(load, temperature, each)
    }
  }
}

// Where all the dye in the house is.
pub type Dyes { by_color: [Dye; 3] }
  claim every color: Color { @by_color[Int(color)].color == color }

pub fn Dyes.new() -> Dyes {
  claim every color: Color, garment: Garment {
    result.drops(garment, color) == if garment == color.source { color.supply } else { 0 }
  }

  Dyes { by_color: [Dye(:red), Dye(:blue), Dye(:yellow)] }
}

pub fn Dyes.drops(self, garment: Garment, color: Color) -> Int {
  @by_color[Int(color)].held[Int(garment)]
}

pub fn Dyes.in_clothes(self, color: Color) -> Int { @by_color[Int(color)].held.sum() }

pub fn Dyes.rinsed(self, color: Color) -> Int { @by_color[Int(color)].rinsed }

// Returns the garments that hold any of this color, with the most drops first. Equal amounts keep
// the order of the deck.
pub fn Dyes.holders(self, color: Color) -> List<Garment> {
  claim every garment: Garment { result.has(garment) == (@drops(garment, color) > 0) }

  // No drop in clothes is left out, or counted twice.
  claim result.sum(garment => @drops(garment, color)) == @in_clothes(color)

  claim every later in 0..result.size, earlier in 0..later {
    @drops(result[earlier], color) > @drops(result[later], color)
      or (@drops(result[earlier], color) == @drops(result[later], color)
        and Int(result[earlier]) <= Int(result[later]))
  }

  holding = Garment.all.filter(garment => @drops(garment, color) > 0)
  proof filter_sum(
    Garment.all,
    garment => @drops(garment, color) > 0,
    garment => @drops(garment, color),
  )
  prove holding.sum(garment => @drops(garment, color)) == @in_clothes(color)
  spec unranked = holding

  ranked = holding.sorted_by(garment => (-@drops(garment, color), Int(garment)))
  proof permutation_sum(ranked, unranked, garment => @drops(garment, color))
  ranked
}

// Returns whether this is the dye `before`, after one wash of that load at that temperature.
pub spec fn Dyes.is_washed_from(
  self,
  before: Dyes,
  load: [Garment],
  temperature: Temperature,
) -> Bool {
  every color: Color, garment: Garment {
    @drops(garment, color) == before.by_color[Int(color)].held_after(load, temperature, garment)
  }
}

pub fn Dyes.wash(edit self, load: [Garment], temperature: Temperature) {
  claim if has_no_repeats(load) { @is_washed_from(old self, load, temperature) }

  // A wash touches only its own load, and nothing comes back out of the drain.
  claim every color: Color, garment: Garment {
    if not load.has(garment) { @drops(garment, color) == (old self).drops(garment, color) }
  }

  claim every color: Color { @rinsed(color) >= (old self).rinsed(color) }

  @by_color[0].wash(load, temperature)
  @by_color[1].wash(load, temperature)
  @by_color[2].wash(load, temperature)
}

// If nothing came back out of the drain, then dye that one garment gained was lost by another.
pub proof fn gains_were_lost(before: Dyes, after: Dyes, color: Color) {
  require after.rinsed(color) >= before.rinsed(color)

  claim every gainer: Garment {
    if after.drops(gainer, color) > before.drops(gainer, color) {
      Garment.all.any(loser => after.drops(loser, color) < before.drops(loser, color))
    }
  }
}

// Each color's total never changes, and no garment makes up the sum by holding less than nothing.
pub proof fn dye_is_conserved(dyes: Dyes, color: Color, garment: Garment) {
  claim dyes.in_clothes(color) + dyes.rinsed(color) == color.supply
  claim dyes.drops(garment, color) >= 0 and dyes.rinsed(color) >= 0
}
