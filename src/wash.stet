// Judges a wash: what came out stained, what scores, and which garment is to blame.
import ./deck { Color, Garment, Temperature }
import ./dye { Dyes, has_no_repeats }

// A stain shows once a garment holds this many drops, of all colors together.
pub const stain_drops = 10

// A color is blamed for a stain if it's at least this much of what the garment gained in that wash.
const blamed_percent = 20

pub fn total_drops(dyes: Dyes, garment: Garment) -> Int {
  claim result == Color.all.sum(color => dyes.drops(garment, color))

  dyes.drops(garment, :red) + dyes.drops(garment, :blue) + dyes.drops(garment, :yellow)
}

// The dyed garments are meant to be that color, so they're never stained.
pub fn is_stained(dyes: Dyes, garment: Garment) -> Bool {
  claim result
    == (total_drops(dyes, garment) >= 10 and garment is not :sock | :jeans | :scarf | :hoodie)

  garment.pile != :dyed and total_drops(dyes, garment) >= stain_drops
}

// Returns what a garment scores at the end of the game, if it stays as it is.
pub fn kept_points(dyes: Dyes, garment: Garment) -> Int {
  if is_stained(dyes, garment) { 0 } else { garment.pile.points }
}

// One run of one machine.
pub type Wash {
  pub readonly load: List<Garment>,
  pub readonly temperature: Temperature,
  pub readonly before: Dyes,
  pub readonly after: Dyes,
}
  claim if has_no_repeats(@load) { @after.is_washed_from(@before, @load, @temperature) }
  // Dye that a garment gained came from another in the same load.
  claim every color: Color, gainer: Garment {
    if @after.drops(gainer, color) > @before.drops(gainer, color) {
      @load.any(loser => @after.drops(loser, color) < @before.drops(loser, color))
    }
  }

pub fn Wash.new(before: Dyes, load: [Garment], temperature: Temperature) -> Wash {
  claim result.load == load and result.temperature == temperature and result.before == before

  var after = before
  after.wash(load, temperature)
  proof dye.gains_were_lost(before, after, :red)
  proof dye.gains_were_lost(before, after, :blue)
  proof dye.gains_were_lost(before, after, :yellow)
  Wash { load: copy load, temperature, before, after }
}

// Returns what a garment of this load scores.
pub fn Wash.points(self, garment: Garment) -> Int {
  spec drops =
    @after.drops(garment, :red) + @after.drops(garment, :blue) + @after.drops(garment, :yellow)
  claim (result > 0) == (drops < 10 or garment.pile == :dyed)
  claim result == 0 or result == garment.pile.points + @temperature.bonus

  if is_stained(@after, garment) { 0 } else { garment.pile.points + @temperature.bonus }
}

// Returns how many fewer drops the garment came out with. It's negative if it gained some.
pub fn Wash.lost(self, garment: Garment, color: Color) -> Int {
  claim @after.drops(garment, color) + result == @before.drops(garment, color)

  @before.drops(garment, color) - @after.drops(garment, color)
}

// Returns whether the garment came out stained, and with more dye than it went in with.
pub fn Wash.is_victim(self, garment: Garment) -> Bool {
  is_stained(@after, garment) and total_drops(@after, garment) > total_drops(@before, garment)
}

// A color that the garment lost counts as none.
fn Wash.gained(self, garment: Garment, color: Color) -> Int { max(-@lost(garment, color), 0) }

// Returns whether this color had a real part in making the garment a victim.
fn Wash.shares_blame(self, color: Color, garment: Garment) -> Bool {
  claim result == @was_harmed_by(garment, color)
  claim if result { @lost(garment, color) < 0 }

  all_gained = @gained(garment, :red) + @gained(garment, :blue) + @gained(garment, :yellow)
  @is_victim(garment) and 100 * @gained(garment, color) >= blamed_percent * all_gained
}

// Returns the garment that lost the most of this color, if any lost some.
pub fn Wash.culprit(self, color: Color) -> Garment? {
  claim (result is none) == @load.all(garment => @lost(garment, color) <= 0)
  claim if result is some(blamed) {
    @load.has(blamed)
      and @after.drops(blamed, color) < @before.drops(blamed, color)
      and every garment in @load { @lost(garment, color) <= @lost(blamed, color) }
  }

  // In a tie, it's the one that was played first.
  claim if result is some(blamed) {
    @load.first_where(garment => @lost(garment, color) == @lost(blamed, color)) == blamed
  }

  worst = try @load.max_by(garment => @lost(garment, color))
  if @lost(worst, color) > 0 { worst } else { none }
}

// The rule of blame, in drops. It shares no helper with the code that picks the colors.
spec fn Wash.was_harmed_by(self, garment: Garment, color: Color) -> Bool {
  red = @after.drops(garment, :red) - @before.drops(garment, :red)
  blue = @after.drops(garment, :blue) - @before.drops(garment, :blue)
  yellow = @after.drops(garment, :yellow) - @before.drops(garment, :yellow)
  is_stained(@after, garment)
    and red + blue + yellow > 0
    and 5 * (@after.drops(garment, color) - @before.drops(garment, color))
      >= max(red, 0) + max(blue, 0) + max(yellow, 0)
}

// Returns a culprit for each color that has a victim. A trace of a color isn't worth an accusation.
pub fn Wash.culprits(self) -> List<(Color, Garment)> {
  claim never panics
  claim every (color, blamed) in result { @culprit(color) == blamed }

  // A color is blamed only if it did harm, and harm never goes unblamed.
  claim every color: Color {
    result.any(((listed, _)) => listed == color)
      == @load.any(garment => @was_harmed_by(garment, color))
  }

  // No color is listed twice, and they come in the order red, blue, yellow.
  claim every later in 0..result.size, earlier in 0..later {
    Int(result[earlier].0) < Int(result[later].0)
  }

  harmful = Color.all.filter(color => @load.any(garment => @shares_blame(color, garment)))

  // A victim gained some of its color, so another garment lost some.
  prove every color in harmful { @load.any(garment => @lost(garment, color) > 0) }

  harmful.map(color => (color, @culprit(color) else panic("dye that was gained was also lost")))
}

// Returns the color that the garment gained the most of. It has no part in choosing the culprits,
// but a complaint is about just one color, and it's this one.
pub fn Wash.most_gained(self, garment: Garment) -> Color {
  claim every color: Color { @lost(garment, result) <= @lost(garment, color) }

  Color.all.min_by(color => @lost(garment, color)) else panic("there are three colors")
}
