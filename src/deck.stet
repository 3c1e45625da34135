// The cards, and the facts printed on them, which everybody knows.

// Each housemate is dealt one garment from each pile. `points` is what it scores when it comes out
// clean, and `soak` is how many shares it takes of the dye in the water.
pub table Pile | points: Size | soak: Size {
  best         | 5            | 2
  linen        | 4            | 3
  tops         | 3            | 2
  smalls       | 2            | 1
  synthetics   | 1            | 0
  dyed         | 1            | 0
}

// The last word of each title is unique, so that a player can name a garment by it.
pub table Garment | title: Str         | pile: Pile {
  shirt           | "interview shirt"  | :best
  blouse          | "silk blouse"      | :best
  dress           | "summer dress"     | :best
  trousers        | "cricket trousers" | :best
  towel           | "hotel towel"      | :linen
  bathrobe        | "fluffy bathrobe"  | :linen
  sheet           | "fitted sheet"     | :linen
  blanket         | "cream blanket"    | :linen
  tee             | "white tee"        | :tops
  polo            | "tennis polo"      | :tops
  cardigan        | "ivory cardigan"   | :tops
  smock           | "painter's smock"  | :tops
  boxers          | "lucky boxers"     | :smalls
  vest            | "string vest"      | :smalls
  hanky           | "spare hanky"      | :smalls
  mittens         | "woolly mittens"   | :smalls
  raincoat        | "plastic raincoat" | :synthetics
  shorts          | "nylon shorts"     | :synthetics
  swimsuit        | "striped swimsuit" | :synthetics
  cape            | "vampire cape"     | :synthetics
  sock            | "red sock"         | :dyed
  jeans           | "blue jeans"       | :dyed
  scarf           | "yellow scarf"     | :dyed
  hoodie          | "faded hoodie"     | :dyed
}

pub const garment_count = 24

// All of a color's drops start in its source. The faded hoodie has none left.
pub table Color | source: Garment | supply: Size {
  red           | :sock           | 1500
  blue          | :jeans          | 200
  yellow        | :scarf          | 120
}

// `bleeds` is the percentage of each garment's dye that runs into the water, and `bonus` is added
// to the points of each garment that comes out clean.
pub table Temperature | bleeds: Percent | bonus: Size {
  cold                | 20              | 0
  warm                | 50              | 2
  hot                 | 90              | 3
}

pub type Percent = Int where 0 <= it <= 100

pub fn Pile.garments(self) -> List<Garment> {
  claim result.size == 4 and every at, garment in result { Int(garment) == 4 * Int(self) + at }

  Garment.all.filter(garment => garment.pile == self)
}

expect Garment.all.size == garment_count
expect Pile.all.all(pile => pile.garments().size == 4)
expect Garment.all.all(garment => garment.title.ends_with(" {garment.name}"))
