// Names the color that a mixture of dyes makes on white cloth.
import ./deck { Color, Garment }
import ./dye { Dyes }
import ./wash { is_stained, total_drops }

// `ink` is the nearest of a terminal's 256 colors.
table Hue | pale: Str        | strong: Str      | deep: Str             | ink: u8 {
  pink    | "blush pink"     | "bubblegum pink" | "flamingo pink"       | 205
  blue    | "baby blue"      | "sky blue"       | "denim blue"          | 33
  yellow  | "buttermilk"     | "custard yellow" | "mustard"             | 178
  purple  | "lilac"          | "lavender"       | "plum"                | 135
  orange  | "peach"          | "salmon"         | "traffic-cone orange" | 208
  green   | "mint"           | "pea green"      | "swamp green"         | 71
  brown   | "dishwater gray" | "mushroom"       | "mud brown"           | 137
}

table source_ink(color: Color) -> u8 {
  :red    => 196
  :blue   => Hue.blue.ink
  :yellow => Hue.yellow.ink
}

table mix(has_red: Bool, has_blue: Bool, has_yellow: Bool) -> Hue {
  true  | false | false => :pink
  false | true  | false => :blue
  false | false | true  => :yellow
  true  | true  | false => :purple
  true  | false | true  => :orange
  false | true  | true  => :green
  _     | _     | _     => :brown
}

// A color shows in a stain if it's at least this much of all the dye that the garment holds.
const visible_percent = 20

fn hue(dyes: Dyes, garment: Garment) -> Hue {
  total = total_drops(dyes, garment)
  shows = Color.all.map(color => 100 * dyes.drops(garment, color) >= visible_percent * total)
  mix(shows[0], shows[1], shows[2])
}

// Returns how a garment looks, such as "clean" or "blush pink".
pub fn appearance(dyes: Dyes, garment: Garment) -> Text {
  drops = total_drops(dyes, garment)
  if garment.pile == :dyed {
    return if drops > 0 { "bleeds" } else { "colorfast" }
  }

  if not is_stained(dyes, garment) { return "clean" }

  stain = hue(dyes, garment)
  if drops < 50 { stain.pale } else if drops < 200 { stain.strong } else { stain.deep }
}

// This has no comma in its thousands, to match the columns of numbers beside it.
pub fn drops_text(drops: Int) -> Text {
  if drops == 1 { "1 drop" } else { "{drops} drops" }
}

// Colors the names of the shades and the dyed garments, in text that's already laid out. It leaves
// the players' names alone, though Araminta has a mint in hers.
pub fn paint(text: Str, players: [Text]) -> Text {
  var painted = paint_all(text)

  // The longest go first, since one name may be part of another.
  for name in players.sorted_by(name => -name.size) {
    painted = painted.replace(paint_all(name), name)
  }

  painted
}

fn paint_all(text: Str) -> Text {
  var painted = "{text}"
  for stain in Hue.all {
    for name in [stain.pale, stain.strong, stain.deep] {
      painted = in_ink(painted, name, stain.ink)
    }
  }

  for color in Color.all {
    painted = in_ink(painted, color.source.title, source_ink(color))
  }

  painted
}

fn in_ink(text: Str, name: Str, ink: u8) -> Text {
  text.replace(name, "\u{1b}[38;5;{ink}m{name}\u{1b}[0m")
}

expect paint("a red sock, a mint tee", [])
  == "a \u{1b}[38;5;196mred sock\u{1b}[0m, a \u{1b}[38;5;71mmint\u{1b}[0m tee"

expect paint("Araminta's tee, in mint", ["Araminta"])
  == "Araminta's tee, in \u{1b}[38;5;71mmint\u{1b}[0m"

expect paint("plum or plumpeach", ["plum", "plumpeach"]) == "plum or plumpeach"

test "dyes mix, and more of them makes a deeper shade" {
  var dyes = Dyes.new()
  dyes.wash([:jeans, :scarf, :tee], :warm)
  dyes.wash([:sock, :towel], :hot)
  dyes.wash([:towel, :boxers, :tee], :cold)
  looks =
    [Garment.towel, :tee, :boxers, :shirt, :sock, :hoodie].map(garment => appearance(dyes, garment))
  expect looks == ["flamingo pink", "mushroom", "blush pink", "clean", "bleeds", "colorfast"]
}
