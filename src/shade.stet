// Names the color that a mixture of dyes makes on white cloth.
import ./deck { Color, Garment }
import ./dye { Dyes }
import ./wash { is_stained, total_drops }

table Hue | pale: Str        | strong: Str      | deep: Str {
  pink    | "blush pink"     | "bubblegum pink" | "flamingo pink"
  blue    | "baby blue"      | "sky blue"       | "denim blue"
  yellow  | "buttermilk"     | "custard yellow" | "mustard"
  purple  | "lilac"          | "lavender"       | "plum"
  orange  | "peach"          | "salmon"         | "traffic-cone orange"
  green   | "mint"           | "pea green"      | "swamp green"
  brown   | "dishwater gray" | "mushroom"       | "mud brown"
}

table mix(has_red: Bool, has_blue: Bool, has_yellow: Bool) -> Hue {
  true  | false | false => :pink
  false | true  | false => :blue
  false | false | true  => :yellow
  true  | true  | false => :purple
  true  | false | true  => :orange
  false | true  | true  => :green
  _     | _     | _     => :brown
}

// A color shows if it's at least a fifth of the garment's dye.
fn hue(dyes: Dyes, garment: Garment) -> Hue {
  shows = Color.all.map(color => 5 * dyes.drops(garment, color) >= total_drops(dyes, garment))
  mix(shows[0], shows[1], shows[2])
}

// Returns how a garment looks, such as "clean" or "blush pink".
pub fn look(dyes: Dyes, garment: Garment) -> Text {
  drops = total_drops(dyes, garment)
  if garment.pile == :dyed {
    return if drops > 0 { "bleeds" } else { "colorfast" }
  }

  if not is_stained(dyes, garment) { return "clean" }

  stain = hue(dyes, garment)
  if drops < 50 { stain.pale } else if drops < 200 { stain.strong } else { stain.deep }
}

// This has no comma in its thousands, to match the columns of numbers beside it.
pub fn drops_text(drops: Int) -> Text {
  if drops == 1 { "1 drop" } else { "{drops} drops" }
}

test "dyes mix, and more of them makes a deeper shade" {
  var dyes = Dyes.new()
  dyes.wash([:jeans, :scarf, :tee], :warm)
  dyes.wash([:sock, :towel], :hot)
  dyes.wash([:towel, :boxers, :tee], :cold)
  looks = [Garment.towel, :tee, :boxers, :shirt, :sock, :hoodie].map(garment => look(dyes, garment))
  expect looks == ["flamingo pink", "mushroom", "blush pink", "clean", "bleeds", "colorfast"]
}
