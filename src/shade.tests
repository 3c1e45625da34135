import ./deck { Temperature }

// Returns the tee's drops and its appearance, after one wash with these garments.
fn tee_after(others: [Garment], temperature: Temperature) -> (Int, Text) {
  var dyes = Dyes.new()
  dyes.wash(others + [:tee], temperature)
  (total_drops(dyes, :tee), appearance(dyes, :tee))
}

test tee_after {
  [:scarf], :cold                => (8, "clean")
  [:scarf], :warm                => (24, "buttermilk")
  [:jeans], :warm                => (40, "baby blue")
  [:jeans, :shirt], :hot         => (50, "sky blue")
  [:jeans, :scarf], :hot         => (114, "pea green")
  [:sock, :jeans, :scarf], :cold => (144, "bubblegum pink")
  [:sock], :warm                 => (300, "flamingo pink")
}

test "a red that has faded mixes with the other dyes" {
  var dyes = Dyes.new()
  dyes.wash([:sock], :hot)
  (source, shade) = each((Garment.jeans, "lavender"), (Garment.scarf, "salmon"))
  dyes.wash([:sock, source, :tee], :hot)
  expect appearance(dyes, :tee) == shade
}
