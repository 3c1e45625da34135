test "the sock bleeds into everything absorbent, in proportion to its soak" {
  var dyes = Dyes.new()
  load: List<Garment> = [:sock, :towel, :shirt, :boxers, :raincoat]
  dyes.wash(load, :warm)

  // 750 drops run, in nine shares of 83: 3 + 2 + 1 for the clothes, and 3 for the drain.
  expect load.map(garment => dyes.drops(garment, :red)) == [750, 249, 166, 83, 0]
  expect dyes.rinsed(:red) == 249 + 3
}

test "stained clothes bleed again when they're rewashed" {
  var dyes = Dyes.new()
  dyes.wash([:sock, :towel], :hot)
  expect dyes.drops(:towel, :red) == 675

  // 607 drops run, in eight shares of 75, and the towel soaks three of them up again.
  dyes.wash([:towel, :tee], :hot)
  expect (dyes.drops(:towel, :red), dyes.drops(:tee, :red)) == (293, 150)
}

test "an empty machine changes nothing" {
  var dyes = Dyes.new()
  dyes.wash([], each(Temperature.all))
  expect dyes == Dyes.new()
}

test "every drop can be counted after any washes" (washes: List<(Set<Garment>, Temperature)>) {
  var dyes = Dyes.new()
  for (load, temperature) in washes { dyes.wash(load.keys(), temperature) }
  counted = Color.all.map(color => {
    Garment.all.sum(garment => dyes.drops(garment, color)) + dyes.rinsed(color)
  })

  expect counted == [1500, 200, 120]
}
