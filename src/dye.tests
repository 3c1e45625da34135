test "the sock bleeds into everything absorbent, in proportion to its soak" {
  var dyes = Dyes.new()
  load: List<Garment> = [:sock, :towel, :shirt, :boxers, :raincoat]
  dyes.wash(load, :warm)

  // 450 drops run, in ten shares: 3 + 2 + 1 for the clothes, and 4 for the drain.
  expect load.map(garment => dyes.drops(garment, :red)) == [450, 135, 90, 45, 0]
  expect dyes.rinsed(:red) == 180
}

test "stained clothes bleed again when they're rewashed" {
  var dyes = Dyes.new()
  dyes.wash([:sock, :towel], :hot)
  expect dyes.drops(:towel, :red) == 345

  // 310 drops run, in nine shares of 34, and the towel soaks three of them up again.
  dyes.wash([:towel, :tee], :hot)
  expect (dyes.drops(:towel, :red), dyes.drops(:tee, :red)) == (137, 68)
}

test "an empty machine changes nothing" {
  var dyes = Dyes.new()
  dyes.wash([], each(Temperature.all))
  expect dyes == Dyes.new()
}

test "every drop can be counted after any washes" (washes: List<(Set<Garment>, Temperature)>) {
  var dyes = Dyes.new()
  for (load, temperature) in washes { dyes.wash(load.keys(), temperature) }
  counted = Color.all.map(color => {
    Garment.all.sum(garment => dyes.drops(garment, color)) + dyes.rinsed(color)
  })

  expect counted == [900, 200, 120]
}
