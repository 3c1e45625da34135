test "clean clothes score with the temperature's bonus, and stained ones don't" {
  wash = Wash(Dyes.new(), [:sock, :shirt, :raincoat], :hot)
  expect wash.load.map(garment => wash.points(garment)) == [4, 0, 4]
  expect wash.culprits() == [(:red, :sock)]
}

test "a stain shows at ten drops" {
  ten = Wash(Dyes.new(), [:jeans, :boxers], :cold)
  expect (total_drops(ten.after, :boxers), ten.points(:boxers)) == (10, 0)

  nine = Wash(Dyes.new(), [:scarf, :boxers, :shirt, :tee, :towel], :hot)
  expect (total_drops(nine.after, :boxers), nine.points(:boxers)) == (9, 5)
}

test "a stained garment is blamed for the next load" {
  first = Wash(Dyes.new(), [:sock, :towel], :hot)
  second = Wash(first.after, [:tee, :towel], :warm)
  expect second.culprits() == [(:red, :towel)]
}

test "each color that did harm has its culprit, and a lesser one has none" {
  expect Wash(Dyes.new(), [:scarf, :jeans, :tee], :hot).culprits()
    == [(:blue, :jeans), (:yellow, :scarf)]

  // The tee gains 540 drops of red and 72 of blue.
  expect Wash(Dyes.new(), [:sock, :jeans, :tee], :hot).culprits() == [(:red, :sock)]

  // The towel loses more than it gains. The tee gains 150 of red, and 44 of blue or 26 of yellow.
  pink = Wash(Dyes.new(), [:sock, :towel], :hot).after
  expect Wash(pink, [:jeans, :towel, :tee], :hot).culprits() == [(:red, :towel), (:blue, :jeans)]
  expect Wash(pink, [:scarf, :towel, :tee], :hot).culprits() == [(:red, :towel)]
}

test "of two that lost as much, the one played first is blamed" {
  pink = Wash(Dyes.new(), [:sock, :towel, :sheet], :hot).after
  expect Wash(pink, [:towel, :sheet, :tee], :hot).culprits() == [(:red, :towel)]
  expect Wash(pink, [:tee, :sheet, :towel], :hot).culprits() == [(:red, :sheet)]
}

test "nobody is blamed if nothing was stained" {
  expect Wash(Dyes.new(), [:sock, :raincoat], :hot).culprits() == []
  expect Wash(Dyes.new(), [:scarf, :shirt], :cold).culprits() == []
  expect Wash(Dyes.new(), [], :hot).culprits() == []
}

test "a stain can be washed out" {
  blue = Wash(Dyes.new(), [:jeans, :shirt], :cold)
  expect blue.points(:shirt) == 0
  expect Wash(blue.after, [:shirt, :towel, :tee], :hot).points(:shirt) == 8
}

test "there's a culprit exactly if there's a victim" (washes: List<(Set<Garment>, Temperature)>) {
  var dyes = Dyes.new()
  for (load, temperature) in washes {
    wash = Wash(dyes, load.keys(), temperature)
    expect wash.culprits().is_empty() == not wash.load.any(garment => wash.is_victim(garment))
    dyes = wash.after
  }
}
