fn Roster.names(self) -> Text { Seat.all.map(seat => @name(seat)).join(" ") }

fn Roster.people(self) -> List<Seat> { Seat.all.filter(seat => @is_person(seat)) }

test "people take the first seats, and the computer plays the rest" {
  expect Roster.alone().people() == [:you]
  expect Roster.parse("Ann,Raj").people() == [:you, :bea]
  expect Roster.parse("Ann,Raj,Kim,Lou").people() == Seat.all
  expect Roster.parse("aNN,RAJ,kim").names() == "aNN RAJ kim Priya"
}

test "a name is free unless someone in this game has it" {
  expect Roster.parse("Ann,Bea").names() == "Ann Bea Otis Priya"
  expect Roster.parse("Bea,Ann").names() == "Bea Ann Otis Priya"
  expect Roster.parse("Priya,Otis,Bea,Ann").names() == "Priya Otis Bea Ann"
  expect Roster.parse(each("Ann,ann", "otis,Raj", "Ann,Raj,PRIYA")) fails :name_taken
  expect Roster.parse(each("You,Raj", "Ann,yOU")) fails :named_you
  expect Roster.parse(each("somebody,Ann", "Ann,Raj,Kim,SOMEBODY")) fails :named_somebody
}

test "a list has two to four names, of 1 to 10 letters" {
  expect Roster.parse("Alexandria,q").names() == "Alexandria q Otis Priya"
  expect Roster.parse(each("", "Ann", "A,B,C,D,E")) fails :wrong_count
  expect Roster.parse(
    each("Ann,", ",Ann", "Ann,R2", "Ann,Christopher", "Ann, Raj", "Ann,Zoë", "Ann,Raj\n")
  ) fails :bad_name
}
