test "a garment goes by its last word or its whole name" {
  (garment, machine) = (each(Garment.all), each(Machine.all))
  expect parse("{garment.name} {machine.name}") == :play(:add(garment, machine))
  expect parse("Put my {garment.title} in machine {machine.letter}")
    == :play(:add(garment, machine))
}

test "the other commands" {
  expect parse(each("", "  ", "done")) == :play(:done)
  expect parse(each("go", "GO", " Go ")) == :go
  expect parse(each("dye", "DYE", " Dye ")) == :dye
  expect parse(each("look b", "LOOK B", " Look  b ")) == :look_at(:b)
  expect parse(" HOT ") == :play(:dial(:hot))
  expect parse(each("inspect 3", "i #3")) == :play(:inspect(3))
  expect parse(each("pull #12", "p 12")) == :play(:pull(12))
  expect ["look", "notes", "rules", "help", "quit"].filter_map(line => parse(line))
    == [:look, :notes, :rules, :help, :quit]
}

test "anything unclear is no command at all" {
  expect parse(each("sock", "sock d", "blue sock a", "sock jeans a", "put in", "add a", "tepid"))
    is none
  expect parse(each("pull", "pull sock", "pull 1 2", "inspect 99999999999999999999")) is none
  expect parse(each("look d", "look a b", "look sock", "look sock a")) is none
}

test "no text is taken for a paid move unless it has a number" (line: Text) {
  expect parse(line) is not some(:play(:inspect(_) | :pull(_)))
    or line.bytes.any(byte => byte.is_digit())
}
