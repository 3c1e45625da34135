// Reads what the player typed.
import ./board { Machine, Move }
import ./deck { Garment, Temperature }

pub type Command = play(Move) | go | look | look_at(Machine) | notes | dye | rules | help | quit

pub const help = """
  towel b       add a garment to a machine, by the last word of its name
  cold, warm, hot
                set the dial, when it's yours
  inspect 3     pay to see card #3
  pull 3        pay to take your own card #3 back
  Enter, done   end your last call
  look          show the machines again
  look a        at the pause after the washes, show that machine's wash again
  notes         show who could still hold what
  dye           show which clothes hold the dye
  rules         show how to play
  quit          leave
  """

// These may surround a garment and its machine, as in "put my red sock in machine a".
const filler: List<Text> = ["add", "put", "my", "the", "in", "into", "to", "machine"]

pub fn parse(line: Str) -> Command? {
  lower = line.lower_ascii()
  words = lower.words().list()
  match words {
    [] | ["done"] => :play(:done)
    ["go"] => :go
    ["look"] => :look
    ["look", letter] => :look_at(try Machine.from_name(letter))
    ["notes"] => :notes
    ["dye"] => :dye
    ["rules"] => :rules
    ["help"] | ["?"] => :help
    ["quit"] | ["q"] => :quit
    ["inspect", number] | ["i", number] => :play(:inspect(try card_number(number)))
    ["pull", number] | ["p", number] => :play(:pull(try card_number(number)))
    [word] => :play(:dial(try Temperature.from_name(word)))
    else => :play(try addition(words.filter(word => not filler.any(extra => extra == word))))
  }
}

fn card_number(word: Str) -> Int? { word.trim_prefix("#").to_int() }

fn addition(words: [Str]) -> Move? {
  machine = try Machine.from_name(try words.last())
  name = words[..words.size - 1].join(" ")
  garment = try Garment.all.first_where(garment => name == garment.name or name == garment.title)
  :add(garment, machine)
}
