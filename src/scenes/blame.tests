// What follows a stain: its culprits, and the complaint.
import server/scenarios
import ../board { Machine }
import ../main { Setup, with_game }

// Plays alone up to a pause, and returns the culprits of that week's wash in this machine.
fn culprits_in(machine: Machine, seed: Int, lines: Str) -> List<Text> {
  output = Setup { seed }.output_of(lines)
  wash = output.split_text("\n\n")
      .list()
      .last_where(block => block.starts_with("Machine {machine.letter} runs"))
    else panic("the machine never ran")
  wash.lines().filter_map(line => line.strip_prefix("  The culprit: ")).map(line => "{line}")
}

test "a stain of two colors has two culprits" with scenarios {
  with_game(() => {
    expect culprits_in(:b, 20, "dress b, sock a, polo b, warm, done") == [
      "Priya's blue jeans, which bled 180 drops of blue.",
      "Bea's yellow scarf, which bled 108 drops of yellow.",
    ]
  })
}

test "two colors that tie are both blamed, and a trace of the third isn't" with scenarios {
  lines = "cardigan c, sock c, shorts b, warm, done, done, sock c, cardigan a, bathrobe a, done"
  with_game(() => {
    expect culprits_in(:a, -397, lines) == [
      "your ivory cardigan, which passed on 82 drops of red.",
      "Bea's yellow scarf, which bled 108 drops of yellow.",
    ]
  })
}

test "a color that's exactly a fifth of the gain is blamed" with scenarios {
  lines = "blanket a, tee a, mittens a, hot, done, done, sock b, mittens c, tee a, done"
  with_game(() => {
    expect culprits_in(:c, 387, lines) == [
      "Priya's blue jeans, which bled 18 drops of blue.",
      "Otis's yellow scarf, which bled 10 drops of yellow.",
    ]
  })
}

test "a stain of three colors has its culprits in the order red, blue, yellow" with scenarios {
  lines = "sheet a, tee a, mittens a, hot, done, done, sheet b, mittens c, jeans c, done"
  with_game(() => {
    expect culprits_in(:c, 1016, lines) == [
      "your woolly mittens, which passed on 108 drops of red.",
      "your blue jeans, which bled 180 drops of blue.",
      "Priya's yellow scarf, which bled 86 drops of yellow.",
    ]
  })
}

// Returns each complaint in a game alone, after the week and the machine of the wash that it ends.
fn complaints(seed: Int, lines: Str) -> List<Text> {
  var found = List<Text>()
  for week, printed in Setup { seed }.output_of(lines).split_text("=== Week").list() {
    for block in printed.split_text("\n\n").filter(block => block.contains(": \"")) {
      expect block.count(": \"") == 1
      last_line = block.lines().last() else panic("the block is empty")
      found.push("Week {week}, {block.cut_text(" runs").0}: {last_line.trim()}")
    }
  }

  found
}

test "a complaint's words go by the week, and after machine C by the next week" with scenarios {
  pink =
    "trousers a, blanket a, cardigan b, hot, done, done, trousers a, blanket a, cardigan a, done"
  revenge = "shirt a, cardigan a, cape a, hot, done, done, shirt a, cardigan a, mittens a, done"
  with_game(() => {
    expect complaints(26, pink) == [
      `Week 1, Machine A: Otis: "Honestly? I can pull off flamingo pink."`,
      `Week 2, Machine C: Priya: "I'm adding the sheet to the spreadsheet."`,
    ]
    expect complaints(43, revenge) == [
      `Week 2, Machine A: Otis: "So that's how it is. I know where you keep your whites."`,
      `Week 2, Machine B: Priya: "I did not order bubblegum pink."`,
    ]
  })
}
