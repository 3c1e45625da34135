// Typing "dye".
import server/scenarios { start_command }
import ../main {
  Setup, alone, each_line, handover, keystrokes, pause, pink_friends, pink_week, to_last_pause,
  two_friends, unclear, whole_game, with_game,
}

test "dye lists who holds each color, and asks the same prompt again" with scenarios {
  setup = Setup { seed: 59 }
  week = "blouse a, towel a, polo a, hot, done"
  list = """
    Where the dye is
      red    1095 drops in clothes +  405 rinsed away = 1500
              405 in your hotel towel
              270 in your silk blouse
              270 in your tennis polo
              150 in Priya's red sock
      blue    146 drops in clothes +   54 rinsed away =  200
               54 in your hotel towel
               36 in your silk blouse
               36 in your tennis polo
               20 in Otis's blue jeans
      yellow   12 drops in clothes +  108 rinsed away =  120
               12 in Bea's yellow scarf

    """
  with_game(() => {
    expect setup.output_of("{week}, dye").ends_with("{pause}{list}{pause}{setup.goodbye()}")

    output = setup.output_of("{week}, dye, done, DYE")
    [prompt, _, _] = output.lines().last_items(3) else panic("too little was printed")
    expect prompt.starts_with("> Add a garment") and prompt.ends_with("(6 coins)")
    expect output.ends_with("{prompt}\n{list}{prompt}\n{setup.goodbye()}")
  })
}

test "after the last wash, dye lists even one drop, and the count is the same" with scenarios {
  set_time_limit(120s)
  list = """
    Where the dye is
      red       9 drops in clothes + 1491 rinsed away = 1500
                3 in your hotel towel
                2 in Priya's interview shirt
                2 in Bea's red sock
                1 in your summer dress
                1 in your painter's smock
      blue    176 drops in clothes +   24 rinsed away =  200
              160 in Priya's blue jeans
               16 in Bea's white tee
      yellow  120 drops in clothes +    0 rinsed away =  120
              120 in your yellow scarf

    """
  ending = "\n=== The final count ==="
  with_game(() => {
    expect alone.output_of("{to_last_pause}, dye, Enter")
      == alone.output_of(whole_game).replace(ending, list + pause + ending)
  })
}

test "dye goes by names at a pause and a handover, and says your on a turn" with scenarios {
  list = """
    Where the dye is
      red     990 drops in clothes +  510 rinsed away = 1500
              336 in Ann's silk blouse
              336 in Kim's cricket trousers
              168 in Raj's string vest
              150 in Raj's red sock
      blue    180 drops in clothes +   20 rinsed away =  200
              160 in Kim's blue jeans
               10 in Raj's tennis polo
                5 in Lou's lucky boxers
                5 in Kim's spare hanky
      yellow  108 drops in clothes +   12 rinsed away =  120
               96 in Lou's yellow scarf
                6 in Raj's tennis polo
                3 in Lou's lucky boxers
                3 in Kim's spare hanky

    """
  lines = "{pink_week}, dye, done, dye, go, dye"
  with_game(() => {
    output = pink_friends.output_of(lines)
    expect output.contains("{pause}{list}{pause}\n=== Week 2 of 4 ===\n")
    expect output.contains("{handover("Raj")}{list}{handover("Raj")}\nMachine A")
    expect output.contains("(6 coins)\n{list.replace("Raj's", "your")}> Add a garment")
  })
}

test "help has a line for dye, which takes no color" with scenarios {
  with_game(() => {
    output = alone.output_of("help, dye red")
    expect output.contains("\ndye           show which clothes hold the dye\n")
    expect output.contains("(6 coins)\n{unclear}")
  })
}

test "dye colors the dyed garments on a terminal" with scenarios {
  with_game(() => {
    process = start_command(alone.arguments(), has_terminal: true)
    process.type_text(keystrokes("dye, quit"))
    expect process.wait_for_exit(1m) == 0
    expect process.terminal_output()
      .contains("1500 in somebody's \u{1b}[38;5;196mred sock\u{1b}[0m")
  })
}

// Takes each answer to "dye", and the prompt that it repeats, out of a game's output. Returns the
// rest of the lines, and the answers.
fn without_dye_lists(output: Str) -> (List<Str>, List<List<Str>>) {
  var rest = List<Str>(), lists = List<List<Str>>(), is_listing = false
  for line in output.lines() {
    if line == "Where the dye is" and rest.last() != "" {
      lists.push([])
      is_listing = true
    } else if not is_listing {
      rest.push(line)
    } else if line.starts_with("> ") {
      expect line == rest.last()
      is_listing = false
    } else {
      lists[lists.size - 1].push(line)
    }
  }

  (rest, lists)
}

test "dye adds up at every prompt, and the game goes on as if nobody had asked" with scenarios {
  set_time_limit(120s)
  setup = each(Setup { seed: 1 }, Setup { ..two_friends, seed: 2 })
  lines = setup.played_directly().lines
  asking = each_line(lines).map(line => "dye, {line}").join(", ")
  with_game(() => {
    output = setup.output_of(asking)
    (rest, lists) = without_dye_lists(output)
    expect rest == setup.output_of(lines).lines()
    expect lists.size == each_line(lines).size

    for list in lists {
      var unlisted = 0
      for line in list {
        drops = line[9..13].trim().to_int() else panic("a number is out of its column")
        if line.contains("drops in clothes") {
          expect unlisted == 0
          unlisted = drops
        } else {
          unlisted -= drops
        }
      }

      expect unlisted == 0
    }
  })
}
