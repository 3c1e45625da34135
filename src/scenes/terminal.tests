// What only a terminal gets: colors, real wipes, and a warning if it can't be wiped.
import extra/tui
import server/scenarios { HostProcess, becomes_true, start_command }
import ../main { alone, handover, keystrokes, two_friends, wiped, with_game }

test "there's color on a terminal, and none in a pipe" with scenarios {
  with_game(() => {
    expect not alone.output_of("notes").contains("\u{1b}")

    process = start_command(alone.arguments(), has_terminal: true)
    process.type_text(keystrokes("notes, quit"))
    expect process.wait_for_exit(1m) == 0
    expect process.terminal_output().contains("\u{1b}[38;5;196mred sock\u{1b}[0m")
  })
}

test "NO_COLOR turns the color off" with scenarios {
  with_game(() => {
    process = start_command("NO_COLOR=1 {alone.arguments()}", has_terminal: true)
    process.type_text(keystrokes("notes, quit"))
    expect process.wait_for_exit(1m) == 0
    expect process.terminal_output().contains("red sock")
    expect not process.terminal_output().contains("\u{1b}")
  })
}

test "a name with a shade in it is printed as typed on a terminal" with scenarios {
  with_game(() => {
    process = start_command("--seed 7 --players Araminta,peach", has_terminal: true)
    process.type_text(keystrokes("notes, quit"))
    expect process.wait_for_exit(1m) == 0
    expect process.terminal_output()
      .contains("red sock\u{1b}[0m          Araminta or peach or Otis")
  })
}

// Returns all that can be read on the terminal, by scrolling back too.
fn readable(process: HostProcess) -> Text {
  var pane = tui.Pane.new(80, 10, 1000)
  _ = pane.push(process.terminal_output().bytes)
  List.filled_by(pane.scrollback_size() + 1, back => pane.frame(back).text()).join("\n")
}

test "a terminal's screen and scrollback are cleared, with or without color" with scenarios {
  with_game(() => {
    process =
      start_command("{each("", "NO_COLOR=1")} {two_friends.arguments()}", has_terminal: true)
    process.type_text(keystrokes("go, rules"))
    expect becomes_true(1m, () => readable(process).contains("The odds."))
    expect readable(process).contains("woolly mittens")

    process.type_text(keystrokes("towel a"))
    expect becomes_true(1m, () => readable(process).contains("keyboard to Raj"))
    expect readable(process).trim() == handover("Raj").trim()

    process.type_text(keystrokes("go, inspect 1, sock b, go, quit"))
    expect process.wait_for_exit(1m) == 0
    expect readable(process).trim() == two_friends.goodbye().trim()
    expect process.terminal_output().count("\u{1b}[2J\u{1b}[3J") == 3
    expect not process.terminal_output().contains("screen wiped")
  })
}

const cant_wipe =
  "red-sock: the output isn't a terminal, so hampers can't be wiped from the screen\n"

test "friends who record their game are warned once, and play as they would in a pipe"
    with scenarios {
  with_game(() => {
    process = start_command(two_friends.arguments(), has_piped_output: true, has_terminal: true)
    expect becomes_true(1m, () => process.stdout().ends_with(handover("Ann")))
    expect process.stderr() == cant_wipe

    process.type_text(keystrokes("go, towel a, go, quit"))
    expect process.wait_for_exit(1m) == 0 and process.stderr() == cant_wipe
    expect process.stdout() == two_friends.output_of("go, towel a, go, quit")
  })
}

test "friends at a keyboard get a real wipe or a warning, and nobody else is warned"
    with scenarios {
  (has_friends, is_typed, has_piped_output) =
    (each(true, false), each(true, false), each(true, false))
  (setup, lines) = if has_friends { (two_friends, "go, quit") } else { (alone, "quit") }
  input = keystrokes(lines)
  with_game(() => {
    process = start_command(
      setup.arguments(),
      piped_input: if is_typed { none } else { input.bytes },
      has_piped_output: has_piped_output,
      has_terminal: true,
    )
    if is_typed { process.type_text(input) }
    expect process.wait_for_exit(1m) == 0

    shown = process.terminal_output().replace("\r", "")
    is_exposed = has_friends and is_typed and not shown.contains("\u{1b}[H\u{1b}[2J\u{1b}[3J")
    expect shown.count("red-sock:") == Int(is_exposed)
    expect shown.contains(cant_wipe) == is_exposed
  })
}
