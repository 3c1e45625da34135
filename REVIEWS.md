# Reviews

## 2027-01-08
One small bug, in the blame for a tie. I saw no wrong score, lost dye, told secret or panic.

### What I tried
- 2,000 random games through the built program, with one to four people, inspections, pulls and
  refused moves. At each of about 200,000 prompts I compared `look`, `notes`, `dye` and the odds with
  a separate model, and also checked every wash, culprit, tally, purse and final count.
- Odd seeds, names and card numbers, CRLF, bytes that aren't UTF-8, a 300 MB line, 100,000 `notes`,
  an input that can't be read, a full disk, and the game piped into itself.
- On a terminal, during a friend's turn: Ctrl-C once and twice, Ctrl-D, Ctrl-\, Ctrl-Z, TERM, HUP,
  typing ahead and typing a move twice.
- Not tried: whether the computer's random numbers give away the deal, and real terminals' scrollback.

### Bug: when two colors stain a garment equally, only one gets a culprit
**Input.** `--seed -397`, with: cardigan c, sock c, shorts b, warm, done, done, sock c, cardigan a,
bathrobe a, done, dye.

**The right answer.** In week 2's machine A, the clean bathrobe gains 39 drops of red, 39 of yellow
and 3 of blue, as `dye` then shows. NOTES.md says that there's a culprit "for each color that such a
garment gained the most of", so yellow should have one too: Bea's yellow scarf, which bled 108 drops.
If "In a tie, it's the one played first" is meant to cover colors, it's still the scarf, at #1.

**What it did.** It blamed only the cardigan, and never the scarf:

    Machine A runs hot. The door opens:
      Bea's yellow scarf       bleeds              120 -> 12 drops     +4
      Bea's vampire cape       clean                                   +4
      your ivory cardigan      salmon              136 -> 68 drops     no points
      your fluffy bathrobe     salmon              0 -> 81 drops       STAINED
      The culprit: your ivory cardigan, which passed on 82 drops of red.

A tied color went unblamed in 63 washes of the 2,000 games. No score depends on it.

### Known gaps, for the owner to decide
- **Ctrl-C at the last pause loses a finished game's result.** With `--seed 7` and the moves of
  TICKET.md's case 5, Ctrl-C at the last "Enter to go on." prints no count. Ctrl-D prints "You win!".
- **Two ways to leave a friend's hamper on the screen.** Ctrl-Z during a turn doesn't wipe it. And
  through a pipe to the terminal, as in `tmp/main --players Ann,Raj | cat`, no turn is really wiped,
  so recording a game with `tee` shows everyone every hamper.
- **A player called `somebody` seems to own every unseen dye.** With `--players somebody,Ann`, `dye`
  prints "1500 in somebody's red sock" whoever has it. See the open question in NOTES.md.
- **"Could hide" understates the jeans and the scarf too,** where README.md names only the sock. At
  the last calls of games alone, its average odds and the truth were 20% and 27% for the sock, 18%
  and 24% for the jeans and the scarf, and 35% and 23% for stained garments.

## 2027-01-08, a second look
No new bug. The code hasn't changed, so the bug and the gaps above still stand.

### What I tried
- 4,000 random games through the built program, with one to four people. I checked that each friend
  is told every move once and in order, the public retelling of the last calls, and who complains.
- The odds against the real deal, in 4,000 games of four people who load at random. They hold: on
  average the sock was given 18.3% and was there 18.3% of the time, and stained garments 35.2% and
  35.4%. Each seat got the sock about equally often.
- Whether the computer's random numbers give away the deal, in a scratch copy. Over 20,000 seeds,
  Bea's first guess placed 33.4% of the unseen garments, where chance is a third, and her numbers
  never ran into the dealer's. That's evidence, and not a proof.
- In that copy, 1,047 pulls by a housemate who could afford only one. None passed up a better pull.
- 400 games on a terminal, with names such as `plumustard`, `peachint` and `red`. Apart from the
  colors and the wipes, each printed just what it does in a pipe.
- In tmux, a wipe clears the scrollback too. The game survives Ctrl-Z, `bg` and `fg`, and a resize.
- A non-blocking input, a line that comes in two pieces, a terminal that goes away, repeated options,
  and an empty `NO_COLOR`.
- Not tried: any terminal but tmux.

### More gaps, for the owner to decide
- **A week's washes don't fit a 24-line terminal.** In 400 games they ran to 26 to 38 lines before the
  pause, and to 32 or more between friends. With TICKET.md's case 3 at 80 by 24, the last calls and
  most of machine A are gone when the pause comes, and no command prints them again. Scrolling up
  finds them, but README.md tells friends whose terminal keeps its scrollback to agree not to.
- **Ctrl-C doesn't stop friends' moves that come from a file,** though NOTES.md says that a signal
  prints nothing more. With `--seed 7 --players Ann,Raj < moves`, the game played on to "Otis wins."
  and only then died of the signal. I had to pad the file with 20,000 `notes` to get the signal in,
  and even that took under a second, so I don't count it as a bug.
