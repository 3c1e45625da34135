# Reviews

## 2027-01-08
One small bug, in the blame for a tie. I saw no wrong score, lost dye, told secret or panic.

### What I tried
- 2,000 random games through the built program, with one to four people, inspections, pulls and
  refused moves. At each of about 200,000 prompts I compared `look`, `notes`, `dye` and the odds with
  a separate model, and also checked every wash, culprit, tally, purse and final count.
- Odd seeds, names and card numbers, CRLF, bytes that aren't UTF-8, a 300 MB line, 100,000 `notes`,
  an input that can't be read, a full disk, and the game piped into itself.
- On a terminal, during a friend's turn: Ctrl-C once and twice, Ctrl-D, Ctrl-\, Ctrl-Z, TERM, HUP,
  typing ahead and typing a move twice.
- Not tried: whether the computer's random numbers give away the deal, and real terminals' scrollback.

### Bug: when two colors stain a garment equally, only one gets a culprit
**Input.** `--seed -397`, with: cardigan c, sock c, shorts b, warm, done, done, sock c, cardigan a,
bathrobe a, done, dye.

**The right answer.** In week 2's machine A, the clean bathrobe gains 39 drops of red, 39 of yellow
and 3 of blue, as `dye` then shows. NOTES.md says that there's a culprit "for each color that such a
garment gained the most of", so yellow should have one too: Bea's yellow scarf, which bled 108 drops.
If "In a tie, it's the one played first" is meant to cover colors, it's still the scarf, at #1.

**What it did.** It blamed only the cardigan, and never the scarf:

    Machine A runs hot. The door opens:
      Bea's yellow scarf       bleeds              120 -> 12 drops     +4
      Bea's vampire cape       clean                                   +4
      your ivory cardigan      salmon              136 -> 68 drops     no points
      your fluffy bathrobe     salmon              0 -> 81 drops       STAINED
      The culprit: your ivory cardigan, which passed on 82 drops of red.

A tied color went unblamed in 63 washes of the 2,000 games. No score depends on it.

### Known gaps, for the owner to decide
- **Ctrl-C at the last pause loses a finished game's result.** With `--seed 7` and the moves of
  TICKET.md's case 5, Ctrl-C at the last "Enter to go on." prints no count. Ctrl-D prints "You win!".
- **Two ways to leave a friend's hamper on the screen.** Ctrl-Z during a turn doesn't wipe it. And
  through a pipe to the terminal, as in `tmp/main --players Ann,Raj | cat`, no turn is really wiped,
  so recording a game with `tee` shows everyone every hamper.
- **A player called `somebody` seems to own every unseen dye.** With `--players somebody,Ann`, `dye`
  prints "1500 in somebody's red sock" whoever has it. See the open question in NOTES.md.
- **"Could hide" understates the jeans and the scarf too,** where README.md names only the sock. At
  the last calls of games alone, its average odds and the truth were 20% and 27% for the sock, 18%
  and 24% for the jeans and the scarf, and 35% and 23% for stained garments.
