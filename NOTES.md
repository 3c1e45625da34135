# Notes

## Rules that must always hold
1. Dye is never made or lost. Each drop is in a garment, or has been counted as rinsed away, and the
   drops that `dye` lists under a color add up to its "drops in clothes".
2. I get all my own garments back after every wash, and nobody else can play or pull them.
3. Nobody sees another's secrets. A housemate knows only their own cards, what they paid to inspect
   and what has been turned face up, and the computer judges a load from no more than that. The
   screen shows only what I may know while it's mine, which is from my `go` to the next wipe, or the
   whole of a game alone. At all other times it shows only what everyone knows.
4. Only clean clothes score, and they score for their owner.
5. Nobody is blamed falsely, and no color that had a real part in a stain goes unblamed, as README.md
   spells out under "Blame".
6. I pay the listed price and never go into debt, and a move that's refused changes nothing.
7. A game never gets stuck: whoever's turn it is has a move that ends it.
8. A game whose last wash has run ends with its final count, printed once, whether I go on, quit,
   press Ctrl-C or run out of input. One that ends any sooner turns up nobody's cards and names no
   winner.
9. The same seed and the same moves give the same washes and scores, whether people or the computer
   make them.
10. Asking for `dye` or for a wash again costs nothing, and changes nothing in the game. A wash that's
    seen again shows only what was shown.

## Other rules
These aren't in SPEC.md, README.md or the game's `rules` command.

### Play
- The sock's owner gets no handicap. The owner has settled this.
- You, or the first of `--players`, lead in week 1, and the lead moves on one seat a week. The leader
  and the next two set the dials of machines A, B and C, so whoever loads last sets none.
- Everyone sees who inspects or pulls which card, but not its face.
- A pulled garment may be played again on a later loading turn that week. It earns no extra turn.
- Dye moves in whole drops, one color at a time. What runs is rounded down, and what doesn't divide
  into equal shares is rinsed away, so a few drops in the water may reach no garment.
- Dyed garments and synthetics soak up nothing, and are never stained.
- Equal totals share the win, and are named in the order of their seats.

### What's shown
- The odds, yours and the housemates', allow for stained clothes filling a hamper first. A garment
  that was pulled is known to be in its hamper, and can only be a card that was played afterward.
  They allow for no motive, since any would be a guess. The owner has settled this.
- "Could hide" lists at most three garments, of those with 30 drops or more, the worst first.
- `dye` names an owner exactly when `notes` would give just one name, so also by elimination.
- Only computer housemates complain of a stain, and only about the color that the garment gained the
  most of.
- `look a`, `look b` or `look c` repeats that machine's lines from the week just washed, with any
  complaint but without the last calls. Anywhere but at a pause, it isn't understood.
- After the last wash, `look` prints "All the washing is done." and the points, and no machines.

### Input, and the end of a game
- An input line has no limit on its length. The owner has settled this.
- Quitting, or the end of the input, exits with 0. Nothing is saved.
- Ctrl-C and the other signals to stop (Ctrl-\, TERM and HUP) end the program by that signal, and
  print no message. Friends' moves that come from a file may play on to their end first.
- At the pause after the last wash, each of those ways to leave prints just what Enter does.
- An error in reading the input exits with 2 and no final count, even at that last pause.

### With `--players`
- A bad list exits with 2, says why on standard error, and prints nothing else. A person may have the
  name of a computer housemate whose seat is taken, as in `Bea,Ann`.
- A seed deals the same cards whoever plays, but the computer's choices may differ with the number of
  people, since its housemates share one run of random numbers.
- Only `go`, in either case, opens a turn. Anywhere but at a handover, it isn't understood.
- After `go` I'm told the others' moves since my last turn that week, in order. "You" means me until
  the wipe. At all other times everyone goes by name, though a complaint may call the culprit's owner
  "you".
- At a handover or the pause, `look` shows every card face down, with no hamper and no odds, and
  `notes` and `dye` go by the washes alone, even if everyone has inspected a card. A move is refused,
  and so is Enter at a handover.
- A game that ends during a person's turn wipes the screen first, even at a signal or an error in
  reading the input. Any closing line repeats `--players`.
- A wipe clears a terminal even with `NO_COLOR`.
- The warning that hampers can't be wiped is one line on standard error, before anything else. It
  comes only if the input is a terminal and the output isn't.
- A name is never colored, so a shade that's spelled just like one, such as `peach`, isn't either.
