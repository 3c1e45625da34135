# Notes

## Rules that must always hold
1. Dye is never made or lost. Each drop is in a garment, or has been counted as rinsed away.
2. I get all my own garments back after every wash, and nobody else can play or pull them.
3. No housemate cheats. They judge a load from their own cards, what they paid to inspect and what
   has been turned face up, and the screen shows me no more than that.
4. Only clean clothes score, and they score for their owner.
5. Every color that's a fifth or more of what a stained garment gained has a culprit, and nobody is
   blamed falsely. The culprit is the garment that lost the most of that dye in that load.
6. I pay the listed price and never go into debt, and a move that's refused changes nothing.
7. A game never gets stuck: whoever's turn it is has a move that ends it.
8. A game whose last wash has run ends with its final count, printed once, whether I go on, quit,
   press Ctrl-C or run out of input.
9. Leaving before then turns up nobody's cards and names no winner.
10. Nobody sees another's secrets. From my `go` to the next wipe, the screen shows only what I may
    know. At all other times it shows only what everyone knows.
11. The same seed and the same moves give the same washes and scores, whether people or the computer
    make them.
12. Without `--players` there's no handover and no wipe, and the whole game speaks to me as "you".
13. The drops that `dye` lists under a color add up to its "drops in clothes".
14. Asking for `dye` costs nothing, and changes nothing in the game.
15. Seeing a wash again shows only what was shown, and changes nothing in the game.

## Other rules
The owner has settled these.
- There are two weaker dyes, blue and yellow, beside the sock's red.
- Each housemate pays from a purse of coins that lasts the whole game.
- The sock's owner gets no handicap.
- The odds suppose that everyone loads at random from their hamper, since any motive would be a guess.
- An input line has no limit on its length.

The game's `rules` command gives the rules of play. These aren't in it, or in README.md.
- You, or the first of `--players`, lead in week 1, and the lead moves on one seat a week. The leader
  and the next two set the dials of machines A, B and C, so whoever loads last sets none.
- Dye moves in whole drops, one color at a time. What runs is rounded down, and what doesn't divide
  into equal shares is rinsed away, so a few drops in the water may reach no garment.
- Dyed garments and synthetics soak up nothing, and are never stained.
- A wash has a culprit only if a garment comes out stained and with more dye than before. There's one
  for each color that's a fifth or more of such a garment's gains, where a color that it lost counts
  as none. They come in the order red, blue, yellow. Of two that lost as much, it's the one played
  first. A complaint is only about the color that the garment gained the most of.
- Everyone sees who inspects or pulls which card, but not its face. Neither ends the turn.
- A pulled garment may be played again on a later loading turn that week. It earns no extra turn.
- The odds, yours and the housemates', allow for stained clothes filling a hamper first. A garment
  that was pulled is known to be in its hamper, and can only be a card that was played afterward.
- "Could hide" lists at most three garments, of those with 30 drops or more, the worst first.
- Under each color, `dye` lists every garment with a drop or more of it, stained or not. The most
  drops come first, and equal amounts keep the order of `notes`.
- `dye` names an owner exactly when `notes` would give just one name, so also by elimination. That
  still holds at the pause after the last wash. An owner who's still a secret is "somebody".
- At a pause, `look a`, `look b` or `look c` repeats that machine's lines from the week just washed,
  with any complaint but without the last calls. It's free. At any other prompt it isn't understood.
- After the last wash, `look` prints "All the washing is done." and the points, and no machines.
- Equal totals share the win.
- Quitting, or the end of the input, exits with 0. At the pause after the last wash, it prints just
  what Enter does. Any earlier, it abandons the game. Nothing is saved.
- At that last pause, Ctrl-C prints just what Enter does too, and the program then ends by the
  signal. The other signals to stop (Ctrl-\, TERM and HUP) do the same.
- An error in reading the input exits with 2 and no final count, even at that last pause.

With `--players`:
- A bad list exits with 2, says why on standard error, and prints nothing else. A person may have the
  name of a computer housemate whose seat is taken, as in `Bea,Ann`.
- Only `go`, in either case, opens a turn. Anywhere but at a handover, it isn't understood.
- After `go` I'm told the others' moves since my last turn that week, in order. "You" means me until
  the wipe. At all other times everyone goes by name.
- If I'm also the next person to play that week, there's no wipe or handover between my turns.
- A wipe clears a terminal even with `NO_COLOR`. Anywhere else it prints `--- screen wiped ---`.
- If the input is a terminal and the output isn't, one line on standard error says that hampers can't
  be wiped. It comes before anything else, and in no other case.
- After a week's last wipe come all the moves of its last calls, the washes, the tally and one pause.
- Only computer housemates complain of a stain. Otis's "I know where you keep your whites" keeps its
  "you", since he's speaking to the culprit's owner.
- A seed deals the same cards whoever plays, but the computer's choices may differ with the number of
  people, since its housemates share one run of random numbers.
- At a handover or the pause, `look` shows every card face down, with no hamper and no odds, and
  `notes` and `dye` go by the washes alone, even if everyone has inspected a card. A move is refused,
  and so is Enter at a handover.
- Anyone's `quit` ends the game for all. A game that ends during a person's turn wipes the screen
  first, even at an error in reading the input, or at Ctrl-C or another signal to stop. Before the last
  pause, a signal prints nothing more. Any closing line repeats `--players`.
- A name is never colored, so a shade that's spelled just like one, such as `peach`, isn't either.
