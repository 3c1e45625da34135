# Somebody's Red Sock

A face-down card game at a shared laundry, for four housemates: you, any friends, and the computer
for the rest. Clean clothes score, but one of you has a red sock, and whatever it stains goes on to
stain the next load.

    stet build
    tmp/main                      # a new deal
    tmp/main --seed 7             # the same deal each time
    tmp/main --players Ann,Raj    # friends at one keyboard

A game is four weeks. Each week everyone adds three garments to three machines, three of you set a
dial each, and after a last call the machines run. Hotter washes score more and bleed more.

| Type | To |
|-|-|
| `towel b` | add a garment to a machine |
| `cold`, `warm` or `hot` | set the dial, when it's yours |
| `inspect 3` | pay 1 coin to see card #3 |
| `pull 3` | pay 2 coins to take your own card #3 back |
| Enter | end your last call |
| `look a` | at the pause after the washes, see that machine's wash again |
| `notes` | see who could still hold what |
| `dye` | see which clothes hold each color |
| `look`, `rules`, `help`, `quit` | see the machines, the full rules or the commands, or leave |

Under a machine, "could hide" gives the odds that a garment which bleeds is among its face-down
cards. They suppose that everyone loads at random, and the computer housemates don't. Against them,
a stained garment is there less often than "could hide" says, and the sock more often.

Each wash prints the colors, and a culprit for each dye that had a real part in a stain:

    Machine C runs hot. The door opens:
      Bea's plastic raincoat   clean                                   +4
      Otis's cricket trousers  blush pink          119 -> 42 drops     no points
      your painter's smock     blush pink          0 -> 30 drops       STAINED
      The culprit: Otis's cricket trousers, which passed on 77 drops of red.

`dye` lists what will bleed next. A garment is "somebody's" until you can tell whose it is:

    Where the dye is
      red    1500 drops in clothes +    0 rinsed away = 1500
             1500 in somebody's red sock
      blue    176 drops in clothes +   24 rinsed away =  200
              160 in Priya's blue jeans
               16 in Bea's white tee
      yellow  120 drops in clothes +    0 rinsed away =  120
              120 in your yellow scarf

A terminal shows the shades in color, unless `NO_COLOR` is set.

## Playing with friends
`--players` names two to four people, who take the seats of You, Bea, Otis and Priya in that order.
A name is 1 to 10 letters from A to Z. Ignoring case, it can't be "you", "somebody" or anyone
else's in the game.

    > Pass the keyboard to Raj, who types "go".

The others look away, and Raj types `go`. He's told the moves that he missed and takes his turn, and
then the screen is wiped. If he's also the next person to play that week, he just plays on. Everyone
watches the last calls, the washes and the tally together. Between turns, `look`, `notes` and `dye`
show only what everyone knows. Anyone's `quit` ends the game for all.

**Some terminals keep their scrollback** though a wipe asks them to clear it, so try yours first, or
agree not to scroll up. At the pause, `look a`, `look b` or `look c` brings back a wash.

Two things leave a hamper on the screen:
- **Recording the game,** as with `| tee log`. In a pipe or a file, a wipe only prints
  `--- screen wiped ---`. If you're typing at a terminal, the game warns you of that as it starts.
  Use `tee -i`, or Ctrl-C stops `tee` too, before the final count can reach it.
- **Ctrl-Z** during a turn, which leaves the screen as it is.

## What's proved
The numbers are those of the rules in NOTES.md. The proofs take the cards' numbers (src/deck.stet)
and the order of the turns as given. They're about the game behind the screen: unless a rule says
otherwise, reading what you type and printing the right words are only tested.

1. **Dye.** For each color, the drops in clothes and the drops rinsed away always add up to what the
   game began with, and no amount is negative. Only running a machine moves dye. Each garment in it
   loses the dial's percentage and soaks up its shares of the water, and no other garment changes.
2. **Garments.** Everyone owns one from each pile. None changes hands or is in two places at once,
   and only its owner can play it or pull it. It stays in its machine until it's pulled or that
   machine runs, and every machine is empty when a week ends. Each week's hamper then holds four of
   your own, stained ones first.
3. **Secrets.** Each housemate has a *view*, which is all that the referee tells them.
   - A view is true. It leaves out the others' hampers, the faces of the cards that the housemate
     hasn't seen, and the rest of the deal. A refused move tells them no more than their view does.
   - They see another's card only by inspecting it, or when it's washed. A card that they played or
     inspected stays face up to them.
   - A computer housemate chooses from its own view and some random numbers. All that's printed as
     it moves is an announcement, which reads the same whichever garment it played.
   - Whole wardrobes are turned up only when the game is over.
4. **Scores.** A washed garment scores, for its owner, exactly if it comes out unstained. The final
   total is those points, the coins that are left and the points of each unstained garment they own.
5. **Blame.** When a garment comes out stained and with more dye than before, each color that's a
   fifth or more of its gains gets a culprit, and no color gets one otherwise. Each has one at most,
   in the order red, blue, yellow. The culprit is the garment in the load that lost the most of that
   color, or of two that lost as much, the one played first.
6. **Moves.** Every legal move is accepted, and no other. Inspecting costs the mover 1 coin and shows
   them the card, pulling costs 2, nobody goes into debt, and a refused move changes nothing.
7. **No dead ends.** Whoever's turn it is has a free move that ends it, and every dial is set before
   its machine runs. The referee never crashes on a move or a wash.
8. **The final count.** Once all twelve washes have run, the final count is drawn up exactly once,
   whether you go on, quit or run out of input, or a signal cuts the last pause short. That Ctrl-C
   there does so, and doesn't just kill the program, is only tested. An error in reading the input
   still ends the game without a count.
9. **Leaving early.** A game that ends any sooner has no count, and turns up nobody's wardrobe.
10. **Friends' secrets.** The screen is given a friend's view only on their own turn, between their
    `go` and the next wipe. At other times it's given the public view, which has no hamper, no card's
    face and the owners of washed garments only. A turn's last output is one wipe, even if the friend
    quits, or the input ends or can't be read. That Ctrl-C wipes too, and that a wipe clears a
    terminal, are only tested. A crash, a kill or Ctrl-Z leaves the screen as it was.

Without `--players` (rule 12), there's no handover and no wipe, and the screen is given only your
view.

`dye` (rule 13) finds just the garments that hold each color. Their drops add up to its "drops in
clothes", and the most come first, with ties in the deck's order. Naming their owners is only tested.

Seeing a wash again (rule 15) changes nothing in the game, or in what the computer will choose.

The compiler also checks that only src/main.stet calls the referee, reads or prints (package.stet),
and that the function which gives a computer housemate its view can't print.

## What's only tested or checked as it runs
- The tables' numbers, the order of the turns, and that any seat may get the sock.
- The tracking and its odds, against a slow model that follows whole games move by move.
- The housemates' choices. That they pick a legal move is tested, and checked on every move.
- The housemates' random numbers come from the same seed as the deal. Nothing proves that they give
  none of it away.
- Reading commands, and the printed lines: that they show the table, each wash, its culprits, the
  scores and the winner correctly. Tests also read whole games for a garment that you shouldn't
  know of, leave them or press Ctrl-C at every prompt, and play them through the built program.
- Between friends: the list of names, who keeps the keyboard, the retelling of missed moves and last
  calls, and the warning that hampers can't be wiped. Tests read each friend's screens, and what
  everyone watches, for a secret.
- That `dye` changes nothing (rule 14), by playing whole games with it at every prompt and without.
- That `look a` prints the very lines that the wash did (rule 15), at every pause of whole games.
- That people who make the computer's moves get the same washes and scores (rule 11).

## The code
| In src/ | |
|-|-|
| deck, dye, wash | the cards, how dye moves, and what a wash scores |
| board, dealer, game, view | what's public, the deal, the referee, and what one housemate can see |
| tracking, housemate | who could hold what, and how the computer chooses |
| roster, news | who sits where, and the moves that a friend missed |
| command, guide, screen, report, shade, main | reading and printing |
