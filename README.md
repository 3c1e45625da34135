# Somebody's Red Sock

A face-down card game at a shared laundry, for four housemates: you, any friends, and the computer
for the rest. Clean clothes score, but one of you has a red sock, and whatever it stains goes on to
stain the next load.

    stet build
    tmp/main                      # a new deal
    tmp/main --seed 7             # the same deal each time
    tmp/main --players Ann,Raj    # friends at one keyboard

A game is four weeks. Each week everyone adds three garments to three machines, three of you set a
dial each, and after a last call the machines run. Hotter washes score more and bleed more.

| Type | To |
|-|-|
| `towel b` | add a garment to a machine |
| `cold`, `warm` or `hot` | set the dial, when it's yours |
| `inspect 3` | pay 1 coin to see card #3 |
| `pull 3` | pay 2 coins to take your own card #3 back |
| Enter | end your last call |
| `notes` | see who could still hold what |
| `dye` | see which clothes hold each color |
| `look`, `rules`, `help`, `quit` | see the machines, the full rules or the commands, or leave |

Under a machine, "could hide" gives the odds that a garment which bleeds is among its face-down
cards. They suppose that everyone loads at random, and the computer housemates don't. Against them,
a stained garment is there less often than "could hide" says, and the sock more often.

Each wash prints the colors and the culprit:

    Machine C runs hot. The door opens:
      Bea's plastic raincoat   clean                                   +4
      Otis's cricket trousers  blush pink          119 -> 42 drops     no points
      your painter's smock     blush pink          0 -> 30 drops       STAINED
      The culprit: Otis's cricket trousers, which passed on 77 drops of red.

`dye` lists what will bleed next. A garment is "somebody's" until you can tell whose it is:

    Where the dye is
      red    1500 drops in clothes +    0 rinsed away = 1500
             1500 in somebody's red sock
      blue    176 drops in clothes +   24 rinsed away =  200
              160 in Priya's blue jeans
               16 in Bea's white tee
      yellow  120 drops in clothes +    0 rinsed away =  120
              120 in your yellow scarf

A terminal shows the shades in color, unless `NO_COLOR` is set.

## Playing with friends
`--players` names two to four people, who take the seats of You, Bea, Otis and Priya in that order.
A name is 1 to 10 letters from A to Z. Ignoring case, it can't be "you" or anyone else's in the game.

    > Pass the keyboard to Raj, who types "go".

The others look away, and Raj types `go`. He's told the moves that he missed and takes his turn, and
then the screen is wiped. If he's also the next person to play that week, he just plays on. Everyone
watches the last calls, the washes and the tally together. Between turns, `look`, `notes` and `dye`
show only what everyone knows. Anyone's `quit` ends the game for all.

**Some terminals keep their scrollback** though a wipe asks them to clear it, so try yours first, or
agree not to scroll up. In a pipe or a file, a wipe only prints `--- screen wiped ---`.

## What's proved
The numbers are those of the rules in NOTES.md. The proofs take the tables in src/deck.stet and the
order of the turns as given, and stop short of the printed words unless they say otherwise.

1. **Dye.** For each color, the drops in clothes and the drops rinsed away always add up to what the
   game began with, and no amount is negative. Only running a machine moves dye. Each garment in it
   loses the dial's percentage and soaks up its shares of the water, and no other garment changes.
2. **Garments.** Everyone owns one from each pile. None changes hands or is in two places at once,
   and only its owner can play it or pull it. It stays in its machine until it's pulled or that
   machine runs, and every machine is empty when a week ends. Each week's hamper then holds four of
   your own, stained ones first.
3. **Secrets.** A housemate's view is true, and is the same whatever is in the others' hampers,
   whatever the cards they haven't seen are, and whoever owns the garments they haven't seen. They
   see another's card only by inspecting it, or when it's washed, and one that they played or
   inspected stays face up to them. Whether a move is refused, and why, depends only on the mover's
   view. A computer housemate's move is the one chosen from its own view and some random numbers.
   As it moves, all that's printed is an announcement made from the view of whoever is at the
   keyboard, whose words are the same whichever garment was played. Whole wardrobes are turned up
   only when the game is over.
4. **Scores.** A washed garment scores, for its owner, exactly if it comes out unstained. The final
   total is those points, the coins that are left and the points of each unstained garment they own.
5. **Blame.** A color has a culprit exactly if some garment came out stained, with more dye than
   before, and gained the most of that color. The culprit lost some of it, nothing in the load lost
   more, and a tie goes to the one played first. There's always such a garment to name.
6. **Moves.** Every fair move is accepted, and no other. Inspecting costs the mover 1 coin and shows
   them the card, pulling costs 2, nobody goes into debt, and a refused move changes nothing.
7. **No dead ends.** Whoever's turn it is has a free move that ends it, and every dial is set before
   its machine runs. The referee never panics on a move or a wash.
8. **The final count.** Once all twelve washes have run, the final count is drawn up exactly once,
   whether you go on, quit or run out of input. An error in reading the input still ends the game
   without it. Printing the count is only tested.
9. **Leaving early.** A game that ends any sooner has no count, and turns up nobody's wardrobe.
10. **Friends' secrets.** A friend's view is made for the screen only on a turn that was handed to
    them, after a line that was read as `go` and before the next wipe. However that turn ends, short
    of a crash or a kill, the last thing that it prints is one wipe. Any other view for the screen is
    the public one, which has no hamper and no card's face, and gives the owners of just the garments
    that have been washed. That a wipe clears a terminal is only tested.

Without `--players` (rule 12), it's proved that there's no handover and no wipe, and that every view
for the screen is yours.

For `dye` (rule 13), it's proved that the garments found for a color are just those that hold some,
that their drops add up to its drops in clothes, and that the most come first, with ties in the
deck's order. Printing them, and naming their owners from the view, are only tested.

The compiler also checks that only main calls the referee, reads or prints (package.stet), and that
a view that isn't for the screen is made only to choose a move, by a function that can't print
(src/main.stet).

## What's only tested or checked as it runs
- The tables' numbers, the order of the turns, and that any seat may get the sock.
- The tracking and its odds, against a slow model that follows whole games move by move.
- The housemates' choices. That they pick a legal move is tested, and checked on every move.
- The housemates' random numbers come from the same seed as the deal. Nothing proves that they give
  none of it away.
- Reading commands, and the printed lines: that they show the table, each wash, its culprits, the
  scores and the winner correctly. Tests also read whole games for a garment that you shouldn't
  know of, leave them at every prompt, and play them through the built program.
- Between friends: the list of names, who keeps the keyboard, the retelling of missed moves and last
  calls, and the wipe at Ctrl-C. Tests read each friend's screens, and what everyone watches, for a
  secret.
- That `dye` changes nothing (rule 14), by playing whole games with it at every prompt and without.
- That people who make the computer's moves get the same washes and scores (rule 11).

## The code
| In src/ | |
|-|-|
| deck, dye, wash | the cards, how dye moves, and what a wash scores |
| board, dealer, game, view | what's public, the deal, the referee, and what one housemate can see |
| tracking, housemate | who could hold what, and how the computer chooses |
| roster, news | who sits where, and the moves that a friend missed |
| command, guide, screen, report, shade, main | reading and printing |
