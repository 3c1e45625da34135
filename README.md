# Somebody's Red Sock

A face-down card game at a shared laundry, for you and three computer housemates. Clean clothes
score, but one of you has a red sock, and whatever it stains goes on to stain the next load.

    stet build
    tmp/main             # a new deal
    tmp/main --seed 7    # the same deal each time

A game is four weeks. Each week everyone adds three garments to three machines, three of you set a
dial each, and after a last call the machines run. Hotter washes score more and bleed more.

| Type | To |
|-|-|
| `towel b` | add a garment to a machine |
| `cold`, `warm` or `hot` | set the dial, when it's yours |
| `inspect 3` | pay 1 coin to see card #3 |
| `pull 3` | pay 2 coins to take your own card #3 back |
| Enter | end your last call |
| `notes` | see who could still hold what |
| `look`, `rules`, `help`, `quit` | see the machines, the full rules or the commands, or leave |

Each wash prints the colors and the culprit:

    Machine C runs hot. The door opens:
      Bea's plastic raincoat   clean                                   +4
      Otis's cricket trousers  blush pink          119 -> 42 drops     no points
      your painter's smock     blush pink          0 -> 30 drops       STAINED
      The culprit: Otis's cricket trousers, which passed on 77 drops of red.

A terminal shows the shades in color, unless `NO_COLOR` is set.

## What's proved
- For each color, the drops in clothes and the drops rinsed away always add up to what the game
  began with, and no amount is negative. A wash changes the dye only of the garments in it.
- No garment changes hands, or is in two places at once. Only its owner can play it or pull it, and
  a wash leaves nothing in its machine.
- A housemate's view of the game is the same whatever is in the others' hampers, whatever the cards
  they haven't seen are, and whoever owns the garments they haven't seen. They see another's card
  only by inspecting it, or when it's washed.
- A washed garment scores, for its owner, exactly if it comes out unstained. The final total is those
  points, the coins that are left and the points of the unstained garments that they own.
- The garment that's picked as a color's culprit lost some of that color, and nothing in the load
  lost more.
- Inspecting costs the mover 1 coin and pulling 2, nobody goes into debt, and a refused move changes
  nothing.

## What's only tested or checked as it runs
The computer housemates and the screen get nothing of a game but a view, the public results and the
move being announced. That a housemate's view is their own is checked on every move.

The rest is tested: how much dye each garment soaks up, the deal and the hampers, that fair moves are
accepted and every game ends, that a refusal gives nothing away, the tracking and its odds, the
housemates' choices, which colors get a culprit, and reading and printing. Tests also play whole
games through the built program.

## The code
| In src/ | |
|-|-|
| deck, dye, wash | the cards, how dye moves, and what a wash scores |
| board, game, view | what's public, the referee, and what one housemate can see |
| tracking, housemate | who could hold what, and how the computer chooses |
| command, guide, screen, report, shade, main | reading and printing |
