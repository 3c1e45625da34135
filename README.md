# Somebody's Red Sock

This is a card game of bluff and deduction, which you play in a terminal, alone or with up to three
friends. Four housemates share a laundry, and the computer plays any that people don't. Everyone
loads the machines face down, and clean clothes score. But one of you has a red sock, and whatever it
stains goes on to stain the next load. A pair of blue jeans and a yellow scarf bleed too, more weakly.

    stet build
    tmp/main                      # a new deal
    tmp/main --seed 7             # the same deal each time
    tmp/main --players Ann,Raj    # friends at one keyboard

## How to play
A game lasts four weeks, and each week goes like this.
1. Everyone takes turns adding garments from their hamper to the three machines, three garments each.
2. Three of you set a dial each. Hotter washes score more and bleed more.
3. Everyone gets a last call, which is a last chance to inspect a card or pull one out.
4. The machines run, and the game pauses so that you can read what happened.

You have six coins for the whole game. You may spend them on any of your turns, and that doesn't end
the turn. After the last week, your clean clothes and your coins are added to your points, and the
highest total wins.

| Type | To |
|-|-|
| `towel b` | add a garment to a machine |
| `cold`, `warm` or `hot` | set the dial, when it's yours |
| `inspect 3` | pay 1 coin to see card #3 |
| `pull 3` | pay 2 coins to take your own card #3 back |
| Enter or `done` | end your last call, or go on from the pause |
| `look a` | at the pause, see that machine's wash again |
| `notes` | see who could still hold what |
| `dye` | see which clothes hold each color |
| `look`, `rules`, `help`, `quit` | see the machines, the full rules or the commands, or leave |

A terminal shows the shades in color, unless `NO_COLOR` is set.

### An example
Run `tmp/main --seed 59`, and type these lines, one at each prompt. They put all your clothes in
machine A, set it to hot and end your last call.

    blouse a
    towel a
    polo a
    hot
    done

You've been unlucky. The wash shows how each garment came out, and names the culprit:

    Machine A runs hot. The door opens:
      your silk blouse         flamingo pink       0 -> 306 drops      STAINED
      Otis's blue jeans        bleeds              200 -> 20 drops     +4
      Priya's red sock         bleeds              1500 -> 150 drops   +4
      your hotel towel         flamingo pink       0 -> 459 drops      STAINED
      your tennis polo         flamingo pink       0 -> 306 drops      STAINED
      The culprit: Priya's red sock, which bled 1350 drops of red.

Now type `dye` to see what will bleed next week. Your towel has become a greater danger than the sock:

    Where the dye is
      red    1095 drops in clothes +  405 rinsed away = 1500
              405 in your hotel towel
              270 in your silk blouse
              270 in your tennis polo
              150 in Priya's red sock
      blue    146 drops in clothes +   54 rinsed away =  200
               54 in your hotel towel
               36 in your silk blouse
               36 in your tennis polo
               20 in Otis's blue jeans
      yellow   12 drops in clothes +  108 rinsed away =  120
               12 in Bea's yellow scarf

Here you know all the owners. Until you can tell whose a garment is, `dye` calls it "somebody's".

### The odds
Under a machine, "could hide" gives the odds that a garment which bleeds is among its face-down
cards. They suppose that everyone loads at random from their hamper, and the computer housemates
don't. Against them, "could hide" overstates a stained garment, and understates the sock, the jeans
and the scarf. Where it said 18% for the jeans or the scarf, they were there about 25% of the time.

### Playing with friends
When you play alone, the game calls you "you" throughout, and never hands over or wipes the screen.
With `--players`, two to four people take the seats of You, Bea, Otis and Priya, in that order. A
name is 1 to 10 letters from A to Z. Ignoring case, it can't be "you", "somebody" or anyone else's in
the game. Each turn begins with a handover:

    > Pass the keyboard to Raj, who types "go".

The others look away, and Raj types `go`. He's told the moves that he missed and takes his turn, and
then the screen is wiped. If he's also the next person to play that week, he just plays on. After the
week's last wipe, everyone watches the moves of the last calls, the washes and the tally together.
Between turns, `look`, `notes` and `dye` show only what everyone knows. Anyone's `quit` ends the game
for all.

**Some terminals keep their scrollback** though a wipe asks them to clear it, so try yours first, or
agree not to scroll up. At the pause, `look a`, `look b` or `look c` brings back a wash.

Two things leave a hamper on the screen.
- **Recording the game** does, as with `| tee log`. In a pipe or a file, a wipe only prints
  `--- screen wiped ---`. If you're typing at a terminal, the game warns you of that as it starts.
  Use `tee -i`, or Ctrl-C stops `tee` too, before the final count can reach it.
- **Ctrl-Z** during a turn leaves the screen as it is.

## What's proved
Stet's compiler proves the following for every deal and every run of moves. The proofs take the
cards' numbers (src/deck.stet) and the order of the turns as given. They're about the game behind the
screen, so they cover what's read and printed only where they say so.

### Moves
Every legal move is accepted, and no other, and a refused move changes nothing. Inspecting costs the
mover 1 coin and shows them the card, pulling costs 2, and nobody goes into debt. Whoever's turn it is
has a free move that ends it, and every dial is set before its machine runs. The referee never crashes
on a move or a wash. Nothing that's typed at a pause changes the game, or what the computer will
choose.

### Garments
Everyone owns one garment from each of the deck's six piles. None changes hands or is in two places at
once, and only its owner can play it or pull it. It stays in its machine until it's pulled or that
machine runs, and every machine is empty when a week ends. Each week's hamper then holds four of your
own, stained ones first.

### Dye
For each color, the drops in clothes and the drops rinsed away always add up to what the game began
with, and no amount is negative. Only running a machine moves dye. Each garment in it loses the dial's
percentage and soaks up its shares of the water, and no other garment changes.

The `dye` command finds just the garments that hold a drop or more of each color, stained or not.
Their drops add up to its "drops in clothes". The most come first, and ties keep the order of the
deck, as `notes` does.

### Blame
When a garment comes out stained and with more dye than before, each color that's a fifth or more of
its gains gets a culprit, and no color gets one otherwise. A color that the garment lost counts as no
gain. Each color has one culprit at most, in the order red, blue, yellow. The culprit is the garment
in the load that lost the most of that color, or of two that lost as much, the one played first.

### Scores and the final count
A washed garment scores, for its owner, exactly if it comes out unstained. A housemate's final total
is those points, the coins that are left and the points of each unstained garment that they own.

Once all twelve washes have run, the final count is drawn up exactly once, whether you go on, quit or
run out of input, or a signal cuts the last pause short. Only an error in reading the input prevents
it. A game that ends any sooner has no count, and turns up nobody's wardrobe.

### Secrets
Each housemate has a *view*, which is all that the referee tells them. A view is true, and it leaves
out the others' hampers, the faces of the cards that the housemate hasn't seen, and the rest of the
deal. A refused move tells them no more than their view does. They see another's card only by
inspecting it or when it's washed, and a card that they played or inspected stays face up to them.

A computer housemate chooses from its own view and some random numbers, in a function that can't
print. All that's printed as it moves is an announcement, which reads the same whichever garment it
played. Only src/main.stet can call the referee, read or print (package.stet).

When you play alone, the screen is given only your view, and there's no handover and no wipe. Between
friends, it's given a friend's view only between their `go` and the next wipe. At other times it's
given the public view, which has no hamper, no card's face and the owners of washed garments only. A
turn's last output is one wipe, even if the friend quits, or the input ends or can't be read. A crash,
a kill or Ctrl-Z leaves the screen as it was.

## What's only tested
- **The deal and the turns.** Tests cover the cards' numbers, the order of the turns, and that any
  seat may get the sock.
- **The odds.** The tracking and its odds are compared with a slow model, which follows whole games
  move by move.
- **The computer's choices.** That a housemate picks a legal move is tested, and checked on every
  move. People who copy its moves get the same washes and scores. Its random numbers come from the
  same seed as the deal, and nothing proves that they give none of it away.
- **What's read and printed.** Tests cover the commands, and that the lines show the table, each wash,
  its culprits, the owners in `dye`, the scores and the winner correctly. They read whole games for a
  garment that you shouldn't know of, and play games through the built program.
- **Looking things up.** Whole games go the same way with `dye` typed at every prompt, and at every
  pause `look a` prints the very lines that the wash did.
- **Leaving.** Tests quit, end the input and press Ctrl-C at every prompt of whole games. Only they
  show that Ctrl-C doesn't just kill the program, but first wipes a friend's turn, or prints the
  final count at the last pause.
- **Friends.** Tests cover the list of names, who keeps the keyboard, the retelling of missed moves
  and last calls, that a wipe clears a terminal, and the warning when it can't. They read each
  friend's screens, and what everyone watches, for a secret.

## The code
| In src/ | |
|-|-|
| deck, dye, wash | the cards, how dye moves, and what a wash scores |
| board, dealer, game, view | what's public, the deal, the referee, and what one housemate can see |
| tracking, housemate | who could hold what, and how the computer chooses |
| roster, news | who sits where and what they're called, and the moves that a friend missed |
| command, guide, screen, report, shade, main | reading and printing |
| scenes/ | tests that play through main, by subject, with their helpers in main.tests |

`stet prove` checks the proofs, and `stet test --scripts` runs the tests. NOTES.md has the rules that
any change has to keep.
