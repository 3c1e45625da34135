# Notes

## Open questions
SPEC.md is a brief, so the deck, the prices and the length of a game were chosen here.
- It names one red sock, but says that a wash prints "the colors". Two weaker dyes, blue and yellow,
  were added so that there are colors to mix.
- It doesn't say what a housemate pays with. Each has a purse of coins that lasts the whole game.
- Should the sock's owner be handicapped? It's left as luck of the deal: in 1,000 games between computer
  housemates, its owner won or shared 44 in 100.
- Should the odds allow for motives? They suppose that everyone loads at random from their hamper, as
  `rules` says, but the computer housemates hold stained clothes back. In 3,000 games, a stained
  garment that was listed at 36% on average was there 23% of the time, and the sock, listed at 20%,
  was there 25% of the time. The alternative is to weigh each card by how well it would pay to play.
- Should leaving at the last "Enter to go on" still print the final count? Every wash has run by
  then, but it abandons the game like any other quit, and no winner is named.

## Rules that must always hold
1. Dye is never made or lost. Each drop is in a garment, or has been counted as rinsed away.
2. I get all my own garments back after every wash, and nobody else can play or pull them.
3. No housemate cheats. They judge a load from their own cards, what they paid to inspect and what
   has been turned face up, and the screen shows me no more than that.
4. Only clean clothes score, and they score for their owner.
5. Nobody is blamed falsely. The culprit is the garment that lost the most of that dye in that load.
6. I pay the listed price and never go into debt, and a move that's refused changes nothing.
7. A game never gets stuck: whoever's turn it is has a move that ends it.

## Other rules
The game's `rules` command gives the rules of play. These aren't in it, or in README.md.
- You lead in week 1, and the lead moves on one seat a week. The leader and the next two set the
  dials of machines A, B and C, so whoever loads last sets none.
- Dye moves in whole drops, one color at a time. What runs is rounded down, and what doesn't divide
  into equal shares is rinsed away, so a few drops in the water may reach no garment.
- Dyed garments and synthetics soak up nothing, and are never stained.
- A wash has a culprit only if a garment comes out stained and with more dye than before. There's one
  for each color that such a garment gained the most of. In a tie, it's the one played first.
- Everyone sees who inspects or pulls which card, but not its face. Neither ends the turn.
- A pulled garment may be played again on a later loading turn that week. It earns no extra turn.
- The odds, yours and the housemates', allow for stained clothes filling a hamper first. A garment
  that was pulled is known to be in its hamper, and can only be a card that was played afterward.
- "Could hide" lists at most three garments, of those with 30 drops or more, the worst first.
- Equal totals share the win.
- Quitting, or the end of the input, abandons the game and exits with 0. Nothing is saved.
