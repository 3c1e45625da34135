# Notes

## Open questions
SPEC.md is a brief, so the deck, the prices and the length of a game were chosen here.
- It names one red sock, but says that a wash prints "the colors". Two weaker dyes, blue and yellow,
  were added so that there are colors to mix.
- It doesn't say what a housemate pays with. Each has a purse of coins that lasts the whole game.

## Rules that must always hold
1. Dye is never made or lost. Each drop is in a garment, or has been counted as rinsed away.
2. I get all my own garments back after every wash, and nobody else can play or pull them.
3. No housemate cheats. They judge a load from their own cards, what they paid to inspect and what
   has been turned face up, and the screen shows me no more than that.
4. Only clean clothes score, and they score for their owner.
5. Nobody is blamed falsely. The culprit is the garment that lost the most of that dye in that load.
6. I pay the listed price and never go into debt, and a move that's refused changes nothing.
7. A game never gets stuck: whoever's turn it is has a move that ends it.
