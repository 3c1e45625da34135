stet 55 sha384:26ddffcae810c9e652173bd82c143449b901fbec22662ef3d37be99e9c436ea6b13803723d2f2c6d0cbd96cded67af8a

// All that this program may access. If its code needs more, stet check says what to add.
limits src/main.stet
  may run nothing
  // No housemate cheats, and the screen tells no secret: neither can call the referee, or read the
  // seed and deal the cards again. The final count is public, so any module may add one up.
  only src/main may use src/game.stet except src/game.Standing.total
  only src/game may use src/dealer.stet
  only src/main may use ports
