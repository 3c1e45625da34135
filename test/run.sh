#!/bin/sh
# Plays whole games through the built program, $PROGRAM. It runs in an empty folder.
set -eu

# Trying every garment in every machine, a dial and Enter ends at least one turn of any game.
try_everything() {
  for garment in shirt blouse dress trousers towel bathrobe sheet blanket tee polo cardigan smock \
    boxers vest hanky mittens raincoat shorts swimsuit cape sock jeans scarf hoodie; do
    printf '%s a\n%s b\n%s c\n' $garment $garment $garment
  done
  printf 'inspect 2\npull 5\nhot\n\n'
}

for _ in $(seq 30); do try_everything; done > moves

for seed in 0 1 2 3 4 5 6 7 9223372036854775807 -9223372036854775808; do
  "$PROGRAM" --seed=$seed < moves > out
  grep -qE '(You win!|wins\.|share the win\.)$' out

  # Each of the four tallies adds up to the dye that the game began with.
  awk '/rinsed away/ { print $1, $2 + $7 }' out | sort | uniq -c | tr -s ' ' > totals
  printf ' 4 blue 200\n 4 red 1500\n 4 yellow 120\n' | diff - totals
done

# The seed that a game prints replays it.
"$PROGRAM" < moves > first
"$PROGRAM" --seed "$(tail -n 1 first | sed 's/.* //')" < moves > second
diff first second

# A huge line, and one that isn't UTF-8, are just not understood.
{ head -c 10000000 /dev/zero | tr '\0' x; printf '\n\377\376\n'; } | "$PROGRAM" > out
[ "$(grep -c "I didn't follow that" out)" = 2 ]

# Friends play a whole game, with the longest names. A "go" before each line opens any turn that's
# waiting for one.
players=Alexandria,Wilhelmina,Evangeline
for _ in 1 2 3; do cat moves; done | awk '{ print "go"; print }' > friends_moves
"$PROGRAM" --seed 7 --players $players < friends_moves > out
grep -qE '(wins\.|share the win\.)$' out
[ "$(tail -n 1 out)" = "To play this deal again: --seed 7 --players $players" ]
[ "$(grep -c '^> Pass the keyboard' out)" = "$(grep -c '^--- screen wiped ---$' out)" ]
