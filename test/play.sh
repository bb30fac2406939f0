#!/bin/sh
# Plays the built program: a whole night by its own hints, and then some awkward input.
set -e

play() { "$PROGRAM" --seed "$1"; }

# Prints the commands of the hint that follows the moves so far.
next_moves() {
  { cat moves; echo hint; } | play "$1" | tr '\n' ' ' | sed 's/ -- [^-]* -- /\n/g' |
    tail -n 2 | head -n 1 | cut -d . -f 1 | { grep ':' || echo ': wait'; } | cut -d : -f 2 | tr ',' '\n'
}

for seed in 0 3 99999; do
  : > moves
  rounds=0
  until play "$seed" < moves | grep -q 'Milo fell asleep at'; do
    rounds=$((rounds + 1))
    test "$rounds" -le 50
    next_moves "$seed" > more
    cat more >> moves
  done

  # Every line fits an ordinary terminal.
  { cat moves; printf 'map\nhelp\ntrace\nask\n'; } | play "$seed" > night
  test -z "$(awk 'length > 78' night)"
done

# Bytes that aren't UTF-8, CR LF, and no final newline.
printf 'say caf\351\r\nmap' | play 3 > odd
grep -q 'Goodnight, Mama. Caf' odd
grep -q HOSPITAL odd

# A goodnight of 100,000 words, and then a long wait after the last lights.
{ printf 'say '; yes 'I love the stars.' | head -n 25000 | tr '\n' ' '; echo; yes wait | head -n 20000; } |
  play 3 > long
test "$(tail -n 2 long | head -n 1)" = 'Goodnight.'
