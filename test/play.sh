#!/bin/sh
# Plays the built program: whole nights by its own hints, and then some awkward input.
set -e

play() { "$PROGRAM" --seed "$1"; }

# Prints the line of commands from the hint ($2) that follows the moves so far, just as it's printed.
# It's the last thing above the last status line.
next_moves() {
  { cat moves; echo "$2"; } | play "$1" | grep . | grep -B 1 '^-- ' | tail -n 2 | head -n 1
}

# Follows a hint ($2) on a seed ($1), until the ending says $3.
follow() {
  : > moves
  rounds=0
  until play "$1" < moves | grep -q "$3"; do
    rounds=$((rounds + 1))
    test "$rounds" -le 50
    next_moves "$1" "$2" > more
    cat more >> moves
  done

  # Every line fits an ordinary terminal.
  { cat moves; printf 'map\nhelp\ntrace\nask\n'; } | play "$1" > night
  test -z "$(awk 'length > 78' night)"
}

for seed in 0 3 99999; do
  follow "$seed" hint 'Milo fell asleep at'
  follow "$seed" 'hint worry' 'Milo was comforted at'
done

# Bytes that aren't UTF-8, CR LF, and no final newline.
printf 'say caf\351\r\nmap' | play 3 > odd
grep -q 'Goodnight, Mama. Caf' odd
grep -q HOSPITAL odd

# A goodnight of 100,000 words, and then a long wait after the last lights.
{ printf 'say '; yes 'I love the stars.' | head -n 25000 | tr '\n' ' '; echo; yes wait | head -n 20000; } |
  play 3 > long
test "$(tail -n 2 long | head -n 1)" = 'Goodnight.'

# The same goodnight, with a promise about it and a search for a way ahead.
{ printf 'say '; yes 'I love the stars.' | head -n 25000 | tr '\n' ' '; echo
  printf 'go moss\nask\nkeep stars\nhint worry\n'; } | play 3 > long
grep -q 'promises to leave "stars"' long
grep -q '^Get a promise' long

# The same number of words with only punctuation between them, and as many in an ASK.
{ printf 'say '; yes 'kiss...' | head -n 100000 | tr -d '\n'; echo
  echo 'trace kiss'; printf 'ask '; yes 'pigeon' | head -n 100000 | tr '\n' ' '; } | play 3 > long
grep -q 'started out with it' long
grep -q '^Mr. Havel is over at the pigeon loft' long

# A line of 100,000 commands, and the same line with a slip at its end.
waits() { yes 'z,' | head -n 100000 | tr -d '\n'; }
{ waits; echo; waits; echo wiat; } | play 3 > long
test "$(grep -c '^You wait\|^You lean' long)" = 100000
test "$(grep -c '^-- 5:00, ' long)" = 2
