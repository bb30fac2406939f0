# Reviews

## 2027-01-06, at 34bce29 (several commands on a line)

### Bugs
1. **Some commands that can't be done also cancel the commands before them.** Each of these is on a
   new night, with seed 3, and has no misspelled word.

   | Input | Right answer | What happened |
   |-|-|-|
   | `south, go hospital` | 9:03 on the flagpole roof, then "The bridge is stuck open." | 9:00, at home |
   | `south, take ladder, east` | 9:03 on the flagpole roof, the reason, and EAST dropped | 9:00, at home |
   | `say you left the kitchen in my bed`, then `go moss, ask, keep kitchen bed` | 9:06 on the flagpole roof, Moss owns up, then "only one word" | 9:03, at home |

   The program gives the usual reason, but adds "The whole line is dropped", and does none of it.
   A bare `keep` is treated the same way. The ticket says that when a command can't be done, "such
   as a TAKE where there's nothing to take", what was done before it stands. NOTES.md makes an
   exception only for mistyping and QUIT. It lists KEEP "with no word or several" among the
   refusals, and the answer to GO HOSPITAL shows that it was understood. (TAKE LADDER is the least
   clear, since NOTES.md could count it as mistyped.) The harm is small: the player is told, and
   loses no time.

### For the owner to decide
These are known gaps, or follow the rules as they're written, but could hurt a player.
- **A hint that wraps can't be pasted.** About half of plain HINT's lists wrap, some in the middle of
  a command. On seed 343, `say` and `hint` give `GO SAL, TAKE PLANK, LAY PLANK` with `WEST.` on the
  next line. Entered with that line break, it walks west, and ends at 9:18 on the laundry roof instead
  of 9:15 on the billboard roof. On seed 15 the break is inside `GO IMRE`, and nothing is done. As one
  line, they work. If "just as it's printed" (rule 12) includes the line break, this is a bug.
- **A stray comma can cost a turn, with no warning.** On seed 343, after `say, go sal, take plank`,
  `lay plank, west` lays the plank and walks over it. On seed 3, `say, I love you` sends the plain
  goodnight, and prints "You have 1 candle."
- **`say goodnight, z, z` loses the worry.** Milo calls "Goodnight, z, z.", as the ticket says, though
  `say goodnight` alone is the plain goodnight.
- **A mistyped command cancels the whole line,** which is the open question in NOTES.md. That also
  catches HINT's "WAIT, and let them call.", and `z, -, z`, though NOTES.md says that stray
  punctuation is skipped.
- **HINT WORRY can give up two hours early.** On seed 3, after seven WAITs (9:21), it says "You can
  see no way to have him comforted tonight." But `say really! really! really! really! really! really!`
  and then following plain HINT comforts him at 11:06. The ticket calls that trick fair.
- **Plain HINT doesn't watch the clock.** Just before 11:30, it gave `GO HAVEL, LEND CANDLE.`, and the
  last lights came on during the walk, so LEND was refused.

### What else was tried, with no bug found
- Commas next to SAY, GOODNIGHT, CALL, quotes, PLEASE, QUIT and other commas.
- Seeds 0 to 2,999, following HINT or HINT WORRY, with up to 70% random commands mixed in. About
  29,000 hinted lists printed the same on one line as one by one, and only the one above was refused.
  Followed from the start, each hint always won.
- 1,500 games of 200 random lines, with odd Unicode, control characters and invalid UTF-8: no panic.
- A line of 200,000 WAITs, one of two million commas, a goodnight of 100,000 words, a word of a million
  letters, and SAY and HINT WORRY on every turn. None took over a second.
- The largest and smallest seeds, CRLF, and the game's output piped back in.

## 2027-01-06, at e2c4bb7 (the worry's word, feuds, the map and the ending)
This one leaves commas alone, since the review above covers them.

### Bugs
1. **Some punctuation hides the worry's word, so Milo isn't comforted though it reaches his mother.**
   Type each of these first on a new night, follow plain HINT until he sleeps, and QUIT.

   | Seed | Input | Comforted? |
   |-|-|-|
   | 47 | `say you forgot my kiss... Mama`, or `kiss, Mama` | Yes, at 10:12 |
   | 47 | `say you forgot my kiss...Mama` | No |
   | 47 | The same with `kiss—Mama`, `kiss,Mama`, `kiss- Mama` or a final `[kiss]` | No |
   | 3 | `say are you (really) coming back?`, or `"really"` | Yes, at 10:42 |
   | 3 | `say are you *really* coming back?` | No |

   He should be comforted in all of them. NOTES.md says that your own words count if they have the
   word, "whatever its capitals or the punctuation around it", and rule 10 then applies. Instead, the
   ending shows that she heard "YOU FORGOT MY KISS...MAMA", and then says "She never heard his worry,
   though nobody took out "kiss"." Straight after Milo has called it, `trace kiss` says "Nobody has
   called that word tonight." The news gives no warning, and once he's asleep he can't call again.
2. **SETTLE settles a different feud from the one that's named.** On seed 13, Mrs. Pruitt has a feud
   with Sal about a ladder, and one with Lupe about a trumpet. Type `go bea, talk, go pruitt`, and then
   `settle the ladder feud`. That should reconcile her with Sal, as `settle the feud with sal` does, or
   be refused for free. It takes a turn and settles the trumpet feud, and the ladder feud stays. So
   does `settle the cat feud`, though there's no such feud that night.
3. **TAKE THE SPARE CANDLE or PLANK takes one that's in use, and reopens its gap.** On seed 41, type
   `go okafor, lend candle`, and then `take the spare candle`. There's no spare one there, so it should
   be refused for free, as a bare TAKE is ("There's nothing spare here"). It takes a turn, and takes
   back Miss Okafor's candle, with only "You pocket the candle." On seed 343, after
   `go sal, take plank, lay plank west`, `take the spare plank` pulls up the bridge in the same way.
   Putting it right costs a second turn.

### For the owner to decide
- **`keep it` is taken for the word "it",** though the opening says "have them KEEP it". On seed 41,
  after `say` and `go pruitt, ask, keep kiss`, it takes a turn and replaces her promise about "kiss".
  The answer names the new word, but doesn't say that the old promise has gone.
- **`say goodnight to Mama` leaves out the worry,** with no warning, while `call Mama` includes it.
  It follows the rule for your own words, but a player may well mean the plain goodnight.
- **Milo's own goodnight can be garbled before any neighbor has it.** `say “Goodnight, Mama. I want my
  kiss.”`, in curly quotes, gets a second "Goodnight, Mama." and a second period. `say we had a good
  night at the park` is called as "We had a goodnight at the park."
- **Half of a roof's name is accepted, but names nobody.** On seed 41, after `go okafor`, `lend candle
  to the pigeon roof` lends it to Miss Okafor. With `pigeon loft`, it says where Mr. Havel is.

### What else was tried, with no bug found
- Every night that can be dealt without `--seed`, which is seeds 0 to 99,999, following each hint
  from the start. Plain HINT always had him asleep by 10:45, and left him worried on 97% of nights.
  HINT WORRY always had him comforted before 11:30. No hinted line was cut short, and nothing panicked.
- 2,000 nights that mixed hints with random moves, promises and the player's own words, judged only by
  what was printed. After each move, MAP agreed with LOOK, TRACE and the status line. At the end, the
  news, TRACE and the ending agreed on blame, the news and the ending on sleep and comfort, and asking
  all fourteen neighbors linked what was said to what was heard. Each of 69,000 retellings changed
  more than capitals or punctuation.
- A real terminal, with escape codes in SAY, Ctrl-D in the middle of a line, and Ctrl-C.
- Bad options, a closed input, a folder as input, and a full output device.
- 25 goodnights of 20,000 words each, and then HINT WORRY, ASK and TRACE, in about a second in all.
