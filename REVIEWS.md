# Reviews

## 2027-01-06, at 34bce29 (several commands on a line)

### Bugs
1. **Some commands that can't be done also cancel the commands before them.** Each of these is on a
   new night, with seed 3, and has no misspelled word.

   | Input | Right answer | What happened |
   |-|-|-|
   | `south, go hospital` | 9:03 on the flagpole roof, then "The bridge is stuck open." | 9:00, at home |
   | `south, take ladder, east` | 9:03 on the flagpole roof, the reason, and EAST dropped | 9:00, at home |
   | `say you left the kitchen in my bed`, then `go moss, ask, keep kitchen bed` | 9:06 on the flagpole roof, Moss owns up, then "only one word" | 9:03, at home |

   The program gives the usual reason, but adds "The whole line is dropped", and does none of it.
   A bare `keep` is treated the same way. The ticket says that when a command can't be done, "such
   as a TAKE where there's nothing to take", what was done before it stands. NOTES.md makes an
   exception only for mistyping and QUIT. It lists KEEP "with no word or several" among the
   refusals, and the answer to GO HOSPITAL shows that it was understood. (TAKE LADDER is the least
   clear, since NOTES.md could count it as mistyped.) The harm is small: the player is told, and
   loses no time.

### For the owner to decide
These are known gaps, or follow the rules as they're written, but could hurt a player.
- **A hint that wraps can't be pasted.** About half of plain HINT's lists wrap, some in the middle of
  a command. On seed 343, `say` and `hint` give `GO SAL, TAKE PLANK, LAY PLANK` with `WEST.` on the
  next line. Entered with that line break, it walks west, and ends at 9:18 on the laundry roof instead
  of 9:15 on the billboard roof. On seed 15 the break is inside `GO IMRE`, and nothing is done. As one
  line, they work. If "just as it's printed" (rule 12) includes the line break, this is a bug.
- **A stray comma can cost a turn, with no warning.** On seed 343, after `say, go sal, take plank`,
  `lay plank, west` lays the plank and walks over it. On seed 3, `say, I love you` sends the plain
  goodnight, and prints "You have 1 candle."
- **`say goodnight, z, z` loses the worry.** Milo calls "Goodnight, z, z.", as the ticket says, though
  `say goodnight` alone is the plain goodnight.
- **A mistyped command cancels the whole line,** which is the open question in NOTES.md. That also
  catches HINT's "WAIT, and let them call.", and `z, -, z`, though NOTES.md says that stray
  punctuation is skipped.
- **HINT WORRY can give up two hours early.** On seed 3, after seven WAITs (9:21), it says "You can
  see no way to have him comforted tonight." But `say really! really! really! really! really! really!`
  and then following plain HINT comforts him at 11:06. The ticket calls that trick fair.
- **Plain HINT doesn't watch the clock.** Just before 11:30, it gave `GO HAVEL, LEND CANDLE.`, and the
  last lights came on during the walk, so LEND was refused.

### What else was tried, with no bug found
- Commas next to SAY, GOODNIGHT, CALL, quotes, PLEASE, QUIT and other commas.
- Seeds 0 to 2,999, following HINT or HINT WORRY, with up to 70% random commands mixed in. About
  29,000 hinted lists printed the same on one line as one by one, and only the one above was refused.
  Followed from the start, each hint always won.
- 1,500 games of 200 random lines, with odd Unicode, control characters and invalid UTF-8: no panic.
- A line of 200,000 WAITs, one of two million commas, a goodnight of 100,000 words, a word of a million
  letters, and SAY and HINT WORRY on every turn. None took over a second.
- The largest and smallest seeds, CRLF, and the game's output piped back in.
