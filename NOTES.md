# Notes

## Open questions about the spec
- **What does a message do at a gap, if it has to move every turn?** It never waits. The neighbors
  beside the gap call it back and forth until a way opens. If nobody at all can hear its holder, or
  the person it's for has gone indoors, it's lost, and its sender calls it afresh if they still can.
- **Does a neighbor change a message every time it passes?** Only the first time, or a message that
  was kept going beside a gap would be ruined. Nobody changes their own message, and the boy and his
  mother repeat what they hear exactly.
- **How do you ask someone whose roof has emptied, or whose change came at the very end?** You knock
  at their skylight. The game goes on after the boy sleeps and after the last lights, until you quit.
- **What counts as mistyping?** A line with any word that makes no sense after its verb, such as
  "s ay" or "lay plank nroth". A slip that spells another whole command, as E does for W, is obeyed,
  and so is any line that begins with SAY, SHOUT or GOODNIGHT, since the rest is the message. Only
  an UNDO could make those free, and it would also let a player try a move and take it back.

## Rules that must always hold
1. On any seed, I can get the goodnight there and back before the last lights return.
2. Every message in the air moves exactly one roof a turn, whether or not I'm watching.
3. Every change in a message was made by one neighbor, whom I can name, walk to and ask.
4. No message crosses a gap that I haven't closed, or lands on a roof whose lights are back.
5. Every neighbor changes what they pass on, but a goodnight still says goodnight when it arrives.
6. The boy sleeps when his mother's answer to his goodnight reaches him, and not before.
7. Looking, asking and mistyping never cost me time.

## Other rules that a player would notice
- The other four districts light up at 9:30, 9:51, 10:12 and 10:33, in an order that the seed picks,
  and flicker three turns before. The Old Line, which winds from home to the river, is always last.
- Someone whose lights come on, or whose candle you take back, still calls out the message that
  they're holding.
- A neighbor whose habit finds nothing to work on adds a few words of their own.
- A message takes the shortest open way. The player can't steer it, or carry it, or cross the river.
- Words are heard when either caller is on your roof or the next. The goodnight and the reply can be
  followed from anywhere.
- TRACE follows one whole word at a time, whatever its capitals or the punctuation around it.
- Milo calls only when you're at home to tell him to, as often as you like until he sleeps. If your
  words have no "goodnight", he adds one. His mother answers each, going by what reached her.
- Once Milo is asleep, Mr. Bell makes and takes the calls at home, and changes nothing.
- After SEND, CALL or PASS, your own words have to be in quotes. "Pass it along", "call Mama" and a
  plain "goodnight" send Milo's.
- There are two candles and two planks. You can carry one plank at a time, and take back either.
- Crossing an alley that has no plank takes two turns.
- A feud can be settled from either side's roof, while both are dark, after you TALK to its witness.
- If you name a neighbor in an action, it's done to them or not at all. Naming someone on the next
  roof picks that side for a plank or a feud.
- A dealt night can't be won by waiting, takes the built-in player at least 22 turns, and in that
  player's game loses part of the goodnight's route to the lights. The hand-made standby city is only
  required to be winnable.
- A side story may go undelivered. Its ending says how far it got.
- Only QUIT or EXIT, alone on its line, ends the game, and so does the end of input. Nothing is
  saved, so Q and END, which are slips for W and LEND, just say how to quit.
