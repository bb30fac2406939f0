# Notes

There are no open questions about the spec.

## Rules that must always hold
1. On any seed, I can get the goodnight there and back, and have Milo both asleep and comforted,
   before the last lights return.
2. Every message in the air moves exactly one roof a turn, whether or not I'm watching.
3. Every change in a message was made by one neighbor, whom I can name, walk to and ask.
4. No message crosses a gap that I haven't closed, or lands on a roof whose lights are back.
5. Every neighbor changes what they pass on, but a goodnight still says goodnight when it arrives.
6. The boy sleeps when his mother's answer to his goodnight reaches him, and not before.
7. Looking, asking and mistyping never cost me time.
8. A neighbor never takes out or alters a word while they've promised to keep it, capitals and
   punctuation aside.
9. He's comforted when the reply to a goodnight that reached her with his word gets home, and not
   otherwise.
10. A line of commands that can all be done leaves the night exactly as typing them one by one would.
11. Any list of commands that a hint gives can be pasted just as it's printed.
12. The worry's word counts wherever it stands as a word, whatever punctuation is around it.
13. An action is done to the feud, thing or neighbor that I name, or it isn't done and costs nothing.

A check on every run is enough for "on any seed", and tests are enough against crashes.

## Other rules that a player would notice
### The night
- The Old Line, which winds from home to the river, lights up last. The other four districts do at
  9:30, 9:51, 10:12 and 10:33, in an order that the seed picks. Each flickers three turns before.
- A dealt night can't be won by waiting, takes the built-in player at least 22 turns, and in that
  player's game loses part of the goodnight's route to the lights. The hand-made standby city is only
  required to be winnable.
- There are two candles and two planks. You can carry one plank at a time, and take back either.
- A feud can be settled only while both of its roofs are dark.
- To talk to or ask someone whose roof has emptied, you knock at their skylight.
- A side story may go undelivered. Its ending says how far it got.
- The game goes on after the boy sleeps and after the last lights, until you quit or the input ends.
  Nothing is saved, and there is no UNDO.

### Messages
- A message takes the shortest open way. The player can't steer it, or carry it, or cross the river.
- A message never waits at a gap. The neighbors beside it call it back and forth until a way opens.
- Someone whose lights come on, or whose candle you take back, still calls out the message that
  they're holding.
- A neighbor changes a message the first time that it passes. Nobody changes their own, and the boy
  and his mother repeat what they hear exactly. Once Milo is asleep, Mr. Bell makes and takes the
  calls at home, and changes nothing.
- The neighbors' habits go by what's between spaces, so `*kiss*` or "kiss...Mama" gets past Mrs.
  Pruitt with no promise, as "really!" gets past Benny. A neighbor whose habit finds nothing to work
  on, or only the word that they keep, adds a few words of their own.
- Words are heard when either caller is on your roof or the next. The goodnight and the reply can be
  followed from anywhere.
- In the rule for words, a curly apostrophe joins letters as a straight one does, but a dash isn't a
  hyphen. That rule also says whether a message has "goodnight".

### The worry
- The seed picks the worry from at least eight, and where it can, picks one that plain HINT would
  lose. The opening mentions it.
- Only what reaches his mother matters, so the word counts if it's in your own words, or if a
  neighbor put it in. Her answer comforts him however it's changed on the way.
- When a goodnight loses the word, you're told on that turn, wherever you are.
- When he falls asleep, you're told if he's still worried. Mr. Bell whispers a later reply to him,
  which counts.
- The ending says whether he was comforted. If not, it says whether she heard the worry, and if she
  didn't, names everyone who took the word out of a goodnight.

### Promises
- A neighbor has owned up once ASK has had them admit to some change tonight. Asking about a feud
  counts only if it gets them to, and an ASK before their first change doesn't count.
- A promise never puts back a word that's already gone. LOOK and ASK say which word is kept.
- "The" or "the word" before KEEP's word, and "please" after it, aren't counted.

### What you type
- **Own words.** They follow SAY or SHOUT, or begin with GOODNIGHT. After SEND, CALL or PASS they
  have to be in quotes. "Pass it along", "call Mama" and a plain "goodnight" send Milo's. So does
  SAY or SHOUT with a comma straight after it, and then another command may follow.
- **Naming.** In an action, TALK or ASK, any word of a neighbor's description names them, as "pigeon"
  or "deaf" does, though "Mr." or "little" isn't enough by itself. Their name, their trade or their
  roof's landmark counts for more in TALK and ASK, and GO all the way needs one of those. Naming
  someone on the next roof picks that side for a plank or a feud. A feud is named by its quarrel.
  After TAKE, SPARE names the candle or plank that's lying there, and otherwise MY or BACK names one
  that's in use. With none of those, a spare one is preferred.
- **Mistyping.** A command is mistyped if any word makes no sense after its verb, as in "s ay", "lay
  plank nroth" or TAKE LADDER. So are TRACE with several words, a bare GO, GIVE or SEND, and a QUIT
  or EXIT that isn't alone. Q and END, which are slips for W and LEND, just say how to quit. A slip
  that spells another command, as E does for W, is obeyed. A mistyped command stops its line. If a
  command before it could take time, none of the line is done, and you're told which was at fault.
- **Refusals.** A command that can't be done gives its reason, and you're told if any after it are
  dropped. GO to the hospital or the river can't be done, and nor can KEEP with no word or several.
  Those aren't mistyped, so what was done before them stands.
- **Commas.** Spaces around a comma don't matter. Nothing, or only PLEASE, before or after a comma is
  skipped, and so is stray punctuation, except that a question mark by itself is HELP. A command runs
  to the end of the line if it has a quote open at a comma, which is how to TRACE or KEEP a word like
  "1,000". The status line comes once, at the end.
