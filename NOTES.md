# Notes

## Rules that must always hold
1. On any seed, I can get the goodnight there and back before the last lights return.
2. Every message in the air moves exactly one roof a turn, whether or not I'm watching.
3. Every change in a message was made by one neighbor, whom I can name, walk to and ask.
4. No message crosses a gap that I haven't closed, or lands on a roof whose lights are back.
5. Every neighbor changes what they pass on, but a goodnight still says goodnight when it arrives.
6. The boy sleeps when his mother's answer to his goodnight reaches him, and not before.
7. Looking, asking and mistyping never cost me time.
8. A neighbor never takes out or alters a word while they've promised to keep it, capitals and
   punctuation aside.
9. On any seed, I can have Milo both asleep and comforted before the last lights return.
10. He's comforted when the reply to a goodnight that reached her with his word gets home, and not
    otherwise.
11. A line of commands that can all be done leaves the night exactly as typing them one by one would.
12. Any list of commands that a hint gives can be pasted just as it's printed.
13. The worry's word counts wherever it stands as a word, whatever punctuation is around it.
14. An action is done to the feud, thing or neighbor that I name, or it isn't done and costs nothing.

A check on every run is enough for "on any seed", and tests are enough against crashes.

## Other rules that a player would notice
- The other four districts light up at 9:30, 9:51, 10:12 and 10:33, in an order that the seed picks,
  and flicker three turns before. The Old Line, which winds from home to the river, is always last.
- Someone whose lights come on, or whose candle you take back, still calls out the message that
  they're holding.
- A message never waits at a gap. The neighbors beside it call it back and forth until a way opens.
  If nobody at all can hear its holder, or the person it's for has gone indoors, it's lost, and its
  sender calls it afresh if they still can.
- A neighbor changes a message only the first time that it passes. Nobody changes their own, and the
  boy and his mother repeat what they hear exactly.
- A neighbor whose habit finds nothing to work on adds a few words of their own.
- The neighbors' habits go by what's between spaces, so `*kiss*` or "kiss...Mama" gets past Mrs.
  Pruitt with no promise, as "really!" gets past Benny.
- A message takes the shortest open way. The player can't steer it, or carry it, or cross the river.
- Words are heard when either caller is on your roof or the next. The goodnight and the reply can be
  followed from anywhere.
- TRACE follows one whole word at a time. A curly apostrophe joins letters as a straight one does,
  but a dash isn't a hyphen. The same rule for words says whether a message has "goodnight".
- Milo calls only when you're at home to tell him to, as often as you like until he sleeps. His
  mother answers each, going by what reached her.
- Once Milo is asleep, Mr. Bell makes and takes the calls at home, and changes nothing.
- After SEND, CALL or PASS, your own words have to be in quotes. "Pass it along", "call Mama" and a
  plain "goodnight" send Milo's.
- There are two candles and two planks. You can carry one plank at a time, and take back either.
- Crossing an alley that has no plank takes two turns.
- A feud can be settled from either side's roof, while both are dark, after you TALK to its witness.
- In an action, TALK or ASK, any word of a neighbor's description names them, as "pigeon" or "deaf"
  does. "Mr." or "little" isn't enough by itself. GO all the way needs their name, their trade or
  their roof's landmark. Naming someone on the next roof picks that side for a plank or a feud.
- A feud is named by its quarrel. After TAKE, SPARE names the candle or plank that's lying there, and
  otherwise MY or BACK names one that's in use. With none of those, a spare one is preferred.
- A dealt night can't be won by waiting, takes the built-in player at least 22 turns, and in that
  player's game loses part of the goodnight's route to the lights. The hand-made standby city is only
  required to be winnable.
- A side story may go undelivered. Its ending says how far it got.
- To ask someone whose roof has emptied, you knock at their skylight. The game goes on after the boy
  sleeps and after the last lights, until you quit.
- A command is mistyped if any word makes no sense after its verb, as in "s ay" or "lay plank nroth".
  A slip that spells other whole commands, as E does for W or "lay,north" for "lay north", is obeyed,
  and so are any words after SAY, SHOUT or GOODNIGHT, since they're the message. There is no UNDO.
- Only QUIT or EXIT, alone on its line, ends the game, and so does the end of input. Nothing is
  saved, so Q and END, which are slips for W and LEND, just say how to quit.

### Several commands on a line
- Commas separate commands, which are done from left to right. Each prints what it would alone, and
  takes the same time. The status line comes once, at the end.
- Spaces around a comma don't matter. Nothing, or only PLEASE, before or after a comma is skipped,
  and so is stray punctuation, except that a question mark by itself is HELP.
- A command that can't be done gives its usual reason, and what was done before it stands. If any
  commands follow it, they're dropped, and you're told. A GO to where you are doesn't stop the line.
  GO to the hospital or the river can't be done, and nor can KEEP with no word or several.
- A mistyped command stops the line in the same way, and so does QUIT or EXIT. But if a command before
  it could take time, none of the line is done, and you're told which command was at fault. TAKE
  LADDER counts as mistyped, since it can't be told from a slip. So do TRACE with several words, and
  a bare GO, GIVE or SEND.
- Your own words run to the end of the line, commas and all, after SAY, SHOUT or GOODNIGHT, or the
  quote that follows SEND, CALL or PASS. A comma straight after SAY or SHOUT makes it the plain
  goodnight, and another command may follow.
- Any other command runs to the end of the line if it has a quote open at a comma. That's how to
  TRACE or KEEP a word like "1,000".

### The worry
- Each night Milo has one worry, a sentence with one word that matters. The seed picks it from at
  least eight, and it has no effect on the seed's city. The opening mentions it, and TALK at home
  gives the sentence and its word.
- A plain SAY includes it. Your own words go as typed, and count if they have the word. Words match
  as in TRACE. Only what reaches her matters, so a word that a neighbor put in counts too.
- When a goodnight loses the word, you're told on that turn, wherever you are.
- If a goodnight reaches his mother with the word, her reply also answers the worry, and comforts
  him however it's changed on the way.
- He sleeps on the first reply of any sort, and you're told then if he's still worried. Mr. Bell
  whispers a later one to him, which counts.
- The ending says whether he was comforted. If not, it says whether she heard the worry, and if she
  didn't, names everyone who took the word out of a goodnight.
- HINT WORRY gives the next step toward having him both asleep and comforted, or says that it sees
  no way. Followed from the start, it does both on any seed.
- On at least three nights in five, following plain HINT leaves him worried, and the neighbor to
  blame varies from night to night. Where it can, the seed picks a worry that plain HINT would lose.

### Promises
- KEEP and a word has the neighbor on your roof promise to leave that word alone. It takes a turn.
  They promise only after ASK has had them own up to some change tonight. Asking about a
  feud counts only if it gets them to own up, and an ASK before their first change doesn't count.
- The promise covers anybody's message that they pass on, from that very turn. It never puts back a
  word that's already gone, and changes no route or timing.
- They still change each message: their habit moves on to other words, or they add their own.
- Each neighbor keeps one word, so a new promise replaces the old. LOOK and ASK say which.
- KEEP is refused, free and with the reason, at home, on a lit roof, before they've owned up, with
  no word or several, for the word they already keep, and for one that nobody has called tonight,
  unless it's the worry's. "The" or "the word" before it, and "please" after it, aren't counted.
