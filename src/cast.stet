// The neighbors. The seed decides where each one lives.

pub table Neighbor | alias: Str   | title: Str     | role: Str                | roof: Str {
  okafor           | "teacher"    | "Miss Okafor"  | "the retired teacher"    | "the geranium roof"
  benny            | "cook"       | "Benny"        | "the cook"               | "the diner roof"
  havel            | "widower"    | "Mr. Havel"    | "the shy widower"        | "the pigeon loft"
  pruitt           | "beekeeper"  | "Mrs. Pruitt"  | "who is a little deaf"   | "the beehive roof"
  juno             | "girl"       | "Juno"         | "aged nine and a half"   | "the chalk roof"
  castell          | "lawyer"     | "Mr. Castell"  | "the lawyer"             | "the slate terrace"
  sal              | "announcer"  | "Sal"          | "the ballpark announcer" | "the billboard roof"
  imre             | "poet"       | "Imre"         | "the poet"               | "the garret roof"
  roz              | "dispatcher" | "Roz"          | "the taxi dispatcher"    | "the aerial roof"
  dot              | "gossip"     | "Dot"          | "the gossip"             | "the laundry roof"
  bea              | "worrier"    | "Bea"          | "the worrier"            | "the water tank"
  moss             | "captain"    | "Captain Moss" | "late of the ferry"      | "the flagpole roof"
  lupe             | "singer"     | "Lupe"         | "the wedding singer"     | "the dance hall roof"
  dev              | "student"    | "Dev"          | "the astronomy student"  | "the telescope roof"
}

// What the neighbor is doing while their roof is dark.
pub table scene(neighbor: Neighbor) -> Str {
  :okafor  => "sits very straight among her geraniums, a red pencil behind one ear."
  :benny   => "is grilling the whole contents of his freezer, in order of urgency."
  :havel   => "has carried up two chairs, out of habit, and is sitting in the left one."
  :pruitt  => "is telling her bees about the blackout. Her hearing aid is downstairs, charging."
  :juno    => "has chalked a shark on the tar, life size, and is lying inside it."
  :castell => "has loosened his tie by a quarter of an inch, in view of the emergency."
  :sal     => "stands under a dead billboard, doing play-by-play for two cats."
  :imre    => "lies on his back with a notebook. So far he has crossed out the word 'velvet'."
  :roz     => "has a battery radio at each ear and forty cabs in her head."
  :dot     => "has been taking in the same pillowcase for an hour. You can see a lot from here."
  :bea     => "is counting tins of soup under the water tank, in case this goes on until spring."
  :moss    => "paces the parapet with his hands behind him, keeping the building on course."
  :lupe    => "is still in her sequins. The wedding downstairs stopped halfway through a waltz."
  :dev     => "has waited all his life for a sky like this, and keeps looking at another roof."
}

// What the neighbor is doing once their lights are back.
pub table indoors(neighbor: Neighbor) -> Str {
  :okafor  => "is setting all her clocks, to the second."
  :benny   => "is staring into an empty freezer that hums."
  :havel   => "has turned his lamp off again, and is sitting by the window."
  :pruitt  => "is looking for her hearing aid, which is in her hand."
  :juno    => "is brushing her teeth under protest."
  :castell => "is drafting a letter to the electric company."
  :sal     => "is watching the highlights, and doing them better."
  :imre    => "is sulking under a forty-watt bulb."
  :roz     => "has six telephones ringing, and looks rested."
  :dot     => "is on the phone, telling it all again with improvements."
  :bea     => "is unplugging things, in case of a surge."
  :moss    => "has gone below, and is writing up the log."
  :lupe    => "is finishing the waltz, from the very bar where it stopped."
  :dev     => "is writing down everything he saw, before he stops believing it."
}

// Why the neighbor won't come to the parapet without a candle.
pub table in_the_dark(neighbor: Neighbor) -> Str {
  :okafor  => "has had one hip replaced, and declines to cross a roof that she can't see."
  :benny   => "dropped his good knife somewhere, and is barefoot, and is not moving."
  :havel   => "sits on the top stair. It was always Irena who knew where the candles were."
  :pruitt  => "has upset a hive, or possibly a bucket, and is keeping still until she knows."
  :juno    => "is not scared of the dark. She is guarding the stairs, from under a blanket."
  :castell => "considers an unlit parapet a foreseeable risk, and stays by the door."
  :sal     => "has never worked a night game without floodlights, and has lost his nerve."
  :imre    => "has written about darkness for years, and is dismayed to meet it."
  :roz     => "has spilled her batteries, and is going over the roof on hands and knees."
  :dot     => "is lost among her own wet sheets, and is missing everything."
  :bea     => "has thought of eleven things that could be between her and the parapet."
  :moss    => "will not go on deck without a riding light. It's regulations."
  :lupe    => "is in four-inch heels on a roof with a hole in it somewhere."
  :dev     => "put his glasses down to look through the telescope, and daren't take a step."
}

pub table greeting(neighbor: Neighbor) -> Str {
  :okafor  => "Good evening. I've heard three double negatives since nine, and I can't reach one of them."
  :benny   => "Eat. No? Then talk. Short."
  :havel   => "Oh. Hello. You can have the other chair, if you... It's a good chair. She liked it."
  :pruitt  => "A boy who won't sweep? They never will, dear. Have some honey."
  :juno    => "This is the biggest blackout there's ever been. It goes to the moon. My dad said, nearly."
  :castell => "I'm glad to pass things along, on the understanding that I haven't."
  :sal     => "AND HERE COMES THE SITTER, over the wall, WHAT A NIGHT this kid is having!"
  :imre    => "Don't tell me what it's like. I've almost got what it's like."
  :roz     => "Go ahead, caller. Keep it brief and tell me where you're going."
  :dot     => "I never repeat things. So you'll have to listen carefully the first time."
  :bea     => "You came over that wall in those shoes? Does anyone know where you are?"
  :moss    => "Come aboard. Wind's westerly, so you'll carry well going out. It's the coming home that's hard."
  :lupe    => "No microphone, no band, and the best room I ever played. Listen to that echo."
  :dev     => "That light left before there were people. Do you think... no, never mind. Do you think she likes stars?"
}

// Why the neighbor changes messages as they do.
pub table reason(neighbor: Neighbor) -> Str {
  :okafor  => "I changed nothing. I returned it as they would have wished to have said it. Forty years, and I never let anything go out of my room looking less than it was."
  :benny   => "Long order, cold food. I kept the meat."
  :havel   => "Did I? It was going past, and it was going to someone who could still hear it. I had it ready for Irena for thirty-one years. It seemed a waste."
  :pruitt  => "That's what they said, dear. I did think it was odd, but people are under a lot of strain."
  :juno    => "It has to go really far, so it'll shrink. I was making sure there'd be some left."
  :castell => "I once promised someone something without any qualification at all. I wouldn't want that to happen to anybody else."
  :sal     => "There's always somebody in the last row, kid. I was that somebody. You say it for them."
  :imre    => "It was going by with nothing on. Besides, it's the widest I've ever been published."
  :roz     => "You put something out in the dark, you need to know where it ends and whether it got there. I lost a cab that way."
  :dot     => "Well, it was going that way anyhow. And if I don't bring something, why would anyone call me?"
  :bea     => "Somebody has to say it. It's how I say the other thing. I've never been able to say the other thing."
  :moss    => "That's a message for crossing water, and I rigged it accordingly. Twenty years on that river, and I never lost a passenger."
  :lupe    => "Nobody believes a thing the first time, sweetheart. That's all a chorus is."
  :dev     => "It'll be gone by midnight, all of it, and everyone's looking at each other. I only want them to look up once."
}
