// What may be on Milo's mind tonight, and what his mother would say to it.
import ./pieces
import ./words

// Each sentence has one word that matters, and some neighbor's habit spoils all of them but
// "tooth".
pub table Worry | word: Str | sentence: Str                       | answer: Str {
  shift         | "okay"    | "Are you okay over there?"          | "I'm right as rain, and I have a flashlight."
  moon          | "moon"    | "I think the moon is following me." | "It follows everyone that it's fond of."
  kiss          | "kiss"    | "You forgot my kiss."               | "Look under your pillow, where I left it."
  shoe          | "sorry"   | "I'm sorry I hid your shoe."        | "I found the shoe, and I was never cross."
  cat           | "cat"     | "The cat hasn't come in."           | "He's in the laundry basket, where he always is."
  growing       | "little"  | "What if I stay little forever?"    | "You've grown an inch since spring. I measured."
  edge          | "roof"    | "What if I roll off the roof?"      | "Mr. Bell has never dropped anybody."
  lump          | "bed"     | "There's something under my bed."   | "That's only your other slipper."
  morning       | "really"  | "Are you really coming back?"       | "Really and truly, and with doughnuts."
  tooth         | "tooth"   | "My tooth is wobbly."               | "It's meant to be. There's a new tooth behind it."
}

pub fn Worry.is_in(self, said: [Text]) -> Bool { pieces.have_word(said, @word) }

expect Set.of(Worry.all.map(worry => "{worry.word}")).size >= 8

test "each sentence has its word just once" {
  worry = each(Worry.all)
  expect words.split(worry.sentence).count(word => word == worry.word) == 1
}
