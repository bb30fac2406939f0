// What neighbors fall out over. Any two of them can have any of these quarrels.

pub type Quarrel = ladder | tomatoes | cat | trumpet

// What either side says about the other.
pub fn Quarrel.grievance(self, other: Str) -> Text {
  match self {
    :ladder => "We had a ladder between us, and {other} lost it and says that I did."
    :tomatoes =>
      "Every tomato I grew, gone, one bite out of each. And {other} accuses me of the same!"
    :cat => "That cat is mine, and his name is Admiral. {other} lures him over and calls him Susan."
    :trumpet => "{other} plays the trumpet at four in the morning, and then complains about mine. I don't own a trumpet."
  }
}

// What the witness knows.
pub table truth(quarrel: Quarrel) -> Str {
  :ladder   => "Neither of them lost that ladder. It blew flat, and the ivy has had it for six years."
  :tomatoes => "It's a squirrel that takes their tomatoes. He does one roof and then the other, like a postman."
  :cat      => "That's two cats. They're never out at the same time, because they can't stand each other."
  :trumpet  => "There is no trumpet. It's the water pipe between their buildings, when the bakery starts up."
}

pub fn Quarrel.peace(self, here: Str, there: Str) -> Text {
  match self {
    :ladder =>
      "{here} pulls at the ivy, and it clanks. After a while {there} comes and takes the other end."
    :tomatoes => "{here} and {there} look at the squirrel, who looks back. There's nothing like an enemy in common."
    :cat => "{here} holds up Admiral. {there} holds up Susan. The cats are appalled, but the people begin to laugh."
    :trumpet => "{here} kicks the pipe, and it plays a B flat. \"I'd got to like it,\" {there} admits. \"I thought you were improving.\""
  }
}
