// The other people who have something to say tonight.
import ./cast { Neighbor }
import ./city { City }
import ./pieces { Pieces }

pub table Story | title: Str               | from: Neighbor | to: Neighbor | latest_turn: Size {
  offer         | "Benny's offer"          | :benny         | :juno        | 3
  apology       | "Dot's apology"          | :dot           | :bea         | 9
  proposal      | "Dev's proposal"         | :dev           | :lupe        | 15
  invitation    | "Mr. Havel's invitation" | :havel         | :okafor      | 21
}

// People speak up sooner if either of them will soon be going indoors, but not all at once.
pub fn Story.starts_at(self, city: City) -> Int {
  deadline = min(lights_for(city, @from), lights_for(city, @to))
  max(2 + Int(self), min(@latest_turn, deadline - 12))
}

fn lights_for(city: City, neighbor: Neighbor) -> Size {
  city.lights_at(city.district(city.roof_of(neighbor)))
}

pub table opening(story: Story) -> Str {
  :offer      => "Juno. I got six tubs of ice cream, and it's gonna melt. Bring a big spoon."
  :apology    => "Bea, I'm sorry. It wasn't the cat that broke Mama's teapot. I miss you."
  :proposal   => "Lupe, it's Dev. I love you more than the stars. Will you marry me?"
  :invitation => "Miss Okafor, I got two chairs and I only need one. It's a very good moon."
}

// Each answer depends on whether one word survived the trip.
pub fn Story.answer(self, heard: Pieces) -> Str {
  match self {
    :offer => if pieces.have_word(heard, "cream") {
      "Benny, yes. I can eat all six. Don't tell my dad."
    } else {
      "Benny, I don't know what that is, but yes. Don't tell my dad."
    }
    :apology => if pieces.have_word(heard, "sorry") {
      "Dot, I know. I glued it eleven years ago. I miss you too. Come home for breakfast."
    } else {
      "Dot, if you're soggy, get indoors. I always knew about the teapot. I miss you too."
    }
    :proposal => if pieces.have_word(heard, "marry") {
      "Dev, yes. I'm not gonna sing at this one. I love you."
    } else {
      "Dev, carry you where? If it's the other thing, yes. I love you."
    }
    :invitation => if pieces.have_word(heard, "chairs") {
      "Mr. Havel, I have been able to see that chair for two years. I shall bring a cushion."
    } else {
      "Mr. Havel, I do not care for pears, but I should like to be asked again. Yes."
    }
  }
}

// What the player notices, wherever they are, when the answer gets back.
pub table rejoicing(story: Story) -> Str {
  :offer      => "From the diner roof comes the sound of a man laying out one bowl, with ceremony."
  :apology    => "On the laundry roof, Dot says nothing at all. People remark on it."
  :proposal   => "There's a crash, as of a telescope going over, and then applause from every roof."
  :invitation => "All of Mr. Havel's pigeons go up at once. He has stood up too quickly."
}

pub type Outcome = unheard | heard | answered

pub table epilogue(story: Story, outcome: Outcome) -> Str {
  :offer      | :answered => "Juno ate one and a half tubs of ice cream, and tells people nine."
  :offer      | :heard    => "Juno turned up at Benny's with a spoon. He'd given up on her, and made it soup."
  :offer      | :unheard  => "Benny's ice cream melted. Tomorrow's special is custard."
  :apology    | :answered => "Dot went to her sister's for breakfast. They used the teapot, which leaks."
  :apology    | :heard    => "Dot doesn't know it yet, but her sister has got out a second cup."
  :apology    | :unheard  => "Dot's apology never reached her sister. The cat is still taking the blame."
  :proposal   | :answered => "Dev and Lupe will marry in June, at night, with the lights off."
  :proposal   | :heard    => "Lupe said yes, and several people know. Somebody should tell Dev."
  :proposal   | :unheard  => "Dev's question never reached Lupe. There's an eclipse in August, and he'll try then."
  :invitation | :answered => "Mr. Havel has moved his two chairs a few inches closer together."
  :invitation | :heard    => "Mr. Havel carried both chairs down. Miss Okafor is looking for a cushion."
  :invitation | :unheard  => "Mr. Havel carried both chairs down again. He has the words ready, though."
}

expect Story.proposal.answer(pieces.of("Will you carry me?")).contains("carry you where?")
expect Story.proposal.answer(pieces.of(opening(:proposal))).starts_with("Dev, yes.")
