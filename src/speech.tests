// The player's words for Milo, from the line that's typed to the goodnight that he calls.
import ./fixtures { night_of, open_city }
import ./game { Game }
import ./night { Night }
import ./player { enter }
import ./spelling { plain_words }

// What Milo calls, if anything, and then all that's printed.
fn outcome(line: Str) -> (Text, Text) {
  var game = Game.new(open_city())
  printed = game.respond(line).lines.join("\n")
  (game.night.air.messages.first()?.call.wording.join(" ") else "", printed)
}

fn straightened(text: Str) -> Text { text.replace("“", "\"").replace("”", "\"") }

test "curly double quotes do whatever straight ones do" {
  pieces = ["", "“", "”", "“hi", "Mama.”", "“goodnight”", "“good", "night,”", "“east”", "z,", "”,"]
  verb = each("", "say", "call", "goodnight", "go", "trace", "keep", "“z”,")
  for first in pieces {
    for second in pieces {
      for third in pieces {
        line = "{verb} {first} {second} {third}"
        expect straightened(outcome(line).1) == outcome(straightened(line)).1
      }
    }
  }
}

test "he calls the words as they're typed, and only an opening good night is his goodnight" {
  pieces = [
    "good", "Good", "night", "Night,", "NIGHT!", "night...Mama", "night-light", "(good", "we",
  ]
  for first in pieces {
    for second in pieces {
      for third in pieces {
        typed = "{first} {second} {third}"
        is_greeting = first.ends_with("ood") and plain_words(second)[0] == "night"
        expected = if is_greeting { "{first}{second} {third}" } else { "Goodnight, Mama. {typed}" }
        called = outcome("say {typed}").0
        expect called.lower_ascii().starts_with(expected.lower_ascii().trim_suffix(","))
        expect not called.contains("oodN")
      }
    }
  }
}

test "passing the time isn't a message" {
  var game = Game.new(open_city())
  _ = enter(
    edit game,
    each("pass the time", "pass", "send candle", "call Dot", "about the goodnight"),
  )
  expect game.night == Night.new(open_city())
}

test "passing it along sends Milo's own words" {
  var game = Game.new(open_city())
  expect enter(edit game, each("pass it along", "call Mama", "send the goodnight", "goodnight"))
    .contains("\"Goodnight, Mama. My tooth is wobbly. Me and Bear can't sleep.")
}

test "Milo calls the words that he's given" {
  given = each("I have a good nightlight", "Hello (I miss you)", "Bear says \"hi\"")
  var game = Game.new(open_city())
  expect enter(edit game, "say {given}").contains("\"Goodnight, Mama. {given}.\"")
}

test "neither curly quotes nor a good night garble his goodnight" {
  (line, called) = each(
    ("say “Goodnight, Mama. I want my kiss.”", "Goodnight, Mama. I want my kiss."),
    ("call “hello, wait”", "Goodnight, Mama. Hello, wait."),
    ("say Good Night Mama", "Goodnight Mama."),
    ("say we had a good night at the park", "Goodnight, Mama. We had a good night at the park."),
  )
  var game = night_of(3)
  printed = game.respond(line).lines
  expect printed.has("    \"{called}\"") and printed[printed.size - 1].starts_with("-- 9:03, ")
}

test "nothing that's typed is altered before a neighbor has it, apart from capitals" {
  pieces = "good nightgown nights (so) \"hi\" 'oh' :) né? 3.5 well... Mr.".words().list()
  for first in pieces {
    for last in pieces {
      var game = Game.new(open_city())
      _ = game.respond("say {first} {last}")
      expect game.night.air.messages[0].call.wording.join(" ")
        .lower_ascii()
        .contains("{first} {last}".lower_ascii())
    }
  }
}

test "the player's own words get no worry added, even if they only say goodnight to Mama" {
  expect outcome("say goodnight to Mama").0 == "Goodnight to Mama."
}
