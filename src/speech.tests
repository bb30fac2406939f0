// The player's words for Milo, from the line that's typed to the goodnight that he calls.
import ./fixtures { open_city }
import ./game { Game }
import ./spelling { plain_words }

// What Milo calls, if anything, and then all that's printed.
fn outcome(line: Str) -> (Text, Text) {
  var game = Game.new(open_city())
  printed = game.respond(line).lines.join("\n")
  (game.night.air.messages.first()?.call.words.join(" ") else "", printed)
}

fn straightened(text: Str) -> Text { text.replace("“", "\"").replace("”", "\"") }

test "curly double quotes do whatever straight ones do" {
  pieces = ["", "“", "”", "“hi", "Mama.”", "“goodnight”", "“good", "night,”", "“east”", "z,", "”,"]
  verb = each("", "say", "call", "goodnight", "go", "trace", "keep", "“z”,")
  for first in pieces {
    for second in pieces {
      for third in pieces {
        line = "{verb} {first} {second} {third}"
        expect straightened(outcome(line).1) == outcome(straightened(line)).1
      }
    }
  }
}

test "he calls the words as they're typed, and only an opening good night is his goodnight" {
  pieces = [
    "good", "Good", "night", "Night,", "NIGHT!", "night...Mama", "night-light", "(good", "we",
  ]
  for first in pieces {
    for second in pieces {
      for third in pieces {
        typed = "{first} {second} {third}"
        is_greeting = first.ends_with("ood") and plain_words(second)[0] == "night"
        expected = if is_greeting { "{first}{second} {third}" } else { "Goodnight, Mama. {typed}" }
        called = outcome("say {typed}").0
        expect called.lower_ascii().starts_with(expected.lower_ascii().trim_suffix(","))
        expect not called.contains("oodN")
      }
    }
  }
}
