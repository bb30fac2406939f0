// Small helpers for the text that the game prints.

pub fn quoted(said: [Text]) -> Text { "\"{said.join(" ")}\"" }

// Joins names as in "Dot, Bea and Sal".
pub fn listed(names: [Str]) -> Text {
  if names.size < 2 { return names.join("") }
  "{names[..names.size - 1].join(", ")} and {names[names.size - 1]}"
}

pub fn capitalized(text: Str) -> Text {
  first = text.first_bytes(1)
  "{first.upper_ascii()}{text[first.size..]}"
}

expect listed(["a"]) == "a" and listed(["a", "b", "c"]) == "a, b and c"
