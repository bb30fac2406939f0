// What counts as a word, worked out slowly from the rule in README.md, with none of the game's
// code.
import unicode

pub fn plain_words(wording: Str) -> List<Text> {
  // Each character, with any accents or invisible joiners that follow it.
  var signs: List<(Char, Text)> = [(' ', " ")]
  for char in "{wording} ".chars {
    if unicode.category(char).label.starts_with("M") or unicode.is_default_ignorable(char) {
      signs[signs.size - 1].1.push_char(char)
    } else {
      signs.push((char, "{char}"))
    }
  }

  var spaced = ""
  for at in 1..signs.size - 1 {
    (before, char, after) = (signs[at - 1].0, signs[at].0, signs[at + 1].0)
    is_mark = unicode.category(char).label[0] is 'P' | 'S'
    is_inside = (unicode.is_digit(before) and unicode.is_digit(after))
      or ("'’-‐‑".contains("{char}") and unicode.is_letter(before) and unicode.is_letter(after))
    spaced.add(if char.is_space() or (is_mark and not is_inside) { " " } else { signs[at].1 })
  }

  spaced.words().map(word => unicode.lower(word))
}
