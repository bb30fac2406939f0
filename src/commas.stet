// Reads a line, which may have several commands with commas between them.
import ./command { Command, has_own_words, how_to_quit, is_quit, parse }
import ./pieces
import ./quotes
import ./words

// Reads the commands that a line has between its commas.
pub fn parse_line(line: Str) -> List<Command> {
  claim if not line.has(',') { result == [parse(line)] }
  claim result.has(:quit) == is_quit(line)

  // Each command means what it would alone, unless there's a slip, and then no time is spent.
  claim if line.has(',') and not is_mistyped(line) {
    result == split_at_commas(line).map(part => parse(part))
  }

  claim if is_mistyped(line) { stops_before_time_passes(result) }

  if not line.has(',') { return [parse(line)] }
  parts = split_at_commas(line)
  commands = parts.map(part => if is_quit(part) { :unclear(how_to_quit) } else { parse(part) })

  // Mistyping never costs time, and "w,ait" is one key from WAIT. So the whole line is read first.
  if commands.find_where(command => command is :unclear(_)) is some(at)
      and commands[at] is :unclear(advice)
      and commands[..at].any(command => command.can_take_time()) {
    return [:unclear("{advice} The whole line is dropped, because of \"{parts[at].trim()}\".")]
  }

  commands
}

// Some command on the line isn't understood, or is a QUIT that isn't alone.
pub spec fn is_mistyped(line: Str) -> Bool {
  if not line.has(',') { return parse(line) is :unclear(_) }
  any part in split_at_commas(line) { parse(part) is :unclear(_) | :quit }
}

spec fn stops_before_time_passes(commands: [Command]) -> Bool {
  commands.find_where(command => command is :unclear(_)) is some(at)
    and every earlier in commands[..at] { not earlier.can_take_time() }
}

// Returns each command as it would be typed alone.
fn split_at_commas(line: Str) -> List<Text> {
  var parts = List<Text>(), rest = line
  loop {
    (part, after) = rest.cut(',')
    is_command = not is_skipped(part)
    if is_command and after is some(more) and runs_on(part) {
      // GOODNIGHT is the verb as well as Milo's first word, so it has to stand apart from the next.
      is_bare_goodnight = pieces.bare(part.trim()) == "goodnight"
      parts.push(if is_bare_goodnight { "{part.trim()}, {more.trim()}" } else { rest })
      return parts
    }

    if is_command { parts.push(part) }
    rest = after else return parts
  }
}

// Whether a comma after this much of a command is inside a quote, or the player's words for Milo.
fn runs_on(part: Str) -> Bool { quotes.is_left_open(part) or has_own_words(part) }

// It has no word but PLEASE. A question mark by itself is HELP.
fn is_skipped(part: Str) -> Bool {
  part.trim() != "?" and words.split(part).all(word => word == "please")
}
