// Pass It Along the Roofs: reads the commands on each line, and prints what happens.
import cli
import io
import printf
import ./deal
import ./game { Game }
import ./instructions
import ./page { Page }

// A text adventure in a blackout. Type HELP once it has started.
data Options {
  seed: Int?,  // play this night again; without it, the night is a new one
}

Options is cli.Cli { seed as "--seed N" }

fn print(page: Page) {
  for line in page.lines { Console.print(line) }
  Console.print("")
}

fn main() -> u8 {
  options = cli.read<Options>("roofs") catch e { return cli.report(e) }
  seed = options.seed else Random.below(100_000)
  var game = Game.new(deal.city_for(seed)), input = io.stdin()
  print(instructions.opening(game.night, seed))
  while not game.has_quit {
    line = input.read_line()?.utf8_lossy() else "quit"

    // What's typed is printed again as a message, so it mustn't be able to drive the terminal.
    print(game.respond(printf.replace_control_chars(line.words().list().join(" "))))
  }

  0
}
