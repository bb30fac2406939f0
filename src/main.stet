// Pass It Along the Roofs: reads a command from each line, and prints what happens.
import io
import printf
import ./city
import ./game { Game }
import ./page { Page }

fn print(page: Page) {
  for line in page.lines { Console.print(line) }
  Console.print("")
}

fn main() {
  var game = Game.new(city.standard()), input = io.stdin()
  print(game.opening())
  while not game.has_quit {
    line = input.read_line()?.utf8_lossy() else "quit"

    // What's typed is printed again as a message, so it mustn't be able to drive the terminal.
    print(game.respond(printf.replace_control_chars(line.words().list().join(" "))))
  }
}
