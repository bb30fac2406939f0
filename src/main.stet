// Pass It Along the Roofs: reads a command from each line, and prints what happens.
import io
import ./city
import ./game { Game }
import ./page { Page }

fn print(page: Page) {
  for line in page.lines { Console.print(line) }
  Console.print("")
}

fn main() {
  var game = Game.new(city.standard()), input = io.stdin()
  print(game.opening())
  while not game.has_quit {
    line = input.read_line()
    print(game.respond(line?.utf8_lossy() else "quit"))
  }
}
