// Passes the player's lines to the game, and prints its replies.
import cli
import io
import ./builder { DenSize }
import ./game { Game }
import ./puzzle { Puzzle }
import ./wording

// An Arm for Every Egg: lay an octopus's arms so that all of her eggs have care and fresh water.
data Options {
  size: DenSize = :small,  // how large a den to start in
  den: u32?,               // the den's number, or a random one if this is left out
}

Options is cli.Cli { size as "--size", den as "--den NUMBER" }

// A random den gets a number that is short enough to remember.
const random_dens = 10_000

fn main() -> u8 {
  options = cli.read<Options>("octopus") catch e { return cli.report(e) }
  number = options.den else u32(Random.below(random_dens))
  play(Game.new(Puzzle.new(options.size, number))) catch e { return io.report(1, "octopus: {e}") }
  0
}

fn play(take game: Game) {
  Console.print("{wording.welcome}\n\n{game.opening()}\n")
  var input = io.stdin()
  while input.read_line() is some(line) {
    match game.respond(line.utf8_lossy()) {
      :say(text) => Console.print("{text}\n")
      :silence => {}
      :quit => return
    }
  }
}
