// Connects a session to the terminal. Nothing else in the game reads or prints.
import cli
import io
import ./session { Session }

// The Valley Telephone Company: wire up six villages, and survive their gossip.
// Type "help" in the game for its commands.
data Options {
  seed: Int?,  // play the same valley again
}

Options is cli.Cli

fn main() -> u8 {
  options = cli.read<Options>("valley") catch e { return cli.report(e) }
  play(options.seed else Random.below(1_000_000)) catch e { return io.report(1, "valley: {e}") }
  0
}

fn play(seed: Int) {
  var game = Session.new(seed), input = io.stdin()
  io.write_stdout(game.welcome())
  while not game.has_quit and input.read_line() is some(line) {
    io.write_stdout(game.answer(line.utf8_lossy()))
  }
}
