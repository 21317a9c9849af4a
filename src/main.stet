// Keep Off the Grass: tend a park where every shortcut wears the lawn.
import cli
import io
import ./session { Session }

// Tend a public park for five years. Orders are read from standard input, one to a line.
data Options {
  seed: u64?,  // play the same weather and visitors again
}

Options is cli.Cli { seed as "--seed N" }

fn play(seed: u64) {
  // The game only stops at the end of the input, or when it's told to in full.
  claim if succeeds {
    last io.Reader.read_line returned none
      or (last Session.answer(line: typed) returned _ and session.is_quit_in_full(typed))
  }

  var game = Session(seed), input = io.stdin()
  Console.print("{game.opening()}\nThis is game {seed}.")
  while not game.has_quit {
    Console.print("\n{game.prompt()}")
    line = input.read_line() else return
    text = line.utf8_lossy()
    if not text.is_blank() { Console.print(game.answer(text)) }
  }
}

fn main() -> u8 {
  options = cli.read<Options>("grass") catch e { return cli.report(e) }
  play(options.seed else u64(Random.below(1_000_000))) catch e { return io.report(2, "grass: {e}") }

  0
}
