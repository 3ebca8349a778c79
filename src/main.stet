// The command line. README.md describes it.
import cli
import io
import parallel
import system
import ./generator
import ./records

// Finds a shape in recorded games of Pinch, and shows what was played next.
type Command =
  | generate(count: Count, Generate)  // make up some game records

data Generate {
  seed: Int = 1,         // the same seed gives the same games
  out: cli.FileOrDash?,  // save the records here, instead of printing them
}

type Count = Int where 0 <= it <= 1 << 56, "has to be from 0 to 2^56"

Command is cli.Cli
Generate is cli.Cli { seed as "--seed N", out as "-o --out FILE" }

const games_per_batch = 4096
const batches_at_once = 16

fn write_generated(count: Size, seed: Int, out: Path?) {
  io.save_or_print(out, add => {
    for start in 0..count by games_per_batch * batches_at_once {
      size = min(count - start, games_per_batch * batches_at_once)
      texts = parallel.filled_by(size.ceil_div(games_per_batch), batch => {
        first = start + batch * games_per_batch
        records.format(generator.generate(seed, first, min(games_per_batch, count - first)))
      })

      for text in texts { add(text) }
    }
  })
}

fn run(command: Command) {
  match command {
    :generate(count, options) => write_generated(count, options.seed, options.out?.path())
  }
}

fn main() -> u8 {
  command = cli.read<Command>("shapes") catch e { return cli.report(e) }
  run(command) catch e { return io.report(2, "shapes: {e}") }
  0
}
