// The command line. README.md describes it.
import cli
import io
import system
import ./drawing
import ./follow { Places }
import ./index
import ./records
import ./report
import ./search { Totals }
import ./shape { Shape }
import ./source { Source }

// Finds a shape in recorded games of Pinch, and shows what was played next.
type Command =
  | search(Search)                       // find a drawing in some games
  | index(games: cli.FileOrDash, Index)  // check game records, and save them with their masks
  | generate(count: Count, Generate)     // make up some game records

data Search {
  drawing: cli.FileOrDash,  // a file with the pattern, in X O x o * . ? and #
  games: cli.FileOrDash?,   // a file of game records, or an index
  generate: Count?,         // search this many made-up games instead
  seed: Int?,               // the seed for those games, or else 1
  list: Count = 10,         // list this many matches
  all: Bool,                // list every match
  fixed_colors: Bool,       // only let X be Black
}
  where (games is none) != (generate is none), "give either a file of games or --generate",
    seed is none or generate is not none, "--seed only goes with --generate",
    drawing.text() != "-" or games?.text() != "-", "only one input can be standard input"

data Index {
  out: cli.File,  // save the index here
}

data Generate {
  seed: Int = default_seed,  // the same seed gives the same games
  out: cli.FileOrDash?,      // save the records here, instead of printing them
}

type Count = Int where 0 <= it <= 1 << 56, "has to be from 0 to 2^56"

const default_seed = 1

Command is cli.Cli

Search is cli.Cli {
  drawing as "DRAWING",
  games as "GAMES",
  generate as "--generate N",
  seed as "--seed N",
  list as "-n --list N"
}

Index is cli.Cli { out as "-o --out FILE" }
Generate is cli.Cli { seed as "--seed N", out as "-o --out FILE" }

fn run_search(options: Search) {
  drawn = drawing.parse(io.reader_or_stdin(options.drawing.path()).read_all())
  games = if options.generate is some(count) {
    source.generated(options.seed else default_seed, count)
  } else {
    source.open(options.games?.path())
  }

  most_listed = if options.all { Int.max_value() } else { options.list }
  print_search(Shape(drawn, not options.fixed_colors), games, most_listed)
}

fn print_search(wanted: Shape, take games: Source, most_listed: Int) {
  places = Places(wanted)
  io.with_stdout(add => {
    var totals = Totals.new(), listed = 0
    loop {
      room = most_listed - listed
      results = games.next_results(batch => search.search(wanted, places, batch, room))
      if results.is_empty() { break }
      for findings in results {
        for (game, found) in findings.listed.first_items(most_listed - listed) {
          if listed == 0 { add(report.match_heading()) }
          add(report.match_line(wanted, totals.games + game + 1, found))
          listed += 1
        }

        totals.add(findings.totals)
      }
    }

    unlisted = totals.overall().matches() - listed
    if listed > 0 {
      add(if unlisted > 0 { "...and {unlisted.with_commas()} more.\n\n" } else { "\n" })
    }

    add(report.summary(wanted.drawing, totals))
  })
}

fn write_records(take games: Source, out: Path?) {
  io.save_or_print(
    out,
    add => loop {
      texts = games.next_results(records.format)
      if texts.is_empty() { break }
      for text in texts { add(text) }
    },
  )
}

type WouldReplaceInput {}

fn write_index(input: Path?, out: Path) {
  if input is some(path) and io.is_same_file(path, out) { fail WouldReplaceInput {} }
  var games = source.open(input)
  io.save_or_print(out, add => {
    var writer = index.Writer.start(add)
    loop {
      blocks = games.next_results(index.encode)
      if blocks.is_empty() { break }
      for block in blocks { writer.write(block, add) }
    }

    writer.finish(add)
  })
}

fn run(command: Command) {
  match command {
    :search(options) => run_search(options)
    :index(games, options) => write_index(games.path(), options.out.path())
    :generate(count, options) =>
      write_records(source.generated(options.seed, count), options.out?.path())
  }
}

fn complain(exit_code: u8, message: Str) -> u8 {
  io.report(exit_code, "shapes: {system.unquoted_line(message)}")
}

fn main() -> u8 {
  command = cli.read<Command>("shapes") catch e { return cli.report(e) }
  run(command) catch e {
    return match e {
      drawing.Problem(problem) => complain(1, problem.message)
      records.BadRecord(bad) => complain(1, bad.message())
      index.Damaged(_) => complain(1, "the index is damaged or incomplete, so make it again")
      WouldReplaceInput(_) => complain(2, "--out is the file of games itself")
      io.Error(failure) => complain(2, "{failure}")
    }
  }

  0
}
