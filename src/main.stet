// The command line. README.md describes it.
import cli
import io
import system
import ./drawing
import ./follow { Player }
import ./index
import ./line_of_play
import ./listing
import ./records
import ./report
import ./saving
import ./search { Query }
import ./shape { Shape }
import ./source { Source }

// Finds a shape in recorded games of Pinch, and shows what was played next.
type Command =
  | search(Search)  // find a drawing in some games
  // print the board in one game, to look at a match
  | show(games: cli.FileOrDash, game: Count, Show)
  | index(games: cli.FileOrDash, Index)  // check game records, and save them with their masks
  | generate(count: Count, Generate)     // make up some game records

data Search {
  drawing: cli.FileOrDash,  // a file with the pattern, in X O x o * . ? and #
  games: cli.FileOrDash?,   // a file of game records, or an index
  generate: Count?,         // search this many made-up games instead
  seed: Int?,               // the seed for those games, or else 1
  list: Count = 10,         // list this many matches
  all: Bool,                // list every match
  fixed_colors: Bool,       // only let X be Black
  turn: Player?,            // keep only the matches with this player to move
  then: Text?,              // follow these moves in the drawing, as in "O c2, X d2"
}
  where (games is none) != (generate is none), "give either a file of games or --generate",
    seed is none or generate is not none, "--seed only goes with --generate"

data Show {
  move: Count?,  // stop after this move, instead of at the end
}

data Index {
  out: cli.File,  // save the index here
}

data Generate {
  seed: Int = default_seed,  // the same seed gives the same games
  out: cli.FileOrDash?,      // save the records here, instead of printing them
}

type Count = Int where 0 <= it <= 1 << 56, "has to be from 0 to 2^56"

const default_seed = 1

table WrongArgument | message: Str {
  no_such_game      | "there's no game with that number"
  no_such_move      | "the game doesn't have that many moves"
  out_is_input      | "--out is the file of games itself"
}

Command is cli.Cli

Search is cli.Cli {
  drawing as "DRAWING",
  games as "GAMES",
  generate as "--generate N",
  seed as "--seed N",
  list as "-n --list N",
  turn as "--turn PLAYER",
  then as "--then LINE"
}

Show is cli.Cli { move as "--move N" }
Index is cli.Cli { out as "-o --out FILE" }
Generate is cli.Cli { seed as "--seed N", out as "-o --out FILE" }

// If the path can't be looked at, opening it will say why.
fn is_stdin(path: Path?) -> Bool {
  some(named) = path else return true
  io.is_same_file(named, "/dev/stdin") catch _ { false }
}

// Fails if --then or --turn was given more than once. It counts them in the arguments before any
// `--`, since `cli.read` keeps just an option's last value.
fn refuse_repeats() {
  words = Env.args()
  options = words[..words.find_where(word => word == "--") else words.size]
  for name in ["--then", "--turn"] {
    if options.count(word => word.cut('=').0 == name) > 1 {
      fail cli.invalid("shapes", "{system.unquoted_line(name)} can only be given once")
    }
  }
}

fn run_search(options: Search) {
  refuse_repeats()
  if options.games is some(games) and is_stdin(options.drawing.path()) and is_stdin(games.path()) {
    fail cli.invalid("shapes", "only one input can be standard input")
  }

  line = if options.then is some(text) { line_of_play.parse(text) } else { [] }
  drawn = drawing.parse(io.reader_or_stdin(options.drawing.path()).read_all())
  line_of_play.check_inside(line, drawn)
  games = if options.generate is some(count) {
    source.generated(options.seed else default_seed, count)
  } else {
    source.open(options.games?.path())
  }

  most_listed = if options.all { Int.max_value() } else { options.list }
  wanted = Shape(drawn, not options.fixed_colors)
  listing.print_search(Query(wanted, line: line, to_play: options.turn), games, most_listed)
}

fn show_game(take games: Source, number: Size, move: Size?) {
  moves = games.moves_of(number) else fail WrongArgument.no_such_game
  made = moves.slice(0, move else moves.size) else fail WrongArgument.no_such_move
  io.with_stdout(add => add(report.position(made)))
}

fn write_index(input: Path?, out: Path) {
  if io.is_same_file(input else "/dev/stdin", out) { fail WrongArgument.out_is_input }
  saving.save(:index(source.open(input)), out)
}

fn run(command: Command) {
  // Games that are read from somewhere are only saved to a file that was found to be another one.
  claim before saving.save(contents, out) {
    contents is :records(_, _) or (out is some(path) and io.is_same_file(_, path) returned false)
  }

  match command {
    :search(options) => run_search(options)
    :show(games, number, options) => show_game(source.open(games.path()), number, options.move)
    :index(games, options) => write_index(games.path(), options.out.path())
    :generate(count, options) => saving.save(:records(options.seed, count), options.out?.path())
  }
}

fn complain(exit_code: u8, message: Str) -> u8 {
  io.report(exit_code, "shapes: {system.unquoted_line(message)}")
}

fn main() -> u8 {
  command = cli.read<Command>("shapes") catch e { return cli.report(e) }
  run(command) catch e {
    return match e {
      cli.Error(wrong) => cli.report(wrong)
      drawing.Problem(problem) => complain(1, problem.message)
      records.BadRecord(bad) => complain(1, bad.message())
      index.Damaged(_) => complain(1, "the index is damaged or incomplete, so make it again")
      line_of_play.Problem(problem) => complain(2, "--then: {problem.message()}")
      WrongArgument(wrong) => complain(2, wrong.message)
      NoAnswer(_) => complain(2, "it was interrupted")
      io.Error(failure) => complain(2, "{failure}")
    }
  }

  0
}
