// Saving indexes, and reading new, old and damaged ones.
import server/scenarios {
  CommandResult, check_all_or_nothing, read_file, read_file_bytes, run_command, write_file,
}
import ./index
import ./main_helpers { club_games, corner_report, refusal, with_tool }
import ./records
import ./samples { batch_of }
import ./transcripts { Outcome }

// Earlier versions of the program saved these indexes of the club's first two games. The second has
// each game in a block of its own.
const first_index: [u8] = embed "../test/first_version.index"
const second_index: [u8] = embed "../test/second_version.index"

type Results = List<Outcome> where it.size <= 4

// Saves an index with a block for each result. A long comment fills each piece of the records.
fn index_of(results: [Outcome]) -> List<u8> {
  moves = ["b2 c2 c1", "o2 o3 p3"]
  var games = List<Text>()
  for number, result in results { games.push("{result.letter} {moves[number % 2]}\n") }
  write_file("games", games.join("#{" ".repeat(1 << 19)}\n"))
  expect run_command("index games -o saved") == CommandResult {}
  read_file_bytes("saved") else panic("it wasn't saved")
}

// Tries every file that has the front of one index and then the rest of the other. Moving the join
// past a byte that they share would give the same file again.
fn expect_joins_refused(front: [u8], back: [u8]) {
  for at in 0..=min(front.size, back.size) {
    joined = if at > 0 and front[at - 1] != back[at - 1] {
      concat([front[..at], back[at..]])
    } else {
      continue
    }

    if joined == front or joined == back { continue }
    write_file("joined", joined)
    for command in ["search corner joined", "index joined -o converted"] {
      ran = run_command(command)
      expect ran.exit_code == 1 and ran.stdout == "" and ran.stderr.contains("damaged")
    }
  }

  expect read_file_bytes("converted") is none
}

test "an index gives the same report as its records" with scenarios {
  with_tool(() => {
    expect run_command("index club -o club.index") == CommandResult {}
    expect run_command("search corner club.index") == CommandResult { stdout: corner_report }
    expect run_command("index - -o empty.index", input: "") == CommandResult {}
    expect run_command("search corner empty.index").stdout.starts_with("Searched 0 games.")
  })
}

test "a failed index leaves the files as they were" with scenarios {
  with_tool(() => {
    expect run_command("index club -o ./club") == refusal(2, "--out is the file of games itself")
    expect run_command("index - -o club", input: "B a1\nB z1")
      == refusal(1, "line 2: move 1 isn't a cell from a1 to p16")
    expect read_file("club") == club_games
  })
}

test "whatever fails, an index is saved whole or not at all" with scenarios {
  with_tool(() => check_all_or_nothing("index club -o saved", reads: ["search corner saved"]))
}

test "an index in an earlier version is still read and checked" with scenarios {
  with_tool(() => {
    var saved = copy each(first_index, second_index)
    write_file("old", saved)
    expected = run_command("search corner -", input: "B b2 c2 c1\nW o2 o3 p3\n")
    expect run_command("search corner old") == expected
    expect run_command("index old -o new") == CommandResult {}
    expect run_command("search corner new") == expected
    saved[each(40, saved.size - 40, saved.size - 1)] ^= 1
    write_file("old", saved)
    expect run_command("search corner old").exit_code == 1
  })
}

test "an index that's changed, cut short or added to is refused" with scenarios {
  set_time_limit(120s)
  with_tool(() => {
    _ = run_command("index - -o sound", input: "B b2 c2 c1")
    sound = read_file_bytes("sound") else panic("it wasn't saved")
    var damaged = [sound + [0], sound + sound].list()
    for at in 0..sound.size {
      var changed = copy sound
      changed[at] ^= 0x10
      damaged.push(changed)
      if at > 0 { damaged.push(copy sound[..at]) }
    }

    for contents in damaged {
      write_file("damaged", contents)
      ran = run_command("search corner damaged")
      expect ran.exit_code == 1 and ran.stdout == ""
    }
  })
}

test "an index whose first byte has become # isn't taken for one comment" with scenarios {
  with_tool(() => {
    _ = run_command("index - -o saved", input: "B b2 c2 c1")
    var saved = read_file_bytes("saved") else panic("it wasn't saved")
    saved[0] = '#'
    ran = run_command("search corner -", input: saved)
    expect ran.exit_code == 1 and ran.stdout == ""
  })
}

test "an index that has lost a block, or has two out of order, is refused" with scenarios {
  var parts = [copy index.new_signature].list(), writer = index.Writer.new()
  for record in ["B a1", "W b2", "D c3"] {
    contents = batch_of(records.parse(record)).into_bytes()
    parts.push(writer.header(contents) + contents)
  }

  parts.push(writer.header([]))
  with_tool(() => {
    write_file("whole", parts.flatten())
    expect run_command("search corner whole").stdout.starts_with("Searched 3 games.")
    order = each([0, 1, 3, 4].list(), [0, 1, 2, 4].list(), [0, 2, 1, 3, 4].list())
    write_file("damaged", order.flat_map(at => parts[at]))
    expect run_command("search corner damaged")
      == refusal(1, "the index is damaged or incomplete, so make it again")
  })
}

test "a block with the right checksum and the wrong layout is refused" with scenarios {
  contents = batch_of(records.parse("B a1")).into_bytes() + [0]
  var writer = index.Writer.new()
  saved = concat([index.new_signature, writer.header(contents), contents, writer.header([])])
  with_tool(() => {
    write_file("damaged", saved)
    expect run_command("search corner damaged")
      == refusal(1, "the index is damaged or incomplete, so make it again")
  })
}

test "wherever two indexes are joined, a file that's neither is refused" (
  first: Results,
  second: Results,
) with scenarios {
  set_time_limit(120s)
  with_tool(() => expect_joins_refused(index_of(first), index_of(second)))
}

test "so is one that's joined from a new index and an old one" with scenarios {
  with_tool(() => {
    saved = index_of([each(Outcome.all), each(Outcome.all)])
    expect_joins_refused(saved, second_index)
    expect_joins_refused(second_index, saved)
  })
}
