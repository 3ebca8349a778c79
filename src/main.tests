// These tests run the real main on a simulated machine.
import server/scenarios { CommandResult, read_file, run_command }

fn with_tool(scene: fn()) { scenarios.run(main, autostart: false, files: [], scene) }

test "generate prints or saves the same games for the same seed" with scenarios {
  with_tool(() => {
    printed = run_command("generate 3 --seed 5").stdout
    expect records.parse(printed).size() == 3
    expect run_command("generate 3 --seed 5 -o made") == CommandResult {}
    expect read_file("made") == printed
    expect run_command("generate 3").stdout != printed
    expect run_command("generate 0") == CommandResult {}
    expect run_command("generate -1").exit_code == 2
  })
}
