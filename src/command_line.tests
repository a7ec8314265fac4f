// --help ends the process from inside main, so these run it in a scene.
import server/scenarios { main_host, run_command }
import ./main

fn has_made_folder() -> Bool {
  main_host().edit_disk(disk => ["knot", "--help", "a", "b"].any(name => disk.is_folder(name)))
}

test "--help prints the usage, and makes no folder" with scenarios {
  scenarios.run(main.main, autostart: false, () => {
    outcome = run_command("--help")
    expect outcome.exit_code == 0 and outcome.stdout.starts_with("usage: knotwork [FOLDER]")
    expect not has_made_folder()
  })
}

test "two arguments are refused, and make no folder" with scenarios {
  scenarios.run(main.main, autostart: false, () => {
    outcome = run_command("a b")
    expect outcome.exit_code == 2 and outcome.stderr.contains("too many arguments")
    expect outcome.stdout == "" and not has_made_folder()
  })
}
