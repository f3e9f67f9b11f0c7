// These tests, and those in end_to_end/, run the real main on a simulated machine.
import server/scenarios { run_command }
import ./end_to_end/fixtures { with_book }

// Runs a scene on a machine whose folder, book, has just these files.
pub fn with_folder(held: [(Str, Str)], scene: fn()) {
  paths = held.map(((name, _)) => "book/{name}")
  contents = List.filled_by(held.size, at => (paths[at][..], held[at].1.bytes))
  scenarios.run(main, autostart: false, files: contents, scene)
}

test "a mistake in the command stops it" with scenarios {
  with_book(() => {
    ran = run_command(
      each("", "nowhere", "book -w two.txt", "book -o ../x", "book -w one.txt -o one.txt")
    )
    expect ran.exit_code == 2 and ran.stdout == "" and ran.stderr != ""
  })
}
