// Runs the real main on a simulated machine, for the tests in src/end_to_end.
import io
import server/scenarios { write_file }
import ./end_to_end/helpers/files { change_files }

// Runs a scene in which the folder logs has these files, and no others.
pub fn with_files(files: [(Str, Str)], scene: fn()) {
  scenarios.run(main, autostart: false, () => {
    change_files(() => io.make_folders("logs"))
    for (name, text) in files { write_file("logs/{name}", text) }
    scene()
  })
}

// The same, for the logs of a, b and c.
pub fn with_logs(a: Str, b: Str, c: Str, scene: fn()) {
  with_files([("a.log", a), ("b.log", b), ("c.log", c)], scene)
}
