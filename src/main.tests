// Runs the real main on a simulated network, disk and clock. The tests that use it are in scenes/.
import server/scenarios

pub fn with_server(scene: fn()) { with_data([], scene) }

// Runs a scene on a server whose data folder begins with these files.
pub fn with_data(files: [(Str, [u8])], scene: fn()) {
  paths = files.map(((name, _)) => "data/{name}")
  scenarios.run(
    main,
    settings: [
      "--listen",
      "127.0.0.1:8090",
      "TOKENS=ann:secret-token-of-ann,bob:secret-token-of-bob",
    ],
    files: List.filled_by(paths.size, i => (paths[i][..], files[i].1)),
    scene,
  )
}
