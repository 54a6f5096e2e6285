// Scenes run the real main on a simulated network, disk and clock.
import server/scenarios
import ./helpers { joined }  // so that stet eval has it

// Starts the server and runs a scene.
pub fn play(scene: fn()) { play_on([], autostart: true, scene) }

// The data folder that an older build wrote, and how long after March 1 a scene takes it up.
pub data OldData { files: [(Str, [u8])], opened_after: Duration }

pub fn play_on_old_data(saved: OldData, autostart: Bool = true, scene: fn()) {
  paths = saved.files.map(((name, _)) => "data/{name}")
  play_on(List.filled_by(paths.size, i => (paths[i][..], saved.files[i].1)), () => {
    scenarios.wait(saved.opened_after)
    if autostart { scenarios.start([]) }
    scene()
  })
}

// `files` are what's on the disk. Without `autostart`, the scene starts the server itself.
pub fn play_on(files: [(Str, [u8])], autostart: Bool = false, scene: fn()) {
  settings: [Str] = [
    "ADMIN_EMAIL=admin@example.com",
    "ADMIN_PASSWORD=a-password",
    "SMTP={scenarios.mail_relay_address("smtp")}",
    "MAIL_FROM=app@example.com",
    "SITE_URL=https://app.example",
  ]

  scenarios.run(main, autostart: autostart, settings: settings, files: files, scene)
}
