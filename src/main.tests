// Scenes run the real main on a simulated network, disk and clock.
import server/scenarios
import ./helpers { joined }  // so that stet eval has the helpers

// Starts the server and runs a scene. Put any settings that the server needs here, as in "LIMIT=5".
// `stet eval` uses this only while the scene is its one parameter, and otherwise has no settings.
pub fn play(scene: fn()) { play_with_files([], scene) }

// The same, on a disk that already has these files.
pub fn play_with_files(files: [(Str, [u8])], scene: fn()) {
  settings: [Str] = [
    "ADMIN_EMAIL=admin@example.com",
    "ADMIN_PASSWORD=a-password",
    "SMTP={scenarios.mail_relay_address("smtp")}",
    "MAIL_FROM=app@example.com",
    "SITE_URL=https://app.example",
  ]

  scenarios.run(main, settings: settings, files: files, scene)
}
