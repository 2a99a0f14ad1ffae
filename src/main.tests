// Scenes run the real main on a simulated network, disk and clock. derbies.tests has examples.
import server/scenarios
import ./account { joined }  // so that stet eval has it

// Starts the server and runs a scene.
pub fn play(scene: fn()) { play_with(admin_settings("admin"), scene) }

// Put any settings that the server always needs here, as in "LIMIT=5".
pub fn play_with(more_settings: [Text], scene: fn()) {
  settings: List<Text> = [
    "SMTP={scenarios.mail_relay_address("smtp")}",
    "MAIL_FROM=app@example.com",
    "SITE_URL=https://app.example",
  ]

  scenarios.run(main, settings: settings + more_settings, scene)
}

// The settings that add an admin, who is then `signed_in(name)`.
pub fn admin_settings(name: Str) -> List<Text> {
  ["ADMIN_EMAIL={name}@example.com", "ADMIN_PASSWORD=a-password"]
}
