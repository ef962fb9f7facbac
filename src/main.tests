// Scenes run the real main on a simulated network, disk and clock.
import server/scenarios
import ./testing/accounts { joined }  // so that stet eval has it

pub const first_host: [Str] = ["ADMIN_EMAIL=host@example.com", "ADMIN_PASSWORD=a-password"]

// Starts the server and runs a scene.
pub fn play(scene: fn()) { play_with(first_host, scene) }

pub fn play_without_host(scene: fn()) { play_with([], scene) }

fn play_with(settings: [Str], scene: fn()) {
  for_mail: [Str] = [
    "SMTP={scenarios.mail_relay_address("smtp")}",
    "MAIL_FROM=app@example.com",
    "SITE_URL=https://app.example",
  ]

  scenarios.run(main, settings: settings + for_mail, scene)
}
