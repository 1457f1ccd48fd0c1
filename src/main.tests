// A scene runs the real main on a simulated network, disk and clock. It starts on 1 March 2027,
// just after 5pm in Singapore.
import server/scenarios
import ./helpers { joined }  // so that stet eval has it

// Starts the server with no data, and runs a scene.
pub fn play(scene: fn()) {
  settings: [Str] = [
    "ADMIN_EMAIL=owner@example.com",
    "ADMIN_PASSWORD=a-password",
    "SMTP={scenarios.mail_relay_address("smtp")}",
    "MAIL_FROM=app@example.com",
    "SITE_URL=https://app.example",
  ]

  scenarios.run(main, settings: settings, scene)
}
