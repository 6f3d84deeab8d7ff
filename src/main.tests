// Scenes run the real main on a simulated network, disk and clock.
import server/scenarios
import ./testing/users { principal }  // This is here so that stet eval has it.

// Starts the server and runs a scene. It begins on Monday 1 March 2027, at 2:30 pm in India.
pub fn play(scene: fn()) {
  settings: [Str] = [
    "ADMIN_EMAIL=principal@example.com",
    "ADMIN_PASSWORD=a-password",
    "SMTP={scenarios.mail_relay_address("smtp")}",
    "MAIL_FROM=app@example.com",
    "SITE_URL=https://app.example",
  ]

  scenarios.run(main, settings: settings, scene)
}
