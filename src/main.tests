// Scenes run the real main on a simulated network, disk and clock.
import time
import server/scenarios
import ./account { joined }  // so that stet eval has it

// Starts the server and runs a scene.
pub fn play(scene: fn()) {
  settings: [Str] = [
    "ADMIN_EMAIL=admin@example.com",
    "ADMIN_PASSWORD=a-password",
    "SMTP={scenarios.mail_relay_address("smtp")}",
    "MAIL_FROM=app@example.com",
    "SITE_URL=https://app.example",
  ]

  scenarios.run(main, settings: settings, scene)
}

// Lets time pass until the server's clock shows this, as in "2027-03-06T10:00:00Z".
pub fn wait_until(moment: Str) {
  target = time.parse(moment) else panic("that isn't a time")
  scenarios.wait(Duration.from_ms(target.ms() - scenarios.checkpoint().at))
}
