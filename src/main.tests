// Scenes run the real main on a simulated network, disk and clock.
import server/rules
import server/scenarios
import ./users { joined }  // so that stet eval has it

// Starts the server and runs a scene.
pub fn play(scene: fn()) { scenarios.run(main, settings: scene_settings(), scene) }

// These add the first coordinator, and send mail to a simulated relay that scenes can read.
fn scene_settings() -> List<Text> {
  [
    "ADMIN_EMAIL=admin@example.com",
    "ADMIN_PASSWORD=a-password",
    "SMTP={scenarios.mail_relay_address("smtp")}",
    "MAIL_FROM=app@example.com",
    "SITE_URL=https://app.example",
  ]
}

// After each start, the invitations have no senders, like those that an earlier release saved.
pub fn play_forgetting_senders(scene: fn()) {
  scenarios.run(forget_senders_and_serve, settings: scene_settings(), scene)
}

fn forget_senders_and_serve() -> u8 {
  forget_senders() catch _ { panic("the store opens") }
  main()
}

fn forget_senders() {
  with saved_state.Store = database.open(state.store_options) {
    database.change(rules.no_caller(), (db, _) => db.senders.clear())
  }
}
