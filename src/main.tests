// Scenes run the real main on a simulated network, disk and clock.
import server/members
import server/rules
import server/scenarios
import ./clients { joined }  // so that stet eval has it

// Starts the server and runs a scene.
pub fn play(scene: fn()) { scenarios.run(main, settings: scene_settings(), scene) }

// In this scene, `start(["DISABLED=ID"])` first disables that account as earlier releases did.
pub fn play_with_old_data(scene: fn()) {
  scenarios.run(main_on_old_data, settings: scene_settings(), scene)
}

fn scene_settings() -> List<Text> {
  [
    "ADMIN_EMAIL=admin@example.com",
    "ADMIN_PASSWORD=a-password",
    "SMTP={scenarios.mail_relay_address("smtp")}",
    "MAIL_FROM=app@example.com",
    "SITE_URL=https://app.example",
  ]
}

fn main_on_old_data() -> u8 {
  if Env.get("DISABLED") is some(id) {
    disable_only(id) catch _ { return 1 }
  }

  main()
}

fn disable_only(id: Str) {
  with saved_state.Store = database.open(state.store_options) {
    database.upkeep().run(() => database.change(rules.no_caller(), (_, tx) => {
      members.disable(edit tx, id, members.allowed_by_app(), database)
    }))
  }
}
