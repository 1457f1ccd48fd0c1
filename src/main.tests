// A scene runs the real main on a simulated network, disk and clock. It starts on 1 March 2027,
// just after 5pm in Singapore.
import server/scenarios { wait }
import ./helpers { joined }  // so that stet eval has it

// Starts the server with no data, and runs a scene.
pub fn play(scene: fn()) {
  settings: [Str] = [
    "ADMIN_EMAIL=owner@example.com",
    "ADMIN_PASSWORD=a-password",
    "SMTP={scenarios.mail_relay_address("smtp")}",
    "MAIL_FROM=app@example.com",
    "SITE_URL=https://app.example",
  ]

  scenarios.run(main, settings: settings, scene)
}

// The last release without rolls saved this. The crew were the owner, Mei of the family, Ann, Bo
// and Cy. Satay had replaced Prata on the owner's ballot alone. Otah's vote against Laksa was open,
// and Ann had voted for Otah. Rojak had been proposed against Satay.
pub const before_rolls = embed "before_rolls/"

// The last release that left a leaver's challenges open saved this, with the same crew. The menu
// was Laksa, Satay and Kopi. Ann had proposed Otah against Laksa, and had then been disabled.
pub const before_leaving = embed "before_leaving/"

// Starts the server on what an earlier release saved in a scene. After eight days, any vote is past
// its week, and the old scene's idempotency keys, which the new one repeats, have expired.
pub fn play_eight_days_on(saved: [(Str, [u8])], scene: fn()) {
  paths = saved.map(((name, _)) => "data/{name}")
  files: List<(Str, [u8])> = List.filled_by(saved.size, i => (paths[i][..], saved[i].1))
  scenarios.run(main, files: files, () => {
    wait(192h, jumps: 2)
    scene()
  })
}
