// Scenes run the real main on a simulated network, disk and clock.
import calls { Edit }
import server/scenarios
import server/scenarios { served_routes }
import ./helpers { at_door, joined, with_four_blocks }
import ./households
import ./state { Details }

// Starts the server and runs a scene. Put any settings that the server needs here, as in "LIMIT=5".
pub fn play(scene: fn()) {
  settings: [Str] = [
    "ADMIN_EMAIL=admin@example.com",
    "ADMIN_PASSWORD=a-password",
    "SMTP={scenarios.mail_relay_address("smtp")}",
    "MAIL_FROM=app@example.com",
    "SITE_URL=https://app.example",
  ]

  scenarios.run(main, settings: settings, scene)
}

// This bounds the work that a text can cause in any export, even one that forgets to limit it.
test "no call takes much more than the largest that the page sends" with scenarios {
  play(() => {
    warden = with_four_blocks()
    (home, wide) = (at_door(warden, "ann", 1, 3, 0), "𝔞")
    longest = Details {
      ..home.profile().details,
      name: wide.repeat(60),
      door: wide.repeat(200),
      needs: wide.repeat(300),
    }

    home.change(it => it = longest)
    _ = warden.send(Server.households.update(home.id, Edit.of(longest, longest)))

    paths = served_routes().map(it => it.1).filter(path => path.starts_with("/_calls/"))
    body = "\{{" ".repeat(65_536)}}"
    expect paths.has("/_calls/matching/search")
    expect paths.filter(path => warden.post(path, body).status() != 413) == ["/_calls/rounds/send"]
    expect warden.post("/_calls/rounds/send", "\{{" ".repeat(8 << 20)}}").status() == 413
    expect joined("bo").post("/_calls/rounds/send", body).status() == 403
  })
}
