import tasks
import test_tabs { css, open_tab }
import server/scenarios { TestClient, anonymous, checkpoint, wait }
import ./helpers {
  at_door, confirmed, id_of, invited, invites, link_works, mailed_code, plan_of, sign_in_by_form,
  signed_in, stays_with, with_four_blocks,
}
import ./main { play }
import ./matching
import ./reset
import ./roles { Role }

test "a coordinator invites someone as a warden, demotes them, and disables them"
    with scenarios, test_tabs {
  play(() => {
    (office, since) = (signed_in("admin").open_tab("/account"), checkpoint())
    office.click("People")
    office.type("Their name", "ann")
    office.type("Their email", "ann@example.com")
    office.type("Their role", "warden")
    office.click("Invite")
    anonymous().send(Server.reset.set_password(mailed_code("ann", since), "a-password"))

    ann = signed_in("ann")
    expect ann.send(Server.people.list()).size == 2
    office.click("Change ann@example.com")
    office.click("Make a resident")
    expect ann.send(Server.people.list()) fails e and e.kind is :forbidden
    office.click("Change ann@example.com")
    office.click("Disable")
    office.click("Yes, disable")
    expect ann.send(Server.people.list()) fails e and e.kind is :signed_out
  })
}

test "a warden withdraws an invitation, and disables and enables a resident"
    with scenarios, test_tabs {
  play(() => {
    (ann, (wes, _)) = (confirmed(with_four_blocks(), "ann", 1, 3, 0), invited("wes", :warden))
    code = invites(wes, "di", :resident)
    office = wes.open_tab("/people")
    office.click("Change di@example.com")
    office.click("Withdraw the invitation")
    expect not office.is_visible("di@example.com")
    expect anonymous().send(Server.reset.set_password(code, "a-password")) fails e
      and e.message == "This link has been used or has expired."

    office.click("Change ann@example.com")
    office.click("Disable")
    office.click("Yes, disable")
    expect ann.client.send(Server.account.me()) fails e and e.kind is :signed_out
    office.click("Change ann@example.com")
    office.click("Enable")
    tab = open_tab("/", browser: "phone")
    sign_in_by_form(tab, "ann", "a-password")
    expect tab.texts(css("h1")) == ["Register your household"]
  })
}

test "a warden can't give a role, or change their equals or a coordinator" with scenarios {
  play(() => {
    ((ann, _), _) = (invited("ann", :warden), invited("bo", :warden))
    inviting = Server.people.invite("cy", "cy@example.com", :warden)
    expect ann.send(inviting) fails e and e.kind is :forbidden
    for person in ann.send(Server.people.list()) {
      expect ann.send(Server.people.set_disabled(person.id, true)) fails e and e.kind is :forbidden
    }
  })
}

test "a coordinator can disable another, even the first, but not themselves" with scenarios {
  play(() => {
    ((ann, ann_id), first) = (invited("ann", :coordinator), signed_in("admin"))
    ann.send(Server.people.set_disabled(id_of(ann, "admin"), true))
    expect first.send(Server.people.list()) fails e and e.kind is :signed_out
    expect ann.send(Server.people.set_disabled(ann_id, true)) fails e and e.kind is :forbidden
  })
}

test "nobody is left relying on a host whose account is disabled" with scenarios {
  play(() => {
    warden = with_four_blocks()
    (ann, bo) = (at_door(warden, "ann", 1, 3, 0), confirmed(warden, "bo", 2, 1, 9))
    stays_with(ann, bo, 3)
    warden.send(Server.people.set_disabled(bo.id, true))
    expect plan_of(ann).cover.safe == 0 and plan_of(ann).hosts[0].terms.status is :left
    expect warden.send(Server.matching.search(ann.id, "", 3)).total == 0
  })
}

// ## When a coordinator is disabled or demoted

// Returns the codes of four invitations, of which only Ed's is for a resident.
fn with_four_invitations(admin: TestClient, bo: TestClient) -> List<Text> {
  codes = [
    invites(bo, "cy", :coordinator),
    invites(bo, "di", :resident),
    invites(bo, "ed", :resident),
    invites(admin, "flo", :warden),
  ]
  bo.send(Server.people.set_role(id_of(bo, "di"), :warden))
  codes
}

test "no unused invitation gives a role once a coordinator is disabled or demoted" with scenarios {
  play(() => {
    ((bo, bo_id), admin) = (invited("bo", :coordinator), signed_in("admin"))
    codes = with_four_invitations(admin, bo)
    admin.send(
      each(
        Server.people.set_disabled(bo_id, true),
        Server.people.set_role(bo_id, :warden),
        Server.people.set_role(bo_id, :resident),
      )
    )

    admin.send(Server.people.set_disabled(bo_id, false))
    expect codes.map(link_works) == [false, false, true, false]

    // This is longer than anyone has to wait for another link.
    wait(11m)
    since = checkpoint()
    for name in ["cy", "di", "flo"] {
      anonymous().send(Server.reset.send_link("{name}@example.com"))
      wait(1m)
      expect since.outgoing_calls("MAIL {name}@example.com").is_empty()
      expect link_works(invites(admin, name, :warden))
    }
  })
}

test "a coordinator is told first how many invitations will be withdrawn"
    with scenarios, test_tabs {
  play(() => {
    ((bo, _), admin) = (invited("bo", :coordinator), signed_in("admin"))
    tab = admin.open_tab("/people")
    _ = with_four_invitations(admin, bo)
    (item, yes) = each(("Disable", "Yes, disable"), ("Make a warden", "Yes, demote"))
    for (answer, accounts) in [("Cancel", 6), (yes, 3)] {
      tab.click("Change bo@example.com")
      tab.click(item)
      expect tab.has_text(css("dialog"), "3 invitations will be withdrawn")
      tab.click(answer)
      expect admin.send(Server.people.list()).size == accounts
    }
  })
}

test "disabling a warden, or a coordinator who hasn't joined, withdraws no invitation"
    with scenarios, test_tabs {
  play(() => {
    (_, admin) = (invited("bo", :warden), signed_in("admin"))
    (_, code) = (invites(admin, "cy", :coordinator), invites(admin, "di", :warden))
    tab = admin.open_tab("/people")
    tab.click("Change {each("bo", "cy")}@example.com")
    tab.click("Disable")
    expect not tab.has_text(css("dialog"), "withdrawn")
    tab.click("Yes, disable")
    expect tab.is_visible("disabled") and link_works(code)
  })
}

test "an invitation that's sent just as its sender loses their role doesn't outlast that"
    with scenarios {
  play(() => {
    ((bo, bo_id), admin) = (invited("bo", :coordinator), signed_in("admin"))
    inviting = Server.people.invite("cy", "cy@example.com", :coordinator)
    removing = each(Server.people.set_disabled(bo_id, true), Server.people.set_role(bo_id, :warden))
    simulate(only: [], () => {
      _ = tasks.map_index(2, i => if i == 0 {
        bo.post_call(inviting)
      } else {
        admin.post_call(removing)
      })

      expect not admin.send(Server.people.list()).any(it => it.is_invited)
    })
  })
}

// ## Any order of changes to accounts

// Bo and Cy begin as coordinators who have joined. The rest begin as invited, one to each role.
type Sender = admin | bo | cy
type Target = bo | cy | di | ed | flo
type Move = invite(Role) | join | set_role(Role) | disable | enable

fn has_top_role(person: Person) -> Bool { person.role is :coordinator and not person.is_invited }

// Whether a change that went through disabled or demoted a coordinator who had joined.
fn is_removal(move: Move, target: Person?) -> Bool {
  target is some(it) and has_top_role(it) and move is :disable | :set_role(:resident | :warden)
}

test "a link gives a role only if no coordinator has been disabled or demoted since it was sent" (
  steps: [(Sender, Move, Target); 8],
) with scenarios {
  set_time_limit(2m)

  // Random steps seldom remove a coordinator.
  removals: List<(Sender, Move, Target)> = [(:bo, :set_role(:warden), :cy), (:admin, :disable, :bo)]
  play(() => {
    (admin, _, _) = (signed_in("admin"), invited("bo", :coordinator), invited("cy", :coordinator))
    var unused = Map<Text, Text>(), dead = List<Text>()  // the codes, by name and by themselves
    for (name, role) in [("di", Role.resident), ("ed", :warden), ("flo", :coordinator)] {
      unused[name] = invites(admin, name, role)
    }

    for (sender, move, target) in steps + removals {
      (before, since) = (admin.send(Server.people.list()), checkpoint())
      if before.any(it => it.name == sender.name and it.is_disabled) { continue }
      (client, person) = (signed_in(sender.name), before.first_where(it => it.name == target.name))
      id = person?.id else ""
      reply = client.post_call(match move {
        :invite(role) => Server.people.invite(target.name, "{target.name}@example.com", role)
        :join => Server.reset.set_password(unused.get(target.name) else "", "a-password")
        :set_role(role) => Server.people.set_role(id, role)
        :disable => Server.people.set_disabled(id, true)
        :enable => Server.people.set_disabled(id, false)
      })

      expect reply.status() < 500
      if reply.status() != 200 { continue }
      if move is :invite(_) { unused[target.name] = mailed_code(target.name, since) }
      withdrawn =
        before.filter(it => is_removal(move, person) and it.is_invited and it.role is not :resident)
      dead += withdrawn.map(it => copy unused[it.name])

      // Nobody else's account changes.
      expect admin.send(Server.people.list()).filter(it => it.name != target.name)
        == before.filter(it => it.name != target.name and not withdrawn.has(it))
    }

    expect not dead.any(link_works)
  })
}
