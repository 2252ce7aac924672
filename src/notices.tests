import calls { Seen }
import server/scenarios {
  TestClient, checkpoint, kill, last_as_reply, move_clock, set_peer, start, stored_rows, wait,
}
import ./arrangements
import ./blocks
import ./helpers {
  Resident, accepts, asks, at_door, changed, confirmed, confirms, declines, mail_for, plan_of,
  registered, stays_with, terms_of, with_four_blocks,
}
import ./households
import ./main { play }

with scenarios

fn mail_after(step: fn()) -> List<Text> { mail_for(["ann", "bo"], step) }

const unsafe = "One of your arrangements is no longer safe."

test "each household is mailed about what the other does" {
  play(() => {
    warden = with_four_blocks()
    (ann, bo) = (confirmed(warden, "ann", 1, 3, 0), confirmed(warden, "bo", 2, 1, 4))
    expect mail_after(() => _ = asks(ann, bo, 3))
      == ["", "A household has asked to shelter with you."]
    expect mail_after(() => ann.client.send(Server.arrangements.cancel(Seen.of(terms_of(ann, bo)))))
      == ["", changed]
    _ = asks(ann, bo, 3)
    expect mail_after(() => accepts(bo, ann, 3)) == [changed, ""]
    expect mail_after(() => bo.change(it => it.beds = 5)) == ["", ""]
    expect mail_after(() => bo.change(it => it.people = 2)) == ["", ""]
    expect mail_after(() => ann.change(it => it.people = 4)) == ["", changed]
    expect mail_after(() => bo.change(it => it.block = 3)) == [changed, ""]
    expect mail_after(() => bo.change(it => it.block = 1)) == [unsafe, ""]
    expect mail_after(() => {
      if each(true, false) {
        declines(bo, ann)
      } else {
        bo.client.send(Server.households.remove(Seen.of(bo.profile())))
      }
    }) == [changed, ""]
  })
}

test "both are mailed when a link makes their arrangement unsafe" {
  play(() => {
    warden = with_four_blocks()
    (ann, bo) = (confirmed(warden, "ann", 1, 3, 0), confirmed(warden, "bo", 2, 1, 4))
    stays_with(ann, bo, 3)
    expect mail_after(() => _ = warden.send(Server.blocks.link(1, 3))) == ["", ""]
    expect mail_after(() => _ = warden.send(Server.blocks.link(3, 2))) == [unsafe, unsafe]

    expect mail_after(() => _ = warden.send(Server.blocks.link(1, 2))) == ["", ""]
    expect mail_after(() => warden.send(Server.arrangements.end(Seen.of(terms_of(ann, bo)))))
      == [changed, changed]
  })
}

test "a host's new name, door or phone is news for a guest only once they've been accepted" {
  play(() => {
    warden = with_four_blocks()
    (ann, bo) = (confirmed(warden, "ann", 1, 3, 0), confirmed(warden, "bo", 2, 1, 4))
    (is_accepted, detail) = (each(true, false), each("name", "door", "phone"))
    _ = asks(ann, bo, 3)
    if is_accepted { accepts(bo, ann, 3) }
    expect mail_after(() => bo.change(it => it.needs = "Insulin")) == ["", ""]
    for (home, mail) in [(copy ann, ""), (copy bo, if is_accepted { changed } else { "" })] {
      expect mail_after(() => home.change(it => match detail {
        "name" => it.name = "Zanele"
        "door" => it.door = "Blue"
        else => it.phone = ""
      })) == [mail, ""]
    }

    expect plan_of(ann).hosts[0].concerns.is_empty()
  })
}

test "both are mailed when the last link or block between their homes is removed" {
  play(() => {
    warden = with_four_blocks()
    (ann, bo) = (confirmed(warden, "ann", 1, 3, 0), confirmed(warden, "bo", 2, 1, 4))
    _ = asks(ann, bo, 3)
    if each(true, false) { accepts(bo, ann, 3) }
    for (one, other) in [(1, 3), (3, 2), (1, 4), (4, 2)] {
      _ = warden.send(Server.blocks.link(one, other))
    }

    for (block, mail) in [(3, ""), (4, changed)] {
      expect mail_after(() => if each(true, false) {
        warden.send(Server.blocks.unlink(1, block))
      } else {
        warden.send(Server.blocks.remove(block, Seen.of([1, 2])))
      }) == [mail, mail]
    }

    expect plan_of(ann).hosts[0].concerns.is_empty()
  })
}

test "a newcomer is mailed once they're confirmed" {
  play(() => {
    (warden, ann) = (with_four_blocks(), registered("ann", 1, 3, 0))
    expect mail_after(() => warden.send(Server.households.confirm(Seen.of(ann.profile()))))
      == ["You can now ask for a host.", ""]
  })
}

// It may come twice, if the server dies after the relay has taken it.
test "a warning still arrives if the server is killed just after the link is saved" {
  play(() => {
    warden = with_four_blocks()
    stays_with(confirmed(warden, "ann", 1, 3, 0), at_door(warden, "bo", 2, 1, 4), 3)
    wait(1m)
    since = checkpoint()
    _ = warden.send(Server.blocks.link(1, 2))
    kill()
    start([])
    wait(1m)
    expect last_as_reply(since.outgoing_calls("MAIL ann@example.com")).body.starts_with(unsafe)
  })
}

test "a host who confirms one promise over and over can't fill their guest's mailbox" {
  play(() => {
    warden = with_four_blocks()
    (ann, bo) = (confirmed(warden, "ann", 1, 3, 0), confirmed(warden, "bo", 2, 1, 4))
    stays_with(ann, bo, 3)
    (since, confirming) = (checkpoint(), Server.arrangements.accept(Seen.of(terms_of(ann, bo)), 3))
    set_peer("smtp", each(:ok, :slow(3s)))
    for _ in 0..60 {
      bo.client.send(confirming)
      wait(1s)
    }

    wait(5m)
    expect since.outgoing_calls("MAIL ann@example.com").size <= 30
  })
}

// What can be done again and again to have Ann mailed. Each leaves things as they were.
type Pestering = promise_again | resize | move_away | move_next_door | confirm_again

// Ann and Bo stay with each other.
data MutualHosts { warden: TestClient, ann: Resident, bo: Resident }

fn MutualHosts.new() -> MutualHosts {
  warden = with_four_blocks()
  (ann, bo) = (confirmed(warden, "ann", 1, 3, 4), confirmed(warden, "bo", 2, 1, 4))
  stays_with(ann, bo, 3)
  stays_with(bo, ann, 1)
  wait(1m)
  MutualHosts { warden, ann, bo }
}

fn MutualHosts.pester(self, how: Pestering) {
  match how {
    :promise_again => accepts(@bo, @ann, 3)
    :resize => for people in [2, 1] { @bo.change(it => it.people = people) }
    :move_away => for block in [3, 2] { @bo.change(it => it.block = block) }
    :move_next_door => for block in [1, 2] { @bo.change(it => it.block = block) }
    :confirm_again => @warden.send(Server.households.confirm(Seen.of(@ann.profile())))
  }

  if how is :move_away | :move_next_door { confirms(@warden, @bo) }
  wait(1s)
}

test "whatever others do, a household gets 30 mails of a kind at once, and still gets the last news" (
  pattern: [Pestering; 2],
) {
  set_time_limit(3m)
  play(() => {
    (pair, since) = (MutualHosts(), checkpoint())
    for _ in 0..35 {
      for how in pattern { pair.pester(how) }
    }

    sent = since.outgoing_calls("MAIL ann@example.com")
    for notice in Notice.all { expect sent.count(it => it.contains(notice.subject)) <= 30 }

    last_news = checkpoint()
    declines(pair.bo, pair.ann)
    wait(75m)
    expect last_news.outgoing_calls("MAIL ann@example.com").any(it => it.contains(changed))
  })
}

test "mail that can't be sent yet doesn't pile up" {
  play(() => {
    (pair, how) = (MutualHosts(), each(Pestering.all))
    set_peer("smtp", :down)
    for _ in 0..10 { pair.pester(how) }
    expect 1 <= stored_rows("kit_jobs").size <= Notice.all.size
  })
}

test "a warning isn't held up by other mail" {
  play(() => {
    pair = MutualHosts()
    for _ in 0..35 { pair.pester(:promise_again) }
    expect mail_after(() => _ = pair.warden.send(Server.blocks.link(1, 2))) == [unsafe, unsafe]
  })
}

test "the largest host is mailed at once about a request for each of their beds" {
  play(() => {
    warden = with_four_blocks()
    (bo, since) = (confirmed(warden, "bo", 2, 1, 30), checkpoint())
    for number in 1..=30 {
      _ = asks(at_door(warden, "guest {number}", 1, 1, 0), bo, 1)
      wait(1s)
      expect since.outgoing_calls("MAIL bo@example.com").count(it => it.contains("has asked"))
        == number
    }
  })
}

// A relay that's over its quota, or a mailbox that's full, may say that the mail is refused for
// good.
test "a warning arrives once the relay works again, however it failed and for however long" {
  set_time_limit(2m)
  play(() => {
    warden = with_four_blocks()
    stays_with(confirmed(warden, "ann", 1, 3, 0), at_door(warden, "bo", 2, 1, 4), 3)
    wait(1m)
    set_peer("smtp", each(:status(550), :status(554), :status(452), :down))
    _ = warden.send(Server.blocks.link(1, 2))
    wait(20m)
    move_clock(each(1h, 24h * 40))
    wait(20m)

    since = checkpoint()
    set_peer("smtp", :ok)
    wait(20m)
    expect since.outgoing_calls("MAIL ann@example.com").count(it => it.contains(unsafe)) == 1
  })
}
