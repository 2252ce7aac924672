// One arrangement on a household's page, with whatever the reader can do about it.
import calls
import icons { Icon }
import locale
import widgets/dialog
import ../../src/arrangements { Terms }
import ../../src/blocks { SettlementMap }
import ../../src/plans { Entry }
import ../../src/review { Concern }
import ./entries { is_safe }
import ./hosting { Answer, Room, Yes }
import ./parts { ContactLines, agrees_to_lapses }
import ./settlement
import ./wording

// Which of the two households the page belongs to. A guest's has how many beds it has too many.
pub type Side = guest(surplus: Int) | host(Room)

pub view ArrangementCard(
  entry: Entry,
  side: Side,
  map: SettlementMap,
  may_speak: Bool,
  is_warden: Bool,
) {
  live terms = entry.terms
  live other = if side is :guest(_) { @terms.host } else { @terms.guest }
  live name = wording.party_name(@other)
  live is_unsafe = entry.concerns.has(:same_cluster)

  <li class="card stack arrangement" class.unsafe={@is_unsafe} tabindex="-1">
    <div class="row">
      <hgroup>
        <h3>
          if is_warden and @other is some(other) {
            <a href="/households/{other.id}">{@name}</a>
          } else {
            {@name}
          }
        </h3>
        <p>
          "{wording.beds(@terms.beds)} · {settlement.block_name(map, @other?.block else 0)}"
          if side is :host(_) { " · household of {@terms.guest_people}" }
        </p>
      </hgroup>
      <StatusBadge entry={entry}/>
    </div>
    for concern in entry.concerns { <Advice concern={concern}/> }
    if @is_unsafe and entry.awaits_warden {
      <p class="muted">
        "Until a warden confirms a move, the household counts in its old block too."
      </p>
    }
    if entry.contact is some(contact) {
      <ContactLines door={contact.door} phone={contact.phone} needs={contact.needs}/>
    }
    if entry.unshared is some(contact) {
      <div class="no-print">
        <ContactLines door={contact.door} phone={contact.phone} needs=""/>
        <small class="muted">
          "Only wardens see this until the host says yes. It isn't printed."
        </small>
      </div>
    }
    <div class="row no-print">
      if may_speak {
        match side {
          :guest(surplus) => {
            if surplus > 0 and is_safe(entry) {
              most = min(surplus, @terms.beds)
              <GiveBackForm key={most} terms={@terms} most={most}/>
            }
            <CancelButton terms={@terms}/>
          }
          :host(room) => <HostButtons terms={@terms} answer={room.answer_to(entry)}/>
        }
      }
      if is_warden and (@is_unsafe or not may_speak) { <EndButton terms={@terms}/> }
      <small class="muted end">
        if @terms.status is :asked { "Asked " } else { "Promised " }
        {locale.moment_date(entry.changed_at)}
      </small>
    </div>
  </li>
}

view StatusBadge(entry: Entry) {
  if entry.concerns.has(:same_cluster) {
    <span class="badge danger end">"Not safe"</span>
  } else if entry.terms.status is :accepted {
    <span class="badge success end">"Promised"</span>
  } else {
    <span class="badge warning end">"Waiting for an answer"</span>
  }
}

view Advice(concern: Concern) {
  <p
    class="alert"
    class.danger={concern is :same_cluster}
    class.warning={concern is not :same_cluster}
  >
    <Icon name={icons.triangle_alert}/>
    {wording.advice(concern)}
  </p>
}

view HostButtons(terms: Terms, answer: Answer) {
  live decision = calls.deciding_on(terms)
  live guest = wording.party_name(terms.guest)
  live is_request = terms.status is :asked

  fn say_yes(yes: Yes) {
    if await agrees_to_lapses(yes.lapsing, "Promise your last beds to {@guest}?", "Yes, promise") {
      await Server.arrangements.accept(@decision.seen, yes.beds, yes.beds_in_other_promises)
    }
  }

  fn say_no() {
    if await agrees_to_say_no(@guest, @is_request) {
      await Server.arrangements.decline(@decision.seen)
    }
  }

  (yes_word, no_word) = if @is_request { ("Promise", "Decline") } else { ("Confirm", "Withdraw") }

  match answer {
    :nothing => {}
    :awaits_warden => <span class="muted">
      "You can say yes once a warden has confirmed both households."
    </span>
    :no_beds_left => <span class="muted">"There are no beds left to promise."</span>
    :no_longer_needed => <button
      class="primary"
      aria-label="Close as no longer needed by {@guest}"
      on.click={await Server.arrangements.close_unneeded(@decision.seen)}
    >
      "Close as no longer needed"
    </button>
    :yes(yes) => {
      label = "{yes_word} {wording.beds(yes.beds)}"
      <button class="primary" aria-label="{label} to {@guest}" on.click={await say_yes(yes)}>
        {label}
      </button>
    }
  }
  <button class.small={not @is_request} aria-label="{no_word} {@guest}" on.click={await say_no()}>
    {no_word}
  </button>
}

fn agrees_to_say_no(guest: Text, is_request: Bool) -> Bool {
  (question, accept) = if is_request {
    ("Say no to {guest}?", "Say no")
  } else {
    ("Take back your promise to {guest}?", "Take it back")
  }

  detail = "They'll need another host, and can't ask you again for 30 days."
  await dialog.confirm(question, detail: detail, accept: accept, is_destructive: true)
}

view GiveBackForm(terms: Terms, most: Int) {
  live decision = calls.deciding_on(terms)
  live host = wording.party_name(terms.host)

  fn give_back(beds: Int) {
    question = "Give {wording.beds(beds)} back to {@host}?"
    detail = if beds == terms.beds {
      "That's all that they promised, so it cancels this arrangement."
    } else {
      "You'll keep {wording.beds(terms.beds - beds)} with them."
    }

    if await dialog.confirm(question, detail: detail, accept: "Yes, give back") {
      await Server.arrangements.give_back(@decision.seen, beds)
    }
  }

  <form class="row give-back" on.submit={await give_back(form)}>
    <select name="beds" aria-label="Beds to give back to {@host}">
      for count in reverse 1..=most { <option value={count}>{wording.beds(count)}</option> }
    </select>
    <button class="small" aria-label="Give back to {@host}">"Give back"</button>
  </form>
}

view CancelButton(terms: Terms) {
  live decision = calls.deciding_on(terms)
  live host = wording.party_name(terms.host)

  fn cancel() {
    (question, detail) =
      ("Cancel with {@host}?", "They'll be free to promise these beds to others.")
    if await dialog.confirm(
      question,
      detail: detail,
      accept: "Yes, cancel",
      decline: "Keep it",
      is_destructive: true,
    ) {
      await Server.arrangements.cancel(@decision.seen)
    }
  }

  <button class="small" aria-label="Cancel with {@host}" on.click={await cancel()}>"Cancel"</button>
}

pub view EndButton(terms: Terms) {
  live decision = calls.deciding_on(terms)
  live pair = "{wording.party_name(terms.guest)} with {wording.party_name(terms.host)}"

  fn end() {
    detail = "{@pair}. Both will see that a warden ended it."
    if await dialog.confirm(
      "End this arrangement?",
      detail: detail,
      accept: "End it",
      is_destructive: true,
    ) {
      await Server.arrangements.end(@decision.seen)
    }
  }

  <button class="small" aria-label="End {@pair}" on.click={await end()}>"End arrangement"</button>
}

// The arrangements that have closed lately, so that neither household is left counting on one.
pub view ClosedList(entries: [Entry], side: Side) {
  if not entries.is_empty() {
    <ul class="list closed no-print muted" aria-label="Ended lately">
      for entry in entries.reversed() key entry.terms.id {
        <li>
          <div>
            <span>
              {wording.party_name(
                if side is :guest(_) { entry.terms.host } else { entry.terms.guest }
              )}
            </span>
            <small>
              "{wording.status(entry.terms.status)}, {locale.moment_date(entry.changed_at)}"
            </small>
          </div>
        </li>
      }
    </ul>
  }
}
