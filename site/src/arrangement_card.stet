// One arrangement on a household's page, with whatever the reader can do about it.
import calls
import icons { Icon }
import locale
import widgets/dialog
import ../../src/arrangements { Terms }
import ../../src/blocks { SettlementMap }
import ../../src/plans { Entry }
import ../../src/review { Concern }
import ./entries { is_safe }
import ./parts { ContactLines }
import ./settlement
import ./wording

// Which of the two households the page belongs to. A guest's has how many beds it has too many, and
// a host's its numbers of free beds and waiting requests.
pub type Side = guest(surplus: Int) | host(free: Int, waiting: Int)

// `other_beds` are those in the other promises between the same two households.
pub view ArrangementCard(
  entry: Entry,
  other_beds: Int,
  side: Side,
  map: SettlementMap,
  may_speak: Bool,
  is_warden: Bool,
) {
  live terms = entry.terms
  live other = if side is :guest(_) { @terms.host } else { @terms.guest }
  live name = wording.party_name(@other)
  live is_unsafe = entry.concerns.has(:same_cluster)

  <li class="card stack arrangement" class.unsafe={@is_unsafe} tabindex="-1">
    <div class="row">
      <hgroup>
        <h3>
          if is_warden and @other is some(other) {
            <a href="/households/{other.id}">{@name}</a>
          } else {
            {@name}
          }
        </h3>
        <p>
          "{wording.beds(@terms.beds)} · {settlement.block_name(map, @other?.block else 0)}"
          if side is :host(_, _) { " · household of {@terms.guest_people}" }
        </p>
      </hgroup>
      <StatusBadge entry={entry}/>
    </div>
    for concern in entry.concerns { <Advice concern={concern}/> }
    if @is_unsafe and entry.awaits_warden {
      <p class="muted">
        "Until a warden confirms a move, the household counts in its old block too."
      </p>
    }
    if entry.contact is some(contact) {
      <ContactLines door={contact.door} phone={contact.phone} needs={contact.needs}/>
    }
    if entry.unshared is some(contact) {
      <div class="no-print">
        <ContactLines door={contact.door} phone={contact.phone} needs=""/>
        <small class="muted">
          "Only wardens see this until the host says yes. It isn't printed."
        </small>
      </div>
    }
    <div class="row no-print">
      if may_speak {
        match side {
          :guest(surplus) => {
            if surplus > 0 and is_safe(entry) {
              most = min(surplus, @terms.beds)
              <GiveBackForm key={most} terms={@terms} most={most}/>
            }
            <CancelButton terms={@terms}/>
          }
          :host(free, waiting) => <HostButtons
            entry={entry}
            other_beds={other_beds}
            free={free}
            waiting={waiting}
          />
        }
      }
      if is_warden and (@is_unsafe or not may_speak) { <EndButton terms={@terms}/> }
      <small class="muted end">
        if @terms.status is :asked { "Asked " } else { "Promised " }
        {locale.moment_date(entry.changed_at)}
      </small>
    </div>
  </li>
}

view StatusBadge(entry: Entry) {
  if entry.concerns.has(:same_cluster) {
    <span class="badge danger end">"Not safe"</span>
  } else if entry.terms.status is :accepted {
    <span class="badge success end">"Promised"</span>
  } else {
    <span class="badge warning end">"Waiting for an answer"</span>
  }
}

view Advice(concern: Concern) {
  <p
    class="alert"
    class.danger={concern is :same_cluster}
    class.warning={concern is not :same_cluster}
  >
    <Icon name={icons.triangle_alert}/>
    {wording.advice(concern)}
  </p>
}

view HostButtons(entry: Entry, other_beds: Int, free: Int, waiting: Int) {
  live terms = entry.terms
  live decision = calls.deciding_on(@terms)
  live guest = wording.party_name(@terms.guest)
  live is_request = @terms.status is :asked
  live wanted = min(@terms.beds, @terms.guest_people - other_beds)
  live beds = if @is_request { min(@wanted, free) } else { @wanted }

  fn promise(count: Int, counted_on: Int) {
    (left, others) = if @is_request {
      (free - count, waiting - 1)
    } else {
      (free + @terms.beds - count, waiting)
    }

    if left > 0
        or others == 0
        or await dialog.confirm(
          "Promise your last beds to {@guest}?",
          detail: wording.lapse_warning(others),
          accept: "Yes, promise",
        ) {
      await Server.arrangements.accept(@decision.seen, count, counted_on)
    }
  }

  fn decline() {
    (question, accept) = if @is_request {
      ("Say no to {@guest}?", "Say no")
    } else {
      ("Take back your promise to {@guest}?", "Take it back")
    }

    detail = "They'll need another host, and can't ask you again for 30 days."
    if await dialog.confirm(question, detail: detail, accept: accept, is_destructive: true) {
      await Server.arrangements.decline(@decision.seen)
    }
  }

  if not entry.concerns.has(:same_cluster) and (@is_request or not entry.concerns.is_empty()) {
    if entry.awaits_warden {
      <span class="muted">"You can say yes once a warden has confirmed both households."</span>
    } else if @wanted <= 0 {
      <button
        class="primary"
        aria-label="Close as no longer needed by {@guest}"
        on.click={await Server.arrangements.close_unneeded(@decision.seen)}
      >
        "Close as no longer needed"
      </button>
    } else if @beds == 0 {
      <span class="muted">"There are no beds left to promise."</span>
    } else {
      label = if @is_request {
        "Promise {wording.beds(@beds)}"
      } else {
        "Confirm {wording.beds(@beds)}"
      }
      <button
        class="primary"
        aria-label="{label} to {@guest}"
        on.click={await promise(@beds, other_beds)}
      >
        {label}
      </button>
    }
  }

  verb = if @is_request { "Decline" } else { "Withdraw" }

  <button class.small={not @is_request} aria-label="{verb} {@guest}" on.click={await decline()}>
    {verb}
  </button>
}

view GiveBackForm(terms: Terms, most: Int) {
  live decision = calls.deciding_on(terms)
  live host = wording.party_name(terms.host)

  fn give_back(beds: Int) {
    question = "Give {wording.beds(beds)} back to {@host}?"
    detail = if beds == terms.beds {
      "That's all that they promised, so it cancels this arrangement."
    } else {
      "You'll keep {wording.beds(terms.beds - beds)} with them."
    }

    if await dialog.confirm(question, detail: detail, accept: "Yes, give back") {
      await Server.arrangements.give_back(@decision.seen, beds)
    }
  }

  <form class="row give-back" on.submit={await give_back(form)}>
    <select name="beds" aria-label="Beds to give back to {@host}">
      for count in reverse 1..=most { <option value={count}>{wording.beds(count)}</option> }
    </select>
    <button class="small" aria-label="Give back to {@host}">"Give back"</button>
  </form>
}

view CancelButton(terms: Terms) {
  live decision = calls.deciding_on(terms)
  live host = wording.party_name(terms.host)

  fn cancel() {
    (question, detail) =
      ("Cancel with {@host}?", "They'll be free to promise these beds to others.")
    if await dialog.confirm(
      question,
      detail: detail,
      accept: "Yes, cancel",
      decline: "Keep it",
      is_destructive: true,
    ) {
      await Server.arrangements.cancel(@decision.seen)
    }
  }

  <button class="small" aria-label="Cancel with {@host}" on.click={await cancel()}>"Cancel"</button>
}

pub view EndButton(terms: Terms) {
  live decision = calls.deciding_on(terms)
  live pair = "{wording.party_name(terms.guest)} with {wording.party_name(terms.host)}"

  fn end() {
    detail = "{@pair}. Both will see that a warden ended it."
    if await dialog.confirm(
      "End this arrangement?",
      detail: detail,
      accept: "End it",
      is_destructive: true,
    ) {
      await Server.arrangements.end(@decision.seen)
    }
  }

  <button class="small" aria-label="End {@pair}" on.click={await end()}>"End arrangement"</button>
}

// The arrangements that have closed lately, so that neither household is left counting on one.
pub view ClosedList(entries: [Entry], side: Side) {
  if not entries.is_empty() {
    <ul class="list closed no-print muted" aria-label="Ended lately">
      for entry in entries.reversed() key entry.terms.id {
        <li>
          <div>
            <span>
              {wording.party_name(
                if side is :guest(_) { entry.terms.host } else { entry.terms.guest }
              )}
            </span>
            <small>
              "{wording.status(entry.terms.status)}, {locale.moment_date(entry.changed_at)}"
            </small>
          </div>
        </li>
      }
    </ul>
  }
}
