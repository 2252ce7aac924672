// The hosts that a household could ask.
import ../../src/arrangements
import ../../src/blocks { SettlementMap }
import ../../src/matching { PartOfName, Suggestion }
import ./settlement
import ./wording

pub view Suggestions(guest_id: Text, needed: Int, map: SettlementMap, may_ask: Bool) {
  var name: PartOfName = ""
  var is_long = false
  live found = Server.matching.search(guest_id, @name, if @is_long { 30 } else { 3 })

  <div class="card stack suggestions no-print">
    <hgroup>
      <h3>"Suggested hosts for {wording.people(needed)}"</h3>
      <p>
        "Each is in another cluster. Those with the most beds that nobody has asked for come first."
      </p>
    </hgroup>
    if @is_long {
      <input
        type="search"
        aria-label="Find a host by name"
        placeholder="Find a host by name"
        maxlength="60"
        value={edit @name}
      />
    }
    if @found is some(found) {
      <ul class="list">
        for host in found.best {
          <SuggestionRow
            guest_id={guest_id}
            host={host}
            needed={needed}
            map={map}
            may_ask={may_ask}
          />
        }
      </ul>
      if found.total == 0 and @name.is_empty() {
        <p class="empty">
          "There's no host left to ask for now. Wardens can see who is still looking."
        </p>
      } else if found.total == 0 {
        <p class="empty">"No host of that name can be asked for now."</p>
      } else if found.total > found.best.size and not @is_long {
        <button class="link" on.click={@is_long = true}>
          "See more of the {found.total} hosts"
        </button>
      }
    } else {
      <div class="skeleton" style.height="4rem"></div>
    }
  </div>
}

view SuggestionRow(
  guest_id: Text,
  host: Suggestion,
  needed: Int,
  map: SettlementMap,
  may_ask: Bool,
) {
  live wanted = if host.unasked > 0 { host.unasked } else { host.beds }

  <li tabindex="-1">
    <div>
      <strong>{host.name}</strong>
      <small>
        "{settlement.block_name(map, host.block)} · "
        if host.beds >= needed { "Room for everyone" } else { "Room for {host.beds} of {needed}" }
      </small>
      <small>{wording.unasked(host.unasked)}</small>
      if may_ask and @wanted < host.beds {
        <button
          class="link small"
          aria-label="Ask {host.name} for {wording.beds(host.beds)} anyway"
          on.click={await Server.arrangements.ask(guest_id, host.id, host.beds)}
        >
          "Ask for {wording.beds(host.beds)} anyway"
        </button>
      }
    </div>
    if may_ask {
      <button
        aria-label="Ask {host.name}"
        on.click={await Server.arrangements.ask(guest_id, host.id, @wanted)}
      >
        "Ask for {wording.beds(@wanted)}"
      </button>
    }
  </li>
}
