// The wardens' table of every open arrangement, and of those that have closed lately.
import calls
import fields
import locale
import extra/data_table { DataTable, FilterOption, Query }
import widgets/toasts
import ../../src/arrangements { Party }
import ../../src/blocks { SettlementMap }
import ../../src/plans { Entry }
import ../../src/put_backs { Offer }
import ../../src/survey
import ./badges { ConcernBadges }
import ./entries
import ./layout { Shell }
import ./parts { agrees_to_lapses }
import ./settlement
import ./wording

table Stage | label: Str {
  flagged   | "Needs another look"
  waiting   | "Waiting"
  promised  | "Promised"
  over      | "Over"
}

data Line {
  id: Text,
  guest: Text,
  from: Text,
  host: Text,
  to: Text,
  beds: Int,
  stage: Stage,
  since: Moment,
}

Line is fields.Fields

fn Line.new(entry: Entry, map: SettlementMap) -> Line {
  terms = entry.terms
  Line {
    id: terms.id,
    guest: wording.party_name(terms.guest),
    from: terms.guest.map(it => settlement.block_name(map, it.block)) else "",
    host: wording.party_name(terms.host),
    to: terms.host.map(it => settlement.block_name(map, it.block)) else "",
    beds: terms.beds,
    stage: stage_of(entry),
    since: entry.changed_at,
  }
}

fn stage_of(entry: Entry) -> Stage {
  if not entry.concerns.is_empty() { return :flagged }
  if not entries.is_open(entry) { return :over }
  if entry.terms.status is :asked { :waiting } else { :promised }
}

fn columns() -> List<data_table.Column> {
  stages = Stage.all.map(it => FilterOption { value: it.name, label: it.label })
  [
    data_table.column("guest", "Guest"),
    data_table.column("from", "From"),
    data_table.column("host", "Host"),
    data_table.column("to", "To"),
    data_table.column("beds", "Beds"),
    data_table.column("stage", "Status", options: stages),
    data_table.column("since", "Since"),
  ]
}

view ArrangementsScreen(
  edit search: Text = "",
  edit filter: Text = "",
  edit sort: Text = "",
  edit page: Int = 1,
  edit page_size: Int = 25,
) at "/arrangements" in Shell {
  live map = await Server.blocks.map()
  live all = await Server.survey.all_arrangements()
  live offers = await Server.put_backs.offers()
  live by_id = Map.of(@all, entry => (entry.terms.id, entry))
  live offer_by_id = Map.of(@offers, offer => (offer.terms.id, offer))
  live query = Query {
    search: @search,
    filter: @filter,
    sort: @sort,
    page: @page,
    page_size: @page_size,
  }

  live lines = @all.map(entry => Line(entry, @map))
  live table = data_table.table(
    @lines,
    line => line.id,
    columns(),
    @query,
    default_sort: "stage,guest",
    on.query: (@search, @filter, @sort, @page, @page_size) = value.parts(),
  )

  <title>"Arrangements"</title>
  <hgroup>
    <h1>"Arrangements"</h1>
    <p>"Only wardens and the two households can see each of these."</p>
  </hgroup>
  <DataTable table={@table} label="Arrangements" empty="Nobody has asked a host yet.">
    view cell(line, field) {
      entry = @by_id.get(line.id) else return
      match field {
        "guest" => <PartyLink party={entry.terms.guest}/>
        "host" => <PartyLink party={entry.terms.host}/>
        "stage" => {
          <StageCell entry={entry}/>
          if @offer_by_id.get(line.id) is some(offer) { " " <PutBackButton offer={offer}/> }
        }
        "since" => "{locale.moment_date(line.since)}"
        else => "{@table.cell_text(line, field)}"
      }
    }
  </DataTable>
}

view PartyLink(party: Party?) {
  if party is some(household) {
    <a href="/households/{household.id}">{household.name}</a>
  } else {
    <span class="muted">{wording.party_name(party)}</span>
  }
}

view StageCell(entry: Entry) {
  match stage_of(entry) {
    :flagged => <ConcernBadges concerns={entry.concerns}/>
    :promised => <span class="badge success">"Promised"</span>
    :waiting => <span class="badge">"Waiting"</span>
    :over => <span class="muted">{wording.status(entry.terms.status)}</span>
  }
}

view PutBackButton(offer: Offer) {
  live decision = calls.deciding_on(offer)
  live guest = wording.party_name(offer.terms.guest)
  live host = wording.party_name(offer.terms.host)

  fn put_back() {
    done = "The promise of {@host} to {@guest} is back."
    question = "Put back the promise of {@host} to {@guest}?"
    if await agrees_to_lapses(offer.lapsing, question, "Yes, put it back") {
      await Server.put_backs.put_back(@decision.seen)

      // The row may have moved to another page of the table.
      toasts.show(done, kind: :success)
    }
  }

  <button class="small" aria-label="Put back {@guest} with {@host}" on.click={await put_back()}>
    "Put back"
  </button>
}
