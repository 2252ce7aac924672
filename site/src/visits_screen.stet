// The wardens' table of every household that's waiting to be told its news.
import calls { Seen }
import fields
import locale
import extra/data_table { DataTable, Query }
import widgets/dialog
import ../../src/blocks { SettlementMap }
import ../../src/visits { VisitRow }
import ./layout { Shell }
import ./parts { NewsTime, PhoneLink }
import ./settlement
import ./wording

data Line {
  id: Text,
  name: Text,
  block: Text,
  door: Text,
  phone: Text,
  since: Moment,
  news_at: Moment,
}

Line is fields.Fields

fn Line.new(row: VisitRow, map: SettlementMap) -> Line {
  VisitRow { name, door, phone, since, .. } = row
  block = settlement.block_name(map, row.block)
  Line { id: row.news.household_id, name, block, door, phone, since, news_at: row.news.at }
}

fn columns() -> List<data_table.Column> {
  [
    data_table.column("name", "Household"),
    data_table.column("block", "Block", filter: true),
    data_table.column("door", "Door", sortable: false),
    data_table.column("phone", "Phone", sortable: false),
    data_table.column("since", "Waiting since"),
    data_table.column("news_at", "Latest news"),
    data_table.actions_column("Mark as told", width: 130),
  ]
}

view VisitsScreen(
  edit search: Text = "",
  edit filter: Text = "",
  edit sort: Text = "",
  edit page: Int = 1,
  edit page_size: Int = 25,
) at "/visits" in Shell {
  live map = await Server.blocks.map()
  live rows = await Server.visits.list()
  live by_id = Map.of(@rows, row => (row.news.household_id, row))
  live query = Query {
    search: @search,
    filter: @filter,
    sort: @sort,
    page: @page,
    page_size: @page_size,
  }

  live lines = @rows.map(row => Line(row, @map))
  live table = data_table.table(
    @lines,
    line => line.id,
    columns(),
    @query,
    on.query: (@search, @filter, @sort, @page, @page_size) = value.parts(),
  )

  <title>"Households to visit"</title>
  <hgroup>
    <h1>"Households to visit"</h1>
    <p>"They have no email, and their plan has changed. Take each a new copy of it."</p>
  </hgroup>
  <DataTable table={@table} label="Households to visit" empty="Nobody is waiting for a visit.">
    view cell(line, field) {
      row = @by_id.get(line.id) else return
      match field {
        "name" => <VisitName row={row}/>
        "phone" => if not line.phone.is_empty() { <PhoneLink phone={line.phone}/> }
        "since" => "{locale.moment_date(line.since)}"
        "news_at" => <NewsTime at={line.news_at}/>
        "block" | "door" => "{@table.cell_text(line, field)}"
        else => <ToldButton row={row}/>
      }
    }
  </DataTable>
}

pub view VisitName(row: VisitRow) {
  <span>
    <a href="/households/{row.news.household_id}">{row.name}</a>
    if row.has_warning { " " <span class="badge danger">"Unsafe arrangement"</span> }
  </span>
}

pub view ToldButton(row: VisitRow) {
  // The row follows any news that comes while the question is open, so this keeps what was asked.
  fn mark_told() {
    asked_about = row.news
    if await dialog.confirm(
      "Has {row.name} had the plan of {wording.news_time(asked_about.at)}?",
      detail: "That's the time of their latest news. Check that it's at the top of their sheet.",
      accept: "Yes, they have it",
      decline: "Not yet",
    ) {
      // allow(unchecked-edit): the question has just named this news, and no refresh changes it.
      await Server.visits.mark_told(Seen.of(asked_about))
    }
  }

  <button class="small" aria-label="Mark {row.name} as told" on.click={await mark_told()}>
    "Mark as told"
  </button>
}
