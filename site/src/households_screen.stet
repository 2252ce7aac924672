// The wardens' table of every household.
import fields
import icons { Icon }
import extra/data_table { DataTable, FilterOption, Query }
import ../../src/blocks { SettlementMap }
import ../../src/survey { HouseholdRow, Standing }
import ./badges { StandingBadge }
import ./layout { Shell }
import ./settlement
import ./wording

data Line {
  id: Text,
  name: Text,
  block: Text,
  cluster: Text,
  standing: Standing,
  people: Int,
  safe: Int,
  beds: Int,
  promised: Int,
}

Line is fields.Fields

fn Line.new(row: HouseholdRow, map: SettlementMap) -> Line {
  HouseholdRow { id, name, standing, people, safe, beds, promised, .. } = row
  block = settlement.block_name(map, row.block)
  cluster = settlement.block_name(map, settlement.block(map, row.block)?.cluster else 0)
  Line { id, name, block, cluster, standing, people, safe, beds, promised }
}

fn columns() -> List<data_table.Column> {
  standings = Standing.all.map(it => FilterOption { value: it.name, label: wording.standing(it) })
  [
    data_table.column("name", "Household"),
    data_table.column("standing", "Status", options: standings, cell_class: "card-top"),
    data_table.column("block", "Block", filter: true),
    data_table.column("cluster", "Cluster", filter: true, cell_class: "wide-only"),
    data_table.column("people", "People"),
    data_table.column("safe", "With a safe bed"),
    data_table.column("beds", "Beds offered"),
    data_table.column("promised", "Promised"),
  ]
}

view HouseholdsScreen(
  edit search: Text = "",
  edit filter: Text = "",
  edit sort: Text = "",
  edit page: Int = 1,
  edit page_size: Int = 25,
) at "/households" in Shell {
  live map = await Server.blocks.map()
  live rows = await Server.survey.all_households()
  live query = Query {
    search: @search,
    filter: @filter,
    sort: @sort,
    page: @page,
    page_size: @page_size,
  }

  live lines = @rows.map(row => Line(row, @map))
  live table = data_table.table(
    @lines,
    line => line.id,
    columns(),
    @query,
    default_sort: "standing,name",
    on.query: (@search, @filter, @sort, @page, @page_size) = value.parts(),
  )

  <title>"Households"</title>
  <header>
    <h1>"Households"</h1>
    <a class="button primary" href="/households/new">
      <Icon name={icons.plus}/>"Register a household"
    </a>
  </header>
  <DataTable table={@table} label="Households" empty="No household has registered yet.">
    view cell(line, field) {
      match field {
        "name" => <a class="row-link" href="/households/{line.id}">{line.name}</a>
        "standing" => <StandingBadge standing={line.standing}/>
        else => "{@table.cell_text(line, field)}"
      }
    }
  </DataTable>
}
