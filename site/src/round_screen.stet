// A matching round: a warden looks over a proposal, leaves out any households, and sends the rest.
import fields
import icons { Icon }
import extra/data_table { DataTable }
import ../../src/blocks { SettlementMap }
import ../../src/placing { Request }
import ../../src/proposals { Line, Proposal, Shortfall }
import ../../src/rounds
import ./layout { Shell }
import ./settlement
import ./wording

// What became of a round. Each line that was skipped is with its reason.
data Outcome { made: Int, skipped: List<(Line, Text)> }

type Stage = drawing_up | refused(Text) | proposed(Proposal) | sent(Outcome)

view RoundScreen() at "/round" in Shell {
  live map = await Server.blocks.map()

  // The proposal isn't live, so the warden sends just the lines that they've looked over.
  var stage = Stage.drawing_up

  task draw_up {
    run while @stage is :drawing_up

    @stage = Stage.proposed(await Server.proposals.draw_up()) catch error {
      :refused(error.message)
    }
  }

  fn send(lines: List<Line>) {
    requests =
      lines.map(it => Request { guest_id: it.guest.id, host_id: it.host.id, beds: it.beds })
    skipped = await Server.rounds.send(requests)
    @stage = :sent(Outcome {
      made: lines.size - skipped.size,
      skipped: skipped.map(it => (lines[it.position], it.reason)),
    })
  }

  <title>"Matching round"</title>
  <header>
    <hgroup>
      <h1>"Matching round"</h1>
      <p>"Ask for all the households without an account at once. Each host still has to answer."</p>
    </hgroup>
    <button disabled={@stage is :drawing_up} on.click={@stage = :drawing_up}>
      <Icon name={icons.refresh_cw}/>"New proposal"
    </button>
  </header>
  match @stage {
    :drawing_up => <div class="skeleton" style.height="12rem"></div>
    :refused(message) => <p class="alert danger" role="alert">{message}</p>
    :proposed(proposal) => <Proposed proposal={proposal} map={@map} on.send={await send(value)}/>
    :sent(outcome) => <Sent outcome={outcome} map={@map}/>
  }
}

view Proposed(proposal: Proposal, map: SettlementMap, on.send: List<Line>) {
  var left_out = Set<Text>()
  live kept = proposal.lines.filter(it => not @left_out.has(it.guest.id))
  live table = data_table.table(
    proposal.lines.map(it => Row(it, map)),
    row => row.id,
    line_columns() + [data_table.actions_column("Include", width: 110)],
  )

  fn include(guest_id: Text, is_included: Bool) {
    if is_included { _ = @left_out.swap_remove(guest_id) } else { @left_out.add(guest_id) }
  }

  <dl class="stats">
    <div><dt>"People placed"</dt><dd>"{proposal.placed}"</dd></div>
    <div><dt>"People left short"</dt><dd>"{proposal.short.sum(it => it.people)}"</dd></div>
  </dl>
  <section class="stack proposed">
    <div class="row">
      <hgroup>
        <h2>"Proposed requests"</h2>
        <p>"Nothing is saved, and nobody is told, until you send them."</p>
      </hgroup>
      <button class="primary end" disabled={@kept.is_empty()} on.click={await on.send(@kept)}>
        "Send {wording.requests(@kept.size)}"
      </button>
    </div>
    <DataTable table={@table} label="Proposed requests" empty="There's no request to propose.">
      view cell(row, field) {
        if field == "actions" {
          <label>
            <input
              type="checkbox"
              aria-label="Include {row.guest}"
              checked={not @left_out.has(row.guest_id)}
              on.change={include(row.guest_id, checked)}
            />
            "Include"
          </label>
        } else {
          "{@table.cell_text(row, field)}"
        }
      }
    </DataTable>
    if not @left_out.is_empty() {
      <p class="alert" role="status">
        "With {@left_out.size.with_noun("household", "households")} left out, this asks for {wording.beds(@kept.sum(it => Int(it.beds)))}."
      </p>
    }
  </section>
  <LeftShort proposal={proposal} map={map}/>
}

data Row {
  id: Text,
  guest_id: Text,
  guest: Text,
  from: Text,
  host: Text,
  to: Text,
  beds: Int,
  reason: Text,
}

Row is fields.Fields

fn Row.new(line: Line, map: SettlementMap, reason: Str = "") -> Row {
  Line { guest, host, beds } = line
  Row {
    id: "{guest.id} {host.id}",
    guest_id: guest.id,
    guest: guest.name,
    from: settlement.block_name(map, guest.block),
    host: host.name,
    to: settlement.block_name(map, host.block),
    beds,
    reason,
  }
}

fn line_columns() -> List<data_table.Column> {
  [
    data_table.column("guest", "Household"),
    data_table.column("from", "From"),
    data_table.column("host", "Host"),
    data_table.column("to", "To"),
    data_table.column("beds", "Beds"),
  ]
}

view LeftShort(proposal: Proposal, map: SettlementMap) {
  live table =
    data_table.table(proposal.short.map(it => ShortRow(it, map)), row => row.id, short_columns())

  <section class="stack short">
    <h2>"Left short"</h2>
    if proposal.short.is_empty() {
      <p class="muted">"Nobody is left short."</p>
    } else {
      <ul class="list slim" aria-label="Left short in each cluster">
        for it in proposal.short_by_cluster {
          <li>
            <div>{settlement.cluster_name(map, it.cluster)}</div>
            <strong>"{wording.beds(it.people)} short"</strong>
          </li>
        }
      </ul>
      <DataTable table={@table} label="Households left short"/>
    }
  </section>
}

data ShortRow { id: Text, name: Text, block: Text, cluster: Text, people: Int }

ShortRow is fields.Fields

fn ShortRow.new(short: Shortfall, map: SettlementMap) -> ShortRow {
  Shortfall { household, cluster, people } = short
  ShortRow {
    id: household.id,
    name: household.name,
    block: settlement.block_name(map, household.block),
    cluster: settlement.block_name(map, cluster),
    people,
  }
}

fn short_columns() -> List<data_table.Column> {
  [
    data_table.column("name", "Household"),
    data_table.column("block", "Block"),
    data_table.column("cluster", "Cluster", filter: true),
    data_table.column("people", "Short by"),
  ]
}

view Sent(outcome: Outcome, map: SettlementMap) {
  live rows = outcome.skipped.map(((line, reason)) => Row(line, map, reason: reason))
  live table = data_table.table(
    @rows,
    row => row.id,
    line_columns() + [data_table.column("reason", "Why", cell_class: "wrap")],
  )

  <p
    class="alert"
    class.success={@rows.is_empty()}
    class.warning={not @rows.is_empty()}
    role="status"
  >
    "Sent {wording.requests(outcome.made)}."
    if not @rows.is_empty() { " Skipped {@rows.size}, and asked nothing in their place." }
  </p>
  if not @rows.is_empty() {
    <section class="stack skipped">
      <h2>"Skipped"</h2>
      <DataTable table={@table} label="Skipped requests"/>
    </section>
  }
}
