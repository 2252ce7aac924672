// A warden's first screen: how ready the settlement is, and whom to visit next.
import icons { Icon }
import router
import ../../src/blocks { SettlementMap }
import ../../src/households { Profile }
import ../../src/plans { Entry }
import ../../src/survey { Excerpt, HouseholdRow, Overview, Tally }
import ../../src/visits { VisitRow }
import ./arrangement_card { EndButton }
import ./badges { ConcernBadges, StandingBadge }
import ./layout { Shell }
import ./parts { NewsTime, PhoneLink }
import ./plan_screen { ConfirmButton }
import ./settlement
import ./sketch_map { ClusterName, SketchMap, Tag }
import ./visits_screen { ToldButton, VisitName }
import ./wording

view OverviewScreen() at "/overview" in Shell {
  live map = await Server.blocks.map()
  live overview = await Server.survey.overview()

  <title>"Overview"</title>
  <header>
    <h1>"Who has a bed?"</h1>
    <a class="button" href="/round"><Icon name={icons.handshake}/>"Matching round"</a>
    <a class="button" href="/households/new"><Icon name={icons.plus}/>"Register a household"</a>
  </header>
  if @map.blocks.is_empty() {
    <div class="empty">
      <p>
        "Begin by drawing the settlement's blocks, linking those that touch, and marking each as surveyed."
      </p>
      <a class="button primary" href="/map">"Draw the map"</a>
    </div>
  } else {
    <Totals overview={@overview}/>
    <div class="columns">
      <div class="stack">
        <ToVisit rows={@overview.to_visit} map={@map}/>
        <Uncovered rows={@overview.uncovered} map={@map}/>
      </div>
      <div class="stack">
        <Flagged entries={@overview.flagged}/>
        <Newcomers profiles={@overview.newcomers} map={@map}/>
        <Surplus rows={@overview.with_surplus} map={@map}/>
      </div>
    </div>
    <ByCluster tallies={@overview.tallies} map={@map}/>
  }
}

view Totals(overview: Overview) {
  tallies = overview.tallies

  <dl class="stats">
    <div>
      <dt>"Have a safe bed"</dt>
      <dd>"{tallies.sum(it => it.safe)} of {tallies.sum(it => it.people)}"</dd>
    </div>
    <div><dt>"Households in need"</dt><dd>"{overview.uncovered.total}"</dd></div>
    <div><dt>"To look at again"</dt><dd>"{overview.flagged.total}"</dd></div>
    <div><dt>"Beds still on offer"</dt><dd>"{tallies.sum(it => it.beds_free)}"</dd></div>
  </dl>
}

view ToVisit(rows: Excerpt<VisitRow>, map: SettlementMap) {
  <div class="card stack visits">
    <h2>"Households to visit"</h2>
    if rows.total == 0 { <p class="muted">"Nobody is waiting for a visit."</p> }
    <ul class="list">
      for row in rows.first key row.news.household_id {
        <li tabindex="-1">
          <div>
            <VisitName row={row}/>
            <small>
              "{settlement.block_name(map, row.block)} · {row.door}"
              if not row.phone.is_empty() { " · " <PhoneLink phone={row.phone}/> }
            </small>
            <small>"Latest news: " <NewsTime at={row.news.at}/></small>
          </div>
          <ToldButton row={row}/>
        </li>
      }
    </ul>
    if rows.total > 0 { <a href="/visits">"See the full list of {rows.total}"</a> }
  </div>
}

view Uncovered(rows: Excerpt<HouseholdRow>, map: SettlementMap) {
  <div class="card stack uncovered">
    <h2>"Still need a place to go"</h2>
    if rows.total == 0 {
      <p class="muted">"No confirmed household is short of a bed."</p>
    }
    <ul class="list">
      for row in rows.first {
        <li>
          <div>
            <a href="/households/{row.id}">{row.name}</a>
            <small>
              "{settlement.block_name(map, row.block)} · needs {wording.beds(row.people - row.safe)}"
            </small>
          </div>
          <StandingBadge standing={row.standing}/>
        </li>
      }
    </ul>
    if rows.total > rows.first.size {
      <a href="/households?filter=standing:no_arrangement,standing:waiting,standing:partly_covered">
        "See all {rows.total} households"
      </a>
    }
  </div>
}

view Flagged(entries: Excerpt<Entry>) {
  <div class="card stack flagged">
    <h2>"Arrangements to look at again"</h2>
    if entries.total == 0 { <p class="muted">"Nothing is flagged."</p> }
    <ul class="list">
      for entry in entries.first key entry.terms.id {
        (some(guest), some(host)) = (entry.terms.guest, entry.terms.host) else continue
        <li tabindex="-1">
          <div>
            <span>
              <a href="/households/{guest.id}">{guest.name}</a>
              " with "
              <a href="/households/{host.id}">{host.name}</a>
            </span>
            <small><ConcernBadges concerns={entry.concerns}/></small>
          </div>
          if entry.concerns.has(:same_cluster) { <EndButton terms={entry.terms}/> }
        </li>
      }
    </ul>
    if entries.total > entries.first.size {
      <a href="/arrangements?filter=stage:flagged">"See all {entries.total} arrangements"</a>
    }
  </div>
}

view Newcomers(profiles: Excerpt<Profile>, map: SettlementMap) {
  if profiles.total > 0 {
    <div class="card stack newcomers">
      <h2>"Do they live here?"</h2>
      <ul class="list">
        for profile in profiles.first {
          details = profile.details
          <li tabindex="-1">
            <div>
              <a href="/households/{profile.id}">{details.name}</a>
              <small>"{settlement.block_name(map, details.block)} · {details.door}"</small>
              if profile.last_confirmed is some(earlier) {
                <small><strong>{wording.last_confirmed(earlier, map)}</strong></small>
              }
            </div>
            <ConfirmButton profile={profile}/>
          </li>
        }
      </ul>
      if profiles.total > profiles.first.size {
        <a href="/households?filter=standing:unconfirmed">"See all {profiles.total} newcomers"</a>
      }
    </div>
  }
}

view Surplus(rows: [HouseholdRow], map: SettlementMap) {
  var is_long = false
  live shown = if @is_long { rows.size } else { min(6, rows.size) }

  if not rows.is_empty() {
    <div class="card stack surplus">
      <h2>"More beds than people"</h2>
      <ul class="list">
        for row in rows[..@shown] {
          <li>
            <div>
              <a href="/households/{row.id}">{row.name}</a>
              <small>
                "{settlement.block_name(map, row.block)} · {wording.surplus(row.surplus)}"
              </small>
            </div>
          </li>
        }
      </ul>
      if rows.size > @shown {
        <button class="link" on.click={@is_long = true}>"See all {rows.size} with too many"</button>
      }
    </div>
  }
}

view ByCluster(tallies: [Tally], map: SettlementMap) {
  live tags = tallies
    .filter(it => it.safe < it.people)
    .map(it => Tag { block: it.block, text: "needs {it.people - it.safe}" })

  <section>
    <h2>"Cluster by cluster"</h2>
    <div class="with-panel">
      <SketchMap map={map} tags={@tags} on.block={router.push("/map/{value}/roll-call")}/>
      <ul class="list readiness">
        for cluster in settlement.clusters(map) {
          <ClusterRow cluster={cluster} tallies={tallies} map={map}/>
        }
      </ul>
    </div>
  </section>
}

view ClusterRow(cluster: Int, tallies: [Tally], map: SettlementMap) {
  live block_ids = settlement.blocks_in(map, cluster).map(block => block.id)
  live inside = tallies.filter(it => @block_ids.has(it.block))
  live people = @inside.sum(it => it.people)
  live safe = @inside.sum(it => it.safe)
  live free_elsewhere = tallies.sum(it => it.beds_free) - @inside.sum(it => it.beds_free)

  <li>
    <div>
      <ClusterName map={map} cluster={cluster}/>
      <progress aria-label="People with a safe bed" max={max(1, @people)} value={@safe}></progress>
      <small>"A safe bed for {@safe} of {wording.people(@people)}"</small>
      if @people - @safe > @free_elsewhere {
        <small class="danger">
          "Hosts are needed: other clusters have only {wording.beds(@free_elsewhere)} on offer."
        </small>
      }
    </div>
    <a
      class="button small"
      href="/map/{cluster}/roll-call"
      aria-label="Roll call for the {settlement.cluster_name(map, cluster)}"
    >
      "Roll call"
    </a>
  </li>
}
