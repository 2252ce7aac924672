// Everyone that one fire could put out of their home, and where each would go. It's made to be
// printed before it's needed.
import locale
import router
import ../../src/blocks { SettlementMap }
import ../../src/plans { Entry }
import ../../src/survey { Evacuee }
import ./entries
import ./layout { Shell }
import ./parts { ContactLines, PrintButton }
import ./settlement
import ./sketch_map { SketchMap, Tag }
import ./wording

view RollCallScreen(block: Int) at "/map/{block}/roll-call" in Shell {
  live map = await Server.blocks.map()
  live roll = await Server.survey.roll_call(block)
  live cluster = settlement.block(@map, block)?.cluster else block
  live people = @roll.sum(it => it.household.people)
  live safe = @roll.sum(it => it.household.safe)
  var opened_at = Clock.now()

  <title>"Roll call"</title>
  <header>
    <hgroup>
      <h1>"If a fire starts in {settlement.block_name(@map, block)}"</h1>
      <p>
        "Roll call for the {settlement.cluster_name(@map, @cluster)}, {locale.moment_date(@opened_at)}"
      </p>
    </hgroup>
    <PrintButton/>
  </header>
  <div class="with-panel">
    <Routes roll={@roll} map={@map} cluster={@cluster}/>
    <dl class="stats">
      <div><dt>"Households at risk"</dt><dd>"{@roll.size}"</dd></div>
      <div><dt>"People"</dt><dd>"{@people}"</dd></div>
      <div><dt>"Have a bed to go to"</dt><dd>"{@safe}"</dd></div>
      <div><dt>"Would need shelter"</dt><dd>"{@people - @safe}"</dd></div>
    </dl>
  </div>
  if @roll.is_empty() {
    <p class="empty">"No household is registered in this cluster."</p>
  }
  for place in settlement.blocks_in(@map, @cluster) {
    here = @roll.filter(it => it.household.block == place.id)
    if here.is_empty() { continue }
    <section>
      <h2>{place.name}</h2>
      <ul class="roll">
        for evacuee in here key evacuee.household.id { <RollLine evacuee={evacuee} map={@map}/> }
      </ul>
    </section>
  }
}

view Routes(roll: [Evacuee], map: SettlementMap, cluster: Int) {
  live stays = roll.flat_map(it => it.hosts)
  live tags =
    entries.safe_beds_by_block(@stays).map((block, count) => Tag { block, text: "takes {count}" })
  live routes = @stays.filter_map(it => (try it.terms.guest?.block, try it.terms.host?.block))

  <SketchMap
    map={map}
    burning={cluster}
    tags={@tags}
    routes={@routes}
    on.block={router.push("/map/{value}/roll-call")}
  />
}

view RollLine(evacuee: Evacuee, map: SettlementMap) {
  live household = evacuee.household
  live contact = evacuee.contact

  <li>
    <div class="who">
      <h3>
        <a href="/households/{@household.id}">{@household.name}</a>
        ", {wording.people(@household.people)}"
        if @household.standing is :unconfirmed { " (not confirmed)" }
      </h3>
      <ContactLines door={@contact.door} phone={@contact.phone} needs={@contact.needs}/>
    </div>
    <div class="where stack">
      for entry in evacuee.hosts key entry.terms.id { <Destination entry={entry} map={map}/> }
      if @household.safe < @household.people {
        <p class="shortfall">"No bed for {wording.people(@household.people - @household.safe)}"</p>
      }
    </div>
  </li>
}

view Destination(entry: Entry, map: SettlementMap) {
  (some(host), some(contact)) = (entry.terms.host, entry.contact) else return

  <div>
    <p class="host">
      "{wording.beds(entry.terms.beds)} with {host.name} in {settlement.block_name(map, host.block)}"
    </p>
    <ContactLines door={contact.door} phone={contact.phone} needs=""/>
  </div>
}
