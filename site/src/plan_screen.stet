// A household's page. It's the first screen for a resident, and a warden can open anyone's.
import calls
import icons { Icon }
import router
import ../../src/account
import ../../src/account { Me }
import ../../src/blocks { SettlementMap }
import ../../src/households { Profile }
import ../../src/plans { Plan }
import ./entries { count_waiting, safe_beds_by_block }
import ./household_forms { RemoveButton }
import ./layout { Shell }
import ./parts { ContactLines, NewsTime, PhoneLink, PrintButton }
import ./plan_sections { AsGuest, AsHost, CoverBanner }
import ./settlement
import ./sketch_map { SketchMap, Tag }
import ./wording

view HomeScreen() at "/" in Shell {
  live me = await Server.account.me()
  live map = await Server.blocks.map()
  live plan = await Server.plans.mine()

  task send_on {
    run while @plan is none

    if @me.is_warden { router.replace("/overview") } else { router.replace("/register") }
  }

  if @plan is some(plan) { <PlanView plan={plan} map={@map} me={@me}/> }
}

view HouseholdScreen(id: Text) at "/households/{id}" in Shell {
  live me = await Server.account.me()
  live map = await Server.blocks.map()
  live plan = await Server.plans.of(id)

  <PlanView plan={@plan} map={@map} me={@me}/>
}

view PlanView(plan: Plan, map: SettlementMap, me: Me) {
  live details = plan.profile.details
  live requests = count_waiting(plan.guests)

  <title>{@details.name}</title>
  <header>
    <hgroup>
      <h1>{@details.name}</h1>
      <p>"{wording.people(@details.people)} in {settlement.block_name(map, @details.block)}"</p>
      if plan.news_at is some(at) { <p>"Latest news: " <NewsTime at={at}/></p> }
    </hgroup>
  </header>
  if not plan.profile.is_confirmed {
    <Unconfirmed profile={plan.profile} map={map} may_confirm={me.is_warden}/>
  }
  if @requests > 0 {
    <div class="alert primary row no-print">
      <span>"{@requests.with_noun("request is", "requests are")} waiting for an answer."</span>
      <a class="end" href="#guests">"Go there"</a>
    </div>
  }
  <CoverBanner cover={plan.cover}/>
  <div class="with-panel">
    <div class="stack plan">
      <AsGuest plan={plan} map={map} is_warden={me.is_warden}/>
      <AsHost plan={plan} map={map} is_warden={me.is_warden}/>
    </div>
    <aside class="stack">
      <WayThere plan={plan} map={map}/>
      <EmergencyCard/>
      <DetailsCard plan={plan} is_own={me.household_id == plan.profile.id}/>
    </aside>
  </div>
}

view Unconfirmed(profile: Profile, map: SettlementMap, may_confirm: Bool) {
  <div class="alert warning row">
    if may_confirm {
      <span>
        if profile.last_confirmed is some(earlier) {
          <strong>"{wording.last_confirmed(earlier, map)}. "</strong>
        }
        "Check that this household lives here. Until then it can't ask or be asked."
      </span>
      <ConfirmButton profile={profile}/>
    } else if profile.last_confirmed is not none {
      <span>
        "A warden will check your name and block again. "
        "Meanwhile your arrangements stand, but you can't make new ones."
      </span>
    } else {
      <span>
        "A warden will check that you live here. After that, hosts will be suggested to you."
      </span>
    }
  </div>
}

pub view ConfirmButton(profile: Profile) {
  live decision = calls.deciding_on(profile)

  <button
    class="end"
    aria-label="Confirm {profile.details.name}"
    on.click={await Server.households.confirm(@decision.seen)}
  >
    <Icon name={icons.check}/>
    "Confirm"
  </button>
}

// The household's block, and those where it has a safe bed.
view WayThere(plan: Plan, map: SettlementMap) {
  live home = plan.profile.details.block
  live beds = safe_beds_by_block(plan.hosts)
  live tags = [Tag { block: @home, text: "Home" }]
    + @beds.map((block, count) => Tag { block, text: wording.beds(count) })

  <SketchMap
    map={map}
    tags={@tags}
    routes={@beds.keys().map(block => (@home, block))}
    is_close_up={true}
    on.block={router.push("/map?block={value}")}
  />
}

view EmergencyCard() {
  <div class="card stack">
    <div class="row"><h2>"If there's a fire"</h2><PrintButton class="small end"/></div>
    <p>
      "Get everyone out first, and warn your neighbours. Then call "
      <PhoneLink phone="112"/>
      " from a cellphone, or the City on "
      <PhoneLink phone="021 480 7700"/> "."
    </p>
  </div>
}

view DetailsCard(plan: Plan, is_own: Bool) {
  live details = plan.profile.details

  <div class="card stack own-details">
    <h2>"Details"</h2>
    <ContactLines door={@details.door} phone={@details.phone} needs={@details.needs}/>
    if not plan.profile.has_account {
      <p class="muted">"They have no account. Talk to them before you ask or answer for them."</p>
    } else if not is_own {
      <p class="muted">"They have an account, so they ask and answer for themselves."</p>
    }
    <div class="row no-print">
      if plan.may_speak {
        <a class="button small" href="/households/{plan.profile.id}/edit">"Change details"</a>
      }
      <RemoveButton profile={plan.profile} is_own={is_own}/>
    </div>
  </div>
}
