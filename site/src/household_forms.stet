// The screens that register a household and change its details.
import calls
import editing { Draft }
import router
import widgets/dialog
import ../../src/account
import ../../src/blocks { SettlementMap }
import ../../src/households
import ../../src/plans
import ../../src/state { Details }
import ./hosting { Room }
import ./layout { Field, Shell }
import ./parts { agrees_to_lapses }

view RegisterScreen() at "/register" in Shell {
  live map = await Server.blocks.map()

  <title>"Register your household"</title>
  <hgroup>
    <h1>"Register your household"</h1>
    <p>"Then you can ask for a place to sleep after a fire, and offer one to others."</p>
  </hgroup>
  <NewHouseholdForm
    map={@map}
    on.add={
      await Server.households.register(value)
      router.replace("/")
    }
  />
}

view RegisterAtDoorScreen() at "/households/new" in Shell {
  live map = await Server.blocks.map()

  <title>"Register a household"</title>
  <hgroup>
    <h1>"Register a household at its door"</h1>
    <p>"This is for people with no account. Wardens will ask and answer for them."</p>
  </hgroup>
  <NewHouseholdForm
    map={@map}
    on.add={
      id = await Server.households.register_at_door(value)
      router.replace("/households/{id}")
    }
  />
}

view NewHouseholdForm(map: SettlementMap, on.add: Details) {
  var draft = Draft<Details>.blank()

  if not map.blocks.any(it => it.is_surveyed) {
    <p class="empty">
      "Households can register once a warden has put their block on the map and surveyed it."
    </p>
  } else {
    <form class="card slim" edits={edit @draft} key={1} on.submit={await on.add(form)}>
      <HouseholdFields map={map} details={edit @draft}/>
      <footer><button class="primary">"Register"</button></footer>
    </form>
  }
}

view EditScreen(id: Text) at "/households/{id}/edit" in Shell {
  live map = await Server.blocks.map()
  live me = await Server.account.me()
  live profile = await Server.households.to_edit(id)
  live plan = await Server.plans.of(id)
  var draft = Draft.of(@profile.details)

  fn lapsing() -> Int {
    beds = @draft.beds.value() else return 0
    Room(@profile.details.beds, @plan.guests).lapsing_if_offering(beds)
  }

  fn go_back() {
    if @me.household_id == id { router.push("/") } else { router.push("/households/{id}") }
  }

  <title>"Change details"</title>
  <h1>"Change details"</h1>
  <form
    class="card slim"
    edits={edit @draft}
    key={id}
    on.submit={
      if await agrees_to_lapses(lapsing(), "Offer no more beds?", "Yes, save") {
        await Server.households.update(id, form)
        go_back()
      }
    }
  >
    if @profile.is_confirmed and not @me.is_warden {
      <p class="alert warning">
        "If you change the name or the block, a warden has to confirm your household again. "
        "Meanwhile your arrangements stand, but you can't make new ones."
      </p>
    }
    <HouseholdFields map={@map} details={edit @draft}/>
    <footer>
      <button type="button" on.click={go_back()}>"Cancel"</button>
      <button class="primary">"Save"</button>
    </footer>
  </form>
}

view HouseholdFields(map: SettlementMap, edit details: Draft<Details>) {
  <Field
    label="Household name"
    hint="What neighbours call you, such as “Dlamini family”."
    value={edit @details.name}
    required
  />
  <div>
    <label>
      "Block"
      <select value={edit @details.block} required>
        <option value="">"Choose a block"</option>
        for block in map.blocks.sorted_by(it => it.name.lower_ascii()) {
          <option value={block.id} disabled={not block.is_surveyed}>
            if block.is_surveyed { {block.name} } else { "{block.name} (not surveyed yet)" }
          </option>
        }
      </select>
    </label>
  </div>
  <div class="columns pair">
    <Field
      label="People who live here"
      hint="Count the children too."
      inputmode="numeric"
      value={edit @details.people}
      required
    />
    <Field
      label="People you could shelter"
      hint="Floor space counts. It can be 0."
      inputmode="numeric"
      value={edit @details.beds}
      required
    />
  </div>
  <p class="alert">
    "The rest is seen only by wardens, hosts that you ask, and guests that you accept."
  </p>
  <Field
    label="How to find the door"
    hint="A number, a colour or a landmark that someone could find in the dark."
    value={edit @details.door}
    required
  />
  <Field label="Phone (optional)" type="tel" value={edit @details.phone}/>
  <Field
    label="What a host should know (optional)"
    hint="Such as a baby, a wheelchair or a dog."
    value={edit @details.needs}
    data-never-store=""
  />
}

// A household can leave by itself, or be removed by a warden.
pub view RemoveButton(profile: households.Profile, is_own: Bool) {
  live decision = calls.deciding_on(profile)

  fn remove() {
    question = "Take {profile.details.name} off the list?"
    detail = "All of its arrangements end, as a guest and as a host, and its details are erased."
    if await dialog.confirm(question, detail: detail, accept: "Remove", is_destructive: true) {
      await Server.households.remove(@decision.seen)
      if is_own { router.replace("/") } else { router.replace("/households") }
    }
  }

  <button class="small ghost" on.click={await remove()}>
    if is_own { "Leave the list" } else { "Remove household" }
  </button>
}
