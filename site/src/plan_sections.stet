// The two halves of a household's plan: as a guest, and as a host.
import icons { Icon }
import ../../src/blocks { SettlementMap }
import ../../src/plans { Entry, Plan }
import ../../src/review { Cover }
import ./arrangement_card { ArrangementCard, ClosedList, Side }
import ./entries { is_open }
import ./hosting { Room }
import ./suggestions { Suggestions }
import ./wording

// Draws a figure for each person, which is filled in once they have a safe bed.
pub view CoverBanner(cover: Cover) {
  <div class="cover" class.complete={cover.asked + cover.without == 0}>
    <h2>{wording.headline(cover)}</h2>
    <div class="figures" aria-hidden="true">
      for i in 0..cover.safe + cover.asked + cover.without {
        <span class.safe={i < cover.safe} class.asked={cover.safe <= i < cover.safe + cover.asked}>
          <Icon name={if i < cover.safe { icons.bed } else { icons.user }}/>
        </span>
      }
    </div>
  </div>
}

pub view AsGuest(plan: Plan, map: SettlementMap, is_warden: Bool) {
  live side = Side.guest(plan.cover.surplus)

  <div class="stack" id="hosts">
    <h2>"Where to go after a fire"</h2>
    if plan.cover.surplus > 0 {
      <p class="alert warning no-print">
        "This household has been promised {wording.surplus(plan.cover.surplus)}."
        if plan.may_speak {
          " Please give back what it doesn't need, so that others can ask."
        }
      </p>
    }
    <OpenCards entries={plan.hosts} side={@side} plan={plan} map={map} is_warden={is_warden}/>
    if not plan.profile.is_confirmed {
      <p class="muted">"Hosts are suggested once the household is confirmed."</p>
    } else if plan.cover.without > 0 {
      <Suggestions
        guest_id={plan.profile.id}
        needed={plan.cover.without}
        map={map}
        may_ask={plan.may_speak}
      />
    }
    <ClosedList entries={plan.hosts.filter(it => not is_open(it))} side={@side}/>
  </div>
}

pub view AsHost(plan: Plan, map: SettlementMap, is_warden: Bool) {
  live room = Room(plan.profile.details.beds, plan.guests)
  live side = Side.host(@room)

  <div class="stack" id="guests">
    <hgroup>
      <h2>"Room for others"</h2>
      <p>
        if @room.beds == 0 {
          "No beds are offered."
        } else {
          "{@room.promised} of {wording.beds(@room.beds)} promised"
        }
      </p>
    </hgroup>
    <OpenCards entries={plan.guests} side={@side} plan={plan} map={map} is_warden={is_warden}/>
    if @room.beds > 0 and not plan.guests.any(is_open) {
      <p class="muted">"When a household asks for these beds, it will show here."</p>
    }
    <ClosedList entries={plan.guests.filter(it => not is_open(it))} side={@side}/>
  </div>
}

view OpenCards(entries: [Entry], side: Side, plan: Plan, map: SettlementMap, is_warden: Bool) {
  if entries.any(is_open) {
    <ul class="stack cards">
      for entry in entries.filter(is_open) key entry.terms.id {
        <ArrangementCard
          entry={entry}
          side={side}
          map={map}
          may_speak={plan.may_speak}
          is_warden={is_warden}
        />
      }
    </ul>
  }
}
