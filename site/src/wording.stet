// How the screens put things into words.
import locale
import ../../src/arrangements { Party }
import ../../src/blocks { SettlementMap }
import ../../src/review { Concern, Cover }
import ../../src/state { Identity, Status }
import ../../src/survey { Standing }
import ./settlement

pub fn people(count: Int) -> Text { count.with_noun("person", "people") }
pub fn beds(count: Int) -> Text { count.with_noun("bed", "beds") }
pub fn requests(count: Int) -> Text { count.with_noun("request", "requests") }

pub fn surplus(count: Int) -> Text { "{beds(count)} too many" }

pub fn unasked(count: Int) -> Text {
  if count == 0 { "No unasked beds" } else { count.with_noun("unasked bed", "unasked beds") }
}

pub fn lapse_warning(count: Int) -> Text {
  "No bed will be left free, so {count.with_noun("waiting request", "waiting requests")} will lapse. They'll be told that the host was full."
}

// This is to the second, since a warden tells one printed plan from the next by it.
pub fn news_time(at: Moment) -> Text { locale.date_time(at, time_style: :medium) }

pub fn party_name(party: Party?) -> Text { party?.name else "A household that has left" }

pub fn last_confirmed(as_whom: Identity, map: SettlementMap) -> Text {
  "Last confirmed as {as_whom.name} in {settlement.block_name(map, as_whom.block)}"
}

pub table status(of: Status) -> Str {
  :asked     => "Waiting for an answer"
  :accepted  => "Promised"
  :declined  => "Declined"
  :withdrawn => "Withdrawn by the host"
  :cancelled => "Cancelled by the guest"
  :ended     => "Ended by a warden"
  :left      => "Ended when a household left"
  :lapsed    => "Lapsed because the host was full"
  :unneeded  => "Closed as no longer needed"
}

pub table standing(of: Standing) -> Str {
  :no_arrangement => "No arrangement"
  :waiting        => "Waiting"
  :partly_covered => "Partly covered"
  :unconfirmed    => "Not confirmed"
  :covered        => "Covered"
}

pub table concern(of: Concern) -> Str {
  :same_cluster => "Same cluster"
  :moved        => "Moved"
  :size_changed => "Size changed"
  :unanswered   => "No answer"
  :overdue      => "Due for a check"
}

pub table advice(on: Concern) -> Str {
  :same_cluster => "These homes are now in the same cluster, so one fire could reach both. Don't count on these beds."
  :moved        => "One of the households has moved to another block. The host should confirm again."
  :size_changed => "The number of people has changed. The host should confirm again."
  :unanswered   => "This request has waited a week or more."
  :overdue      => "This was promised six months ago or more. The host should confirm that it still stands."
}

pub fn headline(cover: Cover) -> Text {
  everyone = cover.safe + cover.asked + cover.without
  if cover.safe == everyone { return "Everyone has a bed across a firebreak" }
  if cover.safe > 0 { return "A safe bed for {cover.safe} of {people(everyone)}" }
  if cover.asked > 0 { "Waiting for a host to answer" } else { "No place to go yet" }
}
