// The changes that can be made to the list of visits.
part of state

// Puts a household that has no account on the list, where it keeps its place if it's already there.
pub fn State.add_news(edit self, now: Moment, id: Str, is_warning: Bool) {
  claim if @households.row(id)?.has_account == false {
    @time_of_news(id) == now and @visits.row(id)?.news_number == (old @last_news_number) + 1
  }

  if @households.get(id)?.has_account != false { return }

  earlier = @visits.get(id)
  @last_news_number += 1
  @visits.put(id, Visit {
    since: earlier?.since else now,
    has_warning: is_warning or earlier?.has_warning == true,
    news_number: @last_news_number,
    latest: now,
  })
}

pub fn State.mark_told(edit self, viewer: Viewer, id: Str) {
  _ = @visit(viewer, id)
  @visits.remove(id)
}
