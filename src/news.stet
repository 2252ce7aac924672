// The changes that can be made to the list of visits.
part of state

// Puts a household that has no account on the list, where it keeps its place if it's already there.
pub fn State.add_news(edit self, now: Moment, id: Str, is_warning: Bool) {
  if @households.get(id)?.has_account != false { return }

  earlier = @visits.get(id)
  @last_news_number += 1
  @visits.put(id, Visit {
    since: earlier?.since else now,
    has_warning: is_warning or earlier?.has_warning == true,
    news_number: @last_news_number,
  })
}

pub fn State.mark_told(edit self, viewer: Viewer, id: Str) {
  _ = @visit(viewer, id)
  @visits.remove(id)
}
