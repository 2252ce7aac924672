import ../../src/arrangements { Party }

// A request from guests who are four people.
fn request(guest: Str, beds: Int) -> Entry {
  Entry {
    terms: Terms {
      id: guest,
      status: :asked,
      beds,
      guest: Party { id: guest, name: guest, block: 1 },
      host: Party { id: "host", name: "host", block: 2 },
      guest_people: 4,
    },
    changed_at: Moment.epoch(),
    concerns: [],
    contact: none,
    awaits_warden: false,
    unshared: none,
  }
}

fn promise(guest: Str, beds: Int) -> Entry {
  var entry = request(guest, beds)
  entry.terms.status = :accepted
  entry
}

fn declined(guest: Str, beds: Int) -> Entry {
  var entry = request(guest, beds)
  entry.terms.status = :declined
  entry
}

fn overdue(entry: Entry) -> Entry { Entry { ..entry, concerns: [:overdue] } }

// The answer to the first of these, from a host with that many spare beds.
fn answer(beds: Int, guests: [Entry]) -> Answer { Room(beds, guests).answer_to(guests[0]) }

fn yes(beds: Int, beds_in_other_promises: Int = 0, lapsing: Int = 0) -> Answer {
  :yes(Yes { beds, beds_in_other_promises, lapsing })
}

test "there's no yes to a sound promise, an unsafe arrangement or an unconfirmed household" {
  expect answer(9, [promise("ann", 3)]) is :nothing
  unsafe = Entry { ..each(request("ann", 3), promise("ann", 3)), concerns: [:same_cluster] }
  expect answer(9, [Entry { ..unsafe, awaits_warden: each(true, false) }]) is :nothing
  expect answer(9, [Entry { ..request("ann", 3), awaits_warden: true }]) is :awaits_warden
}

test "a yes is for no more than was asked, is free, or the host's other promises leave needed" {
  asked = request("ann", 3)
  expect answer(9, [asked, declined("ann", 4)]) == yes(3)
  expect answer(6, [asked, promise("bo", 4)]) == yes(2)
  expect answer(4, [asked, promise("bo", 4)]) is :no_beds_left
  expect answer(9, [asked, promise("ann", 3)]) == yes(1, beds_in_other_promises: 3)
  expect answer(each(4, 9), [asked, promise("ann", 4)]) is :no_longer_needed
}

test "a yes makes the other requests lapse just if it leaves no bed free" {
  others = [request("bo", 1), request("cy", 1), declined("di", 1)]
  first = each(request("ann", 3), overdue(promise("ann", 3)))
  expect answer(3, [first] + others) == yes(3, lapsing: 2)
  expect answer(4, [first] + others) == yes(3)
  expect answer(5, [overdue(promise("ann", 5))] + others) == yes(4)
}

test "a new number of spare beds makes requests lapse just if it's the number that's promised" {
  guests = [promise("ann", 2), request("bo", 1)]
  expect [1, 2, 3].map(beds => Room(4, guests).lapsing_if_offering(beds)) == [0, 1, 0]
  expect Room(2, guests).lapsing_if_offering(2) == 0
}
