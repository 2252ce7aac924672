// A settlement for the wardens' tests and for screenshots. A last link joins Railway to Water Taps:
//
//     Water Taps cluster   Dlamini 5, Gogo Nomsa 1, Jacobs 4, Moyo 6, Petersen 4, Banda 2
//     Clinic cluster       Mokoena 3, Adams 2, Ndlovu 3
//     Hilltop cluster      Mama Zodwa 2, and Khumalo 4, who aren't confirmed
import calls { Seen }
import server/scenarios { TestClient }
import ./blocks
import ./helpers { Resident, add_block, asks, joined, signed_in, stays_with }
import ./households
import ./plans
import ./state { Details }

const block_list: List<(Text, Int, Int)> = [
  ("Water Taps", 2, 2), ("Zion Church", 3, 2), ("Old Bus Stop", 2, 3), ("Spaza Corner", 3, 3),
  ("Clinic", 5, 2), ("Soccer Field", 6, 2), ("Vlei", 6, 3),
  ("Railway", 3, 4), ("Taxi Rank", 4, 4), ("Hilltop", 7, 4),
]

table Family | title: Str        | block: Int | people: Int | beds: Int | door: Str                        | needs: Str {
  dlamini    | "Dlamini family"  | 1          | 5           | 2         | "A14, blue door behind the taps" | "A baby of six months"
  nomsa      | "Gogo Nomsa"      | 2          | 1           | 3         | "B3, next to the church"         | "Walks with a stick"
  jacobs     | "Jacobs family"   | 3          | 4           | 0         | "C22, green roof"                | ""
  moyo       | "Moyo family"     | 4          | 6           | 0         | "D7, behind the spaza"           | "One wheelchair"
  mokoena    | "Mokoena family"  | 5          | 3           | 6         | "E2, yellow gate by the clinic"  | ""
  adams      | "Adams family"    | 6          | 2           | 4         | "F19, at the north goal"         | "A small dog"
  ndlovu     | "Ndlovu sisters"  | 7          | 3           | 0         | "G5, last in the row"            | ""
  petersen   | "Petersen family" | 8          | 4           | 4         | "H11, by the footbridge"         | ""
  banda      | "Banda family"    | 9          | 2           | 2         | "J4, red container"              | ""
  zodwa      | "Mama Zodwa"      | 10         | 2           | 7         | "K1, the crèche"                 | ""
  khumalo    | "Khumalo family"  | 10         | 4           | 1         | "K9, new zinc walls"             | ""
}

// Returns the warden. The Dlaminis, Mokoenas and Khumalos can sign in by those names.
pub fn build() -> TestClient {
  warden = signed_in("admin")
  for (name, column, row) in block_list { _ = add_block(warden, name, column, row) }
  for (one, other) in [(1, 2), (1, 3), (2, 4), (5, 6), (6, 7), (8, 9)] {
    _ = warden.send(Server.blocks.link(one, other))
  }

  homes = Family.all.map(family => register(warden, family))
  for (guest, host, beds) in promises { stays_with(homes[Int(guest)], homes[Int(host)], beds) }
  for (guest, host, beds) in requests { _ = asks(homes[Int(guest)], homes[Int(host)], beds) }
  _ = warden.send(Server.blocks.link(4, 8))
  warden
}

const promises: List<(Family, Family, Int)> = [
  (:dlamini, :mokoena, 3), (:jacobs, :petersen, 4), (:nomsa, :zodwa, 1),
  (:mokoena, :nomsa, 3), (:banda, :mokoena, 2), (:petersen, :zodwa, 4),
]

const requests: List<(Family, Family, Int)> = [(:dlamini, :adams, 2), (:adams, :dlamini, 2)]

fn register(warden: TestClient, family: Family) -> Resident {
  details = Details {
    name: family.title,
    block: family.block,
    people: family.people,
    beds: family.beds,
    door: family.door,
    phone: "073 555 01{family.block.zero_pad(2)}",
    needs: family.needs,
  }

  if family is not (:dlamini | :mokoena | :khumalo) {
    return Resident {
      client: copy warden,
      id: warden.send(Server.households.register_at_door(details)),
    }
  }

  client = joined(family.name)
  client.send(Server.households.register(details))
  profile = (client.send(Server.plans.mine()) else panic("it's registered")).profile
  if family is not :khumalo { warden.send(Server.households.confirm(Seen.of(profile))) }
  Resident { client, id: profile.id }
}
