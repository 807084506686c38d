// Counts the connections that each client has signed in, so that no one node can fill the server.
import ./client { Client }

const max_per_node = 16

pub shared port Seats = Seating { hold, release }

// A connection counts until its seat is released, which happens however its task ends.
pub unique type Seat { client: Client, id: Int } cleanup Seats.release(client, id)

pub fn Seat.release_early(self) { Seats.release(@client, @id) }

pub type Seating { held: Map<Client, Set<Int>> = Map(), last_id: Size = 0 }
  claim every client, ids in @held { client.role is :operator or ids.size <= 16 }
  claim every _, ids in @held { ids.all(id => id <= @last_id) }

pub fn Seating.new() -> Seating { Seating {} }

spec fn Seating.count(self, client: Client) -> Int { @held.get(client)?.size else 0 }

fn Seating.hold(edit self, client: Client) -> Seat? {
  claim (result is none) == (client.role is :node and (old self).count(client) >= 16)

  // A seat counts once, and only for its own client.
  claim every other: Client {
    @count(other)
      == (old self).count(other) + if other == client and result is not none { 1 } else { 0 }
  }

  edit ids = @held.get_or_insert(client, Set())
  if client.role is :node and ids.size >= max_per_node { return none }
  @last_id += 1
  ids.add(@last_id)
  Seat { client, id: @last_id }
}

// Releasing a seat again does nothing.
fn Seating.release(edit self, client: Client, id: Int) {
  if edit @held.get(client) is some(ids) { ids.swap_remove(id) }
}
