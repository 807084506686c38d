// Counts the connections that each client has signed in, so that no one node can fill the server.
import ./client { Client }

const max_per_node = 16

pub shared port Seats = Seating { hold, release }

// A connection counts until its seat is released, which happens however its task ends.
pub unique type Seat { client: Client, id: Int } cleanup Seats.release(client, id)

pub fn Seat.release_early(self) { Seats.release(@client, @id) }

pub type Seating { held: Map<Client, Set<Int>> = Map(), next_id: Size = 0 }
  claim every client, ids in @held { client.role is :operator or ids.size <= 16 }

pub fn Seating.new() -> Seating { Seating {} }

fn Seating.hold(edit self, client: Client) -> Seat? {
  claim (result is none) == (client.role is :node and ((old @held).get(client)?.size else 0) >= 16)

  edit ids = @held.get_or_insert(client, Set())
  if client.role is :node and ids.size >= max_per_node { return none }
  @next_id += 1
  ids.add(@next_id)
  Seat { client, id: @next_id }
}

// Releasing a seat again does nothing.
fn Seating.release(edit self, client: Client, id: Int) {
  if edit @held.get(client) is some(ids) { ids.swap_remove(id) }
}
