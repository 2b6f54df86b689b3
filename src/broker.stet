// The state that all connections share. Profiles go in, and no public function gives one back.
import shared_state { SharedState, Table, Visitor }
import ./matching { Profile }

pub type SeekerId = distinct Int

pub shared port Shared = SharedState<Broker>

pub type Broker { subscribers: Table<SeekerId, Profile> = Table(), last_seeker_id: Int = 0 }

fn Broker.visit_tables(edit self, edit visitor: Visitor) { @subscribers.visit(edit visitor) }

pub fn new() -> SharedState<Broker> { shared_state.new(Broker {}, Broker.visit_tables) }

pub fn Broker.subscribe(edit self, take profile: Profile) -> SeekerId {
  @last_seeker_id += 1
  id = SeekerId(@last_seeker_id)
  @subscribers.put(id, profile)
  id
}

pub fn Broker.unsubscribe(edit self, id: SeekerId) { @subscribers.remove(id) }
