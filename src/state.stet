// The control room that all consoles share, and its rules. A change runs on a draft, so if it fails
// or panics, the state stays as it was and the other consoles carry on.
import shared_state { SharedState }
import ./snapshot { Snapshot }

pub shared port Shared = SharedState<State>

pub type State { snapshot_number: Int = 0, snapshot: Snapshot? = none }

pub fn new() -> SharedState<State> { shared_state.new(State {}) }

// Replaces the network, and returns the new snapshot's number.
pub fn State.load(edit self, snapshot: Snapshot) -> Int {
  @snapshot = snapshot
  @snapshot_number += 1
  @snapshot_number
}
