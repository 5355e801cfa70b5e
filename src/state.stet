// The stored data, and the rules that every change to it has to follow.
import server/rules
import server/saved_state
import server/store
import ./design { Design }
import ./refusal { Refusal }
import ./words { Name }

const max_designs = 10_000

pub type State {
  // By room and version. Versions count from 1.
  designs: store.Table<(Name, Int), Design> = store.Table(max_rows: max_designs),
}

pub State is store.Tables

pub const database = saved_state.Database<State>.new()

pub State is saved_state.Stored {
  fn rules(before: State, after: State, edit tx: saved_state.Tx) {
    designs_are_fixed = after.designs.all_old_rows(before.designs, _ => false)
    tx.guard_rule("a version of a design is never changed or removed", designs_are_fixed)
  }
}

// Runs `apply` on a draft of the State, and waits until its edits are on disk.
pub fn change<T: Copy + Owned>(apply: pure fn(edit State) -> T fails Refusal) -> T {
  database.change(rules.no_caller(), (state, _) => apply(edit state))
}

// ## Designs

pub fn State.latest_version(self, room: Name) -> Int {
  versions = @designs.count_under(room)
  if versions == 0 { fail Refusal.room }
  versions
}

pub fn State.design(self, room: Name, version: Int) -> Design {
  @designs.get((room, version)) else fail Refusal.version
}

// Returns the design's version. Sending the latest design again doesn't make a new one.
pub fn State.add_design(edit self, room: Name, plan: Design) -> Int {
  latest = @designs.count_under(room)
  if @designs.get((room, latest)) == plan { return latest }
  if @designs.size() >= max_designs { fail Refusal.full }
  @designs.insert((room, latest + 1), plan)
  latest + 1
}
