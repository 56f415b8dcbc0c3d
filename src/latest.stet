// Lends the saved state as it is now. The store gives up on a version soon after it's replaced, so
// the functions that borrow one can't wait for a client, and should return only what they need.
import error
import server/marks
import server/store
import ./state { State, database }

// For the tables in memory.
pub fn peek<T: Owned>(f: nonblocking fn(Frozen<State>) -> T) -> T { f(database.state()) }

type Reader<T: Any> = pure fn(State) -> T fails error.Error allowing marks.Rows

// For the tables on disk. It fails if the store has failed.
pub fn read<T: Copy + Owned>(f: Reader<T>) -> T { read_from(database.state(), f) }

// During a large merge, a version may last only a second, which a busy server can spend on other
// clients while this read waits for the disk. A store that has gone on pricing is well.
fn read_from<T: Copy + Owned>(take first: Frozen<State>, f: Reader<T>) -> T {
  var saved = first
  loop {
    return store.read_state(saved, f) catch failure {
      if failure.status != 503 or database.state().moves() == saved.moves() { fail failure }
      saved = database.state()
      continue
    }
  }
}
