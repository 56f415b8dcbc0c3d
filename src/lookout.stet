// Finds a connection's answers as they become ready. One that's owed answers in many families
// follows the turns that move, since going through them all at each record would hold everyone up.
import ./owed { Owed }
import ./records { FamilyName, RecordId }
import ./state { State }

// A connection with more families than this wakes when any turn moves, so few should have that
// many.
const few_families = 1_000

pub type Lookout {
  pub readonly owed: Owed = Owed(),
  moves_seen: Int = 0,             // What `State.moves` was at the last look.
  added: Set<FamilyName> = Set(),  // Since then. A repeat has its answer though no turn moves.
}

pub fn Lookout.new() -> Lookout { Lookout {} }

pub fn Lookout.add(edit self, id: RecordId) {
  @owed.add(id)
  _ = @added.add(id.0)
}

pub fn Lookout.should_look(self, state: State) -> Bool {
  if @owed.family_count() <= few_families {
    @owed.has_answered(state)
  } else {
    state.moves() != @moves_seen
  }
}

// Removes the records that have their answers, and returns each family's in order.
pub fn Lookout.take_answered(edit self, state: State) -> List<RecordId> {
  families = @families_to_check(state)
  @moves_seen = state.moves()
  @added = Set()
  @owed.take_answered(state, families)
}

fn Lookout.families_to_check(self, state: State) -> Set<FamilyName> {
  if @owed.family_count() > max(few_families, state.moves() - @moves_seen)
      and state.moved_since(@moves_seen) is some(moved) {
    return moved.union(@added)
  }

  @owed.families()
}
