// Nothing calls these functions. They're here to be proved.
import ./actors
import ./state { State }

// Whatever the notes and garments are replaced by, a link gets the same answer.
pub fn link_hides_staff_records(edit db: State, other: State, link: Text) -> ProofOnly<Bool>
    fails nothing {
  claim result

  before = outcome(() => actors.own_sheet(db, link))
  db.notes = copy other.notes
  db.garments = copy other.garments
  after = outcome(() => actors.own_sheet(db, link))
  proof_only(identical(before, after))
}

// A refusal could give something away too, so it's compared as a reply is.
type Outcome<T, E> = replied(T) | refused(E)

fn outcome<T, E>(call: fn() -> T fails E) -> Outcome<T, E> {
  :replied(call() catch refusal { return :refused(refusal) })
}
