// Nothing calls these functions. They're here to be proved.
import calls { CallError }
import error
import server/backend { Tx }
import ../share/measures { Entry }
import ./actors
import ./sheet { Remark }
import ./state { State }

// Whatever the notes and garments are replaced by, a link gets the same answer.
pub fn link_hides_staff_records(edit db: State, other: State, link: Text) -> ProofOnly<Bool>
    fails nothing {
  claim result

  before = outcome(() => actors.own_sheet(db, link))
  db.notes = copy other.notes
  db.garments = copy other.garments
  after = outcome(() => actors.own_sheet(db, link))
  proof_only(identical(before, after))
}

// Two stores have the same sheet for this link, if it has one, and the same production for that.
// Every other sheet and production, and all the notes, garments and names, may differ or be
// missing.
spec fn look_alike_to(link: Text, one: State, other: State) -> Bool {
  every id: Text {
    if one.saved_sheet(id)?.link == link or other.saved_sheet(id)?.link == link {
      identical(one.saved_sheet(id), other.saved_sheet(id))
        and one.saved_sheet(id) is some(own)
        and identical(
          one.productions.row(own.production_id),
          other.productions.row(own.production_id),
        )
    }
  }
}

pub fn opening_a_link_hides_the_rest(one: State, other: State, link: Text) -> ProofOnly<Bool>
    fails nothing {
  claim result

  first = outcome(() => actors.own_sheet(one, link))
  second = outcome(() => actors.own_sheet(other, link))
  proof_only(not look_alike_to(link, one, other) or identical(first, second))
}

// The stores still look alike afterward, so no series of calls tells them apart either.
pub fn sending_figures_hides_the_rest(
  edit one: State,
  edit other: State,
  edit tx: Tx,
  link: Text,
  entries: List<Entry>,
  remarks: Remark,
) -> ProofOnly<Bool> fails nothing {
  claim result

  spec were_alike = look_alike_to(link, one, other)
  first = outcome_of_sending(edit one, edit tx, link, entries, remarks)
  second = outcome_of_sending(edit other, edit tx, link, entries, remarks)
  proof_only(not were_alike or (identical(first, second) and look_alike_to(link, one, other)))
}

// Two stores have the same production at this address, or neither has an open one there. All else
// may differ.
pub fn opening_a_form_hides_the_rest(one: State, other: State, id: Text) -> ProofOnly<Bool>
    fails nothing {
  claim result

  spec look_alike = identical(one.productions.row(id), other.productions.row(id))
    or (one.productions.row(id)?.is_open != true and other.productions.row(id)?.is_open != true)
  first = outcome(() => actors.open_production(one, id))
  second = outcome(() => actors.open_production(other, id))
  proof_only(not look_alike or identical(first, second))
}

// A refusal could give something away too, so it's compared as a reply is.
type Outcome<T, E> = replied(T) | refused(E)

fn outcome<T, E>(call: fn() -> T fails E) -> Outcome<T, E> {
  :replied(call() catch refusal { return :refused(refusal) })
}

type Sending = taken | refused(CallError) | failed(error.Error)

// A proof can't follow an edit through the closure that `outcome` takes.
fn outcome_of_sending(
  edit db: State,
  edit tx: Tx,
  link: Text,
  entries: List<Entry>,
  remarks: Remark,
) -> Sending {
  actors.add_figures(edit db, edit tx, link, entries, remarks: remarks) catch failure {
    return match failure {
      CallError(refusal) => :refused(refusal)
      error.Error(fault) => :failed(fault)
    }
  }

  :taken
}
