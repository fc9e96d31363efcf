// Who may see what. Queries and mutations get their rows from these functions.
import calls
import server/backend { Staff }
import ./state { Production, State }

pub fn production(db: State, _staff: Staff, id: Str) -> Production {
  db.productions.get(id) else fail calls.not_found("That production can't be found.")
}

// Every production and its id, newest first.
pub fn productions(db: State, _staff: Staff) -> List<(Text, Production)> {
  db.productions.all().reversed().to_list()
}
