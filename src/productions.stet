// The shows that the wardrobe is dressing.
import calls { Edit }
import time
import server/backend { Staff, Tx }
import ./access
import ./cast
import ./state { Production, State, Title }

pub data Details { title: Title, due: time.Date?, is_open: Bool }

pub data ListedProduction {
  key id: Text,
  production: Details,
  sheets: Int,
  to_check: Int,
  not_sent: Int,
  flagged: Int,
}

pub fn Details.new(saved: Production) -> Details {
  Details { title: saved.title, due: saved.due, is_open: saved.is_open }
}

fn Details.to_save(self) -> Production {
  Production { title: @title, due: @due, is_open: @is_open }
}

export query list(staff: Staff, db: State) -> List<ListedProduction> {
  access.productions(db, staff).map(((id, saved)) => {
    rows = cast.rows(db, staff, id)
    ListedProduction {
      id,
      production: Details(saved),
      sheets: rows.size,
      to_check: rows.count(row => row.stage is :to_check),
      not_sent: rows.count(row => row.stage is :not_sent),
      flagged: rows.sum(row => row.flagged),
    }
  })
}

export mutation add(_: Staff, edit db: State, edit tx: Tx, details: Details) -> Text {
  id = tx.new_id()
  db.productions.insert(id, details.to_save())
  id
}

export mutation update(staff: Staff, edit db: State, id: Text, change: Edit<Details>) -> Details {
  details = change.over(Details(access.production(db, staff, id)))
  db.productions.put(id, details.to_save())
  details
}
