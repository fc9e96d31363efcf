// Chasing the actors who owe the wardrobe something.
import calls { Seen }
import server/backend { Staff, Tx }
import ../share/measures { Measure }
import ./access
import ./actor_mail
import ./state { State }

pub data Reminder {
  key id: Text,
  name: Text,
  email: Text?,
  link: Text,
  is_unsent: Bool,
  retakes: List<Measure>,
}

export query preview(staff: Staff, db: State, production_id: Text) -> List<Reminder> {
  claim if succeeds {
    every shown in result {
      db.saved_sheet(shown.id) is some(own) and own.link == shown.link and own.owes_figures()
    }
  }

  _ = access.production(db, staff, production_id)
  access.sheets_in(db, staff, production_id)
    .filter(((_, sheet)) => sheet.owes_figures())
    .map(((id, sheet)) => Reminder {
      id,
      name: sheet.name,
      email: sheet.email.map(address => "{address}"),
      link: sheet.link,
      is_unsent: sheet.is_unsent(),
      retakes: Measure.all.filter(measure => sheet.retakes.has(measure)),
    })
}

// Nobody is mailed who wasn't shown, or at an address that wasn't.
export mutation send(
  staff: Staff,
  edit db: State,
  edit tx: Tx,
  production_id: Text,
  seen: Seen<List<Reminder>>,
) {
  claim before actor_mail.queue(_, id, link, _) {
    (any shown in seen.value { shown.id == id and shown.link == link })
      and (old db).saved_sheet(id) is some(own)
      and own.link == link
      and ((every figure in own.figures { figure.is_removed }) or own.retakes.size > 0)
  }

  reminders = preview(staff, db, production_id)
  seen.check_unchanged(
    reminders,
    message: "This list has just changed. Look it over, and try again.",
  )
  for reminder in reminders {
    if reminder.email is not none {
      actor_mail.queue(edit tx, reminder.id, reminder.link, :reminder)
    }
  }
}
