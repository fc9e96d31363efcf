// Staff notes, beside a sheet.
import icons { Icon }
import locale
import widgets/dialog
import ../../src/notes { ShownNote }

// They're left off a printed sheet, which an actor may see at a fitting.
pub view NotesPanel(id: Str, written: [ShownNote]) {
  fn remove(note_id: Text) {
    if await dialog.confirm("Remove this note?", accept: "Remove it", is_destructive: true) {
      await Server.notes.remove(id, note_id)
    }
  }

  <section class="card stack screen-only" tabindex="-1">
    <h2>"Staff notes"</h2>
    for note in written {
      <div class="note">
        <p>{note.text}</p>
        <small class="muted">"{note.author}, {locale.moment_date(note.at)}"</small>
        <button
          class="small ghost icon"
          aria-label="Remove the note {note.text}"
          on.click={await remove(note.id)}
        >
          <Icon name={icons.x}/>
        </button>
      </div>
    }
    <form
      key={id}
      on.submit={
        await Server.notes.add(id, form)
        form.reset()
      }
    >
      <textarea
        name="text"
        aria-label="New note"
        placeholder="The actor never sees these."
        required
      ></textarea>
      <button>"Add note"</button>
    </form>
  </section>
}
