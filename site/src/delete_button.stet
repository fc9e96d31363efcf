// Deletes a sheet, once staff have been told what will go with it.
import calls { Seen }
import router
import widgets/dialog
import ../../src/as_seen { Outline }
import ../../src/deletion

pub view DeleteButton(id: Str, production_id: Str, outline: Outline, seen: Seen<Outline>) {
  fn delete_sheet() {
    var detail = "This can't be undone."
    if not outline.contents.struck_out.is_empty() {
      names = outline.contents.struck_out.map(it => it.name).join(", ")
      detail.add(" Its struck-out garments will go too, with their records: {names}.")
    }

    if await dialog.confirm(
      "Delete {outline.contact.name}'s sheet?",
      detail: detail,
      accept: "Delete it",
      is_destructive: true,
    ) {
      await Server.deletion.delete_sheet(id, seen)
      router.replace("/wardrobe/productions/{production_id}")
    }
  }

  <button class="small ghost screen-only" on.click={await delete_sheet()}>
    "Delete this sheet"
  </button>
}
