stet 56 sha384:658c0ceddce032c2ec93ad0d6c2df790ca35b82e3f3ce2910de0543e517042ed50e513aa28f6096ac7d51be6bb79e9c1

// All that this program may access. If its code needs more, stet check says what to add.
limits src/main.stet
  may listen on ($HOST or 127.0.0.1):($PORT or 8080)
  may connect to $SMTP
  may read $BACKUP_SENT
  // `including` lets an operator link a subfolder to another disk, which they name in MORE_DATA.
  may edit ($DATA or data) including $MORE_DATA
  // These would be ways round the proofs of who reads a sheet, and of the store's rules.
  only src/state may use private_rows.Private.read_for_index
  nobody may use saved_state.Tx.skip_proof
  // Names are matched in one way, by sheet.name_key.
  only src/sheet may use unicode.name_key

// The sites that the page may load from or send to. It checks each address against this as it runs (stet doc NEEDS, Pages).
limits site
  may connect to self
  // These tell of drafts on other screens, and so of what was typed under an actor's link.
  nobody may use drafts.UnsavedDrafts, drafts.on_other_screens

ui site/
shared share/  // Both the server and the page may import these files, so anyone can read them.
