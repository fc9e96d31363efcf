# Cast Measurement Sheets

Actors send their measurements on a public form. The costume designer sees the doubtful numbers circled, accepts the sound ones, and sends the rest back to each actor's private link. She records what each garment was cut from, and a later correction flags it. NOTES.md has the rules and the open questions.

## Trying it
    ADMIN_EMAIL=you@example.com ADMIN_PASSWORD=a-long-password stet run --watch

Sign in at http://127.0.0.1:8081/wardrobe, and press "Load the sample" or add a production. The actors' form is then at http://127.0.0.1:8081. Invite your crew as staff, under People. `stet run` prints the mail that it would send. Close the sample when you're done with it, so that actors aren't offered it.

That and the tests need Node 22.15 or later. To check everything, run `stet prove --thorough` and `stet test --thorough --scripts`.

## What's proved
These hold for every change that the server can make, assuming that Stet's store works as it says (src/state.stet).
- No figure on a sheet is ever changed or dropped, and that includes its unit. Only a whole sheet can be deleted, and not while it has a garment.
- A garment is recorded only from figures that are on its sheet and have been accepted. For as long as it's recorded, it keeps just those.
- Only staff accept a figure, send a line back, delete a sheet, or change a garment, a note or a production.

These hold for the functions that decide them. Passing their answers to the screen is only tested.
- A link opens no sheet but one whose link it is (src/access.stet), and what it shows doesn't depend on any note or garment (src/privacy.stet).
- For each measurement, a garment is made to the figure that it was cut from, or the one that it was last recut or altered for. It's flagged exactly when the newest figure differs from that length, unless the last word on that measurement was "Left as cut" for the newest figure's length. Each flag gives the length that it's made to, and the newest figure (src/garment.stet). Recording what staff did, looking up the newest figure's length, and counting the flagged garments are only tested.
- A figure is circled exactly when it isn't accepted, and is either unusual or one of three that miss adding up by more than their tolerance (src/doubts.stet). The tolerances, and what counts as unusual or accepted, are only tested.
- A converted length is rounded by at most 1/16 in or half a millimeter (share/lengths.stet). Reading and writing lengths as text is only tested.

The compiler also checks that only four functions in src/access.stet, and the store's rules, look inside a saved sheet, garment or note, apart from the indexes of sheets.

## What's only tested
- Visitors and members can't browse the sheets, and a right link does open its sheet.
- An actor may correct any figure, isn't shown that numbers disagree, and has a link that doesn't expire.
- Switching units leaves what's typed on a form as it was.
- Out-of-date screens, two people acting at once, lost replies, crashes and restarts.
- Mail, accounts, the limits on the public form, and all that the page shows.

The public form limits how much it stores, but not how fast. If it draws junk, close the production and delete those sheets. Links are saved as they are, so that staff can copy them again, and so a backup holds working links.

## Finding your way
- share/ has lengths and the list of measurements, which both sides use.
- src/ is the server. Start with sheet.stet, doubts.stet, garment.stet and state.stet. actors.stet has all that an actor can call.
- site/ is the page. form_screen.stet is the public form, actors_copy.stet is what a link opens, and review_screen.stet is the designer's copy.

The page uses Stet's look, data_table, dialog, toasts, tabs, menus, tooltips, avatar and icons. The sheet's ruled lines aren't a data_table, since they're a form whose fixed order follows the drawing. A garment's figures are checkboxes and not a MultiSelect, so that the cutter sees every figure at once, along with those that can't be used yet.

## Putting it online
Stet's pages are experimental, and `stet doc KNOWN.pages` lists their known bugs.

For a hosting service, run `stet release --verify --target x86_64-linux-gnu` and then `stet deploy docker`, which adds a Dockerfile and out/backup. Ship everything in out/, and give it these settings. `stet doc DEPLOY BACKUPS` has the rest.
- HOST=0.0.0.0 serves other machines, and PORT is 8080 by default. HOSTS lists the names that people call it by, separated by commas, such as notes.example.com or a router's nas.lan or nas.fritz.box. The server refuses any other, apart from an address or a local name such as localhost.
- STET_BEHIND_PROXY=https says that a proxy in front of it handles TLS. With no proxy, as on a local network, set it to `none`. Passwords and cookies then travel unencrypted.
- DATA is the folder that it saves in, which has to be on a disk that lasts. After the first start, set DATA_THERE=1, so that it won't start empty if that disk is missing. Back it up with `out/backup --from FOLDER --to NEW_FOLDER`, and never with cp.
- ADMIN_EMAIL and ADMIN_PASSWORD add an admin. Use an address that's yours, since its mail can reset the password. If no admin can sign in, a new address adds another.
- SMTP is the mail relay's HOST:PORT, and SMTP_LOGIN is user:password@HOST if it needs a login. MAIL_FROM is the sender's address, and SITE_URL is where a mail's links lead.

An admin can demote or disable any other admin. Without mail, nobody can be invited or reset a password, and staff pass on actors' links by hand.
