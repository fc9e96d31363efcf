# Cast Measurement Sheets

This is a web app for a community theater's costume designer, who has to start cutting before she meets the cast. Actors send in the measurements that they took at home, and need no account. She signs in, sees the doubtful numbers circled, accepts the sound ones, and sends the rest back to each actor's private link. She also records which figures each garment was cut from, so that a later correction flags it.

SPEC.md is the owner's brief, and NOTES.md has the rules.

## Trying it
You need Stet, and Node 22.15 or later. Start the app from this folder:

    ADMIN_EMAIL=you@example.com ADMIN_PASSWORD=a-long-password stet run --watch

This example follows one figure from a retake to a flagged garment.

1. Open http://127.0.0.1:8081/wardrobe, and sign in with that email and password.
2. Press "Load the sample", open Hélène Duval's sheet, and press "centimeters". Her waist was accepted at 74 cm, and her Mourning gown was cut from it.
3. Tick "Retake" on her Waist line. Press "Send back 1 ticked", and then "Send back".
4. She has no email, so press "Copy link", and open that link in a private window. It says "Please take 1 measurement again".
5. In that window, press "centimeters", type 77 for Waist, and press "Send to the wardrobe".
6. Go back to the first window. Both figures are on her sheet, and the Mourning gown is flagged with "Waist has gone from 74 cm to 77 cm."

The flag stays until you say that the gown was recut, altered or left as cut. If a change arrives while you have a sheet open, your next decision about it is stopped once, so that you can look it over and press again.

For a real show, press "New production". Then either send the cast the address from "Copy the form's link", or press "Paste the cast" and then "Send reminders", which mails each actor a link of their own. Invite your crew under People. With no mail settings, `stet run` prints the mail that it would send.

## Limits
- **Give a form's address only to the cast.** A production holds 300 sheets, and whoever has the address can fill them all. It can't be replaced, and it shows in request logs. If it draws junk, close the production, delete those sheets and use the cast list, since links still work in a closed production.
- **Sign out before an actor begins in your browser.** What they type then survives a reload and ends with its tab. If you sign in meanwhile, in any tab, it's lost at the next reload. If they begin while you're signed in, it's shown to the next person, and signing out empties it until you sign in there again. Neither gives a warning.
- **A pasted name or part can't contain an @.** Each line has a name, and then a part, an email or both. If a name really has an @, add it afterward with "Edit name, part or email".
- **Names are matched loosely, but accents count.** A paste skips a name that's already there, and two sheets with one name are marked "Sent twice?". Capitals, extra spaces and the style of a space or an apostrophe are ignored, but Helene doesn't match Hélène.
- **An actor can give ten figures for a line.** After that, it has to be sent back first.
- **A figure that a garment was first cut from can't be removed,** even if the garment is struck out, so enter the right one instead. One that it was only recut or altered for can be.
- **Two sheets that both have garments can't be merged,** even if those are struck out.
- **A mail that fails is tried for three days.** Its sheet warns staff meanwhile, and for 30 days more. A mail that bounces after the relay took it isn't noticed.

## What's proved and what's tested
To check everything, run `stet prove --thorough` and then `stet test --thorough --scripts`. The tests of layout need Chromium.

The proofs assume that Stet's store and sign-in work as they say, and they say nothing of a call that panics or of what an earlier release saved. They begin from what the page sent, so it's only tested that this is what the person saw and meant. These things are proved:

- **Privacy.** Looking inside a saved sheet takes staff or its own link, and looking inside a garment or a note takes staff. No reply to a link depends on another sheet, or on any note or garment. A closed form and an unknown one get the same reply when they're opened. This doesn't cover the store's own rules and indexes, rows' ids and counts, what's done with a copy once it's read, or that links are random.
- **Figures.** Each is saved under its own measurement, with the number and unit that were sent, and those never change. A link changes only its own sheet, and remarks are never overwritten. A converted length is off by at most 1/16 in or half a millimeter.
- **Decisions.** Only staff accept a figure, send a line back or remove a figure, and each of those acts on just what they chose. A correction is never accepted in advance. A figure that's accepted, or that a garment was first cut from, is never removed.
- **Circles.** A line is circled exactly when it doesn't count as accepted, and its figure is unusual or one of three that don't add up. The usual ranges, which lines are added up and their tolerances are only tested.
- **Garments.** A garment is recorded only from accepted figures, and its record is only added to. Only an admin erases one, once it's struck out, along with its sheet. Its flags are worked out as rule 7 in NOTES.md says, but listing and counting the flagged garments are only tested.
- **Merges.** The kept sheet gets every figure and note from both, and no garment changes. The later of each line's two figures stands, and a merge accepts nothing. That its preview shows the right changes is only tested.
- **The cast list.** A paste adds only blank sheets, with no @ in a name or a part. A reminder is only queued for a sheet that staff were shown and that owes figures, with that sheet's own link.
- **Mail.** A try at a mail only counts as done if it was sent, or if it's no longer called for, or its sheet has lost that link or its address. Printing a mail counts as sending it.
- **Unusual figures.** Neither the form nor a link sends one until the actor has been asked a question and has gone ahead. This rests on Stet's experimental model of a page, and what the question says is only tested.

That a sheet's link is replaced whenever its email changes is checked on every change as it's saved.

The rest is only tested. That includes all that the page shows, reading and writing numbers as text, and which pasted lines and names are taken. It also includes accounts, when mail goes and what it says, retries and warnings, and that most of staff's actions aren't wrongly refused. So are out-of-date screens, several people acting at once, lost replies and restarts. Nothing has been tried on a real phone or with a screen reader.

## Finding your way
- share/ has what both sides use, which is lengths, the list of measurements and a link's address.
- src/ is the server. Start with sheet.stet, doubts.stet and garment.stet. state.stet is what's saved, rules.stet has the rules that every change must pass, and access.stet says who may see what. actors.stet has all that an actor can call, and actor_mail.stet all that they're mailed. newest_figure.stet says which of a line's figures stands, and as_seen.stet says which changes refuse deleting, merging or a new link.
- site/src/ is the page. form_screen.stet is the public form, actors_copy.stet is what a link opens, and review_screen.stet is the designer's copy.
- Each .tests file is named for its subject, and those of the page are in src/ too. src/helpers/ has what the scenes share.

The page uses Stet's look, data_table, dialog, combobox, toasts, tabs, menus, tooltips, avatar and icons. The ruled lines aren't a data_table, since their fixed order follows the drawing, and nor are the reminders, since a filter would suggest that only the rows shown get mailed. A garment's figures are checkboxes and not a MultiSelect, so that the cutter sees them all at once. The form lists its own unsent typing, since `drafts.UnsavedDrafts` would mention a link's too.

## Putting it online
Stet's pages are still experimental. Run `stet release --verify --target x86_64-linux-gnu`, ship everything in out/, and run out/main. For a hosting service, `stet deploy docker` then adds a Dockerfile and out/backup. That command and the verifying need Stet's extra tools, which are a separate download. Give the server these settings:

- HOST=0.0.0.0 serves other machines, and PORT is 8080 by default. HOSTS lists the names that people call it by, separated by commas. The server refuses any other, apart from an address or a local name such as localhost.
- STET_BEHIND_PROXY=https says that a proxy in front of it handles TLS. With no proxy, as on a local network, set it to `none`. Passwords and cookies then travel unencrypted.
- DATA is the folder that it saves in, which has to be on a disk that lasts. After the first start, set DATA_THERE=1, so that it won't start empty if that disk is missing.
- ADMIN_EMAIL and ADMIN_PASSWORD add an admin. Use an address that's yours, since its mail can reset the password. Any admin can demote or disable another, and if none can sign in, a new address adds one.
- SMTP is the mail relay's HOST:PORT, and SMTP_LOGIN is user:password@HOST if it needs a login. MAIL_FROM is the sender's address, and SITE_URL is where a mail's links lead. If one is wrong or missing, the log says which, and waiting mail goes within about ten minutes of a start with settings that work. Without mail, nobody can be invited or reset a password, and staff pass on actors' links by hand.

Back up with `out/backup --from FOLDER --to NEW_FOLDER`, and never with cp. A backup holds actors' working links, so keep it private. Take one before each upgrade, since an older release may refuse what a newer one has saved.
