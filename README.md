# Cast Measurement Sheets

Actors send their measurements on a form that needs only its address, or by a link of their own from the cast list. The costume designer sees the doubtful numbers circled, accepts the sound ones, and sends the rest back to each actor's private link. She records what each garment was cut from, and a later correction flags it. NOTES.md has the rules.

## Trying it
    ADMIN_EMAIL=you@example.com ADMIN_PASSWORD=a-long-password stet run --watch

Sign in at http://127.0.0.1:8081/wardrobe, and press "Load the sample" or add a production. Its "Copy the form's link" gives the address to send to the cast, since the front page names no production. Or press "Paste the cast", which gives each actor a blank sheet, and then "Send reminders", which mails them their links. A listed actor can leave remarks with their first figures. Invite your crew as staff, under People. With no mail settings, `stet run` prints the mail that it would send.

A pasted line is a name, a part and an email, or just a name and either one. **A pasted name or part can't contain an @,** and one that does refuses the whole paste. If it really has one, list the actor without it, and then use "Edit name, part or email".

A paste skips a name that's already there, and two sheets with one name are marked "Sent twice?". For both, capitals and the spaces at a name's ends are ignored, any run of spaces of any kind counts as one, and ‘ and ’ match '. **Accents still count, and so does every other difference,** so Helene Duval isn't matched with Hélène Duval, or ONeil with O'Neil.

If a figure was entered by mistake, press "Remove" on its line, first undoing its acceptance if it has one. **A figure that a garment was first cut from can't be removed,** even if the garment is struck out, so enter the right one instead. One that it was only recut or altered for can be.

If an actor has two sheets, open the one that should go, and press "Merge into another sheet". A sheet that has garments, even struck-out ones, can only be the kept one, so **two sheets that both have garments can't be merged.**

**Sign out before an actor begins in your browser.** A half-filled form then survives a reload and ends with its tab, and so does typing under a link. If you sign in meanwhile, in any tab, what they typed is lost at the next reload. If they begin while you're signed in, it outlasts its tab and is shown to the next person, and signing out empties it until you sign in there again. Neither gives a warning.

Running it and testing it need Node 22.15 or later, and the tests of layout need Chromium. To check everything, run `stet prove --thorough` and `stet test --thorough --scripts`.

## What's proved
The proofs assume that Stet's store and sign-in work as they say. They say nothing of a call that panics, which saves nothing, or of how long a reply takes. Below, "seen", "ticked" and "sent" mean what the page sent to the server. That this is what the person saw and meant is only tested.

**Who sees a sheet** (src/access.stet, src/privacy.stet)
- Looking inside a saved sheet takes its link, or someone signed in as staff or an admin. Looking inside a garment or a note takes staff or an admin. The compiler checks that there's no other way in, apart from the store's rules and indexes in src/rules.stet and state.stet. This doesn't cover rows' ids and counts, or what's done with a copy once it has been read.
- A link always opens the sheet whose link it is, and never another.
- The reply to a new sheet is just a newly made link. That links are random isn't proved.
- When a link is opened, or figures and remarks are sent by it, neither the reply nor a refusal depends on any other sheet or production, or on any note or garment.
- A form's address gets the title and due date of its own production, if that's open, and the reply depends on nothing else. A closed one and an unknown one get the same reply.

**Every change that the server can make** (src/rules.stet). These are also checked as each change is saved. They don't vouch for what an earlier release did.
- A saved figure's length and unit never change. It can be marked as removed, but it stays on its sheet until the whole sheet is deleted or merged into another.
- Only staff remove a figure, and only a line's newest, when it isn't accepted and no garment was first cut from it, even a struck-out one. A recut or an alteration doesn't protect a figure. A removal changes no acceptance or retake, and the figure stays removed.
- Once a sheet has remarks that aren't blank, they're never changed.
- A garment is only erased once it's struck out, by an admin, along with its sheet. A sheet can't be deleted while it has a garment that isn't struck out.
- A correction isn't accepted in advance, or by the change that saves it.
- A garment is recorded only from figures that are on its sheet, have been accepted and aren't removed. It keeps just those, even while it's struck out.
- A garment's record of remedies, strikings out and puttings back starts empty, and is only ever added to.
- Only staff accept a figure, send a line back, add a sheet that has no figure, change a sheet's name, part, link or email address, delete a sheet, or change a garment, a note or a production.

**What each request saves** (src/actors.stet, review.stet, decisions.stet, removal.stet, cutting.stet, cast_list.stet, contact.stet and reminders.stet)
- On the public form, by a link or at a fitting, each figure is saved under its own measurement, with the number and unit that were sent, and no other figure is added.
- Figures are taken if there's at least one and no measurement comes twice, with these exceptions. The form refuses them if its production is closed or has 300 sheets. A link refuses them if one is for a line that already has ten and wasn't sent back, not counting removed ones. It also refuses them if they come with remarks and the sheet already has some.
- A link changes only its own sheet. It adds figures, clears just the retakes that they answer, and saves any remarks as they were sent. Blank remarks change nothing, and a refusal saves nothing.
- Sending in a new sheet changes no other, so it never fills in a listed one.
- Accepting takes just the figures that were seen, and only while each is still the newest for its line.
- Sending back marks just the lines that were ticked, with the message that was written, and changes nothing else on the sheet.
- A removal takes just the figure that the question named, and leaves the length and the acceptance that the question promised. No other figure, line, sheet, garment or note changes. For staff, it goes through exactly when that figure can be removed and the server would still ask the same question. That a change to the line changes the question is only tested.
- A garment is recorded with just the figures that were ticked.
- Clearing a garment's flags records the remedy that was sent, who sent it and when, once for each flag that was seen, with that flag's measurement and new length. For staff, it goes through exactly when there are flags and they're still as they were seen. The garment then has none.
- Striking out or putting back records that, with who sent it and when, and changes nothing else about any garment.
- Pasting a cast changes no sheet that's there, and adds only blank ones, to that production. None of those has an @ in its name or its part. Who's added, skipped or refused, which field becomes the email, and the limit of 300, are only tested.
- Correcting a name, part or email changes nothing else on the sheet, but for its link, which is made afresh just when the email changes.
- A reminder is only queued for a sheet that was in the list that was seen and that has no figure or owes retakes, and with that sheet's own link. That nobody is missed, and what the mail says, are only tested.

**A merge that goes through** (src/merger.stet, merging.stet). One sheet is kept, and "the other" goes.
- The kept sheet has every figure from both, with its length, its unit, who took it and when, and no other. A removed one stays removed. Its name, part, email, link and acceptances are unchanged. So are its remarks, unless it had none, when it takes the other's.
- On each line, the later of the two sheets' figures stands, or the kept sheet's in a tie. If each sheet had its latest figure standing, as it does unless the server's clock was set back, then so does the merged one.
- No line reads as accepted unless it did on the kept sheet, for that same figure. This assumes that each of the kept sheet's acceptances is for one of its own figures.
- A retake from either sheet stays owed, with its message, if that sheet's own figure stands or the line is blank. Otherwise it's dropped, even if it was asked for after both figures were given. If both stay, the kept sheet's message is used.
- The other sheet was in the same production and had no garments. It's gone, and no sheet takes on its link. No third sheet and no garment changes, and no note is lost or altered. The other sheet's notes are on the kept one.
- The preview that was confirmed is the one that the server would have given just then. That a preview shows the right lines and flags, and differs after any change to either sheet, is only tested.

**What's worked out.** Passing these answers to the screen is only tested.
- A line's newest figure, the one that stands, is the last to arrive, unless a merge brought that in behind a later one. An actor's link gets that figure's length for every line. A line counts as accepted exactly when that very figure has been accepted, and the line isn't sent back (src/sheet.stet).
- A removed figure never stands. A removal leaves the latest of the line's other figures standing, by when they were given, or a blank if there are none. That staff's later changes to the sheet leave it standing isn't proved.
- For each measurement, a garment is made to the figure that it was cut from, or the one that it was last recut or altered for. It has no flags while it's struck out. Otherwise it's flagged exactly when the newest figure differs from that length, unless the last word on that measurement was "Left as cut" for the newest figure's length. Each flag gives the length that it's made to, and the newest figure (src/garment.stet). Listing and counting the flagged garments are only tested.
- A garment that has been put back has just the flags that it would have if it had never been struck out.
- A garment that isn't struck out warns of just the sent-back measurements that it was cut from. One that's struck out warns of none.
- The question before "Recut" or "Altered" is given just the flags whose lines aren't accepted, and whether each is circled or sent back (src/cutting.stet). That the page then asks it is only tested.
- A line is circled exactly when it doesn't count as accepted, and its figure is either unusual or one of three that miss adding up by more than their tolerance (src/doubts.stet). Which lines are added up, their tolerances and what counts as unusual are only tested.
- A converted length is rounded by at most 1/16 in or half a millimeter (share/lengths.stet). Reading and writing numbers as text is only tested.
- A form's lines become figures under their own measurements, and a line that has a unit keeps it whichever is showing (site/src/answers.stet). That a line gets its unit when typing begins, and keeps it through a switch or a reload, is only tested. So is that only "I meant…" changes it, and only when it was showing before the press, which is tested in Chromium but not on a real phone.

**Mail to an actor** (src/actor_mail.stet)
- A try at a waiting mail only counts as done if it was sent, or if it's no longer called for, or its sheet has lost that link or its address. So a try under wrong settings fails. When a mail is called for, and that one that fails is kept, tried again and warned of, are only tested. So is that `stet run` doesn't print one that was waiting for a relay, since printing counts as sending.

**What the page sends** (site/src/app.stet). This rests on Stet's model of a page, which is experimental.
- Neither the form nor a link sends a figure that's outside its usual range until a question has been asked, and the actor has gone ahead. What counts as unusual, that the question names just those figures, that going ahead sends them, and that nothing is asked otherwise, are only tested.

## What's only checked at run time
- Only staff can set someone else's name.
- A sheet's link is replaced whenever its email address changes.

## What's only tested
- Visitors and members are refused by every staff route, so they can't list sheets' ids or counts either.
- The wording of a new sheet's refusal doesn't depend on what's on other sheets, and is the same for a closed production as for an unknown one. It does tell when a production has 300.
- The front page is sent no production.
- Each button and field sends what it shows, such as the remedy that was pressed.
- The form answers alike whoever is listed, though listed sheets count toward the 300.
- The note that a merge writes, the order of a line's earlier figures, and which sheets are "Not sent yet".
- That accepting, sending back, recording a cut, striking out, putting back, correcting, reminding, merging and deleting aren't wrongly refused, and what Undo takes back.
- A removed figure is left out of a line's earlier figures, a sheet's count of figures and its "Last figure". A removal mails nobody, and a tie for the latest figure goes to the one that's listed next.
- A struck-out garment comes last on its sheet, and is left out of the Garments list and "used for".
- An actor isn't shown that numbers disagree, and a link still works after a year.
- Remarks over 500 characters are refused. A link has their box while its sheet is "Not sent yet" and has none, and keeps what's typed there if staff enter a figure.
- Neither the merge's search nor a change to an actor's open sheet gives a false warning of lost text.
- Out-of-date screens, several people acting at once, lost replies, crashes and restarts.
- What was typed or sent under a link isn't shown by another link in the same browser, or mentioned on a public page (src/privacy.tests).
- A merge's preview keeps both names in view, in Chromium, at four sizes from 360 by 640 and 844 by 390 up. It says that there's more below until its buttons are in view.
- Which names match, in a paste and for "Sent twice?".
- A new link is mailed just when the question before it said so.
- Mail, accounts, and all that the page shows.

Nothing public lists productions, and a form's address has 72 random bits. But whoever has the address can still fill that production's 300 sheets in a second, so give it only to the cast. It can't be replaced, and it shows in request logs. If a form draws junk, close the production, delete those sheets and use the cast list, whose links work in a closed production. Links are saved as they are, so that staff can copy them again, and so a backup holds working links.

## Finding your way
- share/ has lengths and the list of measurements, which both sides use.
- src/ is the server. Start with sheet.stet, doubts.stet, garment.stet and state.stet. actors.stet has all that an actor can call. merger.stet says what two sheets become, and merging.stet previews and saves that. removal.stet asks about removing a figure, and does it. actor_mail.stet sends every mail to an actor.
- site/ is the page. form_screen.stet is the public form, actors_copy.stet is what a link opens, and review_screen.stet is the designer's copy.

The page uses Stet's look, data_table, dialog, combobox, toasts, tabs, menus, tooltips, avatar and icons. The sheet's ruled lines aren't a data_table, since they're a form whose fixed order follows the drawing. The form lists its own unsent typing, since `drafts.UnsavedDrafts` would mention a link's too. A garment's figures are checkboxes and not a MultiSelect, so that the cutter sees every figure at once, along with those that can't be used yet. The reminders are two plain lists and not a data_table, since a search or a filter would suggest that only the rows that it shows get mailed.

## Putting it online
Stet's pages are experimental, and `stet doc KNOWN.pages` lists their known bugs.

For a hosting service, run `stet release --verify --target x86_64-linux-gnu` and then `stet deploy docker`, which adds a Dockerfile and out/backup. Ship everything in out/, and give it these settings. `stet doc DEPLOY BACKUPS` has the rest.
- HOST=0.0.0.0 serves other machines, and PORT is 8080 by default. HOSTS lists the names that people call it by, separated by commas, such as notes.example.com or a router's nas.lan or nas.fritz.box. The server refuses any other, apart from an address or a local name such as localhost.
- STET_BEHIND_PROXY=https says that a proxy in front of it handles TLS. With no proxy, as on a local network, set it to `none`. Passwords and cookies then travel unencrypted.
- DATA is the folder that it saves in, which has to be on a disk that lasts. After the first start, set DATA_THERE=1, so that it won't start empty if that disk is missing. Back it up with `out/backup --from FOLDER --to NEW_FOLDER`, and never with cp.
- ADMIN_EMAIL and ADMIN_PASSWORD add an admin. Use an address that's yours, since its mail can reset the password. If no admin can sign in, a new address adds another.
- SMTP is the mail relay's HOST:PORT, and SMTP_LOGIN is user:password@HOST if it needs a login. MAIL_FROM is the sender's address, and SITE_URL is where a mail's links lead. If one of those is wrong or missing, the log says which. Mail that was waiting keeps its warning, and goes within about ten minutes of a start with settings that work, unless it has been failing for three days. It's then given up, and its sheet warns for 30 days more. One that bounces after the relay took it isn't noticed.

A release from before figures could be removed refuses data that this one has saved, so back up before upgrading.

An admin can demote or disable any other admin. Without mail, nobody can be invited or reset a password, and staff pass on actors' links by hand.
