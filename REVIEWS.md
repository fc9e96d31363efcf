# Reviews

## 2027-01-08, at 15da44d
I read all of the server and the page, and drove the built server by direct calls and in Chromium, at desktop and phone sizes. I tried:
- odd pastes, names, emails and due dates
- removals, merges, retakes and cuts where they meet
- double clicks, typing during a slow send, and Back with a question open or after signing out
- staff acting on an admin's account
- lost replies followed by a reload or a second press, and a restart during a removal (these in scenes)
- refused, deferred and slow mail among good mail, and a restart while it's being sent
- a kill while twelve callers sent sheets, and a production with 300 sheets and 900 flagged garments

I didn't try damaged data files, backups or a real phone. I found no way to see another's sheet, lose a saved figure or miss a flag on a sheet. The three bugs are all on the page.

### Bugs, worst first
1. **A tap on blank paper changes a figure's unit.**
   - Input: on the form at 390 by 844, in inches, type 64 for Waist. Tap the empty space just under the field, toward the right, as one does to put a keyboard away. Then send the sheet with a name.
   - Right answer: 64 in is saved, and circled as unusual. NOTES.md says that only the actor's own "I meant…" relabels a line, and none was showing.
   - It did: the tap pressed an invisible "I meant 64 cm". The line then read "Kept as you entered it, which is ≈ 25¼ in". It was saved as 64 cm and **wasn't circled**, so it counts as a sound figure. A mouse does the same, and so does staff's "Enter a figure". It takes a number that's unusual in the chosen unit and usual in the other.
2. **"Replace link" says that the new link is emailed, when it isn't.**
   - Input: with mail set up, paste "Cy Dunn, cy@example.com". On his sheet press "Replace link", and then "Replace it".
   - Right answer: he owes no retake, so by NOTES.md he isn't mailed, and the question shouldn't read as if he will be. "Edit name, part or email" says "No email will go out, so pass it on yourself" in that case.
   - It did: it said "The old one will stop working, so Cy Dunn will need the new one. It's emailed to cy@example.com with any retakes." No mail went, and no warning followed. His link is dead, and staff have reason to think that he has the new one.
3. **The last figure typed before sending gets no warning that it's unusual.**
   - Input: open Tom's link in the sample, in inches. Type 40 for his neck, wait, and press Enter or "Send to the wardrobe".
   - Right answer: he sees "That's unusual, so please check it", since rule 11 says that actors are warned of a figure outside the usual range. He's repeating the mistake that it was sent back for.
   - It did: no warning showed while he was in the field, and the press sent the figure. The page thanked him, and showed 40 in with no warning. So an actor who answers a single retake gets no chance to check it. Staff do see it circled.

### For the owner to decide
Each follows NOTES.md or README.md unless it says otherwise, but could hurt. I saw each one.
- **A figure that a garment was recut for can be removed, and the question doesn't say so.** Press "Recut" on Priya's Doublet, and then "Remove" on her 29 in waist. It goes for good, though cloth was cut to it. The Doublet is flagged, and its card keeps the 29 in. Should a recut protect a figure as a first cut does?
- **A merge can drop a retake that nobody has answered, and its preview doesn't say so.** An actor sends hips of 41 in twice. Staff then send the first sheet's hips back, and merge the two, either way round. The preview lists no change, and the line is no longer sent back. The second figure counted as the answer, though it came before the request.
- **Removing an answer brings back a figure that staff had doubted, as accepted.** Send back Hélène's accepted hips, have her answer 10 cm, and remove that. Her sheet is "Ready to cut", with no retake.
- **Two sheets that both have garments can never be merged,** even if one's only garment is struck out. Priya's 36 in chest on such a second sheet doesn't flag her Doublet.
- **A merge can leave a cut that can't be recorded.** Accept a waist of 30 in, and merge that sheet into one with a later 32 in. The 30 in has lost its acceptance and, as an earlier figure, can't be accepted again. So a garment that was already cut from it is refused, and is never flagged.
- **A half-filled form outlasts its tab if staff are signed in on that browser,** against what NOTES.md says. The next person to open the form there got the last one's name and waist. That matters if the wardrobe's laptop is passed round, though it then opens every sheet anyway.
- **"Sent twice?" misses a name that has a doubled or non-breaking space,** such as Priya Raman typed with two spaces. A paste doesn't skip those either. NOTES.md doesn't say how names are matched.
- **An actor who reloads after the form's reply is lost gets no link.** The sheet is saved, and the page asks them whether it was, which they can't check. Staff aren't told that the actor has no link. NOTES.md doesn't cover this.

## 2027-01-08, second review, at 962093d
I read the server and the page, and looked where the review above didn't, on the built server and in Chromium. I tried:
- each data file cut short, emptied, changed by a bit or missing, after a stop and after a kill, and two servers on one folder. It refused to start or lost nothing, apart from a log cut short after a kill, where it dropped the end and logged that.
- data and waiting mail from two earlier releases (aa40ed8 and d8ba235), going back to d8ba235, and restarts with wrong mail settings
- 9,000 random steps on four lines, with 18 kills, against a model written from NOTES.md. They had 329 merges and 461 removals, but just 34 cuts and 8 remedies. Histories, circles, flags, counts, links and previews all agreed.
- signing in or out in another tab, being demoted or disabled with a page open, two admins disabling each other, and two people editing one actor or production
- 34 ways to write a height, invisible names, far time zones, plain http, sending while offline, and printing in dark mode

I couldn't try backups, since this copy of Stet lacks the tool that writes out/backup, and I had no real phone. I too found no way to see another's sheet, lose a saved figure or miss a flag. I didn't retry the three bugs above, and the code hasn't changed since.

### Bugs, worst first
1. **A restart with a mistake in the mail settings loses waiting mail, and takes its warning off the sheet.**
   - Input: with the relay down, send back the waist of an actor who has an email. The sheet warns that the mail may not have gone out. Restart with SMTP_LOGIN=user:password, leaving off its @HOST, as someone might while mending the mail. Wait 15 seconds, and restart with settings that work. An SMTP with no port, or an empty MAIL_FROM, does the same.
   - Right answer: the mail goes, or the warning stays. NOTES.md says that it lasts "until one gets through, the link is replaced, nothing is owed, or 30 days after it was given up". Without the mistaken setting, the same restarts do send it.
   - It did: the warning went during the middle run, and the mail was never sent. The log said only that nobody could join, be invited or reset a password. The sheet now reads "Retakes are emailed to cy@example.com", so staff wait for a retake that the actor hasn't heard of.
2. **A half-filled form is emptied when staff sign in or out in another tab.**
   - Input: as a visitor, type 15 for Neck on the form. In another tab of that browser, sign in as staff. Go back to the form, and reload. Or begin the form while staff are signed in, and sign out in the other tab, as the designer would before leaving her laptop with an actor.
   - Right answer: the 15 is still there. NOTES.md says that a half-filled form "survives a reload, and ends with its tab", and the form needs no account.
   - It did: after the sign-in, the reload gave a blank form, and signing out didn't bring the figure back. The sign-out blanked the form with no reload, and the figure only came back once staff had signed in again. Neither tab gave a warning. Typing under an actor's link is lost in the same ways.
3. **A circle's reason can be false in centimeters.** This one is small.
   - Input: send nape to waist 40 cm, waist to floor 104 cm and nape to floor 147.2 cm, and open the sheet in centimeters.
   - Right answer: they're circled, since they're exactly 3.2 cm off, and 1¼ in is 3.175 cm.
   - It did: it said that they're "just over 3.2 cm off nape to floor. They should be within 3.2 cm". So a designer who checks the sum finds it within the limit that she was given.

### For the owner to decide
I saw each one. None breaks a rule in NOTES.md.
- **"Left as cut" asks nothing, and can't be taken back.** Press it by mistake on Priya's Doublet, and the flag is gone while her waist is 29 in. Striking the garment out and putting it back doesn't raise it again, and nor does entering 29 in afresh. On the production's Garments list, the Breeches then slide under the pointer, so a second press 0.7 seconds later cleared theirs too. A true double click didn't.
- **"Undo" after "Accept" doesn't bring back a retake.** Press "Accept" on Tom's sent-back neck of 39 in, and then "Undo". The line is circled but no longer sent back, its message is gone, and his link stops asking for it.
- **Enter in the form's name or part sends the sheet, if it has a name and any figure.** Type a head measurement, go back up to add a part, and press Enter. The sheet goes with that one line. The link takes the other nineteen, but has no box for remarks, so the actor can no longer mention an allergy there. Enter on a measurement just moves down a line.
- **No mail says whose sheet it's about.** List two children with one parent's address, and the two reminders differ only in their links. A retake's mail names neither the actor nor the production, so the parent has to open the link to learn whom to measure. Rule 21 would have to allow a name.
