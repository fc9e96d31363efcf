# Reviews

## 2027-01-08, at 15da44d
I read all of the server and the page, and drove the built server by direct calls and in Chromium, at desktop and phone sizes. I tried:
- odd pastes, names, emails and due dates
- removals, merges, retakes and cuts where they meet
- double clicks, typing during a slow send, and Back with a question open or after signing out
- staff acting on an admin's account
- lost replies followed by a reload or a second press, and a restart during a removal (these in scenes)
- refused, deferred and slow mail among good mail, and a restart while it's being sent
- a kill while twelve callers sent sheets, and a production with 300 sheets and 900 flagged garments

I didn't try damaged data files, backups or a real phone. I found no way to see another's sheet, lose a saved figure or miss a flag on a sheet. The three bugs are all on the page.

### Bugs, worst first
1. **A tap on blank paper changes a figure's unit.**
   - Input: on the form at 390 by 844, in inches, type 64 for Waist. Tap the empty space just under the field, toward the right, as one does to put a keyboard away. Then send the sheet with a name.
   - Right answer: 64 in is saved, and circled as unusual. NOTES.md says that only the actor's own "I meant…" relabels a line, and none was showing.
   - It did: the tap pressed an invisible "I meant 64 cm". The line then read "Kept as you entered it, which is ≈ 25¼ in". It was saved as 64 cm and **wasn't circled**, so it counts as a sound figure. A mouse does the same, and so does staff's "Enter a figure". It takes a number that's unusual in the chosen unit and usual in the other.
2. **"Replace link" says that the new link is emailed, when it isn't.**
   - Input: with mail set up, paste "Cy Dunn, cy@example.com". On his sheet press "Replace link", and then "Replace it".
   - Right answer: he owes no retake, so by NOTES.md he isn't mailed, and the question shouldn't read as if he will be. "Edit name, part or email" says "No email will go out, so pass it on yourself" in that case.
   - It did: it said "The old one will stop working, so Cy Dunn will need the new one. It's emailed to cy@example.com with any retakes." No mail went, and no warning followed. His link is dead, and staff have reason to think that he has the new one.
3. **The last figure typed before sending gets no warning that it's unusual.**
   - Input: open Tom's link in the sample, in inches. Type 40 for his neck, wait, and press Enter or "Send to the wardrobe".
   - Right answer: he sees "That's unusual, so please check it", since rule 11 says that actors are warned of a figure outside the usual range. He's repeating the mistake that it was sent back for.
   - It did: no warning showed while he was in the field, and the press sent the figure. The page thanked him, and showed 40 in with no warning. So an actor who answers a single retake gets no chance to check it. Staff do see it circled.

### For the owner to decide
Each follows NOTES.md or README.md unless it says otherwise, but could hurt. I saw each one.
- **A figure that a garment was recut for can be removed, and the question doesn't say so.** Press "Recut" on Priya's Doublet, and then "Remove" on her 29 in waist. It goes for good, though cloth was cut to it. The Doublet is flagged, and its card keeps the 29 in. Should a recut protect a figure as a first cut does?
- **A merge can drop a retake that nobody has answered, and its preview doesn't say so.** An actor sends hips of 41 in twice. Staff then send the first sheet's hips back, and merge the two, either way round. The preview lists no change, and the line is no longer sent back. The second figure counted as the answer, though it came before the request.
- **Removing an answer brings back a figure that staff had doubted, as accepted.** Send back Hélène's accepted hips, have her answer 10 cm, and remove that. Her sheet is "Ready to cut", with no retake.
- **Two sheets that both have garments can never be merged,** even if one's only garment is struck out. Priya's 36 in chest on such a second sheet doesn't flag her Doublet.
- **A merge can leave a cut that can't be recorded.** Accept a waist of 30 in, and merge that sheet into one with a later 32 in. The 30 in has lost its acceptance and, as an earlier figure, can't be accepted again. So a garment that was already cut from it is refused, and is never flagged.
- **A half-filled form outlasts its tab if staff are signed in on that browser,** against what NOTES.md says. The next person to open the form there got the last one's name and waist. That matters if the wardrobe's laptop is passed round, though it then opens every sheet anyway.
- **"Sent twice?" misses a name that has a doubled or non-breaking space,** such as Priya Raman typed with two spaces. A paste doesn't skip those either. NOTES.md doesn't say how names are matched.
- **An actor who reloads after the form's reply is lost gets no link.** The sheet is saved, and the page asks them whether it was, which they can't check. Staff aren't told that the actor has no link. NOTES.md doesn't cover this.
