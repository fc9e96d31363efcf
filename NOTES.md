# Notes

## Open questions
There are none.

## Rules that always hold
| Who | May |
|-|-|
| Whoever has a form's address | See that one production's title and due date, and send in a sheet, while it's open |
| Whoever has an actor's link | See that one sheet, answer its retakes, fill in its blanks, correct any of its figures, and give it remarks if it has none |
| A member, which is an account with no role yet | No more than anyone else, apart from changing their password |
| Wardrobe staff | See every sheet, accept figures, send them back, enter their own, remove one that isn't accepted, record garments, strike them out and put them back, write notes, see and paste a cast list, correct names, parts and emails, replace links, send reminders, merge sheets, delete one that has no garments, run productions and invite members |
| An admin, such as the designer | All that staff may, and give roles, load the sample production, and delete a sheet whose garments are all struck out |

1. **Access.** Nobody may do more than the table says, and nobody joins uninvited. Only staff can discover a production, its form's address or who's listed in it. An unknown address reads just as a closed one does, and the form never fills in a listed sheet.
2. **A link is private.** It opens and changes its own sheet alone, and no reply or refusal that it gets depends on another. It never shows staff notes or garments, or what was typed under another link, apart from figures that staff have merged in. A public page says nothing of what was typed or sent under a link, and only sending in a sheet leads to one, which is that sheet's own.
3. **A link doesn't expire.** It works until staff replace it, change the sheet's email in any way, delete the sheet or merge it into another. It then reads as a made-up one does.
4. **Figures are kept as entered.** Each is saved under its own measurement, with the length and unit that were sent, and a correction never overwrites one. Switching between inches and centimeters alters nothing, and a figure's unit changes only by a press on something that the person could see.
5. **Warnings to actors.** An actor is warned of every figure that's outside its usual range before it's sent, and can always send it anyway. They aren't shown that their numbers disagree, since they might adjust one to fit.
6. **Acceptance.** A new figure is never accepted unseen, and a garment is only cut from figures that have been accepted. Otherwise no cut or remedy is refused because its line is in doubt, since one that isn't recorded is never flagged. Staff are warned instead.
7. **Flags.** A garment is made to the figure that it was cut from, or the one that it was last recut or altered for. It's flagged just when it isn't struck out and the newest figure for such a measurement differs from that length, unless the last flag cleared for that measurement was "Left as cut" for that very figure's length. A flag gives the length that the garment is made to, and then the newest figure. One that's put back is flagged as if it had never been struck out.
8. **A garment's record.** Clearing a flag records the remedy that was pressed and the length that was seen. Striking out and putting back are recorded too, with who and when. That record is never rewritten. No garment, its record, or a figure that it was cut from is ever lost, unless an admin deletes a sheet whose garments are all struck out.
9. **Removal** takes only the figure that staff were shown. It alters no other, and accepts nothing that they hadn't accepted.
10. **A merge** loses and alters no figure, note or garment, accepts nothing, and never lets an older figure stand over a later one. So a sheet that has garments, even struck-out ones, is never merged away. Whenever "Merge them" is on screen, so are both sheets' names, and which one is kept.
11. **Remarks** are never overwritten.
12. **A paste** never saves an email address as a name or a part.
13. **Mail.** A reminder holds nothing but its own sheet's link and what that sheet owes. A waiting mail that's still called for never vanishes without its sheet warning staff.

## Other rules
### The form and the link
- The front page names no production. It says to ask the wardrobe for the form's link, and has the staff sign-in.
- A sheet from the form needs a name and one measurement. A due date is only advice, so a production takes sheets until it's closed or full.
- If a production closes under a half-filled form, what was typed is listed at that address alone.
- A sheet with no figure is "Not sent yet", even if lines on it are sent back. Its link opens with every line ready to type in, and with the form's instructions and due date.
- A length is kept exactly, but is written in one way, so 34.5 inches reads 34½ and 5'7" reads 67. In the other unit it's marked ≈, and rounded to ⅛ in or 1 mm. A flag gives both lengths as entered if that would hide or reverse the change.
- A line keeps the unit that was chosen when typing began, until it's cleared or "I meant…" relabels it. The choice of unit is remembered on the device.
- A line's warning and its "I meant…" show once its field is left, as they do in "Enter a figure". A press that began before then doesn't count. Tab passes it by, and Shift+Tab then reaches it.
- One question names each unusual figure that an actor is sending, as entered. "Go back" has the focus, and keeps all that was typed. Figures that are already on the sheet aren't asked about, and nor are staff's own.
- A link has the form's box for remarks, of up to 500 characters, while its sheet is "Not sent yet" and has none. Once it's begun, the box stays until it's sent, even if a figure reaches the sheet first. Remarks need at least one figure, a blank box changes nothing, and a link isn't shown them afterward. If the sheet already has some, they're refused along with their figures, and all that was typed stays on the page.

### The cast list
- A pasted line is split at tabs if it has any, or else at commas. With just two fields, the second is the email if it's an address, and otherwise the part. A trailing comma or tab makes a third field. Blank lines and the spaces around a field are ignored, but blank lines count when a line is named. Each actor gets a blank sheet, even in a closed production, and nobody is mailed.
- A paste reports the names that it skips. A bad name, part or email, or a fourth field, even an empty one, refuses the whole paste and names its line, even if that line would have been skipped. Going over 300 sheets refuses it too, where skipped names don't count.

### Checking figures
- A figure is circled, until it's accepted, if it's outside the usual range in share/measures.stet, or is one of three that don't add up. The gaps allowed are ¾ in for the arm, 1 in for the chest and the outside leg, 1¼ in for the back, and 1½ in for rise and inside leg. Three lines aren't compared while one is blank.
- "Accept the sound figures" takes those that are unchecked, not circled and not ticked. Any line can be sent back, even a blank or an accepted one.
- Every new figure starts unchecked, even one that staff took, and answers its line's retake.
- "Remove" is on each line whose newest figure isn't accepted, and one that's accepted and then sent back is still accepted. It asks first, giving that figure and what the line will read, both as entered. It's refused if the line has changed since, and the question closes if there's nothing left to remove. A refusal for a figure that was cut from names the garments.
- After a removal, the line's other figure that was given latest stands, accepted if it was before, or else the line is blank. A line that's sent back stays so, and a retake that the figure answered doesn't return. The figure can't be put back, and is shown and counted nowhere, even toward a line's ten or after a merge.

### Garments
- A flag is raised as soon as a correction arrives, however little it differs, and accepting the correction doesn't clear it. A remedy covers just the measurements that are flagged then.
- A cut can be recorded late, from an accepted figure that has since been corrected, and is then flagged at once.
- While a line is sent back, "Record a cut" marks all of its figures, and the card of a garment that was cut from it says that it's out for a retake. That isn't a flag, and changes no count.
- "Recut" and "Altered" ask first if any of the garment's flagged lines isn't accepted. The question gives each such line's newest figure, and says if it's circled or sent back. Going ahead accepts nothing, and is refused if the flags have changed since. If they've all gone, the question closes. "Left as cut" never asks.
- Removing a garment strikes it out. It stays on its sheet, after the others, with no warnings or remedies, and is left out of every count, the Garments list and "used for". Striking out and putting back are refused if anything on its card has changed unseen.

### Replacing a link, deleting and merging
- Staff are asked before a change of email, which includes adding or removing one. "Wrong email" removes the address.
- "Replace link", "Wrong email" and deleting are refused after an unseen change to the sheet's name, email, link, figures, notes or struck-out garments. An admin who deletes is told which garments will go too.
- A merge is within one production, and can't be undone. The kept sheet keeps its name, part, email, link and acceptances, and its remarks, or takes the other's if it has none. It gains the other's notes and figures, even past ten on a line, and those that an actor took are shown under its name. A new note, by whoever merged, gives the other sheet's name, email and remarks.
- On each line, the later of the two sheets' newest figures stands, or the kept sheet's in a tie. A retake on either sheet stays owed, with its message, unless the other sheet's figure now stands. If both stay, the kept sheet's message is used.
- A merge's preview shows whose link is kept, each length that will change, and the flags that will be raised, changed or cleared. The merge is refused if either sheet, or its notes or garments, has changed since. The preview opens at its top, and says that there's more below until its buttons are in view. Neither has the focus, so a second Enter doesn't merge.

### Mail
- An actor is only mailed when lines are sent back, when their link is replaced while they owe retakes, when they're reminded, or when another sheet is merged into theirs. If mail isn't set up or they have no email, staff are told to pass on the link, and nothing is sent later. A mail says what's owed when it goes, and takes the place of one for the same sheet that hasn't gone yet.
- "Replace link" and a change of email say whether the new link will be mailed. Going ahead is refused if the actor has begun or ceased to owe retakes since.
- "Send reminders" mails each actor who has no figure, or owes retakes, once for each press. It first shows who'll be mailed, and who can't be, with links to copy. It's refused if that list has changed unseen.
- A failed mail's warning also ends once another gets through, the link is replaced or nothing is owed, though a merge's mail warns even if nothing is owed.
- While the settings are wrong, no new mail joins a waiting one or takes its place. So a link that's replaced or merged away then ends its mail and its warning.
