# Notes

## Open questions
- Should a waiting mail be tried for more than three days? Wrong settings are to be outlasted as a relay that's down is, so both keep that limit. A mail that's given up is never sent, and its sheet warns for 30 days more. Rule 31 is taken to be met by that warning.

## Rules that always hold
| Who | May |
|-|-|
| Whoever has a form's address | See that one production's title and due date, and send in a sheet, while it's open |
| Whoever has an actor's link | See that one sheet, answer its retakes, fill in its blanks, correct its figures, and give it remarks if it has none |
| A member, which is an account with no role yet | No more than anyone else, apart from changing their password |
| Wardrobe staff | See every sheet, accept figures, send them back, enter their own, remove one that isn't accepted, record garments, strike them out and put them back, write notes, paste a cast list, correct names, parts and emails, send reminders, merge sheets, run productions and invite members |
| An admin, such as the designer | All that staff may, and give roles, load the sample production, and delete a sheet whose garments are all struck out |

1. Only signed-in wardrobe staff can browse the sheets.
2. An actor's link opens that actor's sheet alone. It never shows staff notes or garments, or what was typed under another link, apart from figures that staff have merged in.
3. A correction never overwrites a figure. The old one and the new one are both kept.
4. No garment, its record, or a figure that it was cut from is ever lost, unless an admin deletes a sheet whose garments are all struck out.
5. A garment that isn't struck out is flagged when the newest figure for a measurement that it was cut from differs from the length that it's made to, unless the last flag cleared for that measurement was "Left as cut" for that very length. No other garment is.
6. Switching between inches and centimeters never alters what was entered.
7. Only staff accept a figure or send one back, and a new figure is never accepted unseen.
8. A garment is only cut from figures that have been accepted.
9. A flag starts from the length that the garment is made to, and then gives the newest figure. It's made to the figure that it was cut from, or the one that it was last recut or altered for. "Left as cut" never changes that.
10. An actor may correct any of their figures, and not only those that were sent back.
11. Actors aren't shown that their numbers disagree, since they might adjust one to fit. They're only warned of a figure that's outside the usual range.
12. An actor's link doesn't expire. It works until staff replace it, delete the sheet or merge it into another. It then reads as a made-up one does.
13. A link changes only its own sheet, and no reply or refusal that it gets depends on another.
14. Each figure is saved under its own measurement, with the length and unit that were sent.
15. Clearing a flag records the remedy that was pressed and the length that was seen. Striking out and putting back are recorded too, with who and when. That record is never rewritten.
16. A public page says nothing of what was typed or sent under a link, and never leads to one. Only sending in a sheet does, to that sheet's own.
17. Only staff can discover a production or its form's address. An unknown address reads just as a closed one does.
18. A garment that's put back is flagged as if it had never been struck out.
19. A cut or a remedy is never refused because its line is in doubt, apart from rule 8, since one that isn't recorded is never flagged. Staff are warned instead.
20. A merge loses and alters no figure, note or garment, accepts nothing, and never lets an older figure stand over a later one. So a sheet that has garments, even struck-out ones, is never merged away.
21. A reminder holds nothing but its own sheet's link and what that sheet owes.
22. Only staff see or change the cast list, remind or merge. The public form never reveals who's listed, and never fills in a listed sheet.
23. Any change of a sheet's email replaces its link.
24. A paste never saves an email address as a name or a part.
25. Whenever "Merge them" is on screen, so are both sheets' names, and which one is kept.
26. A link never overwrites a sheet's remarks, and nor does anything else.
27. Only staff remove a figure, and only the one that they were shown.
28. Removing a figure alters no other figure, and accepts nothing that staff hadn't accepted.
29. A figure's unit changes only by a press on something that the person could see.
30. An actor is warned of every unusual figure before it's sent, and can always send it anyway.
31. A waiting mail that's still called for never vanishes without its sheet warning staff.

## Other rules
- Nobody joins by themselves. Staff invite people, and an admin gives them a role.
- The front page names no production and shows no form. It says to ask the wardrobe for the form's link, and has the staff sign-in.
- A form's address is never replaced. If it gets out, staff close the production and use the cast list.
- A backup holds working links. They're saved as they are, so that staff can copy them again.
- So long as nobody is signed in on its browser, a half-filled form survives a reload, and ends with its tab, so that the next person on a shared device isn't shown it. If its production closes meanwhile, what was typed is listed at that address alone.
- Staff should sign out before an actor begins in their browser. If they sign in meanwhile, in any tab, what was typed on the form or under a link is lost at the next reload, and signing out doesn't bring it back. What's typed while they're signed in stays with their account. It outlasts its tab, so the next person there is shown it. Signing out empties it at once, until that account signs in there again. Neither gives a warning.
- A sheet from the form needs a name and one measurement. The rest may be blank.
- A pasted cast list has one actor to a line: a name, and then an optional part and email. If a line has just two fields and the second is an email address, that's the email, and the part is blank. A trailing comma or tab makes a third field. A line is split at tabs if it has any, or else at commas. Blank lines and the spaces around a field are ignored, but blank lines count when a line is named. Each actor gets a blank sheet and a link, even in a closed production, and nobody is mailed.
- A pasted name that's already in the production or the paste, matched as for "Sent twice?", is skipped and reported. A bad name, part or email, an @ in a name or a part, or a fourth field, even an empty one, refuses the whole paste and names its line, even if that line would have been skipped. So does going over 300 sheets, where skipped names don't count.
- A sheet with no figure is "Not sent yet", even if lines on it are sent back, and its production counts those. Its link opens with every line ready to type in, and with the form's instructions and due date.
- While a sheet is "Not sent yet" and has no remarks, its link also has the form's "Anything else we should know?" box, with the same 500 characters. It's sent with at least one figure, and becomes the sheet's remarks. A box that's empty or has only spaces changes nothing. A link isn't shown remarks once they're sent.
- If a figure reaches the sheet first, as from staff or a merge, a box that the actor has begun stays until they send it. So the server takes remarks for any sheet that has none. An actor who hadn't begun loses the box, and tells the wardrobe.
- Remarks for a sheet that already has some are refused along with their figures, even if they're the same words. All that was typed stays on the page.
- Staff can correct any sheet's name, part and email. They're warned before a change of email, which includes adding or removing one.
- A due date is only advice. A production takes sheets until it's closed, or has 300 of them. Its links go on working after that.
- A length is kept exactly, in its own unit, but is written in one way, so 34.5 inches reads 34½ and 5'7" reads 67. In the other unit it's marked ≈, and rounded to ⅛ in or 1 mm. A flag gives both lengths as entered if that would hide or reverse the change.
- On the form, a line keeps the unit that was chosen when typing began, until it's cleared. Only the actor's own "I meant…" relabels it. The choice of unit is remembered on the device.
- A line's warning and its "I meant…" show once its field is left, here and in "Enter a figure". A press that began before then doesn't count as a press of "I meant…". Tab passes it by, and Shift+Tab then reaches it.
- On the form and on a link, sending asks first if any figure that's being sent is outside its usual range. One question names each such line, with its figure as entered. "Go back" has the focus, sends nothing and keeps all that was typed. "Send it anyway" sends it all as typed. Figures that are already on the sheet aren't asked about, and staff's "Enter a figure" asks nothing.
- A figure is circled, until it's accepted, if it's outside the usual range in share/measures.stet, or is one of three that don't add up. The gaps allowed are ¾ in for the arm, 1 in for the chest and the outside leg, 1¼ in for the back, and 1½ in for rise and inside leg. Three lines aren't compared while one is blank.
- Two sheets with the same name in a production are both kept, and marked "Sent twice?". README.md says how names are matched. No saved name changes for that.
- "Accept the sound figures" takes those that are unchecked, not circled and not ticked. Any line can be sent back, even a blank or an accepted one.
- Every new figure starts unchecked, even one that staff took, and answers its line's retake. Once a line has ten figures, its actor can only add one when it's sent back.
- "Remove" is on each line whose newest figure isn't accepted, whoever gave it. An accepted figure on a line that's sent back is still accepted. It asks first, giving that figure and what the line will read, both as they were entered. It's refused if the line has changed since it asked. If the line has nothing left to remove, the question closes.
- After a removal, the latest of the line's other figures stands, accepted if it was before, or else the line is blank. That goes by when each was given, even if a merge brought it in. A line that's sent back stays so, a retake that the figure answered doesn't return, and nobody is mailed.
- A figure that a garment was cut from can't be removed, even once its acceptance is undone. "Remove" refuses, and names the garments, even struck-out ones. Staff enter the right figure instead, which flags them.
- A removed figure can't be put back. It stays in the saved data, but is shown and counted nowhere, even toward a line's ten or after a merge. A sheet that's left with none is "Not sent yet", and keeps its remarks.
- A figure that a garment was recut or altered for can be removed, if it isn't accepted. The garment is still made to that length, and is flagged by rule 5.
- An actor is only mailed when lines are sent back, when their link is replaced while they owe retakes, when they're reminded, or when another sheet is merged into theirs. If that can't be done, staff are told to pass on the link. A new mail takes the place of one for the same sheet that hasn't gone yet.
- "Replace link" and a change of email say that the new link is emailed only if mail is set up, and the actor has an email and owes a retake. Otherwise they say "No email will go out, so pass it on yourself." Going ahead is refused if the actor has begun or ceased to owe retakes since it asked.
- A mail that fails puts a warning on that sheet, until one gets through, the link is replaced, nothing is owed, or 30 days after it was given up. A merge's mail warns even if nothing is owed. One that bounces after the relay took it isn't noticed.
- A waiting mail outlasts wrong or missing settings as it does a relay that's down. Its warning stays, and it's tried again, with waits of up to about ten minutes, for three days, after which it's given up. It says what's owed when it goes. While the settings are wrong, no new mail joins it or takes its place, and staff are told to pass on the link. So a link that's replaced or merged away then ends its mail and its warning.
- A site that has never had mail set up warns of no failure, and doesn't catch up on mail once it's set up.
- "Send reminders" mails each actor who has no figure, or owes retakes, once for each press. It first shows who'll be mailed, and who can't be, with links to copy. It's refused if that list has changed unseen.
- "Wrong email" removes a sheet's address and replaces its link, which staff then pass on by hand.
- A garment is flagged as soon as a correction arrives, by however little it differs, in either unit. Accepting the correction doesn't clear the flag. It lasts until staff say what they did about it, or the figure goes back to a length that rule 5 doesn't flag. What they say covers just the measurements that are flagged then.
- A cut can be recorded late, from an accepted figure that has since been corrected. The garment is then flagged at once.
- "Record a cut" marks every figure on a line that's sent back, including its earlier ones. An accepted one can still be ticked.
- While a measurement that a garment was cut from is sent back, its card says that it's out for a retake. That isn't a flag, and changes no count. Undoing an acceptance gives no warning.
- "Recut" and "Altered" ask first if any of the garment's flagged lines isn't accepted when they're pressed. The question gives each such line's newest figure, and says if it's circled or sent back. Going ahead accepts nothing, and is refused if the flags have changed since it asked. If they've all gone, the question closes. "Left as cut" never asks.
- Removing a garment strikes it out. It stays on its sheet, after the others, with no flags, warnings or remedies. It's left out of every count, the production's Garments list and "used for".
- Striking out and putting back are refused if anything on the garment's card has changed unseen.
- Staff can delete a sheet that has no garments. If it has only struck-out ones, just an admin is offered that, and is told which will go too. Deleting is stopped if it would erase a figure, a note, a garment or a part of its record that they haven't seen.
- Staff can merge a sheet into any other of its production, and can't undo that. The kept sheet keeps its name, part, email, link and acceptances, and its remarks, or takes the other's if it has none. It gains the other's notes and all of its figures, unaccepted, even past ten on a line. One that an actor took is then shown under the kept sheet's name. A new note, by whoever merged, gives the other sheet's name, email and remarks.
- After a merge, each line's newest figure is the later of the two sheets' newest, or the kept sheet's in a tie. A retake on either sheet stays owed, with its message, unless the other sheet's figure now stands. If both stay, the kept sheet's message is used.
- A merge's preview shows whose link is kept, each line whose length will change, and the flags that will be raised or cleared. A flag that will give another new length counts as raised. The merge is refused if either sheet, or its notes or garments, has changed since.
- A preview opens at its top. Its buttons come after all that will change, and neither has the focus, so pressing Enter twice in the search doesn't merge. Until they're in view, its foot says that there's more below.
