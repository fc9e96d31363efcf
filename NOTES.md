# Notes

## Open questions
Each is a harm that the rules below allow, and that SPEC.md doesn't settle. Decide the first three before a release.

1. **Should a stranger be able to fill a production?** One script sends its 300 sheets in a second. The cast is then refused until staff delete the junk, one sheet at a time. A limit for each network address would only slow that, and could refuse a cast on the theater's Wi-Fi. The surer way is to stop listing productions on the front page, so that only those who are given a form's link can use it.
2. **Should removing a garment erase it?** Any member of staff can remove one, even if it's flagged or has been altered, and can then delete the sheet with the figures that it was cut from. Instead it could be kept and struck out, or only an admin could remove it.
3. **May cloth be cut from a figure that's in doubt?** One that was accepted and then sent back is still offered in "Record a cut", with no warning. "Recut" and "Altered" take the newest figure even if it's unchecked or circled, such as a 3 in waist. Sending back a figure that was used, or undoing its acceptance, flags nothing. Each could warn, or be refused, though a cut that can't be recorded is never flagged.
4. **Should a backup hold working links?** They're saved as they are, so that staff can copy them again, and whoever has a backup can change figures on the live site. If only fingerprints were saved, staff would have to replace a link to pass it on.
5. **Should a half-filled form outlast its tab?** It survives a reload, but closing the tab loses it. Keeping it would show it to the next person on a shared device.

## Rules that always hold
| Who | May |
|-|-|
| Anyone with the address | See the titles and due dates of the open productions, and send in a sheet |
| Whoever has an actor's link | See that one sheet, answer its retakes, fill in its blanks and correct its figures |
| A member, which is an account with no role yet | No more than anyone else, apart from changing their password |
| Wardrobe staff | See every sheet, accept figures, send them back, enter their own, record garments, write notes, run productions and invite members |
| An admin, such as the designer | All that staff may, and give roles and load the sample production |

1. Only signed-in wardrobe staff can browse the sheets.
2. An actor's link opens that actor's sheet alone. It never shows staff notes or garments, or what was typed under another link.
3. A correction never overwrites a figure. The old one and the new one are both kept.
4. A garment always keeps the figures that it was cut from, and its sheet can't be deleted.
5. A garment is flagged when the newest figure for a measurement that it was cut from differs from the length that it's made to, unless the last flag cleared for that measurement was "Left as cut" for that very length. No other garment is.
6. Switching between inches and centimeters never alters what was entered.
7. Only staff accept a figure or send one back, and a new figure is never accepted unseen.
8. A garment is only cut from figures that have been accepted.
9. A flag starts from the length that the garment is made to, and then gives the newest figure. It's made to the figure that it was cut from, or the one that it was last recut or altered for. "Left as cut" never changes that.
10. An actor may correct any of their figures, and not only those that were sent back.
11. Actors aren't shown that their numbers disagree, since they might adjust one to fit. They're only warned of a figure that's outside the usual range.
12. An actor's link doesn't expire. It works until staff replace it or delete the sheet.
13. A link changes only its own sheet, and no reply or refusal that it gets depends on another.
14. Each figure is saved under its own measurement, with the length and unit that were sent.
15. Clearing a flag records the remedy that was pressed and the length that was seen. That record is never rewritten, and goes only if its garment is removed.
16. A public page says nothing of what was typed or sent under a link, and never leads to one. Only sending in a sheet does, to that sheet's own.

## Other rules
- Nobody joins by themselves. Staff invite people, and an admin gives them a role.
- A sheet needs a name and one measurement. The rest may be blank.
- A due date is only advice. A production takes sheets until it's closed, or has 300 of them. Its links go on working after that.
- A length is kept exactly, in its own unit, but is written in one way, so 34.5 inches reads 34½ and 5'7" reads 67. In the other unit it's marked ≈, and rounded to ⅛ in or 1 mm. A flag gives both lengths as entered if that would hide or reverse the change.
- On the form, a line keeps the unit that was chosen when typing began, until it's cleared. Only the actor's own "I meant…" relabels it. The choice of unit is remembered on the device.
- A figure is circled, until it's accepted, if it's outside the usual range in share/measures.stet, or is one of three that don't add up. The gaps allowed are ¾ in for the arm, 1 in for the chest and the outside leg, 1¼ in for the back, and 1½ in for rise and inside leg. Three lines aren't compared while one is blank.
- Two sheets with the same name in a production are both kept, and marked "Sent twice?".
- "Accept the sound figures" takes those that are unchecked, not circled and not ticked. Any line can be sent back, even a blank or an accepted one.
- Every new figure starts unchecked, even one that staff took, and answers its line's retake. Once a line has ten figures, its actor can only add one when it's sent back.
- An actor is only mailed when lines are sent back, or when their link is replaced while they owe some. If that can't be done, staff are told to pass on the link. A mail that fails puts a warning on that sheet, until one gets through, nothing is owed, or 30 days after it was given up. One that bounces after the relay took it isn't noticed.
- "Wrong email" removes a sheet's address and replaces its link, which staff then pass on by hand.
- A garment is flagged as soon as a correction arrives, by however little it differs, in either unit. Accepting the correction doesn't clear the flag. It lasts until staff say what they did about it, or the figure goes back to a length that rule 5 doesn't flag. What they say covers just the measurements that are flagged then.
- A cut can be recorded late, from an accepted figure that has since been corrected. The garment is then flagged at once.
- Staff can remove a garment that was recorded by mistake, and delete a sheet that has no garments. Either is stopped if it would erase a figure, a note or a remedy that they haven't seen.
