# Notes

## Open questions
1. **Should staff be able to replace a form's address?** It's the production's id, so it never changes, and earlier releases listed it in public. Whoever has one can fill that production's 300 sheets. For now, close the production and add another, which has a new address. The old one's links go on working.

## Rules that always hold
| Who | May |
|-|-|
| Whoever has a form's address | See that one production's title and due date, and send in a sheet, while it's open |
| Whoever has an actor's link | See that one sheet, answer its retakes, fill in its blanks and correct its figures |
| A member, which is an account with no role yet | No more than anyone else, apart from changing their password |
| Wardrobe staff | See every sheet, accept figures, send them back, enter their own, record garments, strike them out and put them back, write notes, run productions and invite members |
| An admin, such as the designer | All that staff may, and give roles, load the sample production, and delete a sheet whose garments are all struck out |

1. Only signed-in wardrobe staff can browse the sheets.
2. An actor's link opens that actor's sheet alone. It never shows staff notes or garments, or what was typed under another link.
3. A correction never overwrites a figure. The old one and the new one are both kept.
4. No garment, its record, or a figure that it was cut from is ever lost, unless an admin deletes a sheet whose garments are all struck out.
5. A garment that isn't struck out is flagged when the newest figure for a measurement that it was cut from differs from the length that it's made to, unless the last flag cleared for that measurement was "Left as cut" for that very length. No other garment is.
6. Switching between inches and centimeters never alters what was entered.
7. Only staff accept a figure or send one back, and a new figure is never accepted unseen.
8. A garment is only cut from figures that have been accepted.
9. A flag starts from the length that the garment is made to, and then gives the newest figure. It's made to the figure that it was cut from, or the one that it was last recut or altered for. "Left as cut" never changes that.
10. An actor may correct any of their figures, and not only those that were sent back.
11. Actors aren't shown that their numbers disagree, since they might adjust one to fit. They're only warned of a figure that's outside the usual range.
12. An actor's link doesn't expire. It works until staff replace it or delete the sheet.
13. A link changes only its own sheet, and no reply or refusal that it gets depends on another.
14. Each figure is saved under its own measurement, with the length and unit that were sent.
15. Clearing a flag records the remedy that was pressed and the length that was seen. Striking out and putting back are recorded too, with who and when. That record is never rewritten.
16. A public page says nothing of what was typed or sent under a link, and never leads to one. Only sending in a sheet does, to that sheet's own.
17. Only staff can discover a production or its form's address. An unknown address reads just as a closed one does.
18. A garment that's put back is flagged as if it had never been struck out.
19. A cut or a remedy is never refused because its line is in doubt, apart from rule 8, since one that isn't recorded is never flagged. Staff are warned instead.

## Other rules
- Nobody joins by themselves. Staff invite people, and an admin gives them a role.
- The front page names no production and shows no form. It says to ask the wardrobe for the form's link, and has the staff sign-in.
- A backup holds working links. They're saved as they are, so that staff can copy them again.
- A half-filled form survives a reload, and ends with its tab, so that the next person on a shared device isn't shown it. If its production closes meanwhile, what was typed is listed at that address alone.
- A sheet needs a name and one measurement. The rest may be blank.
- A due date is only advice. A production takes sheets until it's closed, or has 300 of them. Its links go on working after that.
- A length is kept exactly, in its own unit, but is written in one way, so 34.5 inches reads 34½ and 5'7" reads 67. In the other unit it's marked ≈, and rounded to ⅛ in or 1 mm. A flag gives both lengths as entered if that would hide or reverse the change.
- On the form, a line keeps the unit that was chosen when typing began, until it's cleared. Only the actor's own "I meant…" relabels it. The choice of unit is remembered on the device.
- A figure is circled, until it's accepted, if it's outside the usual range in share/measures.stet, or is one of three that don't add up. The gaps allowed are ¾ in for the arm, 1 in for the chest and the outside leg, 1¼ in for the back, and 1½ in for rise and inside leg. Three lines aren't compared while one is blank.
- Two sheets with the same name in a production are both kept, and marked "Sent twice?".
- "Accept the sound figures" takes those that are unchecked, not circled and not ticked. Any line can be sent back, even a blank or an accepted one.
- Every new figure starts unchecked, even one that staff took, and answers its line's retake. Once a line has ten figures, its actor can only add one when it's sent back.
- An actor is only mailed when lines are sent back, or when their link is replaced while they owe some. If that can't be done, staff are told to pass on the link. A mail that fails puts a warning on that sheet, until one gets through, nothing is owed, or 30 days after it was given up. One that bounces after the relay took it isn't noticed.
- "Wrong email" removes a sheet's address and replaces its link, which staff then pass on by hand.
- A garment is flagged as soon as a correction arrives, by however little it differs, in either unit. Accepting the correction doesn't clear the flag. It lasts until staff say what they did about it, or the figure goes back to a length that rule 5 doesn't flag. What they say covers just the measurements that are flagged then.
- A cut can be recorded late, from an accepted figure that has since been corrected. The garment is then flagged at once.
- "Record a cut" marks every figure on a line that's sent back, including its earlier ones. An accepted one can still be ticked.
- While a measurement that a garment was cut from is sent back, its card says that it's out for a retake. That isn't a flag, and changes no count. Undoing an acceptance gives no warning.
- "Recut" and "Altered" ask first if any of the garment's flagged lines isn't accepted when they're pressed. The question gives each such line's newest figure, and says if it's circled or sent back. Going ahead accepts nothing, and is refused if the flags have changed since it asked. If they've all gone, the question closes. "Left as cut" never asks.
- Removing a garment strikes it out. It stays on its sheet, after the others, with no flags, warnings or remedies. It's left out of every count, the production's Garments list and "used for".
- Striking out and putting back are refused if anything on the garment's card has changed unseen.
- Staff can delete a sheet that has no garments. If it has only struck-out ones, just an admin is offered that, and is told which will go too. Deleting is stopped if it would erase a figure, a note, a garment or a part of its record that they haven't seen.
