# Notes

## Open questions
None.

## Rules that must always hold

### Who may see and do what
| Person | Sees | Does |
|-|-|-|
| Contractor | Only the permits that are theirs now, and never staff notes | Submits a revision or a set, and withdraws one that's still waiting |
| Reviewer | Every permit, and staff notes | Approves or returns a revision or a set, and rescinds an approval |
| Inspector | Every permit, and staff notes | Records a result, strikes one out, and clears a flag |
| Technician | Every permit, staff notes, and the list of people | Issues, amends, closes and reopens a permit, says which inspections it needs, and invites or disables contractors |
| Admin | Every permit, staff notes, and the list of people | Gives out roles, and loads the sample town into an empty register |
| Visitor | Nothing | Signs in, or joins as a contractor with no permits |

Everyone but a contractor is staff, and can add a staff note. No role includes another.

### The register
- A sheet has at most one revision in force.
- No permit gains a sheet whose number reads the same as another of its sheets. A number reads as its runs of letters and its runs of digits, in order. Hyphens and dots only separate runs, and a run of digits counts by its value. So A-101, A.101 and A-0101 read the same, and A1.11 and A11.1 don't.
- Only a reviewer can change which revision is in force.
- What's in force is exactly the submission that a reviewer approved, with its file. Each submission is a revision of its own, and an earlier one with the same label keeps its author, file and decision.
- A decision or withdrawal applies only to the submission that its maker was looking at, and is refused if that has been replaced.
- Every pasted line that begins with a sheet number and a tab becomes a row of its own.
- A set is submitted whole and leaves review whole. None of its revisions is approved, returned or withdrawn alone, and no view, past or present, shows only part of it waiting.
- Nobody approves, returns or rescinds a revision or a set that they submitted, whoever holds the permit now. That goes by the account, and not the name. They can still decide on the permit's other revisions, even one that uses their label again.
- Nobody reviews or inspects a permit that's theirs, or waives one of its inspections.
- Approving a new revision flags every passed inspection that relied on the old one. So does rescinding an approval. A pass that has been struck out isn't flagged. A set raises one flag on each such pass, which lists just the sheets that the pass checked, each with its old and new revision.
- Only an inspector can record a result or clear a flag.
- An act changes only what it's about. No revision or result is ever dropped.
- A result names at least one sheet, and only revisions that were in force when it was recorded.
- The form records a result only against revisions that the inspector ticked.
- The technician can close an open permit exactly when every required inspection has passed and an inspector has cleared every flag. Nobody else can close one.
- Nothing on a closed permit changes until the technician reopens it.
- History is permanent. No entry, staff note or drawing is ever edited or removed, so a correction is a new entry.
- A register that an older release saved opens with every entry, flag and past day as it was.
- Every change to a permit is an entry, with the name and role of whoever made it, the time, and a reason. Nobody can make one in another's name or at another time, and the same goes for a staff note. The one exception is the sample town, which the admin can load into an empty register, and whose permit numbers begin with DEMO.
- A new reason, staff note, person's name, sheet title, set's name, row's description, address, work or owner has at least one letter or digit, in any script. Otherwise it's refused beside its field. What an older release saved shows as it did, and doesn't stop anyone from acting.
- A past date shows the permit as it stood at the end of that day, and nothing that happens later changes that. Both depend on the server's clock, as the other rules below say.
- Nothing on a past view changes the permit.
- The contractor of an open permit isn't given a staff role, whether by a change of role or by a new invitation. The refusal names one such permit. Closed permits are no obstacle, and anyone can be made a contractor.
- A permit's contractor has an account. So an invitation can't be withdrawn while its contractor holds a permit, though the account can be disabled, which ends the invitation's link.
- A contractor can't read anything of someone else's permit, and gets the same answer for it as for one that doesn't exist. Permit numbers do count everyone's permits.
- A permit never lists itself, a permit at a different address, or any permit twice. A contractor's list, and its count, have only permits that are theirs now, so they aren't told of another's.
- Permits at one address stay separate. One's flags and inspections never affect whether another can close.
- A contractor can't read staff notes, or find out whether there are any.
- An unsent staff note's words appear nowhere but under that permit's Staff notes, and are never stored on the device.

## Other rules
- A date of today or later shows the present. A past view has no buttons that change anything.
- A dialog that would change the permit closes, as if cancelled, when the page moves to a past view, and doesn't come back on returning to today. If the move also left that tab of the permit, anything that was typed is quoted in a notice on returning, as after any other Back.
- An entry can't be backdated. A result is dated when it's recorded, against the revisions in force at that moment, so inspectors should record it on the day.
- An inspector's tick belongs to a revision, and goes when that leaves force, even if it comes back. After any change to the drawings in force, the form's next press is refused. The message names each sheet that lost its tick, with its old revision and the one now in force, if any. The other ticks, the result and the words stay.
- Entries take the server's time, even if that's before the last entry's. So one that's made while its clock is slow can join a day that was over, and change that day's record, unless its permit already has an entry from a later day. One that's made while it's fast keeps its permit's later entries out of every past day before its false date. Such a day's screen and extract say so, and name the first entry that's missing.
- An extract never has staff notes.
- Staff can still add a note to a closed permit.
- An unsent note stays in its permit's box until the page is reloaded or closed, or its writer signs out.
- Days begin and end in the town's time zone, which is US Eastern, wherever the reader is.
- An inspection has passed if its latest result that hasn't been struck out is a pass.
- A revision or a set that's waiting for review doesn't stop a permit from being closed. The technician is warned, and it stays undecided.
- A permit always requires at least one inspection. One that has a result can't be waived, unless an inspector strikes that out.
- The contractor gives a revision the label that's printed on the drawing, such as 2 or B. A label that was returned or withdrawn can be used again on its sheet, singly or in a set. One that has ever been approved can't, even if it was rescinded.
- Sheet numbers and labels are kept in capitals. A new sheet is also refused if its number differs from another's only by hyphens. Either refusal names the sheet that the permit has, even one whose revisions were all withdrawn.
- Look-alikes that an older release saved stay separate sheets, and each still takes revisions.
- A letter or a digit is what Unicode calls a letter or a decimal digit, apart from the Hangul fillers, which show nothing.
- An amendment may leave an address, work or owner as it was, and a revision may keep the title of its sheet's latest, even if that has no letter or digit.
- A revision or a set may come with one file, which is a PDF or a picture of up to 25 MB. Each of a set's sheets opens the set's file. It can't be added or replaced later. It's known by its first bytes, and is downloaded under a name that ends to match, so plan.bat comes as plan.bat.pdf.
- There's no limit on what one contractor can add. Anyone who holds an open permit can record revisions until the disk is nearly full, which stops everyone's uploads, and none can be removed. The technician can disable their account.
- A sheet has at most one revision waiting for review.
- A sheet is only taken out of the set by rescinding its approvals. Otherwise the contractor records a revision that marks it void.
- Rescinding an approval puts the sheet's previous approved revision back in force, if it has one.
- Each revision that's rescinded singly is an item on the contractor's worklist, and is under Not approved with its reason, until a revision of its sheet is submitted or approved after that rescinding. That's as well as any waiting or returned revision of the sheet, and it offers Resubmit only if none is waiting. A past view's Not approved follows the same rule.
- A new pass doesn't clear the flags on an earlier one. An inspector clears each flag by hand, with a reason, even if the result has been replaced or struck out since.
- Clearing a flag makes the pass rely on the newer revision, so every later change to that sheet flags it again.
- A flag that was cleared by mistake stays cleared. The inspector corrects that by striking out the pass, or recording a new result.
- A member of staff can be an open permit's contractor after a reopening, or in an older release's data. They keep their role and can read its staff notes. As a technician they can still amend, close and reopen it, and require another inspection. While it's open and theirs, they can't be given another staff role, or be invited again to the one that they have.
- Nobody is offered a button for judging their own work, and a reviewer's worklist leaves out what they submitted.
- When a permit passes to another contractor, they see all of its history, and the former one sees none of it.
- A name can be corrected until its invitation is accepted, by inviting the person again. A permit takes its contractor's new name when it's next amended, which needs no other change.

### Other permits at an address
- The list is under the title block of a permit as it stands today, and not on a past view or an extract. It's left out if it would be empty, and shows five until Show all is pressed.
- Closed permits come last. Otherwise the latest date of issue comes first, and of two that were issued on one day, the higher number.
- Only a permit's present address counts. One with no letter or digit, which an older release may have saved, names no place and matches nothing.

### Sets
- A set has a name, which follows a sheet title's rules, a description of the change, and 2 to 200 rows. Sets are numbered from 1 on each permit.
- A row has a sheet number, a label, a title and perhaps its own description, which otherwise is the set's. An existing sheet keeps its latest title if that's left empty.
- Each row has to be acceptable as a single revision. No sheet appears twice, and a new sheet can't be a look-alike of an earlier row's. Otherwise nothing is saved, the message names a bad row and says why, and what was typed stays. If an earlier row is then removed, the message goes until the set is next submitted.
- Beside a file, Stet takes 2 MB of JSON. The longest set fits in any script, as the page sends it. One that's padded out with control characters, or other `\u` escapes, can be refused as too large.
- Pasted rows have tabs between their cells, and go after those that are there. Spaces around a cell are dropped, and any cells past the fourth join the description. Blank lines and rows are skipped, and don't count in a row's number.
- A line break in a pasted title becomes one space, in the form and in what's saved, and a description keeps its own. A title that's already saved with one isn't rewritten, and Revise and Resubmit offer it with a space.
- Submitting a set is one entry, and so is approving, returning, withdrawing or rescinding it. The history and the extract give its number, name and sheets, and each revision says which set it came in.
- Before approving a set, the reviewer sees what each row replaces, and which passes will be flagged.
- Approving or rescinding a set says how many sheets it has, and says so if their list has to be scrolled.
- A set can be rescinded whole while all of its revisions are in force, and each sheet then goes back as it would singly. Its revisions can also be rescinded singly, which leaves the set approved.
- A returned or withdrawn set offers the contractor Resubmit, which starts a new set with its name and rows, but not its description or file.
- A waiting set is one card, and counts as one in worklists and in counts of what's waiting.
- A returned or rescinded set is one item on the contractor's worklist, until any of its sheets is submitted after that decision. Its other sheets don't then become items of their own.
