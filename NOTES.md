# Notes

## Open questions
None.

## Rules that must always hold

### Who may see and do what
| Person | Sees | Does |
|-|-|-|
| Contractor | Only the permits that are theirs now, and never staff notes | Submits a revision or a set, and withdraws one that's still waiting |
| Reviewer | Every permit, and staff notes | Approves or returns a revision or a set, and rescinds an approval |
| Inspector | Every permit, and staff notes | Records a result, strikes one out, and clears a flag |
| Technician | Every permit, staff notes, and the list of people | Issues, amends, closes and reopens a permit, says which inspections it needs, and invites or disables contractors |
| Admin | Every permit, staff notes, and the list of people | Gives out roles, and loads the sample town into an empty register |
| Visitor | Nothing | Signs in, or joins as a contractor with no permits |

Everyone but a contractor is staff, and can add a staff note. No role includes another.

### Drawings and inspections
- **In force.** A sheet has at most one revision in force, and only a reviewer can change which. It's exactly the submission that was approved, with its file. An earlier submission with the same label keeps its own author, file and decision.
- **Decisions.** A decision or a withdrawal applies only to the submission that its maker was looking at, and is refused if that has been replaced.
- **Look-alikes.** No permit gains a sheet whose number reads the same as another of its sheets, or differs from it only by hyphens. A number reads as its runs of letters and of digits, in order. Hyphens and dots only separate runs, and digits count by their value. So A-101, A.101 and A-0101 read the same, and A1.11 and A11.1 don't. The refusal names the sheet that the permit has, even one whose revisions were all withdrawn. Look-alikes that an older release saved are separate sheets, and each takes revisions.
- **Sets.** A set is submitted whole and leaves review whole, by one entry each time. None of its revisions is approved, returned or withdrawn alone, and no view, past or present, shows only part of it waiting.
- **Pasted rows.** Every pasted line that begins with a sheet number and a tab becomes a row of its own. So no cell holds a tab, and quotation marks that would enclose one are ordinary characters. A ditto mark copies nothing.
- **Results.** A result names at least one sheet, and only revisions that the inspector ticked and that were in force when it was recorded. A tick goes when its revision leaves force, even if that comes back. After any change to the drawings in force, the form's next press is refused, naming each lost tick's revision and the one now in force, if any. The other ticks, the result and the words stay.
- **Flags.** Approving a revision, or rescinding an approval, flags every pass that relied on the old one and hasn't been struck out. A set raises one flag on each such pass, which lists just the sheets that the pass checked, each with its old and new revision. Only an inspector can record a result or clear a flag.
- **Closing.** The technician, and nobody else, can close an open permit exactly when every required inspection has passed and every flag is cleared. No other permit affects that, even at the same address. Nothing on a closed permit changes until the technician reopens it, though staff can add notes.

### History
- **It's permanent.** No entry, staff note or drawing is ever edited or removed, so a correction is a new entry. An act changes only what it's about, and no revision or result is ever dropped. A register that an older release saved opens with every entry, flag and past day as it was.
- **It's signed.** Every change to a permit is an entry, with its maker's name and role, the time, and a reason. Nobody can make an entry or a staff note in another's name or at another time, so a result is dated when it's recorded. The one exception is the sample town, whose permit numbers begin with DEMO.
- **Letters and digits.** A new reason, staff note, person's name, sheet title, set's name, row's description, address, work or owner has a letter or a digit, or is refused beside its field. That means what Unicode calls a letter or a decimal digit, apart from the Hangul fillers. What an older release saved shows as it did and stops nobody, so an amendment may keep such a text, and a revision may keep its sheet's latest title.
- **Past views.** A past date shows the permit as it stood at the end of that day, and nothing that happens later changes that, so long as the server's clock is right. Today or a later date shows the present. Nothing on a past view changes the permit. It has no such buttons, and any such dialog closes for good, as if cancelled. If the move also left that tab of the permit, what was typed is quoted in a notice on returning.

### People and privacy
- **One's own work.** Nobody reviews or inspects a permit that's theirs, or waives one of its inspections. Nobody approves, returns or rescinds what their account submitted, whoever holds the permit now, though they can decide on its other revisions, even one that uses their label again. They aren't offered those buttons, and a reviewer's worklist leaves out what they submitted.
- **Staff roles.** The contractor of an open permit isn't given a staff role, by a change of role or by an invitation, and the refusal names one such permit. Closed permits are no obstacle, and anyone can be made a contractor. A member of staff who holds an open permit, after a reopening or in older data, keeps their role and can read its notes. As a technician they can amend, close and reopen it, and require another inspection.
- **Accounts.** A permit's contractor has an account. So an invitation can't be withdrawn while its contractor holds a permit, though the account can be disabled, which ends the invitation's link.
- **Others' permits.** A contractor can't read anything of someone else's permit, and gets the same answer for it as for one that doesn't exist. When a permit passes on, the new contractor sees all of its history, and the former one sees none.
- **The list at an address.** A permit never lists itself, a permit at a different address, or any permit twice. A contractor's list, and its count, have only permits that are theirs now.
- **Staff notes.** A contractor can't read staff notes, or find out whether there are any, and an extract never has them.
- **Unsent notes.** An unsent note's words appear nowhere but in that permit's box under Staff notes, and are never stored on the device. They stay there until the page is reloaded or closed, or their writer signs out.

## Other rules

### Revisions
- Sheet numbers and labels are kept in capitals. A label is what's printed on the drawing, such as 2 or B. One that was returned or withdrawn can be used again on its sheet, singly or in a set. One that has ever been approved can't, even if it was rescinded.
- A revision or a set may come with one file, a PDF or a picture of up to 25 MB, which can't be added or replaced later. Each of a set's sheets opens the set's file. A file is known by its first bytes, and is downloaded under a name that ends to match, so plan.bat comes as plan.bat.pdf.
- A sheet only goes out of force when its approvals are rescinded. Otherwise the contractor records a revision that marks it void.
- What's waiting doesn't stop a permit from being closed. The technician is warned, and it stays undecided. A waiting set is one card, and counts as one in worklists and counts.
- What's returned or rescinded is an item on the contractor's worklist while the permit is open, and is under Not approved with its reason, in past views too. A set is one item until any of its sheets is submitted after that decision, and its other sheets don't then become items. A revision that's turned down singly is one until a revision of its sheet is next submitted or approved. That's beside the sheet's other items, and it offers Resubmit only if none is waiting.

### Sets
- A set has a name, which follows a sheet title's rules, a description of the change, and 2 to 200 rows. Sets are numbered from 1 on each permit. The history and the extract give a set's number, name and sheets, and each revision says which set it came in.
- A row has a sheet number, a label, a title, which an existing sheet may leave empty, and perhaps a description in place of the set's. It has to be acceptable as a single revision, and can't repeat an earlier row's sheet or be a new look-alike of it. Otherwise nothing is saved, the message names a bad row and says why, and what was typed stays. If an earlier row is then removed, the message goes until the set is next submitted.
- Pasted rows are a line each, with tabs between their cells, though a cell in quotation marks can span lines. They go after the rows that are there. Spaces around a cell are dropped, and cells past the fourth join the description. Blank lines and rows are skipped, and don't count in a row's number.
- A line break in a title becomes one space when it's pasted, or offered by Revise or Resubmit. A description keeps its own.
- The longest set fits in a request in any script, but one that's padded with control characters or other `\u` escapes can be refused as over 2 MB.
- Before approving a set, the reviewer sees what each row replaces, and which passes will be flagged. Approving or rescinding one says how many sheets it has, and says so if their list has to be scrolled.
- A set can be rescinded whole, by one entry, while all of its revisions are in force. Each sheet then goes back as it would singly. Its revisions can also be rescinded singly.
- A returned or withdrawn set offers the contractor Resubmit, which starts a new set with its name and rows, but not its description or file.

### Inspections
- An inspection has passed if its latest result that hasn't been struck out is a pass.
- A new pass clears no flag. An inspector clears each by hand, with a reason, even if its pass has been replaced or struck out since. The pass then relies on the newer revision, so every later change to that sheet flags it again. A flag that was cleared by mistake stays cleared, and the inspector strikes out the pass or records a new result.

### Addresses, names and days
- A permit lists the others at its present address under its title block, as they stand today, and not on a past view or an extract. The list is left out if it's empty, and shows five until Show all is pressed. Closed permits come last, and otherwise the latest date of issue comes first, and then the higher number.
- Addresses match if they have the same words in the same order, ignoring case and accents, and with ß and æ read as ss and ae. Spaces, commas and periods only separate words. Nothing else is guessed, so "12 Mill Ln" and "12 Mill Lane, Unit 2" aren't "12 Mill Lane". An older release's address with no letter or digit matches nothing.
- A name is corrected by inviting the person again, before they accept. A permit takes its contractor's new name when it's next amended, which needs no other change.
- Days begin and end in the town's time zone, which is US Eastern, wherever the reader is.
