# Permit Drawing Register

A building department's register of approved drawings and inspections, for the invented Town of Wrenfield. Contractors record revisions, singly or as a set of up to 200 that they can paste from a spreadsheet, reviewers approve or return them, inspectors record results against the sheets they checked, and the permit technician closes the permit. Choose a past date, or any entry in the history, to see a permit as it stood then, or to print an extract of it. NOTES.md has who may do what, and the rules.

Pasted rows are a line each, though a cell in quotation marks can span lines. No pasted cell can hold a tab, so quotation marks that would enclose one are ordinary characters. A ditto mark copies nothing, and is refused as a title or a description.

A new sheet is refused if its number reads the same as one that the permit has, as A.101 and A-0101 do beside A-101, or differs from it only by hyphens. Any other slip, such as A-110 for A-101, makes a separate sheet and flags nothing, so it's the reviewer's to notice.

A permit's page lists the other permits at its address as they stand today, and a contractor is shown only their own. Addresses match if they have the same words in the same order, ignoring case and accents, and with ß and æ read as ss and ae. Spaces, commas and periods only separate words. Nothing else is guessed, so "12 Mill Ln" and "12 Mill Lane, Unit 2" aren't "12 Mill Lane". A permit whose address was written another way isn't listed until the technician amends it.

## Starting it
    ADMIN_EMAIL=you@example.com ADMIN_PASSWORD=… stet run --watch

That needs Node 22.15 or later, and prints any mail in place of sending it. Open http://127.0.0.1:8081 and sign in. The admin can then invite the department's staff under People, or load a sample town into the empty register. That has seven permits, and these accounts, with a password that the admin chooses:

| Account | Role | Something to try |
|-|-|-|
| technician@wrenfield.example | Technician | Step back through 42 Larkspur Lane, and close 118 Main Street |
| reviewer@wrenfield.example | Reviewer | Approve S-201 Rev 1, and see what it flags. Return the set at 9 Meetinghouse Hill |
| inspector@wrenfield.example | Inspector | Clear the flags at 42 Larkspur Lane, and open the other permit there |
| dunmore@wrenfield.example, vega@wrenfield.example | Contractors | Resubmit a drawing, or submit a set |

Samples can't be removed, so load them only into a trial register. Anyone can join as a contractor, and sees nothing until a permit is issued to them. An admin can't act on a permit, but can give any role to another account, and can demote or disable any other admin. The town's name and time zone are in share/town.stet.

## What's proved
`stet prove` proves these, which are all about the server. What the page sends it, and what the page shows of its answers, is only tested. So is turning a permit's history into the sheets, results and wording of its record. The proofs say nothing of a call that panics, and they take Stet's word for its store and for who is signed in.

**No request can break these,** and each is checked again before every save (src/state.stet). They're about new changes, and not about what an older release saved. Only the first applies to what an admin does while the register is empty, such as loading the sample town.
- No entry or staff note is ever edited or removed, and only staff write notes.
- Each entry and each note has the name and role of whoever made it, and the time that they did.
- Only a reviewer changes which revision is in force. A sheet can't have two, since the data has room for just one.
- A change in what's in force comes with a new, open flag on every pass that checked that sheet and hasn't been struck out.
- Only an inspector records or strikes out a result, or clears a flag.
- A contractor only changes their own permits, and nobody reviews or inspects one on which they're the contractor, or waives one of its inspections.
- Nobody approves, returns or rescinds a revision or a set that their account submitted, whoever holds the permit now.
- A permit only goes to someone in the register's list of people, under the name that's listed there, and they stay listed while they hold it. That they have a working contractor's account is only tested.
- A new name, reason, sheet title, set's name, row's description, address, work or owner has a letter or a digit, unless it's carried over from the permit as it was. Which characters count as those is only tested.
- Only a technician closes a permit, and only when each required inspection's latest result that hasn't been struck out is a pass, and every flag has been cleared. A closed permit can only be reopened.
- A permit only changes by one new entry that's allowed, and just as that entry says.

**What's allowed, and what it does.** An act, such as an approval or a result, is allowed exactly when src/model/allowed.stet says, and changes just what effects.stet says. So once a technician issues a permit, these always hold of it:
- Whatever is in force was approved, and hasn't been rescinded. Where a label has been used again, it's the very submission that was approved.
- Rescinding an approval brings back the sheet's previous approved revision, if it has one.
- No revision or result is ever dropped, and a revision stays with the entry that submitted it. The only decision that can be undone is an approval. A label is only used again if it was returned or withdrawn, and a sheet has at most one revision waiting.
- Either all of a set is waiting or none of it is, and it has no sheet twice.
- One entry raises at most one flag on a pass. That lists only sheets which the pass checked and the entry changed, each with its old and new revision.
- A permit never gains a sheet whose number reads the same as another of its sheets. How a number is read is only tested.
- At least one inspection is required, and so is every one that has a result which hasn't been struck out.
- If a pass checked a revision that's no longer in force, it has been struck out, or has a flag that names what's in force now. That flag may have been cleared.
- A closed permit has a pass, no open flag, and no failure that wasn't struck out or followed by a pass.

**Saving what was asked for.** Once a permit is issued, every act on it goes through one last step, `State.record`. That accepts an act exactly when it's allowed, is from the right person and has a reason with a letter or a digit, and saves it with its reason and file. The last step for a note accepts it exactly when it's from staff, on a permit that exists, and has a letter or a digit. What most requests hand to those steps is only tested, such as that a set has the rows that were sent, or that a decision is on the submission that its maker saw. These are proved from the request on:
- Close and Reopen are accepted exactly when they should be, whatever the state of any other permit, and are then saved. Either is refused if the permit has changed since the technician saw it.
- A new permit requires just the inspections that were asked for.
- A result names just the sheets that were asked for, at the revisions that the request lists as in force. That the form asks only for revisions that the inspector ticked is only tested.

**Reading.**
- Looking up a person's permits finds every one that they may see, and no other. Looking up a permit's entries or notes finds all of its own, and no other's. What the register, a worklist or Staff notes then shows of those is only tested, including searching and paging.
- A permit's list of others at its address has just the matching permits that the reader may see, each once, and never the permit itself. Going by what each line says, closed ones come last, and otherwise the latest date of issue and then the higher number comes first. Which addresses match is only tested, and so is that a line's work, contractor, date and status are right.
- Staff notes and other people's permits make no difference to what a contractor is sent for a record, the other permits at its address, the register, their worklist or their account. Nor do they to the lookup of a drawing, or to a refusal by the last steps above. Other refusals are only tested, and a query that's added later isn't covered until it's listed in src/privacy.stet. Timing isn't covered, and permit numbers do count everyone's permits.
- A past day's record is made from just the entries before the first that's dated later, and is the same for every reader, whatever is saved on later days. So is the record just after an entry (src/past.stet). This trusts the server's clock. Which day a moment falls on is only tested, and so is the warning that a wrong clock has kept one of a day's entries out.
- The page is told to offer each button to just the people who may use it, and none on a past record. That the page obeys isn't proved, and the server can't tell that a request came from a past view.

## What's checked at run time
These aren't proved, but a change that breaks one isn't saved.
- A permit's saved state is what its whole history adds up to. A release that changes how histories are read checks that of every permit before it starts.
- While the register is empty, which is when the sample town can be loaded, an admin can only add permits, entries and notes whose numbers begin with DEMO.
- Only a technician or an admin sets someone else's name.
- The contractor of an open permit isn't given a staff role.

## What's only tested
- How a permit and its history are turned into the sheets, Not approved, findings, chart and wording of its record. Generated steps are played on the real server, with crashes and the wrong people, and compared with a slow model for today and for each past day.
- That no route at all tells a contractor of a staff note or of another's permit, or that one has been issued.
- The town's days, including the two on which the clocks change.
- How a set's typed or pasted rows are read, including that no line with a sheet number and a tab is lost, which row a refusal names, and what's on each worklist. A contractor's returned and rescinded drawings are compared with the slow model for every history of up to eight acts on one sheet, singly or in sets.
- The limits on text, and drawings' files, up to the largest, with the names that they're downloaded under.
- Accounts, races, lost replies and crashes.
- That a register which an older release saved opens with every entry, flag and past day as it was, and can be acted on. test/older_registers/ has two, which mustn't be saved again by a newer build.
- Everything that the page shows, including that every dialog that would change a permit closes on a past view, that a past view and an extract list no other permits, and that an unsent staff note stays in its own box, and off the device.

`stet test --thorough --scripts` runs the tests, opens the built server in Chromium, and sends it the largest drawing and the largest set, which needs Python 3.

## The code
- src/model/ has the entries, and the permit that they add up to. Start at entry.stet and permit.stet.
- src/state.stet has the tables and their rules, src/access.stet says who may see and do what, and src/changes.stet makes every write.
- src/record/ turns a history into what the page shows, and src/sample/ is the sample town. The other files in src/ export what the page calls, or look after accounts.
- src/past.stet and src/privacy.stet are proofs, which nothing calls.
- site/src/ is the page, and share/ has what both sides need.

The page uses Stet's look, data table, dialogs, tabs, menus, combobox, toasts and tooltips. It leaves out `uploads`, whose queue sends files by themselves, since a drawing is saved with its revision or not at all. It leaves out `zoomable` too, since drawings open in the browser or a PDF reader, and `diff_view`, since an amendment changes only a line. A set's rows are entered in plain fields, and each pasted cell is read by the data table's reader. Its `grid` is left out, since that pastes only over rows that are already there, and needs a wide screen and a keyboard. The history is a list and not a data table, because its order is its meaning. So are the other permits at an address, which are a few lines in a fixed order, with nothing to sort or filter.

## Putting it online
Stet's pages are experimental.

For a hosting service, run `stet release --verify --target x86_64-linux-gnu` and then `stet deploy docker`, which adds a Dockerfile and out/backup. Ship everything in out/, and give it these settings. `stet doc DEPLOY BACKUPS` has the rest.
- HOST=0.0.0.0 serves other machines, and PORT is 8080 by default. HOSTS lists the names that people call it by, separated by commas, such as notes.example.com or a router's nas.lan or nas.fritz.box. The server refuses any other, apart from an address or a local name such as localhost.
- STET_BEHIND_PROXY=https says that a proxy in front of it handles TLS. With no proxy, as on a local network, set it to `none`. Passwords and cookies then travel unencrypted.
- DATA is the folder that it saves in, drawings included, which has to be on a disk that lasts. After the first start, set DATA_THERE=1, so that it won't start empty if that disk is missing. Back it up with `out/backup --from FOLDER --to NEW_FOLDER`, and never with cp.
- ADMIN_EMAIL and ADMIN_PASSWORD add an admin. Use an address that's yours, since its mail can reset the password. If no admin can sign in, a new address adds another.
- SMTP is the mail relay's HOST:PORT, and SMTP_LOGIN is user:password@HOST if it needs a login. MAIL_FROM is the sender's address, and SITE_URL is where a mail's links lead.

Back up before replacing a release from before sets. The data is converted as it's read, and that release can't be relied on to open it afterwards.
