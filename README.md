# Permit Drawing Register

A building department's register of approved drawings and inspections, for the invented Town of Wrenfield. Contractors record revisions, singly or as a set of up to 200 that they can paste from a spreadsheet, reviewers approve or return them, inspectors record results against the sheets they checked, and the permit technician closes the permit. Choose a past date, or any entry in the history, to see a permit as it stood then, or to print an extract of it. NOTES.md has who may do what, and the rules.

A new sheet is refused if its number reads the same as one that the permit has, as A.101 and A-0101 do beside A-101, or differs from it only by hyphens. Any other slip, such as A-110 for A-101, makes a separate sheet and flags nothing, so it's the reviewer's to notice.

A permit's page lists the other permits at its address as they stand today, and a contractor is shown only their own. Addresses match if they have the same words in the same order, ignoring case and accents, and with ß and æ read as ss and ae. Spaces, commas and periods only separate words. Nothing else is guessed, so "12 Mill Ln" and "12 Mill Lane, Unit 2" aren't "12 Mill Lane". A permit whose address was written another way isn't listed until the technician amends it.

## Starting it
    ADMIN_EMAIL=you@example.com ADMIN_PASSWORD=… stet run --watch

That needs Node 22.15 or later, and prints any mail in place of sending it. Open http://127.0.0.1:8081 and sign in. The admin can then invite the department's staff under People, or load a sample town into the empty register. That has seven permits, and these accounts, with a password that the admin chooses:

| Account | Role | Something to try |
|-|-|-|
| technician@wrenfield.example | Technician | Step back through 42 Larkspur Lane, and close 118 Main Street |
| reviewer@wrenfield.example | Reviewer | Approve S-201 Rev 1, and see what it flags. Return the set at 9 Meetinghouse Hill |
| inspector@wrenfield.example | Inspector | Clear the flags at 42 Larkspur Lane, and open the other permit there |
| dunmore@wrenfield.example, vega@wrenfield.example | Contractors | Resubmit a drawing, or submit a set |

Samples can't be removed, so load them only into a trial register. Anyone can join as a contractor, and sees nothing until a permit is issued to them. An admin can't act on a permit, but can give any role to another account, and can demote or disable any other admin. The town's name and time zone are in share/town.stet.

## What's proved
`stet prove` proves these. They say nothing of a call that panics, and they take Stet's word for its store and for who is signed in.

**No mutation can break these,** and each is checked again before every save (src/state.stet). They're about changes, and not about rows that an older release saved. The sample town is exempt from all but the first, as is anything else that an admin does while the register is empty.
- No entry or staff note is ever edited or removed, and only staff write notes.
- Each entry and each note has the name and role of whoever made it, and the time that they did.
- Only a reviewer changes which revision is in force. A sheet can't have two, since the data has room for just one.
- A change in what's in force comes with a new, open flag on every pass that checked that sheet and hasn't been struck out.
- Only an inspector records or strikes out a result, or clears a flag.
- A contractor only changes their own permits, and nobody reviews or inspects one on which they're the contractor, or waives one of its inspections.
- Nobody approves, returns or rescinds a revision or a set that their account submitted, whoever holds the permit now.
- A permit only goes to someone in the register's list of names, who then stays in it while they hold the permit. An entry that issues or amends it gives their name as that list does. That the list matches the accounts, and that the account is a working contractor's, is only tested.
- A new name, reason, sheet title, set's name, row's description, address, work or owner has a letter or a digit, unless it's carried over from the permit as it was. Which characters count as those is only tested.
- Only a technician closes a permit, and only when each required inspection's latest result that hasn't been struck out is a pass, and every flag has been cleared. A closed permit can only be reopened.
- A permit only changes by one new entry that's allowed, and just as that entry says.

**What's allowed, and what it does.** The code is proved to follow two plain statements of the rules, in src/model/. allowed.stet says exactly when each act is allowed. effects.stet says what it does to each part of a permit, and that it leaves the rest alone. That includes which revision returns after a rescinding, and that a flag lists only sheets that its pass checked and its entry changed, each with its old and new revision. It's then proved that a real permit starts out like this, and that no mutation can change that:
- Whatever is in force was approved, and hasn't been rescinded. Where a label has been used again, the sheet's revision in force is the very submission that was approved. That the page then links to its file is only tested.
- No revision or result is ever dropped, and a revision stays with the entry that submitted it. The only decision that can be undone is an approval. A label is only used again if it was returned or withdrawn, and a sheet has at most one revision waiting.
- Either all of a set is waiting or none of it is, and it has no sheet twice. That the page shows it so is only tested.
- One entry raises at most one flag on a pass.
- It never gains a sheet whose number reads the same as another of its sheets. How a number is read is only tested.
- At least one inspection is required, and so is every one that has a result which hasn't been struck out.
- If a pass's drawing is no longer in force, the pass has been struck out or has a flag, open or cleared, that names what is.
- A closed permit has a pass, no open flag, and no failure that wasn't struck out or followed by a pass.

**Valid requests are accepted.** `State.record` accepts every allowed act from the right person whose reason has a letter or a digit, and saves it with its reason and file. `State.add_note` accepts a note exactly when it's from staff, on a permit that exists, and has a letter or a digit. Close and Reopen are proved from the mutation down: when each is accepted, which depends on no other permit, what it saves, and that it's refused if the screen is out of date. A new permit requires just the inspections that were ticked, and a result names just the sheets that were, at the revisions that the inspector saw. Approving, returning or withdrawing a single revision changes no submission but the one whose entry it names. What the other mutations pass on, and their own refusals, are only tested.

**Reading.**
- Each person is given every permit that they may see, and no other. A permit's history, entries and notes are all its own, and none is left out. Searching and paging the register are only tested.
- A permit's list of others at its address has just the matching permits that the reader may see, each once, and never the permit itself. Closed ones come last, and otherwise the latest date of issue and then the higher number comes first. Which addresses match is only tested, and so are each line's work, contractor, date and status.
- Nothing that a contractor is sent for a record, the other permits at its address, the register, their worklist or their account depends on a staff note or on someone else's permit. Nor does which drawing they're given, or how `State.record` or `State.add_note` refuses them (src/privacy.stet). A query that's added later isn't covered until it's listed there. Timing isn't covered, and permit numbers do count everyone's permits.
- A past day's record is made from just the entries before the first that's dated later, and is the same for every reader, whatever is saved on later days. So is the record just after an entry (src/past.stet). This trusts the server's clock. Which day a moment falls on is only tested, and so is the warning that a wrong clock has kept one of a day's entries out.
- The page is told to offer each button to just the people who may use it, and none on a past record.

## What's checked at run time
These aren't proved, but a change that breaks one isn't saved.
- A permit's saved state is what its whole history adds up to. A release that changes how histories are read checks that of every permit before it starts.
- While the register is empty, which is when the sample town can be loaded, an admin can only add permits, entries and notes whose numbers begin with DEMO.
- Only a technician or an admin sets someone else's name.
- The contractor of an open permit isn't given a staff role.

## What's only tested
- How a permit and its history are turned into the sheets, findings, chart and wording of its record. Generated steps are played on the real server, with crashes and the wrong people, and compared with a slow model for today and for each past day.
- That no route at all tells a contractor of a staff note or of another's permit, or that one has been issued.
- The town's days, including the two on which the clocks change.
- How a set's typed or pasted rows are read, which row a refusal names, and what's on each worklist.
- The limits on text, and drawings' files, up to the largest, with the names that they're downloaded under.
- Accounts, races, lost replies and crashes.
- That a register which an older release saved opens with every entry, flag and past day as it was, and can be acted on. test/older_register/ and test/flagged_register/ are two, and mustn't be saved again by a newer build.
- Everything that the page shows, including that a past view and an extract list no other permits, and that an unsent staff note stays in its own box, and off the device.

`stet test --thorough --scripts` runs the tests, opens the built server in Chromium, and sends it the largest drawing and the largest set, which needs Python 3.

## The code
- src/model/ has the entries, and the permit that they add up to. Start at entry.stet and permit.stet.
- src/state.stet has the tables and their rules, src/access.stet says who may see and do what, and src/changes.stet makes every write.
- src/record/ turns a history into what the page shows, and src/sample/ is the sample town. The other files in src/ export what the page calls, or look after accounts.
- src/past.stet and src/privacy.stet are proofs, which nothing calls.
- site/src/ is the page, and share/ has what both sides need.

The page uses Stet's look, data table, dialogs, tabs, menus, combobox, toasts and tooltips. It leaves out `uploads`, whose queue sends files by themselves, since a drawing is saved with its revision or not at all. It leaves out `zoomable` too, since drawings open in the browser or a PDF reader, and `diff_view`, since an amendment changes only a line. A set's rows are entered in plain fields, and read from the clipboard by the data table's reader. Its `grid` is left out, since that pastes only over rows that are already there, and needs a wide screen and a keyboard. The history is a list and not a data table, because its order is its meaning. So are the other permits at an address, which are a few lines in a fixed order, with nothing to sort or filter.

## Putting it online
Stet's pages are experimental.

For a hosting service, run `stet release --verify --target x86_64-linux-gnu` and then `stet deploy docker`, which adds a Dockerfile and out/backup. Ship everything in out/, and give it these settings. `stet doc DEPLOY BACKUPS` has the rest.
- HOST=0.0.0.0 serves other machines, and PORT is 8080 by default. HOSTS lists the names that people call it by, separated by commas, such as notes.example.com or a router's nas.lan or nas.fritz.box. The server refuses any other, apart from an address or a local name such as localhost.
- STET_BEHIND_PROXY=https says that a proxy in front of it handles TLS. With no proxy, as on a local network, set it to `none`. Passwords and cookies then travel unencrypted.
- DATA is the folder that it saves in, drawings included, which has to be on a disk that lasts. After the first start, set DATA_THERE=1, so that it won't start empty if that disk is missing. Back it up with `out/backup --from FOLDER --to NEW_FOLDER`, and never with cp.
- ADMIN_EMAIL and ADMIN_PASSWORD add an admin. Use an address that's yours, since its mail can reset the password. If no admin can sign in, a new address adds another.
- SMTP is the mail relay's HOST:PORT, and SMTP_LOGIN is user:password@HOST if it needs a login. MAIL_FROM is the sender's address, and SITE_URL is where a mail's links lead.

Back up before replacing a release from before sets. The data is converted as it's read, and that release can't be relied on to open it afterwards.
