# Permit Drawing Register

This is a building department's register of approved drawings and inspections, for the invented Town of Wrenfield. When a site doesn't match its drawings, the register shows which revision was in force on any day, who changed it, and why.

- **Contractors** submit revisions of their drawings, singly or as a set that they can paste from a spreadsheet. They see only their own permits.
- **Reviewers** approve or return those. An approval flags each passed inspection that checked the old revision.
- **Inspectors** record results against the sheets that they checked, and clear flags.
- **The permit technician** issues a permit, and closes it once every required inspection has passed and every flag is cleared.
- **An admin** gives out these roles, and can't act on a permit.

NOTES.md has the detailed rules.

## Trying it
You need Stet, and Node 22.15 or later. Run this in the project's folder. It saves the register in data/, and prints any mail in place of sending it.

    ADMIN_EMAIL=admin@example.com ADMIN_PASSWORD=try-the-register stet run --watch

1. Open http://127.0.0.1:8081, and sign in as `admin@example.com` with the password `try-the-register`.
2. Type that password again for the sample accounts, and press **Load the sample town**. That adds seven permits which can't be removed, so only do it in a trial register.
3. Sign out, and sign in as `reviewer@wrenfield.example`. Press **Review S-201 Rev 1**, which opens a permit at 42 Larkspur Lane.
4. Press **Approve**. The dialog warns that this will flag Framing. Press **Approve it**.
5. Open the **Inspections** tab. A new flag on Framing says "S-201 went from Rev 0 to Rev 1".
6. Go back to **Drawings**, and press the left arrow beside the date, which steps back to the last day with a change. S-201 Rev 0 was in force then. You can also type a date, and press **Extract** to print that day's record.

The other sample accounts have the same password, and also end in `@wrenfield.example`. As `inspector` you can clear the flags, and as `technician` you can close 118 Main Street. `dunmore` and `vega` are contractors.

## What's proved
`stet prove` proves the rules below, which are all about the server. They're about real permits and new changes, and not the sample town or what an older release saved. The proofs say nothing of a call that panics, and they take Stet's word for its store and for who is signed in.

**History is permanent.**
- No entry or staff note is edited or removed. Each has its maker's name and role, and the time.
- A permit changes only by one new entry. An act is allowed exactly when src/model/allowed.stet says, and does just what effects.stet says.
- The step that saves an entry accepts it exactly when it's allowed, is from the right person and has a reason. It saves that reason and any file.
- A past day's record is the same for every reader, whatever is saved on later days. So is the record just after an entry. This trusts the server's clock.
- A new name, reason, title or other such text has a letter or a digit, unless it's carried over from the permit as it was.

**Only approved drawings are in force.**
- Only a reviewer changes which revision is in force, and a sheet can't have two.
- What's in force is the very submission that was approved. Rescinding it brings back the sheet's previous approved revision, if there is one.
- A sheet has at most one revision waiting, and only uses a label again if that was returned or withdrawn. A set waits whole or not at all.
- A permit never gains a sheet whose number reads the same as another of its sheets.

**A changed drawing flags the passes that checked it.**
- A change in what's in force raises one flag on each pass that checked a changed sheet and hasn't been struck out. It lists only such sheets, with their old and new revisions.
- Only an inspector records or strikes out a result, or clears a flag. A result names just the sheets that were asked for, at the revisions that the request lists as in force.
- A permit requires at least one inspection, and every one that has a result which hasn't been struck out. A new one requires just those that were asked for.
- Only a technician can close a permit, and can exactly when each required inspection has passed and every flag is cleared. Closing or reopening also needs a reason, and is refused if the permit has changed since they saw it. A closed permit can only be reopened.

**People do and see only what they may.**
- A contractor changes only their own permits, and only staff write notes. A permit only goes to someone in the list of people.
- Nobody reviews or inspects their own permit, waives one of its inspections, or decides on what their account submitted.
- Staff notes and other people's permits make no difference to what a contractor is sent by the queries in src/privacy.stet, or to a refusal by the last step that saves an entry or a note. That doesn't cover timing, and permit numbers do count everyone's permits.
- A lookup finds all the permits that a person may see, or all of a permit's entries or notes, and no others. The list of other permits at an address has just the matching ones that the reader may see, each once, and in order of what its lines say.
- The page is told to offer each button to just the people who may use it, and none on a past record. The server can't tell that a request came from a past view.

Four more rules aren't proved, but a change that breaks one isn't saved. A saved permit is what its history adds up to, which a release that reads histories differently also checks before it starts. An admin only adds permits whose numbers begin with DEMO. Only a technician or an admin sets someone else's name. An open permit's contractor isn't given a staff role.

## What's only tested
- **The whole page is only tested,** both what it sends and what it shows. That includes pasted rows, an inspector's ticks, unsent notes, and dialogs that close on a past view.
- **So is the way from a history to what's shown,** such as the sheets, Not approved, worklists, search, the lines about other permits, the chart and all the wording. Generated steps are played on the real server, and its records are compared with a slow model for today and each past day.
- **So is what most requests hand to the proved step that saves them,** such as that a set has the rows that were sent, or that a decision is on the submission that its maker saw. So are the refusals before that step.
- **So are the helpers that the proofs rely on.** They say how a sheet number reads, which addresses match, what counts as a letter or a digit, and which day a moment falls on.
- **So is everything else,** including accounts, files, the limits on text, races, lost replies, crashes, and opening a register that an older release saved.

`stet test --thorough --scripts` runs the tests, opens the built server in Chromium, and sends it the largest drawing and the largest set, which needs Python 3.

## Known limits
Two bugs are open. The offer of the sample town says "six invented permits", though it loads seven. And "Ready to close" on the technician's worklist is dated from the permit's latest entry, even if it was ready before that.

**Some mistakes are left for a person to notice.**
- A slip such as A-110 for A-101 makes a separate sheet and flags nothing. A pasted heading row becomes a sheet too, and a permit never loses one.
- Approving a single revision doesn't say what it replaces. So an older revision that's sent in again, or a different drawing that's added under a used number, can supersede the right one.
- A set's row with no title takes the sheet's latest, even from a withdrawn revision. The history never mentions a sheet's title.
- A set still reads Approved after each of its revisions is rescinded singly. A returned set leaves the worklist once one of its sheets is submitted, even if that's then withdrawn.
- Once a permit has passed to another contractor, its former one can inspect it as an inspector. As a technician, they can pass it on themselves and then waive an inspection.

**Some things are awkward.**
- Addresses that look the same don't match if one has a curly apostrophe or an invisible character, and nothing hints at that. A search for a house number also matches permit numbers.
- A set's unsent rows are lost on Escape or a reload.
- A TIFF scan is refused, and nothing says which kinds of picture are taken.
- Previous change and Next change go by days, even from an entry.
- An extract shows 1,000 sheets at a time, so the rest have to be printed apart. A permit of 1,200 sheets takes about five seconds to open.
- A person's name can't be corrected once their invitation is accepted.

**Whoever runs it should know these.**
- Uploads have no quota, and can't be removed. One contractor can nearly fill the disk, which stops everyone's uploads, though the technician can disable their account.
- Entries take the server's time. One that's made while the clock is slow can change a day that was over, unless its permit has an entry from a later day. One that's made while it's fast keeps the permit's later entries out of every day before its false date. Such a day's screen and extract say so, and name the first missing entry.
- Any admin can demote or disable any other.
- Backing up and restoring, as described below, hasn't been tried.

## Where the code is
- src/model/ has the entries, and the permit that they add up to. Start at entry.stet and permit.stet. outstanding.stet says what's waiting or has been turned down.
- src/state.stet has the tables and their rules, src/access.stet says who may see and do what, and src/changes.stet makes every write.
- src/record/ turns a history into what the page shows, and src/sample/ is the sample town. src/past.stet and src/privacy.stet are proofs. The other files in src/ export what the page calls, or look after accounts.
- site/src/ is the page, and share/ has what both sides need. The town's name and time zone are in share/town.stet.
- A feature's tests are beside its file in src/, and src/helpers.tests has what they share. src/page/ tests the page's larger forms and dialogs, and src/older_registers.tests opens what earlier releases saved.

The page uses Stet's look, data table, dialogs, tabs, menus, combobox, toasts and tooltips. It leaves out `uploads`, since a drawing is saved with its revision or not at all, and `zoomable`, since drawings open in the browser or a PDF reader. An amendment changes only a line, so it needs no `diff_view`. A set's rows are plain fields, since the data table's `grid` pastes only over existing rows, and needs a wide screen and a keyboard. The history and the other permits at an address are lists and not tables, since their order is fixed.

## Putting it online
Stet's pages are experimental.

For a hosting service, run `stet release --verify --target x86_64-linux-gnu` and then `stet deploy docker`, which adds a Dockerfile and out/backup. Ship everything in out/, and give it these settings. `stet doc DEPLOY BACKUPS` has the rest.
- HOST=0.0.0.0 serves other machines, and PORT is 8080 by default. HOSTS lists the names that people call it by, separated by commas, such as notes.example.com or a router's nas.lan or nas.fritz.box. The server refuses any other, apart from an address or a local name such as localhost.
- STET_BEHIND_PROXY=https says that a proxy in front of it handles TLS. With no proxy, as on a local network, set it to `none`. Passwords and cookies then travel unencrypted.
- DATA is the folder that it saves in, drawings included, which has to be on a disk that lasts. After the first start, set DATA_THERE=1, so that it won't start empty if that disk is missing. Back it up with `out/backup --from FOLDER --to NEW_FOLDER`, and never with cp.
- ADMIN_EMAIL and ADMIN_PASSWORD add an admin. Use an address that's yours, since its mail can reset the password. If no admin can sign in, a new address adds another.
- SMTP is the mail relay's HOST:PORT, and SMTP_LOGIN is user:password@HOST if it needs a login. MAIL_FROM is the sender's address, and SITE_URL is where a mail's links lead.

Back up before replacing a release from before sets. The data is converted as it's read, and that release can't be relied on to open it afterwards.
