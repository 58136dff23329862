# Permit Drawing Register

A building department's register of approved drawings and inspections, for the invented Town of Wrenfield. Contractors record revisions, reviewers approve or return them, inspectors record results against the sheets they checked, and the permit technician closes the permit. Choose a past date, or any entry in the history, to see a permit as it stood then, or to print an extract of it. NOTES.md has the open questions, who may do what, and the rules.

## Starting it
    ADMIN_EMAIL=you@example.com ADMIN_PASSWORD=… stet run --watch

That needs Node 22.15 or later, and prints any mail in place of sending it. Open http://127.0.0.1:8081 and sign in. The admin can then invite the department's staff under People, or load a sample town into the empty register. That has six permits, and these accounts, with a password that the admin chooses:

| Account | Role | Something to try |
|-|-|-|
| technician@wrenfield.example | Technician | Step back through 42 Larkspur Lane, and close 118 Main Street |
| reviewer@wrenfield.example | Reviewer | Approve S-201 Rev 1, and see what it flags |
| inspector@wrenfield.example | Inspector | Clear the flags at 42 Larkspur Lane |
| dunmore@wrenfield.example, vega@wrenfield.example | Contractors | Resubmit a drawing |

Samples can't be removed, so load them only into a trial register. Anyone can join as a contractor, and sees nothing until a permit is issued to them. An admin can't act on a permit, but can give any role to another account, and can demote or disable any other admin. The town's name and time zone are in share/town.stet.

## What's proved
`stet prove` shows that no mutation can break these, and each is checked again before every save. Loading the sample town is the one exception, to all but the first.
- No entry or staff note is ever edited or removed, and only staff write notes.
- Each entry has the name and role of whoever made it, and the time that they did.
- Only a reviewer changes which revision is in force. A sheet can't have two, since the data has room for just one.
- Only an inspector records or strikes out a result, or clears a flag.
- Only a technician closes a permit, and only when each required inspection's latest result is a pass and every flag has been cleared. A closed permit can only be reopened.

These are proved of the functions that decide. That the mutations and queries pass them the right things, and use their answers, is only tested.
- The technician's closing of an open permit is accepted whenever it's ready. Before that, a screen that's out of date is refused once.
- Whatever is in force was approved, and hasn't been rescinded.
- An approval puts that revision in force and changes no other sheet. It leaves an open flag on every pass that checked the sheet and hasn't been struck out.
- If such a pass's drawing is no longer in force, it always has a flag, open or cleared, that names what is.
- A contractor's list has only their own permits. They're refused any other permit's history, and all notes.
- Entries made on later days don't change how much of the history a past day shows.

## What's only tested
- That a permit's saved state is what its history adds up to. This is checked before every save too.
- Which revision returns after a rescinding, and that no flag is raised needlessly. A slow model checks both, on generated histories.
- That no reply tells a contractor of a staff note or of another's permit. Timing isn't tested.
- The other refusals, the town's days, drawings' files, accounts, races, lost replies and crashes.
- Everything that the page shows.

`stet test --thorough --scripts` runs the tests, and opens the built server in Chromium.

## The code
- src/model/ has the entries, and the permit that they add up to. Start at entry.stet and permit.stet.
- src/state.stet has the tables and their rules, src/access.stet says who may see and do what, and src/changes.stet makes every write.
- src/record/ turns a history into what the page shows, and src/sample/ is the sample town. The other files in src/ export what the page calls, or look after accounts.
- site/src/ is the page, and share/ has what both sides need.

The page uses Stet's look, data table, dialogs, tabs, menus, combobox, toasts and tooltips. It leaves out `uploads`, whose queue sends files by themselves, since a drawing is saved with its revision or not at all. It leaves out `zoomable` too, since drawings open in the browser or a PDF reader, and `diff_view`, since an amendment changes only a line. The history is a list and not a data table, because its order is its meaning.

## Putting it online
Stet's pages are experimental.

For a hosting service, run `stet release --verify --target x86_64-linux-gnu` and then `stet deploy docker`, which adds a Dockerfile and out/backup. Ship everything in out/, and give it these settings. `stet doc DEPLOY BACKUPS` has the rest.
- HOST=0.0.0.0 serves other machines, and PORT is 8080 by default. HOSTS lists the names that people call it by, separated by commas, such as notes.example.com or a router's nas.lan or nas.fritz.box. The server refuses any other, apart from an address or a local name such as localhost.
- STET_BEHIND_PROXY=https says that a proxy in front of it handles TLS. With no proxy, as on a local network, set it to `none`. Passwords and cookies then travel unencrypted.
- DATA is the folder that it saves in, drawings included, which has to be on a disk that lasts. After the first start, set DATA_THERE=1, so that it won't start empty if that disk is missing. Back it up with `out/backup --from FOLDER --to NEW_FOLDER`, and never with cp.
- ADMIN_EMAIL and ADMIN_PASSWORD add an admin. Use an address that's yours, since its mail can reset the password. If no admin can sign in, a new address adds another.
- SMTP is the mail relay's HOST:PORT, and SMTP_LOGIN is user:password@HOST if it needs a login. MAIL_FROM is the sender's address, and SITE_URL is where a mail's links lead.
