# Run Shares

A web app for an ancient DNA lab that puts several projects in each sequencing run. Researchers request reads. The app drafts a pool that can be mixed, with room for controls, a smallest share for each project in it, and a fair share that keeps a large project from holding up the rest. A technician places that run, and then records its cost and what each project got, by hand or from the demultiplexing report. Each project is billed for the reads that it both requested and received, and the lab pays the rest. Whatever a run failed to deliver has first claim on the next one. A technician can correct any figure at any time, and move a bill to another grant. A researcher can archive a project that they're done with, and restore it later.

[NOTES.md](NOTES.md) has the rules in full.

## Starting it

    ADMIN_EMAIL=you@example.com ADMIN_PASSWORD=a-long-password stet run --watch

That serves it at http://127.0.0.1:8081, and prints any mail that it would have sent. It also starts with no settings, but then nobody can sign in. Sign in as the admin, who can do all that a technician can, and invite the others under People. Admins give out roles, and can demote or disable each other. Nobody can join without an invitation, which is sent by mail. Disabling or demoting someone ends their invitations that haven't been accepted.

    stet prove     # proves the claims
    stet test      # runs the tests, which need Node 22.15 or later, and Chromium
    stet accept    # records the saved types, after they change

The server is in src/, the page in site/, and what both use in share/. Start with src/request.stet, src/queue.stet, src/pool.stet and share/billing.stet, which have the brief's rules, and then src/state.stet.

## Limits that a lab will meet
- A mistyped request can't be reduced, withdrawn or archived once it's placed, even if the run is taken back. A technician can only put it on hold.
- The queue can be gamed. Tiny requests get their top-ups for free, and splitting a project into several gets round the fair share. A correction can also turn a raise into a shortfall, which then goes ahead of older requests.
- On a slow connection, the dialog for placing a run can still have the previous draft, so read its figures before you confirm.
- Pressing Enter in the results form records the run, with no question, once every figure is in. In the preview of a run that gave no reads, the price per million means nothing.
- Nobody can archive the projects of a researcher who has left. The bills that have no grant can't be picked out with the Grant filter. Every admin that ADMIN_EMAIL adds is called "Admin", so a correction doesn't say which of them made it.

## What's proved
These rules are proved of the server. The end of this section says where the proofs stop.

**Bills**
- A project pays its run's one price for the reads that it received, up to what was outstanding, rounded down to the cent. That's the amount in the list of bills, in a project's bills and in a run's report.
- A run's bills and the lab's part add up to its cost, and none is negative.
- What was outstanding for a bill is the request when that run was first recorded, less the project's earlier counts as they now stand, and never below zero. So over all its runs, a project never pays for more reads than it requested or received, whichever count is corrected.
- Recording or correcting a run saves the cost and the counts that were sent, each count for its own project.
- A recorded run changes only by a correction, which says who made it and when, and lists just the figures that it changed. Earlier corrections stay, and so do all plans and the other runs' costs and counts.
- If a correction changes the reads that a later run bills for, that run lists it too, and names the project and the corrected run.
- A bill keeps the grant that its project had when the run was recorded, unless a technician moves it. A move changes just that bill's grant, to the one that was sent once its white space is tidied, and records who, when, why, from and to. Earlier moves stay.
- The list of bills has every one that its reader may see, once. No list or report has a bill that they may not see, though its amount can be worked out from the run's figures, which everyone sees.

**Requests and the queue**
- A new or changed request is saved with the total that its researcher sent.
- What's outstanding for a project is exactly its request minus its deliveries, and never below zero. All of that is in the queue, unless it's on the machine, on hold or archived.
- A missing read is a shortfall of the first run that was planned to give it, if it had been requested by the time that run was first recorded. Any other read waits from when it was asked for, or restored.
- Older shortfalls come first, then newer ones, then requests in the order that they were made. Within one run's shortfalls, the older project is first.
- A new request or a raise takes its turn after every earlier one, whatever the server's clock says. A raise adds nothing to the shortfalls of a run that's already recorded, and the reads that were asked for before keep their place.
- Requests that an earlier release saved with only a date go by that date, ahead of the other requests.

**Drafting and placing a run**
- A run is filled in the queue's order, except that a project's reads beyond the fair share go last, unless they're shortfalls. No read is planned while one ahead of it in that order goes without. So whatever the settings, a shortfall is passed only if it's on hold.
- Plans, top-ups and controls together never exceed a run's capacity. While reads are left waiting in the queue, the spare room is less than the smallest share. With no smallest share, none is spare.
- A new run has just the plans that the draft gives, and the plans, settings and top-ups that the technician saw. Its settings are within their limits, and never change.
- No project is placed for more than is then outstanding, or while it's on hold. A run can't be placed while the latest one is on the machine.
- A run's report gives each project its saved plan, and a top-up that's just enough to reach the smallest share. The rules on shortfalls and bills hold whatever the top-ups are.

**Archiving**
- The list of projects has just those that its reader may see and that aren't archived. The archived list has the rest that they may see, and the link counts those.
- An archived project is in no draft, not even as on hold, and is never placed. Its request can't be changed or withdrawn.
- Archiving and restoring change no run, bill or hold, and no other project's request.
- Only its researcher can archive a project. Someone else's change can restore it only if it has been placed, and then has reads outstanding.
- A request that has been placed is never archived while it has reads outstanding, whichever count is corrected. So archiving hides no shortfall.
- A restored request that had never been placed joins the back of the queue, in one line.

**People**
- Nobody can reduce or withdraw a request that has been placed, even if that run is taken back. A run that an earlier release took back doesn't count.
- Nobody can change someone else's project or what it asks for, and a project's code is never used again.
- Only a technician can change a run, a delivery or a hold, except that withdrawing a project removes its hold.
- Nothing that a researcher looks up tells them whose another project is, its name, grant or notes, why it's on hold, or its bills' grants and moves. That's proved of the ten queries in src/privacy.stet, which are all that read projects or runs today. It doesn't cover how long a reply takes, or what a technician types as a run's name or a correction's reason, which everyone can read.

**Where the proofs stop**

They start at what the server is sent, and end at what it sends back. So they don't show that the counts are the ones in a report, or that a screen or a download has the server's figures. They take Stet's own libraries on trust, such as those that store rows and sign people in. Most of them rule out a wrong answer, but not a refusal of something valid.

A rule about changes says nothing of what an earlier release saved, though a new release checks as it starts that those rows agree with each other. The proofs about recording and correcting rely on runs and requests agreeing, which those two calls check every time.

These parts of the server's work are close to the rules above, but are only tested:
- **Bills:** that a single project's list leaves none out; a bill's code, names and date; tidying a grant's white space; a run's totals as they're sent, and what it left each project short; saving a correction's reason; and sending the corrections and moves.
- **The draft:** that it uses the capacity and settings that were asked for, or else the latest run's; that it stops at exactly the first read that doesn't fit; the queue's lines as they're sent, with their order and marks; the order of a run's projects; and top-ups anywhere but in the plan and the run's report.
- **People:** who is given which role; whose an invitation is, and that it ends when they're disabled or demoted; that the reply to a change gives away no secret; and hiding that someone else's complete project is archived.
- **Old data:** that it opens with the same queue, bills and grants, apart from their white space, and with nothing archived; and when its invitations end.

## What's checked on every change
Five things aren't proved, but the server refuses to save anything that breaks them: only a technician adds someone to the lab or sets a name, an open invitation's owner isn't disabled and could still give its role (if this release saved an owner for it), nobody asks for more than 400 places in the queue, even by restoring a project, every request and hold belongs to a project, and runs and requests agree about who was in which run. The proved rules in src/state.stet are checked on every change as well. Those on holds, archived projects, capacity, the settings' limits and what's outstanding share no code with the draft.

## What's only tested
Everything else, including every screen, the preview of the bills, asking for the control reads, reading reports, the downloads and accounts. src/model.tests plays random work on the server and on a slow model, which drafts one read at a time, and compares the queue, the draft, each run's plans and top-ups, the bills, their grants, what's archived and the number of corrections after each step. src/invitations.tests does the same for accounts and their links. src/access.tests tries each route as another user, and plays scenes that differ only in a secret. src/upgrade.tests opens four data folders that earlier releases wrote, src/large_lab.tests pages through the tables of a lab with 120 projects, and src/reload.tests reloads the results form. src/together.tests has races, lost replies, strangers and a power cut, though each race is tried in only about a dozen orders. The reports in the tests are written by hand in BCL Convert's layout, and none came from a sequencer.

A report is refused if a row doesn't fit its header or has no sample. Other damage isn't detected: a cut at the end of a row or in its last cell, a repeated row, and a sum that has a name. So compare the yield with the sequencer's before you record it.

## Stet's page parts
The page uses the look, data_table, uploads, icons, dialog, drafts, toasts and tooltips. It leaves out three that might seem to fit:
- sortable, since nobody may reorder the queue.
- data_table's grid, for entering counts. It checks each edit against the row's type, and these counts may be typed as 12.5M and are saved all at once, so they're plain fields in a data table.
- diff_view, for corrections, which change a few numbers and not a text.

## Putting it online
Stet's pages are experimental, and `stet doc KNOWN.pages` lists their known bugs.

For a hosting service, run `stet release --verify --target x86_64-linux-gnu` and then `stet deploy docker`, which adds a Dockerfile and out/backup. Ship everything in out/, and give it these settings. `stet doc DEPLOY BACKUPS` has the rest.
- HOST=0.0.0.0 serves other machines, and PORT is 8080 by default. HOSTS lists the names that people call it by, separated by commas, such as notes.example.com or a router's nas.lan or nas.fritz.box. The server refuses any other, apart from an address or a local name such as localhost.
- STET_BEHIND_PROXY=https says that a proxy in front of it handles TLS. With no proxy, as on a local network, set it to `none`. Passwords and cookies then travel unencrypted.
- DATA is the folder that it saves in, which has to be on a disk that lasts. After the first start, set DATA_THERE=1, so that it won't start empty if that disk is missing. Back it up with `out/backup --from FOLDER --to NEW_FOLDER`, and never with cp.
- Back DATA up before you start this release on an earlier one's data. It's upgraded as it opens, and the earlier release can't read it afterward. Its open invitations end if any technician or admin is disabled. If someone was demoted in the week before, delete any under People that may be theirs.
- ADMIN_EMAIL and ADMIN_PASSWORD add an admin. Use an address that's yours, since its mail can reset the password. If no admin can sign in, a new address adds another.
- SMTP is the mail relay's HOST:PORT, and SMTP_LOGIN is user:password@HOST if it needs a login. MAIL_FROM is the sender's address, and SITE_URL is where a mail's links lead.
