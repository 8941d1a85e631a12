# Run Shares

A web app for an ancient DNA lab that puts several projects in each sequencing run. Researchers request reads. The app drafts a pool that can be mixed, with room for controls, a smallest share for each project in it, and a fair share that keeps a large project from holding up the rest. A technician places that run, and then records its cost and what each project got, by hand or from the demultiplexing report. Each project is billed for the reads that it both requested and received, and the lab pays the rest. Whatever a run failed to deliver has first claim on the next one. A technician can correct any figure at any time, and move a bill to another grant. A researcher can archive a project that they're done with, and restore it later.

[NOTES.md](NOTES.md) has the rules in full.

## Starting it

    ADMIN_EMAIL=you@example.com ADMIN_PASSWORD=a-long-password stet run --watch

That serves it at http://127.0.0.1:8081, and prints any mail that it would have sent. It also starts with no settings, but then nobody can sign in. Sign in as the admin, who can do all that a technician can, and invite the others under People. Admins give out roles, and can demote or disable each other. Nobody can join without an invitation, which is sent by mail.

    stet prove     # proves the claims
    stet test      # runs the tests, which need Node 22.15 or later, and Chromium
    stet accept    # records the saved types, after they change

The server is in src/, the page in site/, and what both use in share/. Start with src/request.stet, src/queue.stet, src/pool.stet and share/billing.stet, which have the brief's rules, and then src/state.stet.

## What's proved
**Bills**
- Every amount that the server sends for a project, in the list of bills, a project's bills or a run's report, is that run's one price for the lesser of what that project received and what was outstanding, rounded down to the cent. The bills and the lab's part add up to the cost, and none is negative.
- The list of bills has each one that its reader may see, once, and no reply there or in a run's report has a bill that they may not see. That a single project's list leaves none out is only tested, and so are a bill's name and date, the moves that it lists, and sending a run's totals and what it left each project short.
- Recording or correcting a run saves the cost and the counts that were entered, each for its own project. What was outstanding for a bill is the request when that run was first recorded, less the earlier counts as they now stand, and never below zero. Whatever those counts are, a project's billed reads, over all its runs, are no more than it requested or received.
- A recorded run changes only by a correction, and earlier corrections stay. Each says who made it and when, and lists every figure that it changed and no other. It changes no plan, and no other run's cost or counts. A later run in which it changes a bill's reads gains a correction too, which names that project and the corrected run. That this one has the same reason is only tested, and so is showing the corrections.
- A bill shows the grant that's saved with it, which is its project's when the run is recorded. That changes only by a technician's move, which says who, when, why, from and to, and earlier moves stay. A move changes just the one bill, to the grant that was entered.

**Reads**
- A new or changed request is saved with the total that its researcher sent.
- The list of projects has every one that its reader may see and that isn't archived, and no other. The list of archived projects has the rest that they may see, and the link's count is the number of those.
- What a project's summary gives as outstanding is exactly its request minus its deliveries, and never below zero. Its entries in the queue add up to that, less what's on the machine, or to nothing if that's more or it's archived.
- A missing read is a shortfall of the first run that was planned to give it, if it had been requested when that run was first recorded. Any other keeps the turn at which it was asked for, or restored. A new request or a raise gets a later turn than any before it, whatever the server's clock says. A raise is never a shortfall, and doesn't move the reads below it.
- A new run has just the plans that the draft gives, and the plans, settings and top-ups that the technician saw. Its settings are within their limits, and never change. That a draft starts with the latest run's, and the wording of a refusal, are only tested.
- The queue has older shortfalls, then newer ones, then requests by turn. Within a run's shortfalls the older project is first, and requests that an earlier release saved without a turn go by date, ahead of the other requests. The draft's order is the queue's, except that a project's reads beyond both the fair share and its shortfalls come last. If any project gets a read from past some point in that order, every project that isn't on hold or archived gets all that it has before that point. Whatever the settings, and holds apart, no read is planned while a shortfall ahead of it goes without.
- Plans, top-ups and controls together never exceed a run's capacity. While a project that isn't on hold or archived waits, what's spare is less than the smallest share, or nothing if there's none. That the draft stops at exactly the first read that doesn't fit is only tested.
- In a run's report, each project has its saved plan, and a top-up that brings it to just the smallest share if that's more. A top-up isn't saved in a request, so what's proved above about shortfalls and bills holds whatever the top-ups are. The top-ups that are sent for the queue's lines, the results form and a project's screen are only tested.
- No project is placed for more than is then outstanding, or while it's on hold. A run can't be placed while the latest one is on the machine. The queue as the screen lists it, its marks, the reads that are ahead of a project, and the order of a run's projects are only tested.

**Archiving**
- An archived project has no share and no line in any draft, isn't listed there as on hold, and is never placed. Its request can't be changed or withdrawn.
- Archiving and restoring change no run, delivery, grant or hold, and no other project's request, so the bills stay as they were. That the screens and downloads still show them is only tested.
- Only its researcher can archive a project. Anyone else's change can restore it only if it has been placed and then has reads outstanding.
- A request that has been placed is never archived while it has reads outstanding, whichever count is corrected. So archiving withdraws no placed request, and hides no shortfall.
- A restored request that had never been placed gets one turn for all its reads, later than any before it.

**People**
- No call can reduce or withdraw a request that has been placed, even in a run that was then taken back, change someone else's project or what it asks for, or use a project's code again. Only a technician's can change a run, a delivery or a hold, except that withdrawing a project removes its hold.
- For a researcher, no query's reply or refusal depends on who someone else's project belongs to, its name, grant or notes, why it's on hold, or its bills' grants and moves. That covers the ten queries listed in src/privacy.stet, which are all that read projects or runs today. It says nothing of timing. A mutation's reply is only tested, and so is hiding that someone else's complete project is archived.

**Where the proofs stop.** They are about calls that return, so that a valid call is accepted is mostly only tested. They end at what the server sends, and cover none of the page. They take Stet's own libraries on trust, such as those that store rows and sign people in. The proofs about recording and correcting rely on runs and requests agreeing, which those two calls check first. A rule about changes says nothing of rows that another release saved, though `State.invariants` tests those at a start. That an earlier release's data opens with the same queue, bills and grants, and nothing archived, is only tested.

## What's checked on every change
Four things aren't proved, but the server refuses to save anything that breaks them: only a technician adds someone to the lab or sets a name, nobody asks for more than 400 places in the queue, even by restoring a project, every request and hold belongs to a project, and runs and requests agree about who was in which run. The proved rules in src/state.stet are checked on every change as well. Those on holds, archived projects, capacity, the settings' limits and what's outstanding share no code with the draft.

## What's only tested
Everything else, including every screen, the preview of the bills, reading reports, the downloads and accounts. src/model.tests plays random work on the server and on a slow model, which drafts one read at a time, and compares the queue, the draft, each run's plans and top-ups, the bills, their grants, what's archived and the number of corrections after each step. src/access.tests tries each route as another user, and plays scenes that differ only in a secret. src/upgrade.tests opens two data folders that earlier releases wrote, src/large_lab.tests pages through the tables of a lab with 120 projects, and src/reload.tests reloads the results form. src/together.tests has races, lost replies, strangers and a power cut, though each race is tried in only about a dozen orders. The reports in the tests are written by hand in BCL Convert's layout, and none came from a sequencer.

## Stet's page parts
The page uses the look, data_table, uploads, icons, dialog, drafts, toasts and tooltips. It leaves out three that might seem to fit:
- sortable, since nobody may reorder the queue.
- data_table's grid, for entering counts. It checks each edit against the row's type, and these counts may be typed as 12.5M and are saved all at once, so they're plain fields in a data table.
- diff_view, for corrections, which change a few numbers and not a text.

## Putting it online
Stet's pages are experimental, and `stet doc KNOWN.pages` lists their known bugs.

For a hosting service, run `stet release --verify --target x86_64-linux-gnu` and then `stet deploy docker`, which adds a Dockerfile and out/backup. Ship everything in out/, and give it these settings. `stet doc DEPLOY BACKUPS` has the rest.
- HOST=0.0.0.0 serves other machines, and PORT is 8080 by default. HOSTS lists the names that people call it by, separated by commas, such as notes.example.com or a router's nas.lan or nas.fritz.box. The server refuses any other, apart from an address or a local name such as localhost.
- STET_BEHIND_PROXY=https says that a proxy in front of it handles TLS. With no proxy, as on a local network, set it to `none`. Passwords and cookies then travel unencrypted.
- DATA is the folder that it saves in, which has to be on a disk that lasts. After the first start, set DATA_THERE=1, so that it won't start empty if that disk is missing. Back it up with `out/backup --from FOLDER --to NEW_FOLDER`, and never with cp.
- Back DATA up before you start this release on an earlier one's data. It's upgraded as it opens, and the earlier release can't read it afterward.
- ADMIN_EMAIL and ADMIN_PASSWORD add an admin. Use an address that's yours, since its mail can reset the password. If no admin can sign in, a new address adds another.
- SMTP is the mail relay's HOST:PORT, and SMTP_LOGIN is user:password@HOST if it needs a login. MAIL_FROM is the sender's address, and SITE_URL is where a mail's links lead.
