# Run Shares

Run Shares is a web app for an ancient DNA lab that puts several projects in each run of its sequencer. Researchers request a number of reads, and the app drafts the next run from those requests. A technician places that run, and afterward records what it cost and what each project got. Each project pays for the reads that it both requested and received, and the lab pays the rest. Reads that a run planned and didn't deliver are a *shortfall*, and have first claim on the next run.

## Your first run
Start the app from this folder. It saves everything in data/, and this example begins without that folder.

    ADMIN_EMAIL=admin@example.com ADMIN_PASSWORD=a-long-password stet run

1. **Sign in.** Once it prints `ready 8080`, open http://127.0.0.1:8080 and sign in with that address and password. You're an admin, who can do all that a technician can.
2. **Invite a researcher.** Under People, enter the name `Ann` and the email `ann@example.com`, and press Invite. No mail is set up yet, so her link is printed in the terminal. Open it in a private window, set a password, press "Sign in with it", and sign in as Ann.
3. **Request reads.** As Ann, press "Request reads", enter the name `Cave bear` and `30M` reads, and press "Join the queue". Do the same for `Wolf` with `40M`, and for `Mammoth` with `50M`. They get the codes P1, P2 and P3.
4. **Place the run.** As the admin, open "Next run", and enter `100M` under "Reads that this run should give". The draft has room for all of P1 and P2, and for 30M of P3. Press "Place this run", and then "Place run 1". The run's screen has a pool sheet to take to the bench.
5. **Record the results.** Press "Record results". Enter a cost of `1000`, `10M` unassigned and control reads, and the counts `35M`, `25M` and `30M` for P1, P2 and P3. Press "Record and bill".
6. **Read the bills.** The run gave 100M reads for €1,000, so a million cost €10. The run's screen shows these bills, and Ann finds them under Bills. The lab pays the other €150, for P1's extra reads and the unassigned ones.

   | Project | Planned | Received | Outcome | Billed for | Bill |
   |-|-|-|-|-|-|
   | P1 Cave bear | 30M | 35M | 5M free extra | 30M | €300.00 |
   | P2 Wolf | 40M | 25M | 15M short | 25M | €250.00 |
   | P3 Mammoth | 30M | 30M | In full | 30M | €300.00 |

7. **Look at the next draft.** Open "Next run" again. P2's 15M are first, marked "Shortfall from run 1", and the 20M that P3 is still waiting for come after them.

## What else it does
- **It reads the sequencer's report.** In place of typing the counts, a technician can drop the demultiplexing report, such as Demultiplex_Stats.csv, on the results form. Each sample's name should start with its project's code.
- **It drafts a pool that can be mixed.** A run has three optional settings. *Controls* is room that's kept for no project. The *smallest share* is the least that a project has in the pool, and a smaller plan is topped up to it. The *fair share* keeps a large project from holding up the rest.
- **A technician can put things right.** They can take back a run that hasn't been recorded, correct any figure of one that has, and move a bill to another grant. They can also put a project on hold, as when its library has run out, which leaves it out of the drafts.
- **A researcher manages their own projects.** Each has one request, which they can raise, and can reduce or withdraw until it's placed. They can archive a project that they're done with, and restore it later.
- **Nobody joins without an invitation.** Technicians invite and disable researchers. Admins give out roles, and can demote or disable each other.

[NOTES.md](NOTES.md) has the rules that must always hold, and the details that this page leaves out.

## Limits that a lab will meet
- A mistyped request can't be reduced, withdrawn or archived once it's placed, even if the run is taken back. A technician can only put it on hold.
- The queue can be gamed. Tiny requests get their top-ups for free, and splitting a project into several gets round the fair share. A correction can also turn a raise into a shortfall, which then goes ahead of older requests.
- On a slow connection, the dialog for placing a run can still have the previous draft, so read its figures before you confirm.
- Pressing Enter in the results form records the run, with no question, once every figure is in. In the preview of a run that gave no reads, the price per million means nothing.
- A report can be damaged in ways that aren't detected: a cut at the end of a row or in its last cell, a repeated row, and a sum that has a name. So compare the yield with the sequencer's before you record it.
- Nobody can archive the projects of a researcher who has left. The bills that have no grant can't be picked out with the Grant filter. Every admin that ADMIN_EMAIL adds is called "Admin", so a correction doesn't say which of them made it.

## What's proved
The compiler proves these rules of the server, for every input.

**Bills.** A run's price for a read is its cost divided by all the reads that it gave, or by its capacity if that's more and the lab pays for the missing ones. A project pays that price for the reads that it received, up to what was outstanding, rounded down to the cent. What was outstanding is its request when that run was first recorded, less its earlier counts as they now stand. So it never pays for more reads than it requested or received, whichever count is corrected. A run's bills and the lab's part add up to its cost, and none is negative. The list of bills has each one that its reader may see, once, and no list or run's screen is sent a bill that they may not see.

**Corrections and moves.** Recording or correcting a run saves the cost and the counts that were sent, each count for its own project. A recorded run changes only by a correction, which says who made it and when, and lists just the figures that it changed. If that changes the reads that a later run bills for, that run lists it too, and names the project and the corrected run. A bill keeps the grant that its project had when the run was recorded, unless a technician moves it, which records who, when, why, from and to. Earlier corrections and moves stay.

**The queue.** What's outstanding for a project is exactly its request minus its deliveries, and never below zero. All of it is in the queue, unless it's on the machine, on hold or archived. A missing read is a shortfall of the first run that was planned to give it, if it had been requested when that run was first recorded. Older shortfalls come first, and within one run's, the older project does. Requests and raises follow in the order that they were made, whatever the server's clock says, and a raise leaves the reads before it in their place. Requests that an earlier release saved with only a date go by that, ahead of the other requests.

**The draft.** A run is filled in the queue's order, except that a project's reads beyond the fair share go last, unless they're shortfalls. No read is planned while one ahead of it goes without. Plans, top-ups and controls never exceed the capacity, and while anyone is left waiting, the spare room is less than the smallest share, or nothing if there's none. A run is placed with just the plans that the draft gives, and the settings and top-ups that the technician saw. Its settings are within their limits, and never change. Its screen is sent each project's plan, and a top-up that's just enough to reach the smallest share. No project is placed for more than is outstanding or while it's on hold, and no run is placed while the latest is on the machine.

**Archiving.** An archived project is in no draft, not even as on hold, and its request can't be changed or withdrawn. The list of projects leaves it out, and the archived list and its count have it, for those who may see it. A request that has been placed is never archived while it has reads outstanding, so archiving hides no shortfall. Archiving and restoring change no run, bill or hold, and a restored request that had never been placed joins the back of the queue in one line.

**Who may do what.** Nobody can reduce or withdraw a request that has been placed, even if that run is taken back, unless an earlier release did that. Nobody can change or archive someone else's project, and a project's code is never used again. Only a technician can change a run, a count or a hold, except that withdrawing a project removes its hold. Nothing that a researcher looks up tells them whose another project is, its name, grant or notes, why it's on hold, or its bills' grants and moves. That's proved of the ten queries in src/privacy.stet, which are all that read projects or runs. It doesn't cover how long a reply takes, or a run's name or a correction's reason, which everyone can read. Another project's bill can also be worked out from its run's figures.

The proofs start at what the server is sent, and end at what it sends back. They take Stet's own libraries on trust, such as those that store rows and sign people in. Most of them rule out a wrong answer, but not a refusal of something valid. A rule about changes says nothing of what an earlier release saved, though the server checks as it starts that those rows agree with each other.

## What's checked on every change
Five rules aren't proved, but the server refuses to save anything that breaks them:
- Only a technician adds someone to the lab or sets a name.
- An open invitation's owner isn't disabled and could still give its role, if an owner was saved for it.
- Nobody asks for more than 400 places in the queue.
- Every request and hold belongs to a project.
- Runs and requests agree about who was in which run. The proofs about recording and correcting rely on this, so those two calls check it too.

## What's only tested
Everything else is only tested. That includes every screen, the preview of the bills, asking for the control reads, reading reports, the downloads, accounts, roles and invitations. It also includes these parts of the server's work, which are close to the proved rules:
- Tests alone show that a single project's list of bills leaves none out, and that a bill has the right code, names and date. The same goes for tidying a grant's white space, saving a correction's reason, and sending a run's totals, shortfalls, corrections and moves.
- Tests alone show that a draft uses the capacity and settings that were asked for, and stops at exactly the first read that doesn't fit. The same goes for the queue's lines as they're sent, the order of a run's projects, and the top-ups in those lines, the results form and a project's screen and bills.
- Tests alone show that the reply to a change gives away no secret, and that nobody can tell that another researcher's complete project is archived.
- Tests alone show that an earlier release's data opens with the same queue, bills and grants, with nothing archived, and with no settings on its runs. They open four data folders that such releases wrote.

The tests play random work on the server and on slow models of the queue, the bills and the accounts, and compare them after each step. They try each route as another user, and play races, lost replies and a power cut, though each race is tried in only about a dozen orders. One follows the example above. Their reports are written by hand in BCL Convert's layout, and none came from a sequencer.

## Working on it
    stet run --watch   # takes each edit as you make it
    stet test          # runs the tests, which need Node 22.15 or later, and Chromium
    stet prove         # proves the claims
    stet accept        # records the saved types, after they change

With `--watch`, the page is at http://127.0.0.1:8081, so change 8080 to 8081 in a link that's printed.

The server is in src/, the page in site/, and what both use in share/. Start with src/request.stet, src/queue.stet, src/pool.stet and share/billing.stet, which have the brief's rules. [AGENTS.md](AGENTS.md) says where the rest is, and what to watch for when you change it.

## Stet's page parts
The page uses the look, data_table, uploads, icons, dialog, drafts, toasts and tooltips. It leaves out three that might seem to fit:
- sortable, since nobody may reorder the queue.
- data_table's grid, for entering counts. It checks each edit against the row's type, and these counts may be typed as 12.5M and are saved all at once, so they're plain fields in a data table.
- diff_view, for corrections, which change a few numbers and not a text.

## Putting it online
Stet's pages are experimental, and `stet doc KNOWN.pages` lists their known bugs.

For a hosting service, run `stet release --verify --target x86_64-linux-gnu` and then `stet deploy docker`, which adds a Dockerfile and out/backup. Ship everything in out/, and give it these settings. `stet doc DEPLOY BACKUPS` has the rest.
- HOST=0.0.0.0 serves other machines, and PORT is 8080 by default. HOSTS lists the names that people call it by, separated by commas, such as notes.example.com or a router's nas.lan or nas.fritz.box. The server refuses any other, apart from an address or a local name such as localhost.
- STET_BEHIND_PROXY=https says that a proxy in front of it handles TLS. With no proxy, as on a local network, set it to `none`. Passwords and cookies then travel unencrypted.
- DATA is the folder that it saves in, which has to be on a disk that lasts. After the first start, set DATA_THERE=1, so that it won't start empty if that disk is missing. Back it up with `out/backup --from FOLDER --to NEW_FOLDER`, and never with cp.
- Back DATA up before you start this release on an earlier one's data. It's upgraded as it opens, and the earlier release may not be able to read it afterward. Its open invitations end if any technician or admin is disabled. If someone was demoted in the week before, delete any under People that may be theirs.
- ADMIN_EMAIL and ADMIN_PASSWORD add an admin. Use an address that's yours, since its mail can reset the password. If no admin can sign in, a new address adds another.
- SMTP is the mail relay's HOST:PORT, and SMTP_LOGIN is user:password@HOST if it needs a login. MAIL_FROM is the sender's address, and SITE_URL is where a mail's links lead.
