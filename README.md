# Run Shares

A web app for an ancient DNA lab that puts several projects in each sequencing run. Researchers request reads. A technician places the run that the app has drafted, and then records its cost and what each project got, by hand or from the demultiplexing report. Each project is billed for the reads that it both requested and received, and the lab pays the rest. Whatever a run failed to deliver has first claim on the next one.

[NOTES.md](NOTES.md) has the rules in full, and the questions that the brief left open.

## Starting it

    ADMIN_EMAIL=you@example.com ADMIN_PASSWORD=a-long-password stet run --watch

That serves it at http://127.0.0.1:8081, and prints any mail that it would have sent. It also starts with no settings, but then nobody can place a run. Sign in as the admin, who can do all that a technician can, and invite the others under People. Admins give out roles, and can demote or disable each other. Anyone can also join as a researcher, unless share/joining.stet says otherwise.

    stet prove     # proves the claims
    stet test      # runs the tests, which need Node 22.15 or later, and Chromium
    stet accept    # records the saved types, after they change

The server is in src/, the page in site/, and what both use in share/. Start with src/request.stet, src/queue.stet and share/billing.stet, which have the brief's rules, and then src/state.stet.

## What's proved
- **Bills.** Given a run's figures, each project pays the run's one price for the lesser of what it received and what was outstanding, rounded down to the cent. The bills and the lab's part add up to the cost, and none is negative. Recording a run never takes a project's billed reads, over all its runs, past its request. Passing the saved figures to those sums, and showing its answer, are only tested.
- **What's outstanding** is exactly the request minus the deliveries, and never below zero. A project's entries in the queue add up to that, less what's on the machine.
- **The draft** never overfills a run, and leaves no room while an entry waits. No request gets a read while a shortfall goes without, nor a newer shortfall while an older one does. Working out which reads are a shortfall, and of which run, is only tested, and so is leaving out projects that are on hold.
- **No call can** reduce or withdraw a request that's on the machine or has been in a recorded run, or change someone else's project or request. Only a technician's can change a run, a delivery or a hold, except that withdrawing a project removes its hold.
- **A project's name, grant and notes, and the reason for a hold,** can be opened only for that row's owner or for a technician. That no query then passes them on is only tested.

The proofs take Stet's own libraries on trust, such as the one that stores rows.

## What's checked on every change
The server refuses to save anything that breaks one of these: one run is on the machine at a time, a new run has just what the draft gave, a delivery is billed against what was outstanding, a recorded run changes only by a correction, a correction bills no project past its request, and the tables agree with each other.

## What's only tested
Everything else, including every screen, reading reports, the downloads and accounts. src/model.tests plays random work on the server and on a slow model, and compares the queue and the bills after each step. src/together.tests has races, lost replies, strangers and a power cut. The reports in the tests are written by hand in BCL Convert's layout, and none came from a sequencer.

## Stet's page parts
The page uses the look, data_table, uploads, icons, dialog, toasts and tooltips. It leaves out three that might seem to fit:
- sortable, since nobody may reorder the queue.
- data_table's grid, for entering counts. It checks each edit against the row's type, and these counts may be typed as 12.5M and are saved all at once, so they're plain fields in a data table.
- diff_view, for corrections, which change a few numbers and not a text.

## Putting it online
Stet's pages are experimental, and `stet doc KNOWN.pages` lists their known bugs.

For a hosting service, run `stet release --verify --target x86_64-linux-gnu` and then `stet deploy docker`, which adds a Dockerfile and out/backup. Ship everything in out/, and give it these settings. `stet doc DEPLOY BACKUPS` has the rest.
- HOST=0.0.0.0 serves other machines, and PORT is 8080 by default. HOSTS lists the names that people call it by, separated by commas, such as notes.example.com or a router's nas.lan or nas.fritz.box. The server refuses any other, apart from an address or a local name such as localhost.
- STET_BEHIND_PROXY=https says that a proxy in front of it handles TLS. With no proxy, as on a local network, set it to `none`. Passwords and cookies then travel unencrypted.
- DATA is the folder that it saves in, which has to be on a disk that lasts. After the first start, set DATA_THERE=1, so that it won't start empty if that disk is missing. Back it up with `out/backup --from FOLDER --to NEW_FOLDER`, and never with cp.
- ADMIN_EMAIL and ADMIN_PASSWORD add an admin. Use an address that's yours, since its mail can reset the password. If no admin can sign in, a new address adds another.
- SMTP is the mail relay's HOST:PORT, and SMTP_LOGIN is user:password@HOST if it needs a login. MAIL_FROM is the sender's address, and SITE_URL is where a mail's links lead.
