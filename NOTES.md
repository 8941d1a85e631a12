# Notes

## Open questions
- **Should an invitation from an earlier release end if someone was demoted before the upgrade?**
  Those releases saved neither who sent an invitation nor who had been demoted, so it can't be told
  from one that has to go on working. It stays open for the rest of its week, unless it's deleted.

## Rules that always hold
**Money**
- No project pays for reads that it didn't request, or for reads that it didn't receive, whichever
  count is corrected.
- Everyone in a run pays the same price for a read. The lab pays the rest, so the bills and the
  lab's part add up to the run's cost, to the cent.
- A report is read only if every row that isn't blank fits its header and names a sample.
- Grants that differ only in white space at their ends, or in how much or what kind is between their
  words, are one grant, with one total.
- A run is never billed twice. A bill's amount or grant changes only by a technician's correction
  that says why, and lists what it changed.

**Reads**
- What's outstanding for a project is exactly its request minus its deliveries, and never below zero.
- Shortfalls come before new requests, and older shortfalls before newer ones, unless they're on hold.
  Whatever the settings, no read is planned while a shortfall ahead of it goes without.
- Every project in a run has at least that run's smallest share, and plans, top-ups and controls
  together never exceed its capacity.
- A project is never planned for more than is outstanding when it's placed. A run's plans, top-ups
  and settings then stay as they were placed, even if a correction leaves less outstanding.
- A top-up never earns a place in the queue, or makes a project pay for reads that it didn't request.
- Nobody can reduce or withdraw a request once a technician has placed it in a run, even if that run
  is taken back. Runs that an earlier release took back lock nothing.
- An archived project is in no draft. One that has been placed is never archived while it has reads
  outstanding.
- Archiving and restoring change no run and no bill.

**People**
- A visitor sees nothing until they sign in, and can't create an account. The lab is invitation
  only. Accounts that people made for themselves in an earlier release stay.
- Nobody joins by an invitation whose owner has since been disabled or demoted.
- A *researcher* requests reads for their own projects, and nobody else can change those requests.
  They see their own projects and bills, the queue, and each run's cost, yield and corrections. Of
  anyone else's project they see only its code, its reads in the queue and in runs, its top-ups, and
  whether it's on hold: never its name, its researcher, its grant, its notes or why it's on hold. Its
  bills and their moves aren't shown either, though the amounts can be worked out from a run's figures.
- Nobody can archive someone else's project. Only its researcher restores it, unless a correction
  leaves it with reads outstanding.
- A *technician* also sees every project and bill. Only they can place a run, take it back, record
  or correct its results, move a bill to another grant, or put a project on hold. They can invite
  researchers and disable them.
- An *admin* is a technician who also gives out roles.

## Other rules that a user would notice
- A project has one request, which its researcher can raise unless it's archived. Its code, such as
  P7, is never given to another project.
- One run is on the machine at a time, so its shortfalls are known before the next one is placed.
- A shortfall is the reads that a run planned for a project and didn't deliver, among those that it
  had requested when that run was first recorded. It keeps the age of that run, however often it
  falls short again. Within one run, the older project goes first.
- Other reads wait in the order that they were asked for. A raise joins the back of the queue, and
  the reads that were asked for before keep their place. The dates that are shown come from the
  server's clock, but the order doesn't.
- A researcher who has 400 places in the queue can't add a project or a raise, or restore a request
  that was waiting. Each line of the queue is a place, whether it's a request, a raise or a shortfall,
  and even while it's on hold. An archived project has none.
- A raise never shares a shortfall's first claim, or anyone who was one read short could take the
  whole next run.
- A run has three settings, each a number of reads or none. *Controls* is room kept for no project,
  and must be less than the capacity. The *smallest share* is the least that a project has in the
  pool, and can't exceed the room that's left for projects. The *fair share* limits one project while
  others wait, and is at least one read and at least the smallest share. A setting that breaks these
  limits is refused by name, and nothing is drafted until it's mended.
- The draft takes the queue in order, and counts each project's waiting reads from its first. Those
  beyond the fair share go behind everything else, in the same order among themselves. Shortfalls
  count toward the fair share, but never go behind. That's for one draft, and nobody loses a place.
  The reads that a project is told are ahead of it follow this order.
- The draft plans as many reads from the front of that order as will fit. A project takes the room for
  its planned reads, or the smallest share if that's more. The draft stops at the first read that
  doesn't fit, even if one behind it would. What's left is spare, and what's left out keeps its place.
- A project that's planned for less than the smallest share gets one *top-up* to reach it, which the
  queue shows on its first line. A top-up isn't part of the plan, takes nothing out of the queue, and
  never becomes a shortfall. "Short" is measured against the plan alone.
- A line of the queue is marked as cut by the fair share if some of its reads went behind, and it
  isn't planned in full.
- Every draft starts with the latest run's capacity and settings, or at first with 400 million reads
  and no settings. A technician can change them before placing it. A blank field keeps the latest
  run's, and typing "none" sets a setting to none. Runs from an earlier release have no settings.
- A project's share of the pool is its plan and its top-up, out of all the plans, top-ups and
  controls. The pool sheet ends with a row for any controls, with their reads under "Planned reads".
  On a screen, a table has a column for top-ups only if it has any.
- A project is billed against its request as it stands when the results are first recorded.
- Reads beyond the request are free, and stay free if it's raised later. They count as delivered.
- A read costs the run's cost divided by all the reads that it gave, so a poor yield makes each one
  dearer. The technician is warned of that, and can have the lab pay for the reads that never came.
- Each bill is rounded down to the cent. Amounts are in euros.
- Reads that belong to no project, such as controls, count toward the yield. The lab pays for them.
- If a run was placed with room for at least one control read, "Unassigned and control reads" is like
  a project's count. While it's blank there's no preview, and the run can't be recorded or corrected.
  A typed 0 is accepted. A report with no unassigned sample blanks it, and says to type it. For other
  runs a blank means 0.
- A run can be taken back until its results are recorded. After that it can only be corrected.
- Any figure of a run can be corrected at any time. Every bill in that run is worked out again, so
  one project's count changes the others' bills.
- A corrected project's later bills are worked out again too. Each is for the lesser of what it
  received and what was then outstanding: its request when that run was first recorded, less its
  corrected earlier deliveries. Those runs keep their prices and everyone else's bills, and the lab's
  part takes the difference.
- A later run lists the correction too if one of its bills is now for other reads, even where the
  amount comes out the same. It says who, when and why, and which project and run were corrected.
- After a correction, the queue is as if the right count had been entered at first, with the same
  plans. A project's own screen shows no more on the machine than is outstanding.
- A technician can put a project on hold, as when its library has run out, with a reason that its
  researcher sees. That's the one exception to "older shortfalls come first". It's left out of
  drafts, and has its old place again when it's released. A hold doesn't take it out of a run that's
  already on the machine.
- A researcher can archive a project that has never been placed, or has nothing outstanding. They're
  asked first if it would lose a place in the queue. It has no line there, and isn't listed as on hold.
  One that has been placed and is unfinished is shelved by a hold, and stays on the projects screen.
- An archived project is left off the projects screen, whose link "Archived (12)" counts and lists
  those that the viewer may see. There's no link when there are none. Its own screen is marked
  "Archived", and its details can be edited, but its request can't be changed or withdrawn.
- Runs, bills and downloads show an archived project like any other. A technician can still correct
  its runs, move its bills, and hold or release it.
- A restored request that was waiting joins the back of the queue in one line, dated as it's restored.
  A hold that it had still stands. Restoring one that has all its reads leaves the queue alone.
- A correction that leaves an archived project with reads outstanding restores it, with the places
  that those reads would have had. It stays restored if the count is corrected again.
- An invitation's *owner* is whoever last sent it or set its role. When they're disabled or demoted,
  each of theirs that hasn't been accepted ends for good, as if it had been deleted. Accepted accounts
  stay.
- An invitation from an earlier release ends when any technician or admin is disabled or demoted, and
  at the upgrade if one is disabled already. Someone who hasn't accepted doesn't count as either, since
  they can't have sent it.
- Disabling a researcher doesn't take their projects out of the queue. Put those on hold.
- A bill shows its project's name as it is today. It keeps the grant, or the blank, that the project
  had when the run was first recorded. A bill from an earlier release keeps the one that it showed.
- White space at either end of a grant doesn't count, even toward its 60 characters, and any stretch
  of it inside counts as one space. That includes tabs and non-breaking spaces. A grant of only white
  space is none, and capitals matter. Grants from an earlier release are read that way too, with no
  move listed for it. A move that such a release saved stays listed, even if it only removed a space.
- A technician can move one bill at a time to another grant, or to none, with a reason. Its amount
  and its project's grant stay. Who moved it, when, why, from and to are shown to just those who may
  see that bill.
- In a demultiplexing report, a sample is a project's if it's named with its code, as P7 or P7_lib2
  is. Lanes and libraries are added up, and every other sample counts as unassigned. Reading one
  replaces every count, and blanks that of a project which it leaves out. Several files at once are
  refused.
- A report that's refused leaves the form as it was. If a row doesn't fit the header or has no sample,
  the message says which is wrong, and names the first such row. The header is row 1, and blank rows
  after it are counted.
- What's entered in the results form is kept on that device until it's saved, canceled or
  discarded. It comes back only for the same placing of the same run, and only if nobody has saved
  that run's figures since.
- A count can be typed as 12,500,000 or 12.5M. One that could be misread, such as 1.500, is refused.
  Before k, M or B a point is always a decimal point, so 1.500M is a million and a half.
- A short count on a screen is rounded down. If that hides any digits, one in a table, a legend, a
  badge or a run's settings shows in full when it's pointed at or tabbed to. One within a sentence
  needs no tooltip.
- A number of reads is at most a million million, and a run costs at most 10 million euros.
