# Notes

## Rules that always hold
**Money**
- No project pays for reads that it didn't request, or for reads that it didn't receive, whichever
  count is corrected.
- Everyone in a run pays the same price for a read. The lab pays the rest, so the bills and the
  lab's part add up to the run's cost, to the cent.
- A run is never billed twice. A bill's amount or grant changes only by a technician's correction or
  move, which says why and lists what it changed.
- Grants that differ only in white space are one grant, with one total, whichever release saved them.
  White space of any kind counts as nothing at either end, even toward a grant's 60 characters, and as
  one space inside. Capitals matter.
- A demultiplexing report is read only if every row that isn't blank fits its header and names a
  sample. Otherwise the form stays as it was, and the message names the first faulty row and its fault.
  The header is row 1, and blank rows after it are counted.

**Reads**
- What's outstanding for a project is exactly its request minus its deliveries, and never below zero.
- Shortfalls come before new requests, and older shortfalls before newer ones, unless they're on hold.
  Whatever the settings, no read is planned while a shortfall ahead of it goes without.
- A project that's planned for less than its run's smallest share gets one *top-up* to reach it. That's
  no part of its plan, so it takes nothing out of the queue and never becomes a shortfall. Plans,
  top-ups and controls together never exceed the run's capacity.
- A project is never planned for more than is outstanding when it's placed. A run's plans, top-ups
  and settings then stay as they were placed, even if a correction leaves less outstanding.
- Nobody can reduce or withdraw a request once a technician has placed it in a run, even if that run
  is taken back. Runs that an earlier release took back lock nothing.
- A project is archived only while it has never been placed or has nothing outstanding, so a
  correction that leaves it with reads outstanding restores it. An archived project is in no draft,
  and archiving and restoring change no run and no bill.

**People**
- A visitor sees nothing until they sign in, and can't create an account.
- Nobody joins by an invitation whose *owner* has since been disabled or demoted. That's whoever last
  sent it or set its role. It then ends for good, as if it had been deleted, unless it was accepted.
- A *researcher* requests reads for their own projects, and nobody else can change those requests or
  choose to archive or restore them. They see their own projects and bills, the queue, and each run's
  cost, yield and corrections. Of anyone else's project they see only its code, its reads in the queue
  and in runs, its top-ups, and whether it's on hold: never its name, its researcher, its grant, its
  notes or why it's on hold. Its bills and their moves aren't shown either, though the amounts can be
  worked out from a run's figures.
- A *technician* also sees every project and bill. Only they can place a run, take it back, record
  or correct its results, move a bill to another grant, or put a project on hold. They can invite
  researchers and disable them.
- An *admin* is a technician who also gives out roles.

## Other rules that a user would notice
**The queue**
- A shortfall keeps the age of its first run, however often it falls short again. A raise never shares
  that first claim, or anyone who was one read short could take the whole next run.
- A researcher who has 400 places in the queue can't add a project or a raise, or restore a request
  that was waiting. Each line of the queue is a place, even while it's on hold.
- A project that's on hold has its old place again when it's released. Its researcher sees the reason.
  A hold doesn't take it out of a run that's already on the machine.
- Disabling a researcher doesn't take their projects out of the queue. Put those on hold.

**The draft**
- A run's three settings are each a number of reads or none. Controls must be less than the capacity.
  The smallest share can't exceed the room that's left for projects. The fair share is at least one
  read and at least the smallest share. A setting that breaks these limits is refused by name, and
  nothing is drafted until it's mended.
- Every draft starts with the latest run's capacity and settings, or at first with 400 million reads
  and no settings. A blank field keeps the latest run's, and typing "none" sets a setting to none.
- The fair share counts each project's waiting reads from its first. Those beyond it go behind
  everything else, in the same order among themselves. Shortfalls count toward it, but never go behind.
  That's for one draft, and nobody loses a place. The reads that a project is told are ahead of it
  follow this order, and a line is marked as cut if some of its reads went behind and it isn't planned
  in full.
- A project takes the room for its planned reads, or the smallest share if that's more. The draft stops
  at the first read that doesn't fit, even if one behind it would. What's left is spare, and what's
  left out keeps its place.
- A project's share of the pool is its plan and its top-up, out of all the plans, top-ups and
  controls. The queue shows a top-up on its project's first line, and a table has a column for top-ups
  only if it has any. The pool sheet ends with a row for any controls, under "Planned reads".

**Results and bills**
- A run can be taken back until its results are recorded. After that it can only be corrected.
- Reads beyond the request count as delivered, and stay free if it's raised later.
- A poor yield makes each read dearer. The technician is warned of that, and can have the lab pay for
  the reads that never came.
- If a run was placed with room for at least one control read, "Unassigned and control reads" is like
  a project's count. While it's blank there's no preview, and the run can't be recorded or corrected.
  A typed 0 is accepted. A report with no unassigned sample blanks it, and says to type it. For other
  runs a blank means 0.
- A sample in a report is a project's if it's named with its code, as P7 or P7_lib2 is. Lanes and
  libraries are added up, and every other sample counts as unassigned. Reading a report replaces every
  count, and blanks that of a project which it leaves out. A file of over 5 MB, several files at once
  and a report with no project's sample are refused, and leave the form as it was.
- What's entered in the results form is kept on that device until it's saved, canceled or
  discarded. It comes back only for the same placing of the same run, and only if nobody has saved
  that run's figures since.
- A correction works out every bill in its run again, and the later bills of each project whose count
  changes. Those later runs keep their prices and everyone else's bills, and the lab's part takes the
  difference. One lists the correction if a bill is now for other reads, even for the same amount.
- After a correction, the queue is as if the right count had been entered at first, with the same
  plans. A project's own screen shows no more on the machine than is outstanding.
- A bill shows its project's name as it is today, but keeps its grant or its blank. A technician can
  move one bill at a time to another grant or to none, which changes neither its amount nor its
  project's grant. A bill from an earlier release has the grant that it showed, and every move that
  was saved, even one that only removed a space.

**Archiving**
- A researcher is asked first if archiving would lose a place in the queue. The project then moves
  from the projects screen to behind a link such as "Archived (12)", which is there only if it has any
  to list. Its own screen is marked "Archived", and its details can still be edited.
- A restored request that was waiting is dated as it's restored, and a hold that it had still stands.
  Restoring one that has all its reads leaves the queue alone. One that a correction restores has the
  places that its reads would have had, and stays restored if the count is corrected again.

**Invitations**
- One from an earlier release has no saved owner, so it ends when any technician or admin who has
  accepted their own is disabled or demoted.

**Numbers**
- A count can be typed as 12,500,000 or 12.5M. One that could be misread, such as 1.500, is refused.
  Before k, M or B a point is always a decimal point, so 1.500M is a million and a half.
- A short count on a screen is rounded down. If that hides any digits, one in a table, a legend, a
  badge or a run's settings shows in full when it's pointed at or tabbed to. One within a sentence
  needs no tooltip.
- A number of reads is at most a million million, and a run costs at most 10 million euros.
