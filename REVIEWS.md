# Reviews

## 2027-01-09, of f568f81

### Bugs, worst first

**1. A report that's cut short in the middle of a count is read as if it were whole, and the bills are wrong.**
P1 requests 30M, P2 20M and P3 80M, and a run of 100M is placed. On its results form, enter a cost of 1000 and drop this file. Its last row should have been `1,Undetermined,,25000000,24000000`, and has four cells where the header has five.

    Lane,SampleID,Index,# Reads,# Perfect Index Reads
    1,P1,AAC,30000000,29000000
    1,P2,ACC,20000000,19000000
    1,P3,AGG,50000000,49000000
    1,Undetermined,,250

- *Right:* refuse it or warn, as for other reports that can't be read in full. The whole file gives bills of €240, €160 and €400, and leaves €200 to the lab, which pays for reads that belong to no project.
- *Seen:* "The counts are filled in. Counted as unassigned: Undetermined.", which is just what the whole file gets, and no warning. Recording it billed €299.99, €199.99 and €499.99, and left the lab €0.03.
- A file that ends at `1,P3,AGG,5000` is accepted too, with only the usual note on a poor yield. P1 was billed €599.94, and P3 got a shortfall of 49.99M reads that it had received.

**2. A space after a grant splits it into two that look the same, so its total and download leave out bills.**
Request two projects of 10M by the form, with the grants `DFG 4471` and `DFG 4471 ` (as when it's pasted), and a third with none. Record a run at €900 that gives each 10M. On Bills, open the Grant filter and tick DFG 4471.

- *Right:* one choice, with both bills and a total of €600, since nobody can see a difference between the two.
- *Seen:* two choices that both read "DFG 4471". Ticking the first showed one bill and a total of €300.

**3. Some rounded counts don't show in full when they're pointed at or tabbed to.**
In a new lab, request 12,483,221, then 500M, then 5M, and open the projects screen and P2's.

- *Right:* NOTES.md says that a short count which hides digits shows in full when it's pointed at or tabbed to.
- *Seen:* "387.5M drafted for run 1" (387,516,779), "512.4M reads are ahead of it" (512,483,221) and "of 12.48M requested" have no tooltip, and can't be tabbed to.

### For the owner to decide
Each of these follows the rules as they're written, and could hurt someone.

- **A mistyped request can never be put right once it's placed.** Ann asked for 25B in place of 25M, and its run was taken back. She then couldn't reduce or archive it, even on hold. It stays on her screen for good, and would be drafted again if it were released. This is NOTES.md's first open question.
- **Tiny requests get a run for free, ahead of a paying project.** With a smallest share of 5M, Ann's ten requests of one read each filled a run of 50M with top-ups. She got all 50M for €0.00, the lab paid €1,000, and Bo's 50M waited.
- **Projects pay for the controls if "Unassigned and control reads" is left blank.** A run of 100M was placed with 10M of controls, and recorded at €1,000 with 90M for P1. The blank was taken for 0, so P1 paid €1,000 and not €900. The only hint was the note on a poor yield.
- **Other faulty reports pass without a word.** One that's cut at the end of a row, before Undetermined, raised every bill by a quarter. A row that's there twice, with the same lane, sample and index, is counted twice. A sample called P1_P2_mix is counted as P1's.
- **A raise can get ahead of older requests after a correction.** P1 had 30M of its 50M, and run 2 was placed for the other 20M. Run 1 was corrected to 50M, P1 was raised to 70M, and run 2 gave nothing. The raise was then "20M short from run 2", ahead of P2's older 100M.
- **Someone else's bill can be read off a run's screen.** For a run with only Ann's project in it, Bo saw "Projects pay €800.00", which is her bill. NOTES.md allows that amounts can be worked out.
- **Nothing limits how many archived projects a researcher saves.** One added and archived 1,000.

### What else was tried, with nothing found
- **On the built server:** about 6,900 random attempts at a change, by five callers at once, with repeats and five kills. There was no 500, and after each restart the bills, what's outstanding and the queue added up. A data file that was cut in half stopped the start with a clear message.
- **Size:** 2,000 projects in each of 8 runs, and 400 runs with 3,220 projects. No call that was timed took over 0.4 s, even a correction of 2,000 counts, and a restart kept the queue and bills. On the page, a report with 3,200 rows for 400 projects outlasted a reload and was billed exactly.
- **On the page:** counts and costs at their limits; formulas, quotes, line breaks and leading zeros in the download of bills; a report that holds itself twice; two technicians correcting at once, one of them offline; a run placed again under an open form; a request placed under an open dialog; double presses and a lost reply on Archive and Restore; and random steps on six screens.
- **Accounts:** inviting an address that's taken or outranks the technician, and deleting someone who has accepted.

## 2027-01-09, second review, of 9ccfa0a
The code is the same as above, so those bugs still stand, and aren't repeated here.

### Bugs, worst first
Each begins from this: P1 requests 30M, P2 20M and P3 80M, a run of 100M is placed, and a cost of 1000 is entered on its results form.

**1. A count with commas in it is read as just its first digits, and the bills are wrong.**
Read this report, as someone might type or mend it by hand. Its last row has six cells where the header has four.

    Lane,SampleID,Index,# Reads
    1,P1,AAC,30000000
    1,P2,ACC,20000000
    1,P3,AGG,50000000
    1,Undetermined,,25,000,000

- *Right:* refuse it or warn. NOTES.md says that a count can be typed as 12,500,000, and that one which could be misread is refused. With that count in quotes, the bills are €240, €160 and €400, and the lab pays €200.
- *Seen:* 25 unassigned reads, the same note as the quoted file gets, and no warning. Recording it billed €299.99, €199.99 and €499.99, and left the lab €0.03.
- With `1,P2,ACC,20,000,000` as the faulty row, P2 got 20 reads. The form showed it 19.99M short with a bill of €0.00, and the others' bills as €285.71 and €476.19.

**2. A row with no sample, such as a spreadsheet's sum, is counted as reads, which halves every bill.**
Read that report with `1,Undetermined,,25000000` as its fourth row, and `,,,125000000` below it.

- *Right:* the same €240, €160 and €400, or a refusal, or a note that says a row has no sample. The run gave 125M reads, and that row names no sample for them to belong to.
- *Seen:* "The counts are filled in. Counted as unassigned: Undetermined, ." The extra comma is all that the note says of it. Recording it saved a yield of 250M, billed €120, €80 and €200, and left the lab €600.

**3. The preview of a run that gave nothing has a price of a billion euros.**
Type 0 for each count.

- *Right:* no price, as on the run's own screen and in the list of runs.
- *Seen:* "Per million reads €1,000,000,000.00". The bills themselves are right.

### For the owner to decide
- **An admin who is disabled can get back in by an invitation that they sent earlier.** An admin invited a second address as an admin, and was then disabled. That link still worked, and the new account disabled the admin who had removed them. People does list the invitation, but doesn't say who sent it.
- **On a slow connection, a run can be placed at another size than the one that's typed.** With replies taking 3 s, the technician typed 50M and pressed "Place this run". The dialog still had the old draft of 400M, and said so, and confirming it placed that. A request that wouldn't have fitted in 50M was then locked for good, even once the run was taken back.
- **Splitting a project gets round the fair share.** With runs of 400M and a fair share of 150M, Ann asked for 2,100M as 14 projects of 150M. Bo's 5M then waited until run 6, which is the wait that the fair share was meant to end.
- **Enter in a count's field records the run and sends out its bills,** with no question, once the cost and every count are in. The unassigned reads may still be blank, and a recorded run can't be taken back.
- **Nobody can archive the projects of a researcher who has left.** They stay on the technicians' first screen, unless that account is enabled again and its owner does it.
- **The bills that have no grant can't be picked out.** The Grant filter has no choice for them, so they have no total or download of their own. Searching for P1 also totals the bills of P10, P11 and P12.
- **Every admin that ADMIN_EMAIL adds is called "Admin",** and no name can be changed once its account is in use. With two of them, a correction or a move doesn't say which one made it.

### What else was tried, with nothing found
- **Upgrading:** 27 labs of random work were saved by the release at baa2871, and opened by this one. Each had the same bills, grants, queue and runs. The largest had 11,986 bills, and opened in 0.1 s.
- **That lab in Chromium:** five screens, as a technician and as a researcher. The slowest took 1.4 s.
- **Moving about:** Back and Forward between two results forms, away from open dialogs and after signing out; a results form in a second tab, and through a sign-out or an ended session; one project edited in two tabs; a new request whose replies are all lost; and a demoted technician's open tab.
- **Tables:** grants with punctuation in the filter, a filter whose last bill is moved away, a queue that shrinks under its second page, and a download's dates in another time zone.
- **Input:** reports with tabs, semicolons, a byte-order mark, other encodings and stray quotes were read rightly or refused. Odd addresses and counts broke no screen, and 4,000 calls with one odd value each got no 500.
- **Accounts and starting:** links after a second invitation or a disabling, two admins demoting each other at once (60 times), a restart with a demoted or a new ADMIN_EMAIL, missing mail settings, a data folder behind a link, and a second server on the same folder.
- **Looks:** nothing worse than sideways scrolling. A long name with no spaces causes that in a phone's dialogs, and a researcher's name of 49 characters does in a window 800 pixels wide.

Backups weren't tried, since this copy of the toolchain can't run `stet deploy`.
