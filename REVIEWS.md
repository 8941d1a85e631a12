# Reviews

## 2027-01-09, of f568f81

### Bugs, worst first

**1. A report that's cut short in the middle of a count is read as if it were whole, and the bills are wrong.**
P1 requests 30M, P2 20M and P3 80M, and a run of 100M is placed. On its results form, enter a cost of 1000 and drop this file. Its last row should have been `1,Undetermined,,25000000,24000000`, and has four cells where the header has five.

    Lane,SampleID,Index,# Reads,# Perfect Index Reads
    1,P1,AAC,30000000,29000000
    1,P2,ACC,20000000,19000000
    1,P3,AGG,50000000,49000000
    1,Undetermined,,250

- *Right:* refuse it or warn, as for other reports that can't be read in full. The whole file gives bills of €240, €160 and €400, and leaves €200 to the lab, which pays for reads that belong to no project.
- *Seen:* "The counts are filled in. Counted as unassigned: Undetermined.", which is just what the whole file gets, and no warning. Recording it billed €299.99, €199.99 and €499.99, and left the lab €0.03.
- A file that ends at `1,P3,AGG,5000` is accepted too, with only the usual note on a poor yield. P1 was billed €599.94, and P3 got a shortfall of 49.99M reads that it had received.

**2. A space after a grant splits it into two that look the same, so its total and download leave out bills.**
Request two projects of 10M by the form, with the grants `DFG 4471` and `DFG 4471 ` (as when it's pasted), and a third with none. Record a run at €900 that gives each 10M. On Bills, open the Grant filter and tick DFG 4471.

- *Right:* one choice, with both bills and a total of €600, since nobody can see a difference between the two.
- *Seen:* two choices that both read "DFG 4471". Ticking the first showed one bill and a total of €300.

**3. Some rounded counts don't show in full when they're pointed at or tabbed to.**
In a new lab, request 12,483,221, then 500M, then 5M, and open the projects screen and P2's.

- *Right:* NOTES.md says that a short count which hides digits shows in full when it's pointed at or tabbed to.
- *Seen:* "387.5M drafted for run 1" (387,516,779), "512.4M reads are ahead of it" (512,483,221) and "of 12.48M requested" have no tooltip, and can't be tabbed to.

### For the owner to decide
Each of these follows the rules as they're written, and could hurt someone.

- **A mistyped request can never be put right once it's placed.** Ann asked for 25B in place of 25M, and its run was taken back. She then couldn't reduce or archive it, even on hold. It stays on her screen for good, and would be drafted again if it were released. This is NOTES.md's first open question.
- **Tiny requests get a run for free, ahead of a paying project.** With a smallest share of 5M, Ann's ten requests of one read each filled a run of 50M with top-ups. She got all 50M for €0.00, the lab paid €1,000, and Bo's 50M waited.
- **Projects pay for the controls if "Unassigned and control reads" is left blank.** A run of 100M was placed with 10M of controls, and recorded at €1,000 with 90M for P1. The blank was taken for 0, so P1 paid €1,000 and not €900. The only hint was the note on a poor yield.
- **Other faulty reports pass without a word.** One that's cut at the end of a row, before Undetermined, raised every bill by a quarter. A row that's there twice, with the same lane, sample and index, is counted twice. A sample called P1_P2_mix is counted as P1's.
- **A raise can get ahead of older requests after a correction.** P1 had 30M of its 50M, and run 2 was placed for the other 20M. Run 1 was corrected to 50M, P1 was raised to 70M, and run 2 gave nothing. The raise was then "20M short from run 2", ahead of P2's older 100M.
- **Someone else's bill can be read off a run's screen.** For a run with only Ann's project in it, Bo saw "Projects pay €800.00", which is her bill. NOTES.md allows that amounts can be worked out.
- **Nothing limits how many archived projects a researcher saves.** One added and archived 1,000.

### What else was tried, with nothing found
- **On the built server:** about 6,900 random attempts at a change, by five callers at once, with repeats and five kills. There was no 500, and after each restart the bills, what's outstanding and the queue added up. A data file that was cut in half stopped the start with a clear message.
- **Size:** 2,000 projects in each of 8 runs, and 400 runs with 3,220 projects. No call that was timed took over 0.4 s, even a correction of 2,000 counts, and a restart kept the queue and bills. On the page, a report with 3,200 rows for 400 projects outlasted a reload and was billed exactly.
- **On the page:** counts and costs at their limits; formulas, quotes, line breaks and leading zeros in the download of bills; a report that holds itself twice; two technicians correcting at once, one of them offline; a run placed again under an open form; a request placed under an open dialog; double presses and a lost reply on Archive and Restore; and random steps on six screens.
- **Accounts:** inviting an address that's taken or outranks the technician, and deleting someone who has accepted.
