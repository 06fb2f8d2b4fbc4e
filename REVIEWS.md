# Reviews

All that's below has been dealt with. The three bugs are fixed, and so are the first review's first two questions. The owner left the other questions as built, and README.md has them under Limits.

## 2027-01-08, of 975fcce

One bug, and four questions for the owner. Each example goes under this first line:

    ticket,date,time,vehicle,hauler,material,loaded_lb,exit_lb,stored_lb,rate

### Bug: a stray exit vanishes if an unrelated ticket has its number and weight

    5,2026-03-01,09:00,T-1,Acme,Trash,42000,30000,30000,50
    6,2026-03-20,09:00,T-2,Acme,Trash,42000,,,50
    5,2026-03-20,09:20,T-2,,,,30000,,

**Right answer:** one stray exit, which seems to fit ticket 6 and bills it $300.00. README.md ignores only a line that "repeats a ticket's own exit", and this one is another truck's, 19 days later. The page otherwise allows for exits that are numbered in a series of their own: at 30,020 lb the same line seems to fit, and would bill $299.50.

**What it did:** the load dialog says "Stray exits 0", and lists no line as left out. Ticket 6 is billed nothing, and Pair an exit says "No stray exit could be this truck's". It takes a coincidence of number and weight, so it will be rare, but nothing warns of it.

**Also by amending:** record ticket 5's exit as 3000, and pair ticket 6 with exit 5. Retyping ticket 5's exit as 30,000 should be allowed, and is refused: "That would leave a paired exit another ticket's own". Take the pairing back as the page advises, and amend. The March 20 exit is now listed as ticket 5's amended exit, and ticket 6 is unbilled. README.md words that rule with no limit of time, but no owner would call this the same weighing.

### For the owner to decide

1. **Should a freed exit reopen a ticket that you've accepted?** It doesn't, so a load can go unbilled with a clear queue. Follow the queue's order here: accept ticket 1, pair ticket 2 with exit 9, and then void ticket 2 as the double. The page says "The queue is clear", and bills $0.00 for a load that exit 9 would bill at $297.50. A file that adds such an exit does reopen the ticket. It also happens with a stored figure, where ticket 1 is queued as "Usually weighs out, but didn't".

       1,2026-03-01,09:00,T-1,Acme,Trash,42000,,,50
       2,2026-03-01,09:05,T-1,Acme,Trash,42000,,,50
       9,2026-03-01,09:20,T-1,,,,30100,,

2. **Should Accept settle a doubt that wasn't shown?** A ticket shows one doubt. This one shows only "A stray exit seems to fit". Accept it because the exit isn't its own, and its 390,000 lb load stands at $9,750.00, never having been called impossible.

       1,2026-03-01,09:00,T-1,Acme,Trash,420000,,30000,50
       9,2026-03-01,09:20,T-1,,,,30100,,

3. **Should a repeat of a ticket's own exit be refused when the file does say when it left?** You let this limit stand because such a repeat can't be told for sure. Here it can, since exit 8 has the date, time and weight of the line under ticket 1's number. The page queues ticket 2, chooses exit 8 with "It may be a repeat", and pairs it, so one weighing bills both tickets. Exit 8 can also be paired if ticket 1's exit was retyped as 30,100.

       1,2026-03-01,09:00,T-1,Acme,Trash,42000,30100,30000,50
       1,2026-03-01,09:20,T-1,,,,30100,,
       8,2026-03-01,09:20,,,,,30100,,
       2,2026-03-01,09:10,T-2,Acme,Trash,42000,,30000,50

4. **Should these wrong bills be queued or warned of?** None is now, and README.md names the first three.
   - Thirty loads with no exits, of which the middle ten are 3,000 lb heavier. If that was a container, the hauler overpays $750.
   - A stored 20,000 between exits of 30,000 and 33,000, which overcharges at least $250. Likewise a stored 3,000 after a truck's only exit, of 30,000, which overcharges $675.
   - A stray of 33,000 for a T-1 that's stored at 30,000, where two haulers have a T-1.
   - A file that's cut off inside its last cell. A rate of 50 is read as 5, and the ticket is Sound at $30.00.

### What else was tried

All of it was in the built site, in Chromium, and showed no other bug.

- **The proved rules:** 2,560 random steps of deciding, taking back, undoing and redoing, on 64 small months. Every charge, preview and total matched a separate model, no two tickets in force shared a stray weighing, and nothing panicked.
- **Files:** tabs, semicolons, each kind of line ending, stray quotes, a ticket's line inside a note, the same export twice, the largest weight and rate, and the years 1 and 9999.
- **Saved work:** double clicks, half-typed dates, two tabs, undoing a load, and killing the browser. A quoted file near 4 MB warns that it isn't saved, and the earlier work survives. A re-export that starts with ACME for Acme warns of the decision that it loses.
- **Statements:** odd names and long notes on screen, in print and in the download. An 800-line printout is whole, and one of 11,000 lines is cut off as README.md says.
- **Speed:** on 60,000 tickets with 1,200 strays and 1,300 decisions, a decision takes about 1.5 seconds. On 55,000 tickets with 16,500 exits on lines of their own, it takes 16.

## 2027-01-08, second review, of 7c45d86

The code is as the first review found it, so its bug and questions stand. This one adds two bugs, and four questions. The examples have the same first line as above.

Both bugs break README.md's rule that a line which can't be read, or repeats a ticket's number, is left out "and so is an exit under that ticket's number". Both are rare, and need a file that puts exits on lines of their own. The page lists the ticket as left out, and then proposes its exit for another visit.

### Bug: when two tickets share a number, one is billed with the other's exit

    5,2026-03-01,09:00,T-1,Acme,Trash,42000,,30000,50
    5,2026-03-01,09:10,T-2,Birch,Trash,20000,,12000,50
    5,2026-03-01,09:30,T-2,,,,12000,,

**Right answer:** Birch's ticket is left out, and its exit with it, which names its truck and has its empty weight. Acme's ticket stays at $300.00. That's what happens if Acme's is at 05:00.

**What it did:** it keeps the exit, queues Acme's ticket as "A stray exit seems to fit", and chooses the exit with a green "This ticket's number", beside a warning of "18,000 lb off". Taking the proposal bills Acme $750.00, and clears the queue. The exit isn't proposed if T-2 has another ticket in the file. It is if both tickets are T-1's, at 09:00 and 11:00, with the exit at 11:20.

### Bug: a ticket with a loaded weight of 0 or blank leaves its exit behind

    1,2026-03-01,08:00,T-1,Acme,Trash,42000,,30000,50
    2,2026-03-01,11:00,T-1,Acme,Trash,0,,30000,50
    2,2026-03-01,11:20,T-1,,,,33000,,

**Right answer:** ticket 2 and its exit are both left out and listed, and ticket 1 stays at $300.00. That's what happens with `ERR` in place of the 0.

**What it did:** it lists only ticket 2's line. It proposes exit 2 for ticket 1 as "Same vehicle", though the file shows that the truck had come in again. Taking that bills $225.00, and clears the queue.

### For the owner to decide

Each of these is as README.md says, or isn't ruled out by it, and can leave a wrong bill with a clear queue.

1. **Should a ticket be queued when the exit under its own number can't be paired?** This truck left without tipping, and is Sound at $300.00. With the same exit on the ticket's line, it's an impossible load at $0.00. An exit of 36,000 at 13:10, just past the four hours, is passed over in the same way.

       1,2026-03-01,09:00,T-1,Acme,Trash,42000,,30000,50
       1,2026-03-01,09:20,T-1,,,,42000,,

2. **Should mending an exit reopen what was proposed from it?** Take the estimate that's proposed for ticket 2, and then retype ticket 1's exit as 30,000. Ticket 2 stays at $550.00, where the mended exit gives $300.00. Acme's statement says "Amended exit from 20,000 to 30,000 lb", and under that "Estimate of 20,000 lb", "Estimated from the exit of ticket 1". A new empty weight that was proposed from a mistyped exit stays too.

       1,2026-03-01,09:00,T-1,Acme,Trash,42000,20000,,50
       2,2026-03-02,09:00,T-1,Acme,Trash,42000,,,50

3. **Should a re-export warn when it undercuts a decision whose own tickets are unchanged?** Each of these is kept without a word.
   - You void one of a double, and the scale house deletes the other. The $300.00 load is now billed $0.00.
   - You accept a stored 30,000 as "May have been 3,000 lb heavier all along", since its only exit comes later. The new file adds an earlier exit of 33,000, so exits on both sides contradict it. It stays accepted, $75.00 over.
   - You pair exit 9 with the truck's 09:00 ticket, and the new file adds ticket 9, at 11:00, twenty minutes before that exit. The pairing stays, and ticket 9 is queued only as a changed container.

4. **Does your scale house's file ever look like these?**
   - **The stored figure is blank when a truck weighs out.** Then a figure that was rightly updated is called wrong. With exits of 30,000 on March 1 and 33,000 on March 12, a stored 33,000 on March 10 opens on New empty weight at 30,000, for $75.00 more. Its reasons don't mention the exit that bears the figure out. It's Sound if those two tickets show figures of 30,000 and 33,000.
   - **A ticket has its exit, hauler and rate, but a loaded weight of 0.** It's read as a stray exit, and isn't listed as left out. Its load goes unbilled, and its exit can be proposed for the truck's earlier visit.
   - **A column named Price holds the load's whole charge.** It's taken for the rate, though the load dialog never gives that name. A $300.00 load is Sound at $1,800.00.

### What else was tried

All of it was in the built site, in Chromium, and showed no other bug.

- **Following the page:** 259 generated months with swapped containers, shared names and strays, each loaded in part and then whole. Taking each proposal, or else accepting, always cleared the queue, in 1,681 decisions. Undoing and redoing across those loads, on all five screens, lost no decision and never panicked. The bills in these runs weren't checked against a model.
- **Keys and pointer:** odd weights, April 31, and years of two and five digits in New empty weight. Dragging each handle past its limits, a held Enter on Take back, and Ctrl+Z in fields and dialogs. With Void this ticket focused, Ctrl+Z undoes the last decision and not the tick.
- **Stale tabs:** one that was frozen, and one that came back by Back, while another tab made decisions. Neither overwrote them.
- **Files:** an exit after midnight, and numbers too large for any weight, rate or date.
- **Size:** twelve statements of 399 lines each have every row when they're printed together. With 18,000 cases on 60,000 tickets, a decision takes under a second, and undoing one from the queue's end takes 6.
