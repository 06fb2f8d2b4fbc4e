# Reviews

## 2027-01-08, of 975fcce

One bug, and four questions for the owner. Each example goes under this first line:

    ticket,date,time,vehicle,hauler,material,loaded_lb,exit_lb,stored_lb,rate

### Bug: a stray exit vanishes if an unrelated ticket has its number and weight

    5,2026-03-01,09:00,T-1,Acme,Trash,42000,30000,30000,50
    6,2026-03-20,09:00,T-2,Acme,Trash,42000,,,50
    5,2026-03-20,09:20,T-2,,,,30000,,

**Right answer:** one stray exit, which seems to fit ticket 6 and bills it $300.00. README.md ignores only a line that "repeats a ticket's own exit", and this one is another truck's, 19 days later. The page otherwise allows for exits that are numbered in a series of their own: at 30,020 lb the same line seems to fit, and would bill $299.50.

**What it did:** the load dialog says "Stray exits 0", and lists no line as left out. Ticket 6 is billed nothing, and Pair an exit says "No stray exit could be this truck's". It takes a coincidence of number and weight, so it will be rare, but nothing warns of it.

**Also by amending:** record ticket 5's exit as 3000, and pair ticket 6 with exit 5. Retyping ticket 5's exit as 30,000 should be allowed, and is refused: "That would leave a paired exit another ticket's own". Take the pairing back as the page advises, and amend. The March 20 exit is now listed as ticket 5's amended exit, and ticket 6 is unbilled. README.md words that rule with no limit of time, but no owner would call this the same weighing.

### For the owner to decide

1. **Should a freed exit reopen a ticket that you've accepted?** It doesn't, so a load can go unbilled with a clear queue. Follow the queue's order here: accept ticket 1, pair ticket 2 with exit 9, and then void ticket 2 as the double. The page says "The queue is clear", and bills $0.00 for a load that exit 9 would bill at $297.50. A file that adds such an exit does reopen the ticket. It also happens with a stored figure, where ticket 1 is queued as "Usually weighs out, but didn't".

       1,2026-03-01,09:00,T-1,Acme,Trash,42000,,,50
       2,2026-03-01,09:05,T-1,Acme,Trash,42000,,,50
       9,2026-03-01,09:20,T-1,,,,30100,,

2. **Should Accept settle a doubt that wasn't shown?** A ticket shows one doubt. This one shows only "A stray exit seems to fit". Accept it because the exit isn't its own, and its 390,000 lb load stands at $9,750.00, never having been called impossible.

       1,2026-03-01,09:00,T-1,Acme,Trash,420000,,30000,50
       9,2026-03-01,09:20,T-1,,,,30100,,

3. **Should a repeat of a ticket's own exit be refused when the file does say when it left?** You let this limit stand because such a repeat can't be told for sure. Here it can, since exit 8 has the date, time and weight of the line under ticket 1's number. The page queues ticket 2, chooses exit 8 with "It may be a repeat", and pairs it, so one weighing bills both tickets. Exit 8 can also be paired if ticket 1's exit was retyped as 30,100.

       1,2026-03-01,09:00,T-1,Acme,Trash,42000,30100,30000,50
       1,2026-03-01,09:20,T-1,,,,30100,,
       8,2026-03-01,09:20,,,,,30100,,
       2,2026-03-01,09:10,T-2,Acme,Trash,42000,,30000,50

4. **Should these wrong bills be queued or warned of?** None is now, and README.md names the first three.
   - Thirty loads with no exits, of which the middle ten are 3,000 lb heavier. If that was a container, the hauler overpays $750.
   - A stored 20,000 between exits of 30,000 and 33,000, which overcharges at least $250. Likewise a stored 3,000 after a truck's only exit, of 30,000, which overcharges $675.
   - A stray of 33,000 for a T-1 that's stored at 30,000, where two haulers have a T-1.
   - A file that's cut off inside its last cell. A rate of 50 is read as 5, and the ticket is Sound at $30.00.

### What else was tried

All of it was in the built site, in Chromium, and showed no other bug.

- **The proved rules:** 2,560 random steps of deciding, taking back, undoing and redoing, on 64 small months. Every charge, preview and total matched a separate model, no two tickets in force shared a stray weighing, and nothing panicked.
- **Files:** tabs, semicolons, each kind of line ending, stray quotes, a ticket's line inside a note, the same export twice, the largest weight and rate, and the years 1 and 9999.
- **Saved work:** double clicks, half-typed dates, two tabs, undoing a load, and killing the browser. A quoted file near 4 MB warns that it isn't saved, and the earlier work survives. A re-export that starts with ACME for Acme warns of the decision that it loses.
- **Statements:** odd names and long notes on screen, in print and in the download. An 800-line printout is whole, and one of 11,000 lines is cut off as README.md says.
- **Speed:** on 60,000 tickets with 1,200 strays and 1,300 decisions, a decision takes about 1.5 seconds. On 55,000 tickets with 16,500 exits on lines of their own, it takes 16.
