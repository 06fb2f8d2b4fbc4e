# Doubtful Scale Tickets

This page helps a landfill's scale clerk find the tickets that were billed wrongly, and correct them.

A landfill weighs each truck on its way in, and bills for that loaded weight minus the truck's empty weight. The best empty weight is an *exit*, which is a weighing on the way out. Many trucks skip that, and are billed with a *stored figure* from an earlier day, which goes wrong when a truck changes its container. You load a month of tickets, the page queues the ones that look wrong against each truck's history, and you decide what to do about each. The page then writes a statement of corrections for each hauler.

It runs in the browser, and nothing leaves it. It's written in Stet, whose pages are experimental, and it has only been tried in Chromium.

## Making a first correction

Run `stet run --watch`, which needs Node 22.15 or later, and open the address that it prints. The page opens on a made-up month. Save these lines as march.csv:

```csv
ticket,date,time,vehicle,hauler,material,loaded_lb,exit_lb,stored_lb,rate
1,2026-03-02,09:00,T-1,Acme,Trash,42000,30000,30000,50
2,2026-03-03,09:00,T-1,Acme,Trash,45000,33000,30000,50
3,2026-03-04,09:00,T-1,Acme,Trash,45000,,30000,50
4,2026-03-05,09:00,T-1,Acme,Trash,44000,,30000,50
```

Truck T-1 weighed out at 30,000 lb on March 2, and at 33,000 lb the next day. Tickets 3 and 4 have no exit, and were still billed with the stored 30,000.

1. Press **Load tickets** and then **Choose a CSV file**, and pick march.csv.
2. Press **Load 4 tickets**. The queue has one case, "Weighs 3,000 lb heavier than on file", and the page proposes a new empty weight of 33,000 lb from March 4.
3. Press **Reprice 2 tickets**. The queue is now clear.
4. Press **See the corrections for 1 hauler**. Acme's statement has these lines, and a credit due of $150.00.

| Ticket | Day | Vehicle | Reason | First billed | Billed now | Per ton | Correction |
|-|-|-|-|-|-|-|-|
| 3 | Mar 4 | T-1 | New empty weight of 33,000 lb | 15,000 lb | 12,000 lb | $50.00 | −$75.00 |
| 4 | Mar 5 | T-1 | New empty weight of 33,000 lb | 14,000 lb | 11,000 lb | $50.00 | −$75.00 |

### Other things that you can do

The **Queue** shows each case beside the truck's history. A bar runs from the empty weight that was used up to the loaded weight, so its length is what's billed. You have four choices, and you see what a change would charge or credit before you make it.

- **Accept** leaves the bill as it is.
- **Pair an exit** bills the ticket with a *stray*, which is an exit that closed no ticket.
- **New empty weight** replaces the stored figure between two dates. You can type it, or drag it on the chart.
- **Amend** is for a ticket that's wrong in itself. You can retype its weights, estimate its empty weight, or void it.

**Vehicles** and **Tickets** open any other ticket in the same way. **Decisions** takes back any one decision. **Corrections** has the statements, to print or download. **Load tickets** lists a file's columns, and offers the sample as a pattern. Press `?` for the keys.

## What's proved and what's only tested

A proof covers every input, and a test covers only those that it tries. Whatever this section doesn't call proved is only tested.

### Proved

**Bills and corrections**

- Billed weight equals the loaded weight minus the empty weight used, as the ticket's latest amendment has them. The charge is that weight at the ticket's rate, to the nearest cent, and is never negative. A void ticket is charged nothing.
- The empty weight is chosen in the order that's given under Bills, so a measured exit beats a stored figure.
- The bills follow every pairing, new empty weight and void that you've decided, and each ticket's latest amendment. No other decision affects them, so accepting changes no bill.
- A new empty weight changes just that truck's tickets that relied on the stored figure during its dates and aren't void. One that you enter never ends before it starts.
- Pairing, amending or voiding a ticket changes no other ticket's bill. Amending or voiding pairs nothing and loses no other decision, and no amendment adds or removes an exit. Nothing accepts, amends or pairs a void ticket, and no decision changes what the scale house recorded.
- There's a correction for each ticket whose billed weight changed, and for no other. They add up to the change in the month's charges, and each is on its own hauler's statement and no other.

**Exits**

- No two of a month's tickets share a number, nor two of its strays, and a number finds just the record that has it.
- A measured exit serves only one visit, in the two ways that Repeated exits gives first, whatever you decide or load. Any other exit that's read from a line of its own is a stray.
- You're offered just the strays that you can pair with the ticket. A paired exit is lighter than its loaded truck, whatever you amend or take back.
- An exit that's paired with a void ticket is free. Every ticket is offered the same exits with that pairing as without it.

**Doubts**

- An exit counts as what its truck weighs just when it's lighter than the loaded truck, and its load is either not found impossible or accepted. That the cases and proposals use no other exit is only tested.
- A stored figure is found wrong if it's over 600 lb from both of two agreeing exits, one on each side of its ticket, and from every exit between them. Before a truck's first exit, it's found wrong just when it's over 600 lb from that exit. Gathering the truck's exits for that comparison is only tested.
- An acceptance that only turned down a stray never settles a load that's found impossible, or a figure that's found contradicted. No acceptance settles a stray that seems to fit and that it doesn't name. What Accept records, and gathering the doubts into the queue, are only tested.

**Saving, taking back and loading**

- Opening work that today's page saved loses no decision and changes no bill. A saved decision is left out only if it doesn't fit the month or the other decisions. Filling in what older work doesn't say is only tested.
- Taking back a decision loses no other, and changes no bill but those of its own tickets. It's refused just when it would break a pairing, in the ways that are listed under Taking a decision back. A void can always be taken straight back, and then every ticket is paired and billed as it was.
- A new file keeps just the decisions that meet the rules under Loading another file, and the list of what you lose has just the others. Finding the new evidence against an acceptance, and the old strays that it passes over, is only tested.
- Every decision that's kept, including each acceptance, is still there once the page has saved it with the new file and opened that.

The proofs are about the code in site/src/rules. They start from the tickets and exits as they were read, and they end at bills, and at the lists of decisions that the page saves and opens. They don't rule out a panic. Indexes, sums and the position of a decision that's taken back are checked as the page runs.

### Only tested

- Reading a file is only tested: each cell, listing the lines that are left out, leaving an exit out with its ticket, and which spellings are one hauler.
- So are which tickets are queued, that an estimate or a void ticket is no evidence, the order of the offered exits and which seem to fit, and the proposed weights and dates.
- So is all that the page itself does: keeping the work in the browser as JSON, passing the right decision from each button, reading the Amend form, undo, the downloads, and all that it draws. That includes the notes, a correction's reason, the notices of dropped pairings, the exit that a void is said to free, and the pairing that a refused take-back names.
- Printing has no test, and has only been looked at in Chromium's PDFs.

The tests have cases that were worked out by hand, including the example above. They also do these things:

- They compare the whole queue with a plain model on 10,000 made-up months, before and after amending and voiding, including the tickets that stay out and each proposed weight and date.
- They generate trucks whose true weights are known. A sound one is never queued, and the proposal for a swapped container bills each load at its true weight.
- They check in generated months that every contradicted figure is queued, and that no advice rests on an impossible load's exit, a void ticket or another hauler's truck. An amended month has to be judged as if it had been recorded so.
- They follow generated runs of deciding, taking back and loading. The bills have to match a plain model, a turned-down stray may hide nothing, and a ticket is queued for just the strays that you haven't seen. Two tabs share one long run, with undoing and reloading.
- They read files with stray quotes, spoiled cells and shared numbers, in which every exit has to be loaded, listed, or a repeat of a ticket's own.
- They run 60,000 tickets through the built site, and judge as many under one vehicle's name.

## The rules

### Reading a file

- Weights are whole pounds, rates are dollars for a short ton, and 3/4/2026 is in March. A Price column is read as the rate.
- The browser keeps one file of up to 4 MB, so a truck's history is what that file holds.
- A truck is its name and its hauler together, so one that hauls for several accounts is judged separately for each.
- A line that can't be read, has no weight in or out, or repeats a ticket's number, is left out and listed.
- An exit under a left-out ticket's number is left out with it, and listed too. Where a ticket that's kept has that number as well, the exit is left out only if a left-out ticket came within the four hours before it, or that one's time can't be read. An exact copy of the kept ticket costs it no exit.
- Any other exit on a line of its own is a stray, unless it repeats a ticket's own (see Repeated exits).
- A cell that opens with a stray quotation mark costs its own line, or else the file is refused. A quoted cell may have line breaks, unless they divide its row into lines that each look like a whole ticket.

### Bills

- A ticket is billed for its loaded weight minus its empty weight, at its rate and to the nearest cent. There are no fees or taxes. A negative load keeps its weight, and is charged $0.00 and not a credit.
- The first bill uses the recorded weights: the ticket's own exit, or else its stored figure.
- After that, the empty weight is the first of these that the ticket has: a measured exit, its own or a paired one; the newest new empty weight that reaches it; its stored figure; your estimate.
- A ticket with none of those goes unbilled until it's paired or estimated, or the file is loaded again with a figure for it.

### Pairing a stray

- A ticket with no exit can be paired with a free stray that's lighter than the loaded truck, and comes within four hours after it. The vehicle needn't match, since a mistyped one is why most exits stray.
- A stray *seems to fit* such a ticket if it names the truck, and comes before the truck's next visit. If it comes within an hour and its weight fits the truck, it may instead have no name, or one that's a keystroke off and no other truck's. Such a slip fits at any weight if the truck has no known empty weight.
- A stray under the number of a ticket from those four hours seems to fit that ticket at any weight, unless it names another of the month's trucks. That weighing then fits no other ticket, under any number. It still has to be paired.
- A stray has no hauler. It can be paired with any hauler's ticket, and is offered to every truck of its name, with a warning if there are several. It then seems to fit by that name only if its weight fits the truck too, or the truck has no known empty weight.

### Repeated exits

A measured exit serves only one visit, though a file may have it more than once.

- Strays with the same date, time and weight are one weighing, which is never paired with two tickets that aren't void.
- A line with a ticket's number and the weight of its own exit, within 24 hours of it on either side, is that ticket's own exit, whatever vehicle it names. It's ignored if it has the recorded weight. If it has the weight that you retyped, it's offered to no other ticket. Either way, it's never paired with a ticket that isn't void.
- A repeat of a ticket's own exit under another number can't be told for sure, so it can be paired (see Limits). When an offered stray weighs exactly what a ticket's own exit does, and comes within four hours after that ticket, the page says that it may be a repeat, and names the ticket.

### What's doubted

| Case | When |
|-|-|
| Changed container | The ticket is between two exits that agree, and used a stored figure over 600 lb from the weight that they show. It opens on New empty weight. |
| | It's after the truck's last exit, and used a stored figure over 600 lb from that exit. Agreeing exits on both sides of an earlier ticket contradict the very same figure, however you settled that ticket, unless an exit of its own bears the figure out. It opens on New empty weight, and joins the case before it if one weight settles both and reprices nothing in between. |
| | It's before the truck's first exit, and used a stored figure over 600 lb from that exit. Tickets from earlier days are a separate case, which opens on Accept. |
| | It used a figure over 600 lb from the truck's exits of that time, and a ticket with one of those exits has the same figure. One that has no figure counts against any stored figure. |
| | Its loads step up or down by 1,500 lb or more, well beyond their scatter, with five loads on each side and no exit since. The later loads that used this ticket's figure, or one within 600 lb, are that far off too. The proposed weight is then an estimate. Only one step is looked for in a truck's loads. |
| Missing exit | A stray seems to fit, or the ticket has no empty weight at all, or the truck weighed out on at least three visits in four and the ticket has no estimate. A ticket with no empty weight opens on Amend. |
| Impossible load | The load is zero or less, or over 80,000 lb, or at least twice the truck's usual load and far outside its spread. It opens on Amend. |

These limits are judgments, and haven't been tuned on a real landfill's tickets. A doubt never changes a bill by itself.

A ticket shows one doubt, which is the first of these that it has: a stray that seems to fit; no empty weight; an impossible load; the fourth row; the fifth row; the first three rows; a truck that usually weighs out. So a ticket whose figure is contradicted may come back as a missing exit once it's repriced. The fifth row passes over a ticket that has any other doubt, apart from the first three rows.

The table goes by the exits that *count*, whether they're paired or a ticket's own. Two exits agree if they're within 600 lb, and the weight that they show is the lighter one. An exit that's no lighter than its loaded truck never counts. Nor does the exit of an impossible load, until you accept the load or amend it into a possible one. Such an exit raises or clears no changed container, is never proposed, and makes no stray's weight fit. It still bills its own ticket, and the truck still weighed out on that visit.

The first three rows use every exit that counts, whatever figure its ticket shows. So a ticket whose stored figure is contradicted by agreeing exits on both sides, from its own truck and hauler, never shows as Sound. Those rows have these exceptions, where only the other rows can queue a ticket:

- A figure first stored after the truck's last exit is trusted, since the file can't show it wrong. So is an older figure that comes back after the last exit, unless agreeing exits on both sides of a ticket have contradicted it.
- If no exit before a ticket agrees with one after it, its figure is trusted even when it matches neither side, since the truck's weight changed in between.
- An odd exit between two that agree is passed over, unless it's within 600 lb of the figure. Then the figure stands, since the container may have been changed and changed back.
- A new empty weight that you dated is trusted, unless it only repeats the ticket's stored figure.

### Accepting

- Accepting a ticket that's queued for a stray turns down the strays that seem to fit it, and settles only its missing exit. If its load is impossible, or exits contradict its figure, it's then queued for that until you settle it, whatever becomes of the stray. It isn't queued for having no empty weight, for a truck that usually weighs out, or for a step in the loads.
- Accepting any other ticket accepts its load, and takes it out of the queue.
- Either way, the ticket is queued again while something that you did later, such as a void or taking back a pairing, makes a stray seem to fit that didn't when you accepted it. Accepting it again settles that.
- A ticket is accepted at one weight. It's judged afresh if it's repriced, or if it's amended even to the same billed weight. A stray that you turned down is proposed again then, as it is when you take the acceptance back.

### New empty weights

- A new empty weight reaches that hauler's truck's tickets that relied on the stored figure, from its start through its end. It doesn't reach one that's void, has a measured exit, or had no stored figure.
- It includes its first and last days, and never ends before it starts. Each day may have a time, whose whole minute is included, and without one the whole day counts. Dragging an edge on the chart moves it by whole days, and clears its time.
- Where two weights overlap, the later decision wins.
- A proposed weight runs from its case's first ticket to its last. It uses either one's time only where the whole day would reprice an earlier or later ticket. It still reprices the truck's other unweighed tickets in between, or in the same minute, and the form warns you of those. It has no last day if every later visit has an exit that agrees with it.

### Amending and estimating

- You can retype a ticket's loaded weight, and its own exit if it has one, which stays a measured exit. You can't add or remove an exit.
- An amendment needs a note, and has to change a weight. Each weight is whole pounds from 1 to 999,999.
- The form starts from the weights in force. A ticket's latest amendment counts whole, with its note, and taking it back restores the one before. Amended weights are used everywhere but in what was first billed.
- An amendment is refused if it would break a pairing, as under Taking a decision back.
- You can estimate the empty weight of a ticket that has no exit and no stored figure. Of the truck's exits that count, the page proposes the one whose ticket is nearest in time, the earlier on a tie, with a note that names that ticket.
- An estimate is for its ticket alone, and is no evidence of what the truck weighs or usually carries. Only a stray that seems to fit, or an impossible load, queues the ticket again. Amending a ticket while it's paired keeps its estimate.

### Voiding

- A void needs a note. The ticket then has no billed weight, so its first charge is credited. It stays in the lists as Void, but is off the charts and is never queued.
- Nothing can accept, amend, pair or reprice a void ticket. Your other decisions apply to it again once you take the void back.
- The other tickets are judged as if a void one weren't in the file, though its own exit doesn't become a stray.
- An exit that's paired with a void ticket is free, under each of its numbers. It's offered, seems to fit, queues tickets and can be paired as any stray can, and Tickets lists it as not paired. The form names it before you confirm the void, which pairs nothing by itself.
- The void ticket's pairing stays under Decisions, marked Set aside, and you can take it back. Taking the void back pairs the ticket as it was.

### Taking a decision back

You can take back any one decision, which leaves the others in place. Only an amendment or a void can't always be taken back. That's refused just when it would break a pairing in one of these ways, and the page names the pairing to take back first.

- A paired exit would be no lighter than its loaded truck, even if the pairing is set aside.
- An exit that's paired with a ticket that isn't void would be another ticket's own, as you've retyped that.
- One weighing would be paired with two tickets that aren't void.

### Corrections

- Each hauler's statement lists just its tickets whose billed weight changed. So an amendment or a void that doesn't change that, such as the void of a load that was never billed, is only under Decisions and on the ticket.
- A statement says what was amended, from the recorded weight to the one in force, or that the ticket is void, and gives your note. The download says so under Reason, keeps Loaded lb as recorded, and ends each line with New loaded lb, which is blank for a void ticket, and Note.

### Loading another file

Another file replaces the one that you have, and the page first lists the decisions that you'd lose. Losing one is like taking it back, so an older weight that it overrode applies again.

- A decision is kept if all of its tickets, as recorded, and any exit that it paired are unchanged in the new file. One changed ticket loses the whole decision, and one that's about no ticket is lost too. A new empty weight's tickets are all of that truck's during its dates, even void ones.
- A new empty weight that's kept also reaches the tickets that the file adds to its dates. It's lost instead if it would reach one unlike any that it covered before, in stored figure, hauler or calendar month, so it doesn't carry into next month's file. Only tickets with no exit of their own count for that.
- An acceptance is also lost if the file adds a stray that seems to fit one of its tickets, or if its exits newly contradict the figure that one of them is billed with.
- Evidence that the old file already had reopens nothing, even a stray that seems to fit only now that another ticket has gone. So a weighing isn't new under another number, unless only its new line seems to fit, as when its vehicle has been filled in.

### Work that an older page saved

- An older acceptance doesn't say what it was for. If a stray in the file could ever have seemed to fit the ticket, it counts as settling only a missing exit, and no particular stray. So the ticket is queued once more if a stray seems to fit, its load is impossible, or exits contradict its figure.
- A weight that was saved before weights had haulers reaches every truck of its name. Where haulers share the name, Decisions lists it as every hauler's.
- A saved pairing is dropped if its exit is now left out, or if an earlier pairing has the same weighing and neither ticket is void. The page says which it dropped and why, until your next change.

## Limits

These can leave a wrong bill with a clear queue:

- A ticket doesn't say when it left, so a repeat of its own exit under another number can serve a second visit. That's so even where a line under the ticket's own number has the same time.
- A stray under a name that haulers share has to fit the truck's weight too, so the queue can miss a swapped container. That exit is still offered under Pair an exit.
- Loads that step up and then back again with no exit among them, as when the figure is mended, may not be queued.
- A stored figure isn't queued between exits that disagree, or when it's first stored after the truck's last exit, however far it is from them.
- A ticket isn't queued for an exit under its own number that can't be paired, because it's no lighter than the loaded truck or over four hours later. So a truck that left without tipping can show as Sound.
- Mending an exit doesn't reopen an estimate or a new empty weight that was proposed from it.
- Loading a file gives no warning when it undercuts a decision whose own tickets are unchanged:
  - If you accepted one of a double and the file deletes the other, their stray now fits the accepted ticket, but doesn't queue it. With no stored figure, that load stays unbilled. Taking the acceptance back queues it.
  - If you voided one of a double and the file drops the other, the load is billed nothing.
  - A figure that you accepted against a later exit stays accepted when the file adds an earlier exit against it.
  - A pairing stays when the file adds a ticket that its exit fits better.
- If the stored figure is blank on the tickets with exits, a figure that was rightly updated between two exits can be called wrong.
- A ticket's line with an exit and a loaded weight of 0, or a blank one, is read as a stray, and isn't listed as left out. Its load goes unbilled, and its exit can be proposed for another visit.
- A Price column that holds a load's whole charge is still read as the rate, so a $300.00 load of six tons is billed $1,800.00.
- A file that's cut off inside its last cell is read as it stands, so a rate of 50 can be read as 5.

And these are limits of the page:

- A file near 4 MB with every cell in quotes may load and then be too large to save. The page says so.
- A chart draws every visit. With 15,000 under one name, such as CASH, each of its cases takes 2 to 4 seconds to open.
- Every chart spans the file's dates, so one ticket in the wrong year squeezes them all.
- A printed statement stops at about 10,000 lines. Its total and its download are whole.
- A hauler keeps the spelling that comes first in the file. If a re-export starts with ACME in place of Acme, all of that hauler's tickets count as changed.

## The code

    stet prove            # proves the rules
    stet test --scripts   # runs the tests, and needs Chromium and Python
    stet release          # writes the site to site/dist

In site/src, work.stet has what's saved, place.stet has where the clerk is, and views/ has the screens and their tests. rules/ has the billing and the judging, with no vars or views. Start there at ledger.stet, and then book.stet.

| For | Read, in rules/ |
|-|-|
| Reading a file | ticket_file.stet and month.stet |
| Bills and corrections | ledger.stet, bills.stet and corrections.stet |
| Which ticket an exit may belong to, and which strays seem to fit | exits.stet and matches.stet |
| The decisions, and which can be together | decisions.stet and fitting.stet |
| Deciding, replaying, accepting and taking back | book.stet, book/ and proofs/book.stet |
| What's doubted, and in what order | history.stet, containers.stet, doubts.stet and cases.stet |
| What loading another file keeps | carryover.stet and proofs/carryover.stet |
| The saved form, and older saved work | saved_work.stet and older_work.stet |

A Ticket is always as it was recorded, so ask the ledger or a Visit for the weights in force. Judge a truck only by a Visit's trusted_exit, and not by its bill. If you change what's doubted, change its model in plain_queue.tests too. Keep that model, and the spec functions, apart from the code that they check. The page tests share their helpers in pages.tests, and the rules' tests in fixtures.tests.

The page uses Stet's look, data tables, tabs, dialogs, toasts, tooltips, shortcuts, uploads, icons and undo. Stet has no part for charts, so those are plain SVG. Three parts that might have fitted were left out:

- widgets/range_slider, since the dates' handles sit on the chart itself, beside one for the weight, and the last day can be left open.
- extra/zoomable, since a month fits the chart, and a drag there already moves the handles.
- extra/panes, since the desk's columns stack on a narrow screen, where panes would scroll sideways.
