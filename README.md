# Doubtful Scale Tickets

A landfill bills a truck for its loaded weight minus its empty weight, which is often a stored figure. This page takes a month of scale tickets, queues the ones that look wrong against each vehicle's history, and works out the corrections for each hauler. It runs in the browser, and nothing leaves it.

It's written in Stet, whose pages are experimental. It has only been tried in Chromium.

    stet run --watch      # serves the page, and needs Node 22.15 or later
    stet prove            # proves the rules
    stet test --scripts   # runs the tests, and needs Chromium and Python
    stet release          # writes the site to site/dist

## Using it

The page opens on a made-up month. **Load tickets** takes your own CSV file, lists its columns, and offers the sample as a pattern.

The **Queue** shows each case beside the vehicle's history. A bar runs from the empty weight that was used up to the loaded weight, so its length is what's billed. You can:

- **Accept** the ticket as it is, or turn down the stray exit that it's queued for.
- **Pair an exit** that closed no ticket.
- Date a **New empty weight**, by typing it or by dragging it on the chart. You see what it would reprice first.
- **Amend** a ticket that's wrong in itself: retype its weights, estimate its empty weight, or void it. You see what that would charge or credit first.

**Vehicles** and **Tickets** open any other ticket in the same way. **Decisions** takes back any one decision. **Corrections** has a statement for each hauler, to print or download. Press `?` for the keys.

## The rules

These are proved for every input, of the code in site/src/rules, except where a rule or "Where the proofs stop" says otherwise.

**Bills**

- Billed weight equals the loaded weight minus the empty weight used, as the ticket's latest amendment has them. The charge is that weight at the ticket's rate, to the nearest cent, and is never negative. A void ticket has no billed weight, and is charged nothing.
- The empty weight used is the first of these that the ticket has: a measured exit, its own or a paired one; the newest new empty weight that reaches it; its stored figure; your estimate.
- A new empty weight that you date changes only that hauler's truck's tickets that relied on the stored figure, from its start through its end, and it reaches all of those that aren't void. It never ends before it starts.
- Accepting a ticket changes no bill.
- Amending or voiding a ticket changes no other ticket's bill, and nothing that the scale house recorded. It pairs nothing, and loses no other decision. No amendment adds or removes an exit.
- There's a correction for each ticket whose billed weight changed, and for no other. They add up to the change in the month's charges, and each is on its own hauler's statement and no other.

**Exits**

- No two of a month's tickets share a number, nor two of its stray exits, and a number finds just the record that has it.
- A measured exit serves only one visit. Two parts of that are proved, whatever you decide or load:
  - Stray exits with the same date, time and weight are one weighing, which is never paired with two tickets that aren't void.
  - A line with a ticket's number and the weight of its own exit, as recorded or retyped, and within 24 hours of it on either side, is never paired with a ticket that isn't void. A repeat of that exit under another number can be (see Limits).
- An exit on a line of its own that isn't left out is a stray, unless it repeats a ticket's recorded exit in that way.
- You're offered just the stray exits that you can pair with the ticket. Pairing one changes no other ticket's bill. The exit is lighter than the loaded truck, and stays so whatever you amend or take back.
- An exit that's paired with a void ticket is free. Every ticket is offered the same exits with that pairing as without it.
- An exit counts as what its truck weighs just when it's lighter than the loaded truck, and its load is either not found impossible or accepted. That the cases and proposals use no other exit is only tested.
- A stored figure is found wrong if it's over 600 lb from both of two agreeing exits, one on each side of its ticket, and from every exit between them. Before a truck's first exit, it's found wrong just when it's over 600 lb from that exit. Only that comparison is proved. Gathering the truck's exits, and queuing the ticket, are only tested.

**Decisions**

- The bills follow every pairing, new empty weight and void under Decisions, and each ticket's latest amendment. No other decision affects them.
- An acceptance that only turned down a stray never settles a load that's found impossible, or a figure that's found contradicted. No acceptance settles a stray that seems to fit and that it doesn't name. What Accept records, and gathering the doubts into the queue, are only tested.
- Nothing accepts, amends or pairs a void ticket.
- Opening your saved work again loses no decision and changes no bill. A saved decision is left out only if it doesn't fit the month or the other decisions.
- Taking back a decision loses no other, and changes no bill but those of its own tickets. Only an amendment or a void can't always be taken back. That's refused just when it would leave a paired exit no lighter than its loaded truck, or serving two visits.
- A void can always be taken straight back, and then every ticket is paired and billed as it was.

**Loading another file**

- A decision is kept if all of its tickets, as recorded, and any exit that it paired are unchanged in the new file. Otherwise it's lost, as is one that's about no ticket. A new empty weight's tickets are all of that truck's during its dates, void ones too. There are two exceptions:
  - A new empty weight is also lost if it would reach a ticket unlike any that it covered before, in stored figure, hauler or calendar month. Only tickets with no exit of their own count.
  - An acceptance is also lost if new evidence is found against one of its tickets. Finding that is only tested.
- Every decision that's kept applies in the new file. For an acceptance that's only tested, since it's then marked with the old strays that aren't to reopen it.

### Where the proofs stop

- They start from the tickets and exits as they were read. These are only tested: that each cell is read correctly, that a line which is left out is listed, that an exit is left out along with its ticket, and which spellings are one hauler.
- They end at lists of decisions and bills. Keeping those in the browser, passing the right ones from each button, and showing them are only tested.
- Bringing older saved work up to date, which marks what each acceptance may have settled, is only tested.
- They don't rule out a panic. Indexes, sums and the position of a decision that's taken back are checked as the page runs.

### What's only tested

Besides those: which tickets are queued, that an estimate or a void ticket is no evidence, reading the Amend form, the exit that it says a void frees, the notes, the notices of dropped pairings, which pairing a refused take-back names, the order of the offered exits and which seem to fit, the proposed weights and dates, the reason given for a correction, undo, the downloads, and all that the page draws. The tests have cases worked out by hand, and they also:

- compare the whole queue with a plain model on 10,000 made-up months, before and after tickets are amended and voided, including the tickets that stay out and each proposed weight and date.
- generate trucks whose true weights are known. A sound one is never queued, and the proposal for a swapped container bills each load at its true weight, at whatever hour it was swapped.
- hold every proposed weight and estimate in generated months to the exits that count, and give each impossible load another exit, which changes no case, proposal or offer.
- take the other haulers out of generated months, which changes none of a hauler's cases or drafts.
- look in generated histories for a contradicted figure that isn't queued as a changed container.
- judge generated months with amendments and voids, which come out as if the scale house had recorded those weights and left those tickets out, whether or not the void ones were paired.
- turn down every stray in generated months, and go on deciding, which hides no impossible load or contradicted figure.
- note which strays were shown at each acceptance in generated runs of deciding and taking back. A ticket is queued for just the others, and loading a file adds none.
- accept the tickets of thinned-out months, and load the whole months over them.
- compare generated runs of decisions with a plain model, including tickets that vie for one exit as they're voided and brought back, and follow two tabs through one long run of deciding, taking back, loading, undoing and reloading.
- read files with every mix of good and stray quotes, with a ticket's line spoiled in each cell, and with up to three tickets under an exit's number. In crowded files, every exit is loaded, listed, or a repeat of a ticket's own within 24 hours.
- run 60,000 tickets through the built site, and judge as many under one vehicle's name.

Printing has no test, and has only been looked at in Chromium's PDFs.

## What's doubted

| Case | When |
|-|-|
| Changed container | The ticket is between two exits that agree, and used a stored figure over 600 lb from the weight that they show. It opens on New empty weight. |
| | It's after the truck's last exit, and used a stored figure over 600 lb from that exit. Agreeing exits on both sides of an earlier ticket contradict the very same figure, however you settled that ticket, unless an exit of its own bears the figure out. It opens on New empty weight, and joins the case before it if one weight settles both and reprices nothing in between. |
| | It's before the truck's first exit, and used a stored figure over 600 lb from that exit. Tickets from earlier days are a separate case, which opens on Accept. |
| | It used a figure over 600 lb from the truck's exits of that time, and a ticket with one of those exits has the same figure. One that has no figure counts against any stored figure. |
| | Its loads step up or down by 1,500 lb or more, well beyond their scatter, with five loads on each side and no exit since. The later loads that used this ticket's figure, or one within 600 lb, are that far off too. The proposed weight is then an estimate. |
| Missing exit | A stray exit seems to fit, or the ticket has no empty weight at all, or the truck weighed out on at least three visits in four and the ticket has no estimate. |
| Impossible load | The load is zero or less, or over 80,000 lb, or at least twice the truck's usual load and far outside its spread. |

These limits are judgments, and haven't been tuned on a real landfill's tickets. A doubt never changes a bill by itself. Only one step is looked for in a truck's loads, so one that steps back again, as when the figure is mended, can go unnoticed.

While a ticket is queued as impossible, its exit says nothing of what the truck weighs. It raises or clears no changed container, is never proposed, and makes no stray's weight fit. It still bills its own ticket, and the truck still weighed out on that visit. It counts once you accept the load, or amend it into a possible one. An exit that's no lighter than its loaded truck never counts. Everywhere in this section, the truck's exits are those that count.

Paired exits count as a ticket's own do. Two exits agree if they're within 600 lb, and the weight that they show is the lighter one. The first three rows use every exit of the truck, whatever figure its ticket shows. So a ticket whose stored figure is contradicted by agreeing exits on both sides, from its own truck and hauler, never shows as Sound.

Those three rows have these exceptions, where only the other rows can queue a ticket:

- **A figure first stored after the truck's last exit is trusted,** since the file can't show it wrong. So is an older figure that comes back after the last exit, unless agreeing exits on both sides of a ticket have contradicted it.
- If no exit before a ticket agrees with one after it, its figure is trusted even when it matches neither side, since the truck's weight changed in between.
- An odd exit between two that agree is passed over, unless it's within 600 lb of the figure. Then the figure stands, since the container may have been changed and changed back.
- A new empty weight that you dated is trusted, unless it only repeats the ticket's stored figure.

A ticket shows one doubt. A stray that seems to fit comes first, and then no empty weight or an impossible load. A figure that exits contradict comes before a truck that usually weighs out, so such a ticket may come back as a missing exit once it's repriced. A ticket that the fourth or fifth row also fits keeps that row's case.

Accepting a ticket that's queued for a stray only turns down the stray, which settles its missing exit. If its load is impossible, or exits contradict its figure, it's then queued for that until you settle it, whatever becomes of the stray. It isn't queued for having no empty weight, for a truck that usually weighs out, or for a step in the loads.

An accepted ticket is queued again while something that you did later, such as a void or taking back a pairing, makes a stray seem to fit that didn't when you accepted it. Accepting it again settles that. Taking back an acceptance brings back the strays that it turned down.

## Amending and voiding

What's proved of these is under The rules, and the rest is only tested.

- You can retype a ticket's loaded weight, and its own exit if it has one, which stays a measured exit. You can't add or remove an exit. An impossible load, or a ticket with no empty weight, opens on Amend while it's queued for that.
- An amendment or a void needs a note. An amendment has to change a weight, and each weight is whole pounds from 1 to 999,999.
- Amended weights are used everywhere but in what was first billed. The ticket is judged afresh, even if you'd accepted it and its billed weight is the same.
- The form starts from the weights in force. A ticket's latest amendment counts whole, with its note, and taking it back restores the one before.
- Amending, or taking an amendment back, is refused if it would leave a paired exit no lighter than the loaded truck, even where the pairing is set aside. The page names the pairing to take back first.
- A stray under a ticket's number, and within 24 hours of it, that weighs just what you retyped its exit as is that ticket's own exit, and is offered to no other. If it's paired already with a ticket that isn't void, the amendment is refused in the same way.
- You can estimate the empty weight of a ticket that has no exit and no stored figure. Of the truck's exits that count, the page proposes the one whose ticket is nearest in time, the earlier on a tie, with a note that names that ticket.
- An estimate is for its ticket alone. It's no evidence of what the truck weighs or usually carries. A paired exit beats it, and a new empty weight doesn't reach it. Only a stray that seems to fit, or an impossible load, queues the ticket again. While the ticket is paired, amending it leaves its estimate as it was.
- A void ticket has no billed weight, so its first charge is credited. It stays in the lists as Void, but is off the charts and is never queued. Nothing can accept, amend, pair or reprice it. Your other decisions apply to it again once you take the void back.
- The other tickets are judged as if a void one weren't in the file, though its own exit doesn't become a stray.
- An exit that's paired with a void ticket is free, and so are its repeats under other numbers. It's offered, seems to fit, queues tickets and can be paired as any stray can, and Tickets lists it as not paired. The form names it before you confirm the void, which pairs nothing by itself.
- The void ticket's pairing stays under Decisions, marked Set aside, and you can take it back. Taking the void back pairs the ticket as it was. That's refused while the exit, or a repeat of it, is paired with another ticket that isn't void, or while you've retyped another ticket's own exit as it. The page names the pairing to take back first.
- Loading another file keeps an amendment or a void just when its ticket, as recorded, is unchanged there.
- A statement lists a ticket only if its billed weight changed. So an amendment or a void that leaves that as it was, such as the void of a load that was never billed, is only under Decisions and on the ticket.
- A statement says what was amended, from the recorded weight to the one in force, or that the ticket is void, and gives your note. The download says so under Reason, keeps Loaded lb as recorded, and ends each line with New loaded lb, which is blank for a void ticket, and Note.

## Other rules that you'd notice

- Weights are whole pounds, rates are dollars for a short ton, and 3/4/2026 is in March. A Price column is read as the rate.
- The first bill is the loaded weight minus the ticket's own exit, or else its stored figure, at the ticket's rate. It has no fees or taxes.
- A negative load keeps its weight, and is charged $0.00 and not a credit.
- An exit can be paired if it's lighter than the loaded truck and comes within four hours after it. Its vehicle needn't match, since a mistyped one is why most exits stray.
- An exit under the number of a ticket from those four hours seems to fit that ticket and no other, unless it names another of the month's trucks. A repeat of that weighing fits no other ticket either. It still has to be paired.
- Saved work that paired one weighing with two tickets, neither of them void, keeps only its first pairing. The page says which it dropped, until your next change.
- A new empty weight includes its first and last days. Each may have a time, whose whole minute is included, and without one the whole day counts. Where two weights overlap, the later decision wins. Dragging an edge on the chart moves it by whole days, and clears its time.
- A proposed weight runs from its case's first ticket to its last. It uses either one's time only where the whole day would reprice an earlier or later ticket. It still reprices the truck's other unweighed tickets in between, or in the same minute, and the form warns you of those. It has no last day if every later visit has an exit that agrees with it.
- A new empty weight doesn't reach a ticket that had no stored figure. With no exit either, that load goes unbilled unless it's paired or estimated, or the file is loaded again with a figure for it.
- A ticket is accepted at one weight, and is judged afresh if it's repriced or amended. So a stray that you turned down is proposed again then.
- Older saved work doesn't say what an acceptance was for. If a stray in the file could ever have seemed to fit the ticket, it counts as settling only a missing exit, and no particular stray. So the ticket is queued once more if a stray seems to fit, its load is impossible, or exits contradict its figure.
- Loading a file loses an acceptance if the file adds a stray that seems to fit one of its tickets, or if its exits newly contradict the figure that one of them is billed with. Evidence that the old file already had reopens nothing, even a stray that seems to fit only now that another ticket has gone. So a weighing isn't new under another number, unless only its new line seems to fit, as when its vehicle has been filled in.
- A truck is its name and its hauler together, so one that hauls for several accounts is judged separately for each. A stray exit has no hauler. It can be paired with any hauler's ticket, and is offered to every truck of its name, with a warning if there are several. Where haulers share the name, it seems to fit by that name only if its weight fits the truck too, or the truck has no known empty weight. An exit under the ticket's number fits at any weight.
- A weight that was saved before weights had haulers still reaches every truck of its name. Where haulers share the name, Decisions lists it as every hauler's.
- A line that can't be read, has no weight in or out, or repeats a ticket's number, is left out and listed. An exit under that ticket's number is left out with it, and listed too.
- Where a ticket that's kept has that number as well, the exit is left out only if a left-out ticket came within the four hours before it, or its time can't be read. An exact copy of the kept ticket costs it no exit.
- A saved pairing whose exit is now left out is dropped. The page says so, until your next change.
- A line under a ticket's number is ignored if it has the weight of that ticket's own exit and is within 24 hours of the ticket, whatever vehicle it names. Otherwise it's a stray like any other.
- A cell that opens with a stray quotation mark costs its own line, or else the file is refused. A quoted cell may have line breaks, unless they divide its row into lines that each look like a whole ticket.
- The browser keeps one file of up to 4 MB, so a vehicle's history is what that file holds. Loading another keeps only the decisions whose tickets are unchanged in it, so a new empty weight doesn't carry into next month's file. A weight that's kept also reaches the tickets that the file adds to its dates. If it would reach one with another month, hauler or stored figure, it's lost instead. One changed ticket loses a whole decision, and the page first lists the decisions that you'd lose. Losing one is like taking it back, so an older weight that it overrode applies again.

## Limits

These can leave a wrong bill with a clear queue:

- A ticket doesn't say when it left, so a repeat of its own exit under another number can't be told for sure, and can still serve a second visit. That's so even where a line under the ticket's own number has the same time. When an offered stray weighs exactly what a ticket's own exit does, and comes within four hours after that ticket, the page says that it may be a repeat, and names the ticket.
- A stray exit under a name that haulers share has to fit the truck's weight too, so the queue can miss a swapped container. That exit is still offered under Pair an exit.
- Loads that step up and then back again, with no exit among them, may not be queued.
- A stored figure isn't queued between exits that disagree, or when it's first stored after the truck's last exit, however far it is from them.
- A ticket isn't queued for an exit under its own number that can't be paired, because it's no lighter than the loaded truck or over four hours later. So a truck that left without tipping can show as Sound.
- Mending an exit doesn't reopen an estimate or a new empty weight that was proposed from it.
- Loading a file gives no warning when it undercuts a decision whose own tickets are unchanged:
  - If you voided one of a double and the file drops the other, the load is billed nothing.
  - A figure that you accepted against a later exit stays accepted when the file adds an earlier exit against it.
  - A pairing stays when the file adds a ticket that its exit fits better.
- If the stored figure is blank on the tickets with exits, a figure that was rightly updated between two exits can be called wrong.
- A ticket's line with an exit and a loaded weight of 0, or a blank one, is read as a stray exit, and isn't listed as left out. Its load goes unbilled, and its exit can be proposed for another visit.
- A Price column that holds a load's whole charge is still read as the rate, so a $300.00 load of six tons is billed $1,800.00.
- A file that's cut off inside its last cell is read as it stands, so a rate of 50 can be read as 5.

And these are limits of the page:

- A file near 4 MB with every cell in quotes may load and then be too large to save. The page says so.
- A chart draws every visit. With 15,000 under one name, such as CASH, each of its cases takes 2 to 4 seconds to open.
- Every chart spans the file's dates, so one ticket in the wrong year squeezes them all.
- A printed statement stops at about 10,000 lines. Its total and its download are whole.
- A hauler keeps the spelling that comes first in the file. If a re-export starts with ACME in place of Acme, all of that hauler's tickets count as changed.

## The code

In site/src, rules/ has the billing and the judging, with no vars or views. Start at ledger.stet, and then book.stet for the decisions. A Ticket is always as it was recorded, so ask the ledger or a Visit for the weights in force. If you change what's doubted, change its model in plain_queue.tests too, and keep the two apart. Judge a truck only by a Visit's trusted_exit, and not by its bill. older_work.stet fills in what older saved work lacks. work.stet has what's saved, place.stet has where the clerk is, and views/ has the screens.

The page uses Stet's look, data tables, tabs, dialogs, toasts, tooltips, shortcuts, uploads, icons and undo. Stet has no part for charts, so those are plain SVG. Three parts that might have fitted were left out:

- widgets/range_slider, since the dates' handles sit on the chart itself, beside one for the weight, and the last day can be left open.
- extra/zoomable, since a month fits the chart, and a drag there already moves the handles.
- extra/panes, since the desk's columns stack on a narrow screen, where panes would scroll sideways.
