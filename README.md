# Room on the Cluster

A third of the cluster is idle, and a workload still can't start. This page is a simulated cloud console that shows why, machine by machine, and proposes a few moves that would make room, or the machines that you could buy instead.

It's written in Stet, whose pages are experimental, and has only been tried in Chromium. It has no server, and a reload starts it over with no warning.

    stet run --watch     # serves the page, and prints its address
    stet prove           # proves the claims
    stet test            # runs the tests, which need Node 22.15 or later, and Chromium
    stet test --scripts  # also times the built page on long queues

## An example

Run `stet run --watch`, and open the address that it prints. Each machine is a tank that measures cores on the left and memory on the right, and each band in it is one copy of a workload.

1. **See why analytics-1 waits.** The headline says "33% of the cluster is idle, yet analytics-1 has nowhere to go." It needs 6 cores and 30 GiB on one machine, and the 44 cores and 176 GiB that are free are in pieces. It's drawn on every machine that may take it, hatched in red where it overflows. A1 says "18 GiB short", and B3 says "3 cores short".
2. **Make room.** The plan has two moves: cache-1 from A1 to A3, and checkout-1 from A1 to A2. Pick a step to preview it, and then press *Make these moves*. After those two, analytics-1 starts on A1, and the bill is still $3,960 a month.
3. **Buy room instead.** Press *Undo*. The quote below the plan offers one Memory machine in Zone A, at $280 more a month. Press *Accept the quote*. Nothing moves, analytics-1 starts on the new A5, and the bill is $4,240.

Then make some trouble: fail a zone, empty a machine or start a memory leak. You can add a machine at the foot of a zone, and retire one with its bin. You can add a workload, and resize, scale or delete one in the table. One of the scenarios deals a new three-move puzzle each time, in which there's no adding or retiring machines, no resizing and no quote.

P pauses, S takes one step, N adds a workload, Ctrl+Z or ⌘Z undoes, and Escape leaves a preview or a selection.

## What's proved, and what's only tested

These three rules are proved of every cluster that the page draws, previews included, whatever machines it has:

- **Reservations on a machine never exceed its capacity,** even midway through a series of moves. A copy must have room on its new machine before it leaves the old one.
- **A copy evicts only those of strictly lower priority, and only if it then fits.** Otherwise nothing changes.
- **Copies that are marked to stay apart never share a zone.**

The other rules follow, by subject. Those in a paragraph marked **Proved** hold for every input. Those marked **Checked** are checked as the page runs, on every call, and a failure is a panic. Everything else is only tested, and that includes all that the page draws, says and does with the rules' answers. The proofs don't rule out a panic, or code that never ends.

## The rules

### Placing and evicting

The most urgent copy is placed first, and then the largest. One that's stuck doesn't hold up the rest. A copy goes to the zone with the fewest of its siblings, and there to the fullest machine. Evictions happen by themselves, even if moves could have avoided them. The idle share is the smaller of the free cores' and the free memory's, on machines that are taking work.

**Proved.** A machine accepts a copy exactly when it's open, has the room, and has no sibling in its zone that the copy must avoid. Its reasons for refusing are all that are true and no others, with the exact shortfalls. If any machine would accept a copy, the scheduler chooses such a machine and evicts nobody. Otherwise it evicts for a waiting copy exactly when that would let it fit. No victim could have been spared, though they needn't be the fewest possible. Short of an outage, a deletion or a kill, a copy only stops if a more important one has just arrived or grown on its machine.

It's only tested which victims the scheduler prefers, that its choice is never refused, and that it settles.

### Steps and leaks

A step places one copy. If a leak has just stopped a copy, it places all that it can, so that restarts don't hold up the queue. A leak reserves one more GiB at each step, and evicts lesser work on a full machine. A killed copy restarts at once at its usual size, and leaks until it's fixed, so it may evict lesser work each time round.

**Proved.** A step adds and deletes no copy, and only a leaking copy grows or is killed. A copy is only killed if its machine has no memory left and no lesser work, and none of a leak's victims could have been spared. A step only stops a copy for its own leak or for more important work. Unless a plan or a quote is under way, nothing else makes a copy leave an open machine, and leaks can't hold up the queue: a step either leaves no copy that could be placed, or places one and disturbs only lesser work.

### Plans

A plan waits to be asked for. It never evicts, either in its moves or at its end. The scheduler and leaks wait while it runs.

The search stops at four moves before the stuck copy's own, and also limits its effort, so "No plan was found" doesn't mean that there's none. On 1,500 tested clusters of four machines, its plans are as short as trying every move can find. With the page's twelve machines and usual workloads, that holds up to three moves, but it found only 16 of 23 plans that need four on 300 tested clusters, and 87 of 160 in a trial of 2,000. With copies of 1 to 3 cores, it also missed 10 of 66 plans that need three.

**Checked.** The search isn't proved, so each plan is checked for its length and rehearsed before it's offered.

**Proved.** A plan that passes leaves its copy on an open machine. Each step makes the next move and touches no other copy, and the plan runs until its last move. If a whole series of moves can be previewed, so can every step of it. In a preview, each copy is where its last move put it, none has stopped, and each step truly names the machine that it leaves.

It's only tested that a fair move is never refused, in a preview or as a plan runs.

### When no move can help

"No move can help" is about the copies that are running now, so a zone may still come free if a sibling is killed or evicted. With too little free in all, the page only says that "moves alone can't make room", since a move by hand may let the copy evict its way in.

**Proved.** The reason that's given is true, and no series of moves, however long, gets the copy onto an open machine. With "No move can help", none lets it evict its way in either. A lack of free room is only blamed if some machine, once cleared, would take the copy without its leak.

### Machines and the bill

| Size | Cores | GiB | A month |
|-|-|-|-|
| Small | 4 | 16 | $120 |
| Memory | 8 | 48 | $280 |
| Compute | 12 | 32 | $320 |
| Large | 12 | 48 | $360 |

Every scenario starts with the same twelve machines. A new one gets its zone's next number, and never a retired one's, though undoing an addition frees its number.

On a machine that's being emptied, a copy that has nowhere to go keeps running. A retiring machine is emptied, and leaves the board and the bill as soon as it holds no copy, for whatever reason, so one in a zone that's down leaves at once. Until then it counts toward its zone's machines, and reopening it cancels the retirement.

**Checked.** A machine that has left isn't reopened.

**Proved.** A zone takes a machine exactly when it's up and has fewer than six. The machine has the size, zone and price that were ordered, and the others keep their names and copies. The bill is the sum of the prices of the machines that haven't left, open or not. Emptying or retiring a machine never stops a copy, and a step only stops one there for a leak on that machine. No copy is ever on a machine that has left, and only Undo brings one back. Each zone keeps one machine that isn't retiring.

### Quotes

A quote appears when copies are stuck and nothing is under way. It takes them in queue order, at their present sizes, and covers each one that could go on at most three new machines with those already covered, up to twelve. It has the cheapest such machines, and then the fewest. On 400 tested clusters, that matches trying every purchase.

Among quotes that tie, the copies are packed largest first, each on the first machine that still allows such a quote. Then each machine in turn goes to the zone with the fewest machines, of those that would do, and to A before B before C.

Once it's accepted, a quote runs as a plan does, and moves each copy once, in queue order. One that stays apart may take the zone that a covered sibling leaves, and then goes after it. Two never swap zones, since they'd share one midway.

Each copy that's left out gets a reason. "No new machine can help" speaks only of putting that copy itself on one, and a new machine may still help by taking other copies out of its way.

**Checked.** The search isn't proved, so each quote is checked against those limits, and to move at least one copy, each once and to a new machine. It's rehearsed before it's offered, and again when it's accepted.

**Proved.** In the preview, every covered copy runs on the new machine that it was given, and no other copy is moved or evicted. The bill has risen by the new machines' prices, less any machine that has finished retiring. Accepting adds just those machines, and starts moves that lead to that preview. "No new machine can help" is the answer exactly when no machine that you may add would take the copy, or the preview has a sibling in every zone that's up. Its reason is true, and in that second case it names no limit.

It's only tested that the quoted total is the sum of the prices, that a limit which is blamed has been reached, and that each copy is listed under its reason. That accepting and then stepping ends in the preview is proved a piece at a time, and only tested as a whole.

### Forecasts and warnings

The form for a new workload charts which sizes would fit. It foretells how many copies would start, and how many others would be evicted that otherwise wouldn't.

More important work may take the room that a plan or a quote has made. So each names the copies that would then be evicted and otherwise wouldn't, including any that it's for, and any that would start again elsewhere. It only says that nothing is evicted when there are none.

Both suppose that you change nothing, and leave leaks out. A leak can take the room first, so a copy may wait or be evicted though they didn't say so.

**Proved.** A forecast plays the scheduler out until no copy could be placed, though it doesn't try a waiting copy again once it or a sibling was stuck.

It's only tested that this does just what steps would do one at a time, and so that forecasts and warnings come true.

### Resizing

A workload can be given from 1 to 14 cores and from 1 to 56 GiB for each copy. One with no running copy can have any such size, even one that fits no machine. The change is made at once, and the scheduler then carries on.

Capacity comes first, and resizing never evicts or moves a copy, even for urgent work. So one full machine can stop a resize while others have room, and no plan or quote is offered for that. The form names each machine that lacks the room. The clock runs while it's open, so a leak or a placement can take the room first, and the form then says so.

**Checked.** The old size that the activity gives is the one that the copies had.

**Proved.** A size is refused exactly when a machine couldn't hold its copies, and the refusal has just those machines, with the exact shortfalls. Shrinking is never refused, unless the other number grows. Each copy gets the new cores and GiB, and keeps its name, machine, priority and mark, with whatever it has leaked on top. No copy is added or deleted, and other workloads are untouched. A workload's copies always have one size, apart from their leaks.

### Changes by hand, and Undo

To move a copy yourself, drag it, or pick it and press *Put it here*. A press that ends within 16 pixels of where it began isn't a drag, unless the wheel was turned meanwhile. However long it's held, it can only pick that copy, and a quick one on a band that's already picked lets it go. Touch has only been tried on Chromium's emulated screen.

Undo goes back to just before your last change or choice of scenario, up to 100 times, and there's no Redo. Cancelling a form, or confirming a size that's refused or is the present one, isn't a change and does nothing at all.

**Checked.** A new copy has a new name, and the same size, priority and mark as its siblings.

**Proved.** Any change by hand ends a plan or an accepted quote. Deleting a workload takes just its copies, and scaling down at most one of them. A failed zone stops just the copies that were in it, and no other change stops any. Only an addition or an accepted quote adds a machine. An outage, an emptying, a retirement or a leak starts and ends exactly when it's asked to, and a deleted copy's leak goes with it.

There's no warning before a quote is ended in that way. Its machines stay on the bill, and other work may take the room that was bought. It's only tested how many copies a deployment adds, that scaling down takes one, and which.

### Speed

With 200 to 300 copies waiting, each click and step on the built page takes under half a second, and usually about 0.1 s. The time grows with the queue, which has no limit. With a plan and a quote on offer, a step took 0.4 s with 450 waiting, and 1 s with 900. The search for a quote has no limit on effort. Twelve copies take it about 20 ms, and the worst queue that's known, 360 different sizes that each nearly fit, about 0.2 s.

## The code

These paths are under site/src.

| Where | What's there |
|-|-|
| rules/ | The rules and their claims, with no vars or views. The longer lemmas are in rules/proofs/. |
| rules/cluster.stet | The only code that can change a `Cluster`. A machine that has left stays in its list, closed and empty, so the log can still name it. |
| rules/simulation.stet | A step of time, and the `Series` of moves that's under way. Its leaks, log, placing and specs are in rules/simulation/. |
| rules/commands.stet | Every change by hand. |
| rules/plans.stet, quotes.stet | The checks on what search.stet and packing.stet propose. offers.stet pairs each with its warning from forecasts.stet. |
| console.stet, views/ | The page's state, and the views that draw it. |
| *.tests | The page's tests, which share acting.tests and reading.tests. The rules' tests are beside the rules. |

The script that times the built page is in test/, at the project's top.

Claims in app.stet have the compiler check that no handler moves, resizes, evicts, kills or deletes a copy, or adds, closes or retires a machine, except through a step or a command. That doesn't cover Undo, the scenarios and previews, which each bring a whole cluster, or a forecast, which plays out a copy of it. Some spec functions, and the tests' slow models and sums, look like the code that they check. Keep them apart, or one slip would change both.

The page uses Stet's look, icons, data table, dialog, menus, toasts, tooltips, shortcuts and undo. From extra/sortable it uses only `dragging`, since a sortable board is made of lists whose order people choose, and these bands are SVG shapes that are stacked by priority. The scenarios are in a menu and not a select, whose button would take the shortcuts' letters. The page leaves out extra/panes, since the page scrolls as a whole, and its columns stack on a phone.
