# Room on the Cluster

A third of the cluster is idle, and a workload still can't start. This page is a simulated cloud console that shows why, machine by machine, and proposes a short series of moves that would make room. It's written in Stet, whose pages are experimental, and has only been tried in Chromium. It has no server, and a reload starts it over.

    stet run --watch    # serves the page, and prints its address
    stet prove          # proves the claims
    stet test           # runs the tests, which need Node 22.15 or later, and Chromium
    stet test --scripts # also times the built page on long queues

## Using it

Each machine is a tank that measures cores on the left and memory on the right. Each band in it is one copy of a workload. The waiting copy is drawn on top of every machine that's allowed to take it, hatched in red where it overflows, and each machine's reasons for refusing are listed below it.

- **Make room.** Preview any step of the plan, or have the moves made. To move a copy yourself, drag it, or pick it and press *Put it here*.
- **Buy room.** Add a machine at the foot of a zone, or preview and accept the quote below the plan. The bin on a machine retires it.
- **Make trouble.** Fail a zone, empty a machine or start a memory leak.
- **Add a workload.** The form charts which sizes would fit, and foretells how many copies would start, and how many others would be evicted that otherwise wouldn't. The table resizes, scales and deletes workloads.
- **Choose a scenario.** One of them deals a new three-move puzzle each time.

A press on a copy that ends within 16 pixels of where it began isn't a drag, unless the wheel was turned meanwhile. However long it's held, it can only pick that copy. A quick one on a band that's already picked lets it go.

P pauses, S takes one step, N adds a workload, Ctrl+Z or ⌘Z undoes, and Escape leaves a preview or a selection.

## Machines and quotes

| Size | Cores | GiB | A month |
|-|-|-|-|
| Small | 4 | 16 | $120 |
| Memory | 8 | 48 | $280 |
| Compute | 12 | 32 | $320 |
| Large | 12 | 48 | $360 |

Every scenario starts with the same twelve machines, and the bill counts all that are on the board, open or not. The puzzle has no adding, retiring or quotes.

- **Adding.** A zone takes a machine if it's up and has fewer than six. The machine gets the zone's next number, and never a retired one's.
- **Retiring.** The machine is emptied, and leaves the board and the bill as soon as it holds no copy, for whatever reason. Until then, reopening it cancels that. Each zone keeps one machine that isn't retiring.
- **The quote** appears when copies are stuck and no plan is running. It takes them in queue order, at their present sizes, and covers each one that could go on at most three new machines with those already covered, up to twelve. Placing them moves and evicts no other copy. It has the cheapest such machines, and then the fewest.
- **A copy that's left out** gets a reason. If every zone that's up would have a sibling once the quote was carried out, that's the reason, and no limit is named.
- **Accepting** adds the machines, and places those copies as a plan does. A change by hand ends that, and leaves the machines.

## Evictions that follow

A plan or a quote evicts nobody, but more important work may then take the room that it made. So each names the copies that the scheduler would evict afterward and otherwise wouldn't, including any that it's for. It only says that nothing is evicted when there are none. Like the form's forecast, this leaves leaks out, and supposes that she changes nothing. A copy is named even if it would start again elsewhere.

## Resizing

A workload can be given from 1 to 14 cores and from 1 to 56 GiB for each copy, except in the puzzle.

- **Its copies take the new size at once,** where they are, and keep whatever they've leaked on top of it. Nothing else changes, and the scheduler then carries on.
- **It's a change by hand,** so it ends a plan or an accepted quote, and one Undo takes it back. Cancelling, or confirming the present size, does nothing at all.
- **A size is refused if a machine couldn't hold its copies at that size.** The form names each such machine, and what it would be short of.

## The rules, and what's proved

Every cluster that the page draws, previews included, is a `Cluster`. Only [cluster.stet](site/src/rules/cluster.stet) can change one, and these are proved of it, whatever machines it has:

1. **Reservations on a machine never exceed its capacity,** even midway through a series of moves. A copy must have room on its new machine before it leaves the old one.
2. **A copy evicts only those of strictly lower priority, and only if it then fits.** Otherwise nothing changes. Short of an outage, a deletion or a kill, a copy only stops if a more important one has just arrived or grown on its machine. A copy is only killed if its machine has no memory left, and no lesser work to evict.
3. **Copies that are marked to stay apart never share a zone.**
4. **Retiring never stops a copy, and no copy is ever on a machine that has left.** Only Undo brings such a machine back, and each zone keeps one that isn't retiring.

The rest is proved as far as this table says. The proofs are about the rules' answers, so the words and figures that the page shows for them are only tested.

| Part | Proved | Only tested |
|-|-|-|
| Machines | One accepts a copy exactly when it's open, has the room, and has no sibling in its zone that the copy must avoid. Its reasons for refusing are all that are true and no others, with the exact shortfalls. | |
| Adding, and the bill | A zone takes a machine exactly when it's up and has fewer than six. The machine has the size, zone and price that were ordered, and the others keep their names and copies. The bill is the sum of the prices of the machines that haven't left. | The table of sizes, the new machine's name, and that the puzzle offers no way to change its machines. |
| The scheduler | If any machine would accept a copy, it chooses such a machine and evicts nobody. Otherwise it evicts for a waiting copy exactly when that would let it fit. No victim could have been spared, whether it's the scheduler's or a leak's. | Which copy, machine and victims it prefers, that the Cluster never refuses its choice, and that it settles. The victims needn't be the fewest possible. |
| A step of time | It adds and deletes no copy, and only a leaking copy grows or is killed. A copy only stops for its own leak or for more important work. On a machine that's being emptied or retired, only a leak there can stop one. | How fast a leak grows, and the log. |
| A step during a plan | It makes the next move, and touches no other copy. The plan runs until its last move. | That the Cluster never refuses that move. |
| A step with no plan | A copy only leaves an open machine for its own leak or for more important work. Nothing is evicted to place a copy that has room somewhere. Leaks can't hold up the queue: a step either leaves no copy that could be placed, or places one and disturbs only lesser work. | |
| Forecasts | Playing the scheduler out only ends when no copy could be placed, though it doesn't try a waiting copy again once it or a sibling was stuck. | That it does just what steps would do one at a time, and so that the form's forecast comes true if nothing is leaking. That a plan or a quote leads to just the extra evictions that it named. |
| Commands | Deleting a workload takes just its copies, and scaling down at most one of them. A failed zone stops just the copies that were in it, and no other command stops any. Only an addition or an accepted quote adds a machine. An outage, an emptying, a retirement or a leak starts and ends exactly when it's asked to, and a deleted copy's leak goes with it. No plan outlives a later command. | That scaling down takes a copy, and which. How many a deployment adds. |
| Resizing | Each of the workload's copies gets the new cores and GiB, and keeps its name, machine, priority, mark and leak. No copy is added or deleted, and other workloads are untouched. A size is refused exactly when a machine couldn't hold its copies, and the refusal has just those machines, with the exact shortfalls. Shrinking is never refused, unless the other number grows. A workload's copies always have one size, apart from their leaks. | The ranges, that the present size does nothing, Undo, and that the puzzle offers no resizing. |
| Previews | Each copy is where its last move put it, and none has stopped. Each step truly names the machine that it leaves. If a whole series of moves can be previewed, so can every step of it. | That a fair series of moves isn't refused. |
| Quotes | In a quote's preview, every covered copy runs on the new machine that it was given, and no other copy is disturbed. The bill has risen by the new machines' prices, less any machine that has finished retiring. Accepting adds just those machines, and starts a plan whose moves lead to that preview. | That the quoted total is the sum of those prices. Which copies are covered, that the machines are the cheapest and then the fewest, and how ties are settled. That accepting and then stepping ends in the preview is proved a piece at a time, and only tested as a whole. |
| Copies that a quote leaves out | "No new machine can help" is the answer whenever no machine that she may add would take the copy itself, or the quote's preview has a sibling in every zone that's up. Its reason is true, and it names no limit in that second case. | That a limit which is blamed has been reached, and that each copy is listed under its reason. |
| "No move can help" | The reason that's given is true, and no series of moves, however long, gets the copy onto an open machine or lets it evict its way in. "Moves alone can't make room" is proved too, though there a move may let the copy evict its way in. The page only blames a lack of free room if some machine, once cleared, would take the copy without its leak. | Which sentence the page shows for each reason. |

The compiler also checks that no handler moves, resizes, evicts, kills or deletes a copy, or adds, closes or retires a machine, except through a step or a command. That doesn't cover Undo, the scenarios and previews, which each bring a whole cluster, or a forecast, which plays out a copy of it. The proofs don't rule out a panic, or code that never ends.

These are checked at run time, on every call, and a failure is a panic:

- The search for a plan isn't proved. Before a plan is offered, it's checked to have at most four moves and then the stuck copy's own, and it's rehearsed. A plan that passes is proved to leave that copy on an open machine.
- The search for a quote isn't proved either. Before a quote is offered, it's checked to have at most three machines, and to move from one to twelve copies, each once and to a new machine. It's rehearsed then, and again when it's accepted.
- A machine that has left isn't reopened.
- A new copy has a new name, and the same size, priority and mark as its siblings.
- The old size that the activity gives for a resizing is the one that its copies had.

These are only tested too:

- **That the search finds a plan.** On 1,500 clusters of four machines, its plans are as short as trying every move can find. On 300 clusters of the page's twelve machines and usual workloads, that holds up to three moves, and it finds 16 of the 23 plans that need four. With smaller copies, it can miss a plan of three moves too.
- **That a quote is the right one.** On 400 drawn clusters, it has the same copies, price and number of machines as trying every purchase finds. Its search has no limit on effort. Twelve copies take it about 20 ms, and the worst queue that's known, 360 different sizes that each nearly fit, about 0.2 s.
- **That the page stays quick.** With 200 to 300 copies waiting, each click and step on the built page takes under half a second, and usually about 0.1 s. The time grows with the queue, which has no limit. With a plan and a quote on offer, a step took 0.4 s with 450 waiting, and 1 s with 900.
- That a puzzle needs exactly three moves.
- All that the page draws, says and does when it's used. That includes that touching a copy without dragging it never changes the cluster or the bill, which has only been tried on Chromium's emulated touch screen.

## What was decided

The owner has settled these.

- **Evictions don't wait for moves.** They happen by themselves when no machine has room, even if moves could have avoided them.
- **A killed copy restarts at once,** and may evict lesser work each time round, until its leak is fixed.
- **A reload starts over,** with no warning.
- **The search keeps its effort.** On 2,000 drawn clusters of twelve machines it missed no plan of up to three moves, and 73 of the 160 that need four. With small copies it can miss a plan of three moves: it missed 10 of 66 on clusters whose copies had 1 to 3 cores.
- **No plan ends in an eviction,** though a move by hand can let a stuck copy evict its way in.
- **Capacity comes first,** so a size that a machine can't hold is refused. Resizing never evicts or moves a copy, even for urgent work. So one full machine can stop a resize while others have room, and no plan or quote is offered for that.
- **"No new machine can help" speaks only of putting that copy itself on one.** A new machine may still help, by taking other copies out of its way.
- **Forecasts leave leaks out,** and so do the warnings on plans and quotes. A leak can take the room first, so a copy may wait or be evicted though they didn't say so.
- **A change by hand ends an accepted quote, with no warning beforehand.** The machines stay on the bill, and other work may take the room that was bought. Undo takes the change back.

The brief and the tickets leave these open.

- The most urgent copy is placed first, and then the largest. One that's stuck doesn't hold up the rest. It goes to the zone with the fewest of its siblings, and there to the fullest machine.
- Plans wait to be asked for, and their moves never evict.
- A plan has at most four moves before the stuck copy's own. The search also limits its effort, so "No plan was found" doesn't mean that there's none. The scheduler and leaks wait while a plan runs, and any change by hand ends it.
- "No move can help" is about the copies that are running now. A zone may still come free if a sibling is killed or evicted. With too little free in all, the page only rules out moves alone, since a move by hand can let the copy evict lesser work. No plan looks for such a move.
- Emptying a machine evicts nobody. A copy that has nowhere to go keeps running there.
- A leak reserves one more GiB at each step. On a full machine it evicts lesser work, and when there's none it's killed. It restarts at its usual size, and leaks until it's fixed.
- A step places one copy. If a leak has just stopped a copy, it places all that it can, so that restarts don't hold up the queue.
- The idle share is the smaller of the free cores' and the free memory's, on machines that are taking work.
- Undo goes back to just before your last command or choice of scenario, up to 100 times. There's no Redo.
- A refused size changes nothing, and leaves a plan running. A workload with no running copy can have any size in the ranges, even one that fits no machine.
- The clock runs while the resizing form is open, so a leak or a placement can take the room before it's confirmed. The form then says so.
- A retiring machine counts toward its zone's six until it leaves. One in a zone that's down can be retired, and leaves at once. Undoing an addition frees its number.
- Among quotes with the same price and number of machines, the copies are packed largest first, each on the first machine that still allows such a quote. Then each machine in turn goes to the zone with the fewest machines, of those that would do, and to A before B before C.
- A quote moves each copy once, in queue order. One that stays apart may take the zone that a covered sibling leaves, and then goes after it. Two never swap zones, since they'd share one midway.

## The code

site/src/rules has the rules, with no vars or views, and its proofs/ has the longer lemmas. A machine that has left stays in the Cluster's list, closed and empty, so the log can still name it. site/src/console.stet has the page's state, and site/src/views draws it. test/ has the script that times the built page.

The page uses Stet's look, icons, data table, dialog, menus, toasts, tooltips, shortcuts and undo. From extra/sortable it uses only `dragging`, since a sortable board is made of lists whose order people choose, and these bands are SVG shapes that are stacked by priority. The scenarios are in a menu and not a select, whose button would take the shortcuts' letters. The page leaves out extra/panes, since the page scrolls as a whole, and its columns stack on a phone.
