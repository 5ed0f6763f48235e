# Room on the Cluster

A third of the cluster is idle, and a workload still can't start. This page is a simulated cloud console that shows why, machine by machine, and proposes a short series of moves that would make room. It's written in Stet, whose pages are experimental, and has only been tried in Chromium. It has no server, and a reload starts it over.

    stet run --watch    # serves the page, and prints its address
    stet prove          # proves the claims
    stet test           # runs the tests, which need Node 22.15 or later, and Chromium

## Using it

Each machine is a tank that measures cores on the left and memory on the right. Each band in it is one copy of a workload. The waiting copy is drawn on top of every machine that's allowed to take it, hatched in red where it overflows, and each machine's reasons for refusing are listed below it.

- **Make room.** Preview any step of the plan, or have the moves made. To move a copy yourself, drag it, or pick it and press *Put it here*.
- **Make trouble.** Fail a zone, empty a machine or start a memory leak.
- **Add a workload.** The form charts which sizes would fit, and foretells how many copies would start or be evicted. The table scales and deletes workloads.
- **Choose a scenario.** One of them deals a new three-move puzzle each time.

P pauses, S takes one step, N adds a workload, Ctrl+Z or ⌘Z undoes, and Escape leaves a preview or a selection.

## The rules, and what's proved

Every cluster that the page draws, previews included, is a `Cluster`. Only [cluster.stet](site/src/rules/cluster.stet) can change one, and these are proved of it:

1. **Reservations on a machine never exceed its capacity,** even midway through a series of moves. A copy must have room on its new machine before it leaves the old one.
2. **A copy evicts only those of strictly lower priority, and only if it then fits.** Otherwise nothing changes. Short of an outage, a deletion or a kill, a copy only stops if a more important one has just arrived or grown on its machine. That only a leaking copy is ever killed is tested.
3. **Copies that are marked to stay apart never share a zone.**

These are proved too:

- A machine accepts a copy exactly when it's open, has the room, and has no sibling in its zone that the copy must avoid.
- A machine's list of reasons has all that are true and no others, with the exact shortfalls. It's empty only if the machine would accept.
- If any machine would accept a copy, the scheduler chooses such a machine and evicts nobody.
- A series of moves, as it's rehearsed, stops no running copy. A failed zone stops just the copies that were in it.

The proofs don't rule out a panic. The search for a plan isn't proved, but each plan is checked by rehearsing it before it's offered.

These are only tested:

- A plan ends with its copy placed. On 1,500 small clusters, plans of up to three moves are as short as trying every move can find.
- Which machine and which victims the scheduler prefers, and that it settles.
- The page's verdict that no move can help, its notes on whether evicting would do, and its forecasts.
- Leaks, puzzles, and all that the page draws, says and does when it's used.

## What was decided

The brief leaves these open.

- The most urgent copy is placed first, and then the largest. One that's stuck doesn't hold up the rest. It goes to the zone with the fewest of its siblings, and there to the fullest machine.
- Evictions happen by themselves when no machine has room, even if moves could have avoided them. Plans wait to be asked for, and never evict.
- A plan has at most four moves before the stuck copy's own. The search also limits its effort, so "No plan was found" doesn't mean that there's none. The scheduler and leaks wait while a plan runs, and any change by hand ends it.
- Emptying a machine evicts nobody. A copy that has nowhere to go keeps running there.
- A leak reserves one more GiB at each step. On a full machine it evicts lesser work, and when there's none it's killed. It restarts at its usual size, and leaks until it's fixed.
- The idle share is the smaller of the free cores' and the free memory's, on machines that are taking work.
- Undo goes back to just before your last change. Choosing a scenario clears it.

## The code

site/src/rules has the rules, with no vars or views. site/src/console.stet has the page's state, and site/src/views draws it.

The page uses Stet's look, icons, data table, dialog, menus, toasts, tooltips, shortcuts and undo. From extra/sortable it uses only `dragging`, since a sortable board is made of lists whose order people choose, and these bands are SVG shapes that are stacked by priority. It leaves out extra/panes, since the page scrolls as a whole, and its columns stack on a phone.
