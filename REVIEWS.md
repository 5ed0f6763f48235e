# Reviews

## 2027-01-08, after resizing (at 6415594)

I found three bugs. None breaks SPEC.md's three rules or loses work.

**What I tried,** in Chromium unless it says otherwise:

- 4,500 random actions on the built page, with 430 resizings. After each I read the board back: no machine was over capacity, no marked copies shared a zone, and each copy had the table's size plus its leak. Nothing panicked, there or in 1,250 random steps over five scenarios.
- Resizing to both ends of the ranges and undoing it across a change of scenario, shortcuts while the form is open, double clicks, dragging out of a preview, odd names, nine window widths, and queues of up to 198 copies.
- In throwaway tests of the rules: the search for a plan on 300 clusters of small copies, 360 more puzzles (all need three moves), and an urgent copy of every size up to 12 cores and 48 GiB on the opening cluster (none evicts several copies where one would do).

### Bugs, worst first

**1. The quote gives the wrong reason for leaving out a copy that stays apart.**

- Input: on the opening page, delete analytics. Deploy four Batch copies of 5 cores and 10 GiB that stay apart, and let the scheduler finish.
- Right answer: app1-4 is left out because every zone would have a sibling. Two are running, and the quote puts the third in Zone C. Saying why something won't fit is the page's job, and it gives this very reason once the quote has been accepted.
- What it did: it quoted one machine, C5, and said "app1-4 can’t be covered too. A quote has at most 3 machines, and a zone 6." Neither limit is near, since the quote has one machine and no zone would have more than five. She's led to think that buying another machine would help, and none can.

**2. The form for a new workload freezes the page when the queue is long.**

- Input: choose "An empty cluster", and pause. Deploy 14 workloads of nine Batch copies, each of 1 core and 2 GiB. Then deploy eight workloads of nine Urgent copies, each of 13 cores and 2 GiB. Press *Add a workload*, and move a slider by one notch.
- Right answer: the form follows the slider with no long wait, as it does in under 0.1 s before the Urgent copies are added. The page sets no limit on workloads or copies.
- What it did: on the built page, opening the form froze it for 8 s, and each notch for another 7 s. Entering the last eight workloads took three minutes in all, with just one change to each field. It starts much earlier: 0.8 s a change after the first Urgent workload, and 3 s after the third.

**3. The table hides the "Stays apart" mark on a small laptop.**

- Input: open the page in a window that's 1280 px wide, and look at the Zones column for checkout and ledger.
- Right answer: "A B C" and the badge "Stays apart", as it showed at that width before the resizing ticket (a8a7bcd). Nothing else in the table says which workloads are marked.
- What it did: it showed "A B C …", which reads as if there were more copies. The badge is cut off at 1024 and 1200 px too, and fits at 1366 px and on a phone.

### For the owner to decide

These are gaps that README.md or a claim already names. I saw each one.

1. **Should a resize be refused when one machine lacks the room?** The ticket has every resize take effect, and the spec forbids overfilling, so the page refuses. On the opening page web can't go from 2 cores to 3, because C3 would be 1 core short, though 44 are free. She gets no plan or quote for that.
2. **Should "No new machine can help" count help by way of a move?** It only means that the copy can't go on the new machine itself. In "An empty cluster", add two Small machines to Zone C. Deploy nine copies of 12 cores and 32 GiB, then two of 8 cores and 32 GiB that stay apart, and then one more of that size that doesn't. Add a copy of app2. The page finds no plan, and says "No new machine can help app2-3". Add a Large machine to Zone A, and it offers a one-move plan for app2-3, with that sentence still below it.
3. **Is the search's effort still enough?** It was settled on the evidence that it missed no plan of up to three moves. I drew 300 clusters of 12 or 18 machines, with copies of 1 to 3 cores, which resizing makes easy to get. It missed 10 of the 66 plans that need three moves, four of them on twelve machines. It missed no shorter one.
4. **Should the forecast warn that it ignores leaks?** With only A1 open and a leaking copy of 40 GiB on it, the form says that a copy of 8 GiB "would start". The leak takes the room first, and the copy waits until the leaking one is killed.
5. **Should a form warn that confirming ends an accepted quote?** On the opening page, pause, accept the quote, and deploy one copy of 8 cores and 30 GiB. The form only says that it would start. It takes A5, which was bought for analytics-1, and she's quoted another $280 for analytics-1.
