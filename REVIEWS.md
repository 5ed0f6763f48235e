# Reviews

## 2027-01-08, after resizing (at 6415594)

I found three bugs. None breaks SPEC.md's three rules or loses work.

**What I tried,** in Chromium unless it says otherwise:

- 4,500 random actions on the built page, with 430 resizings. After each I read the board back: no machine was over capacity, no marked copies shared a zone, and each copy had the table's size plus its leak. Nothing panicked, there or in 1,250 random steps over five scenarios.
- Resizing to both ends of the ranges and undoing it across a change of scenario, shortcuts while the form is open, double clicks, dragging out of a preview, odd names, nine window widths, and queues of up to 198 copies.
- In throwaway tests of the rules: the search for a plan on 300 clusters of small copies, 360 more puzzles (all need three moves), and an urgent copy of every size up to 12 cores and 48 GiB on the opening cluster (none evicts several copies where one would do).

### Bugs, worst first

**1. The quote gives the wrong reason for leaving out a copy that stays apart.**

- Input: on the opening page, delete analytics. Deploy four Batch copies of 5 cores and 10 GiB that stay apart, and let the scheduler finish.
- Right answer: app1-4 is left out because every zone would have a sibling. Two are running, and the quote puts the third in Zone C. Saying why something won't fit is the page's job, and it gives this very reason once the quote has been accepted.
- What it did: it quoted one machine, C5, and said "app1-4 can’t be covered too. A quote has at most 3 machines, and a zone 6." Neither limit is near, since the quote has one machine and no zone would have more than five. She's led to think that buying another machine would help, and none can.

**2. The form for a new workload freezes the page when the queue is long.**

- Input: choose "An empty cluster", and pause. Deploy 14 workloads of nine Batch copies, each of 1 core and 2 GiB. Then deploy eight workloads of nine Urgent copies, each of 13 cores and 2 GiB. Press *Add a workload*, and move a slider by one notch.
- Right answer: the form follows the slider with no long wait, as it does in under 0.1 s before the Urgent copies are added. The page sets no limit on workloads or copies.
- What it did: on the built page, opening the form froze it for 8 s, and each notch for another 7 s. Entering the last eight workloads took three minutes in all, with just one change to each field. It starts much earlier: 0.8 s a change after the first Urgent workload, and 3 s after the third.

**3. The table hides the "Stays apart" mark on a small laptop.**

- Input: open the page in a window that's 1280 px wide, and look at the Zones column for checkout and ledger.
- Right answer: "A B C" and the badge "Stays apart", as it showed at that width before the resizing ticket (a8a7bcd). Nothing else in the table says which workloads are marked.
- What it did: it showed "A B C …", which reads as if there were more copies. The badge is cut off at 1024 and 1200 px too, and fits at 1366 px and on a phone.

### For the owner to decide

These are gaps that README.md or a claim already names. I saw each one.

1. **Should a resize be refused when one machine lacks the room?** The ticket has every resize take effect, and the spec forbids overfilling, so the page refuses. On the opening page web can't go from 2 cores to 3, because C3 would be 1 core short, though 44 are free. She gets no plan or quote for that.
2. **Should "No new machine can help" count help by way of a move?** It only means that the copy can't go on the new machine itself. In "An empty cluster", add two Small machines to Zone C. Deploy nine copies of 12 cores and 32 GiB, then two of 8 cores and 32 GiB that stay apart, and then one more of that size that doesn't. Add a copy of app2. The page finds no plan, and says "No new machine can help app2-3". Add a Large machine to Zone A, and it offers a one-move plan for app2-3, with that sentence still below it.
3. **Is the search's effort still enough?** It was settled on the evidence that it missed no plan of up to three moves. I drew 300 clusters of 12 or 18 machines, with copies of 1 to 3 cores, which resizing makes easy to get. It missed 10 of the 66 plans that need three moves, four of them on twelve machines. It missed no shorter one.
4. **Should the forecast warn that it ignores leaks?** With only A1 open and a leaking copy of 40 GiB on it, the form says that a copy of 8 GiB "would start". The leak takes the room first, and the copy waits until the leaking one is killed.
5. **Should a form warn that confirming ends an accepted quote?** On the opening page, pause, accept the quote, and deploy one copy of 8 cores and 30 GiB. The form only says that it would start. It takes A5, which was bought for analytics-1, and she's quoted another $280 for analytics-1.

## 2027-01-08, a second look (at 34b063b)

I found two more bugs. Neither breaks SPEC.md's three rules, and Undo takes back the harm of each. The code hasn't changed since the review above, so its bugs and questions still stand.

**What I tried,** on the built page in Chromium, whose touch screen was emulated:

- Whether the page's promises come true, and what happens next. In 136 random sessions I compared 232 plans and 350 quotes with their previews, and 638 forecasts with what followed. On 12,000 screens I worked out the reasons for refusing, the meters and the bill independently. All agreed, but see bug 2 and the question below.
- Taps, slow taps and drags on phones and tablets, dark mode, shortcuts in an open menu and after a form has lost the focus, and holding a copy while the scheduler places it.
- Sorting by each column, the limit of 100 Undos, 40 puzzles solved by hand, and 4,000 steps with five leaks, in which the page's memory leveled off at 6 MB.
- A queue that was built to slow the quote, with 11 small copies and 36 workloads that stay apart. The page still answered in about 0.2 s.

### Bugs, worst first

**1. On an upright tablet, a slow tap on a copy buys a machine, or moves the copy.**

- Input: open the page on a touch screen of 800 × 1280, and don't scroll. Tap cache-1. Then rest a finger on the name of reports-1 for 0.3 s, and lift it without moving. Or, on a fresh page, do the same to api-1 alone.
- Right answer: the copy is picked, or nothing happens. She touched no button, and dragged nothing to another machine.
- What it did: the board jumped under her finger, by about 250 px. The first input accepted the quote, and the bill went from $3,960 to $4,240. The second gave "You put api-1 on B4", which is in another zone.
- Where else: it also bought the machine at 820 × 1180 when scrolled down by 105 px, and at 768 × 1024 by 200 px. It didn't with a press of 0.2 s, when scrolled down by 300 px, on a phone, or at 1024 × 768.

**2. A plan that says "Nothing is evicted" gets copies evicted, including the one that it was for.**

- Input: on the opening page, deploy one Batch copy of 8 cores and 20 GiB. Pick app1-1 in the queue. The page offers to move ledger-2 from B2 to B1, and start app1-1 on B2. Press *Make these moves*.
- Right answer: a plan that leaves app1-1 running, or a warning that analytics-1 will take the room. The page says "Nothing is evicted", and README.md that plans never evict. The cluster was at rest, so nothing would have been evicted without the plan.
- What it did: app1-1 started on B2. One step later, analytics-1 evicted both it and encoder-2, which the plan never named. The headline was then "app1-1 has nowhere to go". The eviction itself obeys the spec, and it's the promise that's wrong.
- How often: I added one Batch or Standard copy to the opening page, at sizes from 3 to 9 cores and 16 to 44 GiB. An eviction followed 60 of the 354 plans that were offered.

### For the owner to decide

1. **Should a quote be offered, with no warning, while more important copies are still being placed?** It comes true, but may last for only a step. In "A zone goes dark", let the scheduler finish, pause, and fail Zone C. The quote is two Memory machines for six Batch copies, at $560, and says that "nothing is evicted". Accept it, and resume. The six start, and in the next three steps search-3, api-2 and api-4 evict reports-3, encoder-3 and backup-3 from the new machines. Those three go on waiting, and Zone A can now take no more machines. It happens without pausing too, if she accepts within a few seconds of the outage. I never saw it with a quote that was accepted once the scheduler had finished.
