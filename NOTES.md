# Notes

## Rules that must always hold
1. No section is taken past its permitted size: its capacity, plus one while a swap borrows an extra place that the instructor allows. A swap gives that place back, or the section is named for staff.
2. No add gives a student two classes at the same time, even in the middle of a swap.
3. Every student ends in their original section or one that they asked for, or is named as stranded.
4. A paired lecture and workshop change is kept or undone as a whole, or its student is named as stranded.
5. The report is true: nobody is called moved, put back or stranded unless they are, or the line says that it couldn't be checked. The exit code is 1 exactly when staff help is needed.
6. Looking at the plan changes nothing.
7. No new swap begins while a student whom a run left stranded is still stranded, unless staff have cleared them.
8. A `--most` plan never moves fewer students than row order would, under the same `--limit`.
9. A plan never gives a protected row less than row order would, under the same `--limit`.
10. The swaps that a run begins never move more students than `--limit` says.
11. If nothing fails and no enrollment or section changes, `run` takes the steps that `plan` showed with the same options. The order in which the server lists sections, students or meetings never changes a plan.
12. Taking up an unfinished swap never moves a remembered student who has been placed, or one who has been cleared.
13. No swap drops a student first after that run has had a 409 for adding them. Only the swap that got the 409 may, and only to make their half-made pair whole. If the server then refuses the old section too, they lose that class as well.

## Other rules
### Planning
- In row order, each swap is for the earliest row that can be granted at that point, even where another choice would move more students. A row that had to wait gets its turn again as soon as a later row's swap opens a way for it.
- In row order, a request gets the shortest chain or circle that's found. A student who is moved to make room may get a later choice of theirs, where that makes the swap shorter.
- Sections are taken in the order of their names. That settles which clash a reason names, and which of two equally good swaps a pair gets, so the later of two rows that could make room may be the one to move.
- A student has one request in a swap. Two changes that only work together have to be written as a pair.
- With pairs, or where requests rule each other out, the search for one request gives up after 2,000 groups. Its row then gets the same line as one for which no swap exists.
- A chain never ends in an extra place. A request may lead to any section, since the server doesn't say which are of the same course.
- Meetings are weekly, within one day. One may start at the moment that another ends.
- Nobody joins a section that's already over its capacity.
- A student can't be put back in a section that's over its capacity, or that clashes with another of theirs. So such a drop is only planned as a swap's last step, and nobody in that swap counts on its place. A request that needs it sooner is left to staff.
- The whole file is refused for a wrong header, an incomplete row, a row that names a section twice, or a student who asks both to join and to leave a section. Names are trimmed, and are otherwise matched exactly.

### Planning with `--most`
- The best plan's rows are grouped as row order would group them if there were no others: the earliest that's left gets the shortest chain or circle.
- Who is plain goes by the roster and the open rows, each time that planning begins. A row is open until this run has granted it or set it aside, even if it can't be granted.
- Where some students aren't plain, these plans are compared. Of those that fail no protected row, the largest wins, with the same rule for ties as among plain students.
  - Row order.
  - The plain students' best plan that keeps their protected rows, and then row order, either for every remaining row or for just the other students'.
  - Their best plan with nothing protected, and then row order.
  - Row order until the protected rows are granted, then the plain students' best plan, and then row order.
- The winner is followed by whatever planning again would find, so a run finds nothing more once it has carried the plan out.
- LINE is written in digits alone, and may have any number of them.
- For `--protect`, a paired row's `from` is its `from` column alone. So a protected pair may be replaced by an earlier row of that student that has the same `from` and no pair, and a row isn't replaced by a pair that only has its section as `paired_from`.

### With `--limit`
- N is written in digits alone, like LINE.
- A run stops as soon as it has moved N students, even if the next swap is only for students whom it has already counted.
- A student who goes on to the requested sections in a walk back counts, unless that swap was an earlier run's.
- A row is `left for a later run by --limit` if the run's last plan, made in full, would leave it no `Not moved` line. That takes in the student's other choices, and comes before any other reason that the row has for now. A run that stops early gives no row this reason.
- The start of a `--most` plan also gives way to row order's if it would cost a row its protection in the next run, since row order would then no longer grant that row.
- `passed over by --most` goes by the two plans in full.
- A run that has made the swaps that its limit allows only plans again if the sections aren't as it expected.

### Running
- A student gets the new place before giving up the old one, unless the two clash, or a circle has no extra place. Such a circle drops one student first, who is stranded if the server then refuses them both sections.
- The sections are read before and after each swap. A swap that no longer fits isn't begun, nor one that now needs a drop that can't be undone before its last step, and the request that doesn't fit waits for the next run.
- A read in a swap is compared with the steps that this run has had confirmed in that swap. Each read that contradicts one costs the settle time, even if an earlier one was believed.
- A step is tried four times at most, and not again after a 409 or another 4xx, apart from 408 and 429. One that was taken, and that a walk back needs a second time, gets four tries again.
- In a swap, the command tries for 5 minutes to read the sections, whatever the server answers, unless it asks for a longer wait than that. Otherwise it waits out a server that's down or busy for 30 seconds, and a read may take 10.
- After a 409, the swap is walked back, that request is set aside for this run, and the others are planned again. After any other failure, the swap is walked back and the run stops.
- Any 409 for an add counts as refusing the student, even one for a full section, in a walk back or in a take-up. A later swap's walk back doesn't drop them first either.
- A row is only held back for a refused student once it's in a plan, or in the part that `--limit` cuts off. In a circle of nobody but such students, it's the earliest row that would have to drop first. If the need only arises in the middle of a swap, that swap is walked back.
- A student who can't be put back goes on to the requested sections if they have room, and counts as moved. Others of the swap go on too, where that leaves nobody stranded or gives an extra place back. Up to 2,000 such choices are tried. One who can reach neither end of a pair gets an old place back if that's possible.
- Once the server has refused a student both the new section and the old one, those who have already moved are left where they are.
- Nobody is put out to give an extra place back. The section is named for staff instead. So is one that staff put over its capacity during a swap, if a student of the swap has joined it or two of them were to leave it.
- A stranded student's other rows get no `Not moved` line, and aren't counted.
- `Already in place` goes by the read that planning began with, whatever happens later. A run that stops before it plans, as for a remembered student, has no such lines.
- A run stops after a swap that needs staff help, so that it can't give away a stranded student's place. The next run only tries to put them back if that swap is unfinished, as it is if the server had been failing or lost.
- With no unfinished swap, a run that can't read the sections names no remembered student, forgets nobody, and exits with 3. If the record of them can't be read, `run`, `plan` and `clear` all exit with 3.
- An unfinished swap is reported without its cleared students, so a circle may be called a chain, and it's over once all are cleared. If its record can't be read, `clear` forgets nobody and exits with 3.
- Against another server address, `plan` names every remembered student, since it can't tell who has been placed.
- An unfinished swap is only taken up on the same server address. A student whose other sections have changed since is left alone, even if their old place is free, and is named if they're in neither their old nor their new sections.
- Once a remembered student has been seen in a place, whoever put them there, they're left alone for as long as that swap stays unfinished. Others of the swap may go on, to give back an extra place that such a student has.
- In a take-up, as few as possible of those who are found in their new sections go back, and only if that leaves nobody stranded or no section to name. Students who are left alone don't count as stranded here. If going back turns out not to help, they return to the new sections where they can.
- In a take-up, a section could take a student back if they have no clash in it, and it's within its permitted size. So one may be dropped first while its extra place is in use. They then get that place again as a last resort, and the section is named.
