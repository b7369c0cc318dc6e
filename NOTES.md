# Notes

README.md explains the words that are used here.

## Rules that must always hold
1. No section is taken past its permitted size: its capacity, plus one while a swap borrows an extra place that the instructor allows. A swap gives that place back, or the section is named for staff.
2. No add gives a student two classes at the same time, even in the middle of a swap.
3. Every student ends in their original sections or those that they asked for, with any pair kept or undone as a whole, or is named as stranded.
4. The report is true: nobody is called moved, put back or stranded unless they are, or the line says that it couldn't be checked. The exit code is 1 exactly when staff help is needed.
5. Looking at the plan changes nothing. If nothing fails and no enrollment or section changes, `run` takes the steps that `plan` showed with the same options.
6. The order in which the server lists sections, students or meetings never changes a plan.
7. No new swap begins while a student whom a run left stranded is still stranded, unless staff have cleared them.
8. A `--most` plan never moves fewer students, or gives a protected row less, than row order would under the same `--limit`.
9. The swaps that a run begins never move more students than `--limit` says.
10. A take-up never moves a remembered student who has been placed, or one who has been cleared.
11. No swap drops a student first after that run has had a 409 for adding them. Only the swap that got the 409 may, and only to make their half-made pair whole. If the server then refuses the old section too, they lose that class as well.

## Other rules
### Input
- The whole file is refused for a wrong header, an incomplete row, a row that names a section twice, or a student who asks both to join and to leave a section. Names are trimmed, and are otherwise matched exactly. A request may lead to any section, even of another course.
- `--protect` takes a line from 2 up, and `--limit` a number from 1 up, in any number of digits and nothing else. A line past the end protects every row.
- Meetings are weekly, within one day. One may end at 24:00, and may start at the moment that another ends. A section that can't be read stops the command, and is named.

### Planning in row order
- Each swap is the shortest that's found for the earliest row that can be granted at that point. So a row that had to wait gets its turn as soon as a way opens, and a student who makes room may get a later choice of theirs.
- Sections are taken in the order of their names. That settles which clash a reason names, and which of two equally good swaps a pair gets.
- A student has one request in a swap, so two changes that only work together have to be written as a pair.
- With pairs, or where requests rule each other out, the search for one request gives up after 2,000 groups. Its row then gets the same line as one for which no swap exists.
- A chain never ends in an extra place, and nobody joins a section that's already over its capacity.
- A drop can't be undone if the section is over its capacity, or clashes with another of the student's. It's only planned as a swap's last step, and nobody in that swap counts on its place. A request that needs it sooner is left to staff.

### Planning with `--most`
- Each student counts once. Between equally large plans, the one with the earliest row that the other lacks wins. Its rows are grouped into swaps as row order would group them if there were no others.
- Each plan goes afresh by the roster and the open rows, both for who is plain and for what's protected. A row is open until this run has granted it or set it aside.
- Where some students aren't plain, the best of these plans that fails no protected row wins, and is followed by whatever planning again would find.
  - Row order.
  - The plain students' best plan that keeps their protected rows, and then row order, either for every remaining row or for just the other students'.
  - Their best plan with nothing protected, and then row order.
  - Row order until the protected rows are granted, then the plain students' best plan, and then row order.
- A protected row may be replaced by an earlier one with the same student and `from` column, whatever either has as `paired_from`.
- A row that row order would have granted, and that the run's first plan left out, is `passed over by --most` if it has no other reason. That goes by both plans with no limit, while `plan`'s `Students moved` line counts both under the limit.

### With `--limit`
- A student counts once, even if they only go on in a walk back. One who is put back doesn't count, and nor does an earlier run's unfinished swap.
- A run stops at the limit, even if the next swap is only for students whom it has counted, or before a swap that would pass it. That's a normal end. It then only plans again if the sections aren't as it expected.
- A row is left for later if the run's last plan, made in full, would leave it no `Not moved` line. That takes in the student's other choices, and comes before any other reason. A run that stops early gives no row this reason.
- The start of a `--most` plan gives way to row order's if it moves fewer students, fails a protected row, or would cost a row its protection in the next run.

### Running
- The sections are read before and after each swap. A swap that no longer fits isn't begun, nor one that now needs a drop that can't be undone before its last step. The request that doesn't fit waits for the next run.
- A read in a swap is compared with the last step that this run has had confirmed there for each student and section. Each read that contradicts one costs the settle time, and the read after that is believed.
- A step is tried four times at most, and gets four more if a walk back needs it a second time. The only 4xx answers that it's tried again after are 408 and 429. It then waits as long as `Retry-After` asks, up to five minutes, but at least 1, 2 and 4 seconds.
- In a swap, the command tries for 5 minutes to read the sections, whatever the server answers, unless it asks for a longer wait than that. Otherwise it waits out a server that's down or busy for 30 seconds, and a read may take 10.
- After a 409 and its walk back, that request is set aside for this run, and the others are planned again. After any other failure, or a swap that needs staff help, the run stops. A swap that needs staff stays unfinished only if the server was failing or lost.
- Any 409 for an add counts as refusing the student, even one for a full section, in a walk back or in a take-up. Their other rows are still tried, and someone else steps out of a circle first.
- A refused student's row is only withheld once it's in a plan, or in the part that `--limit` cuts off. In a circle of nobody but such students, it's the earliest row that would have to drop first. If the need only arises in the middle of a swap, that swap is walked back.
- `Already in place` lists each row that was satisfied when planning began and has no `moved` line, after the `Not moved` lines. A stranded student's other rows get no `Not moved` line. Neither kind is counted in the totals.

### Walking back
- A student who can't be put back goes on to the requested sections if they have room, and counts as moved. Others of the swap go on too, where that leaves nobody stranded or gives an extra place back. Up to 2,000 such choices are tried. One who can reach neither end of a pair gets an old place back if that's possible.
- Once the server has refused a student both the new section and the old one, those who have already moved are left where they are.
- Nobody is put out to give an extra place back, so the section is named instead. So is one that staff put over its capacity during a swap, if a student of the swap has joined it or two of them were to leave it.

### Take-ups and remembered students
- A take-up leaves alone a student whose other sections have changed, and names them if they're stranded. A remembered student who is seen in a place, whoever put them there, is left alone for as long as the swap stays unfinished. Others may go on, to give back an extra place that such a student has.
- As few as possible of those who are found in their new sections go back, and only if that leaves nobody stranded or no section to name. Students who are left alone don't count as stranded here. If going back turns out not to help, they return to the new sections where they can.
- A take-up drops nobody first from a section where they have a clash, or that's over its permitted size, and names the section instead. A student who is dropped first from an extra place gets it again as a last resort, and the section is named.
- While a remembered student is stranded, a run with any file names them again and exits with 1. If it can't read the sections and has no unfinished swap, it names nobody and exits with 3. `plan` names them on standard error.
- Against another server address, a run with an unfinished swap or a remembered student exits with 3, and `plan` names every remembered student.
- `clear` needs no server settings. It exits with 2 for a student who isn't remembered, and with 3 during a run. An unfinished swap is reported without its cleared students, so a circle may be called a chain, and it's over once all are cleared.
- If the record of stranded students can't be read, `run`, `plan` and `clear` exit with 3. So do `run` and `clear` if the unfinished swap's can't, and nobody is forgotten.
