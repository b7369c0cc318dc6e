# Reviews

## 2027-01-08, after `--limit` (at 9d09d2d)
One bug was found, and there are seven things for the owner to decide.

Unless a case says otherwise, each section is full, allows no extra place and has a time of its own. V, W, L2 and Y have one free place where they're called empty.

### What was tried
All with the built program, against the demo's server with faults added.
- About 30,000 random small schools, with pairs, clashes, overfull sections, `--most`, `--protect` and `--limit`. They were run with no fault, or with refusals, 500s, outside enrollments, or a kill and a second run. No report was untrue, no limit was passed, and no extra place went unnamed.
- Twelve schools of 5,000 students and 2,500 rows. No plan took over 4 seconds, whatever the options. In three of those and two smaller ones, row order left no swap of up to six students unmade.
- Odd values of `--limit`. Files with a byte-order mark, CR or CR LF, Latin-1, quoted line breaks, or the same content twice. A file that's linked, read from standard input, or replaced during the run.
- A linked or relative state folder, a record that's cut short, a second run during the first, and Ctrl-C in a swap.

### Bug: `run` moves other students than `plan` showed, if the server lists its sections in another order
L1 and W1 hold ana, L2 holds bo and di, W2 holds cy and ed, and V is empty.

    student,from,to,paired_from,paired_to
    ana,L1,L2,W1,W2
    bo,L2,V
    cy,W2,V
    di,L2,L1
    ed,W2,W1

The keys of `sections` come in the order L1, W1, L2, W2, V for `plan`, and L1, W1, W2, L2, V for `run`. Nothing else differs, and nothing fails.

**Right answer:** `run` takes the steps that `plan` showed, by rule 11 in NOTES.md. The order of a JSON object's keys means nothing, README.md doesn't ask the server to keep it, and one that answers from a hash map or an unsorted query may not.

**What it did:** `plan` shows `move bo: L2 -> V` and `Not moved cy`. `run` prints `moved cy: W2 -> V` and `Not moved bo`, and exits with 0. So the last place went to the later row, against the plan that staff had checked. In a school of 5,000 with its sections shuffled, 9 students in the plan didn't move, and 5 others did. It was only seen in files with pairs.

### For the owner to decide
README.md or NOTES.md allows each of these, but each could hurt someone.

1. **Someone else's refusal can cost a protected student their place.** P holds bo and cy, Q holds dee and ed, R holds flo, L1 holds bo and X holds xi. V, W, L2 and Y are empty. The rows are `bo,P,Q`, `flo,R,V`, `xi,X,Y`, `dee,Q,R`, `cy,P,R`, `dee,Q,P`, `ed,Q,W` and `bo,L1,L2`, and the server refuses xi's add. `run` moves cy, and so does the plan for `--most --protect 6`. But `run --most --protect 6` plans again after the refusal, gives R to dee, and tells cy that no chain or circle was found. It exits with 0. Should the first plan's promises last for the run, or a broken one at least be reported?
2. **A student whom the server has just refused is then dropped first, and stranded.** A holds ana, B holds bo, and V is empty. The rows are `ana,A,V`, `ana,A,B` and `bo,B,A`, and every add for ana gets a 409, as for a hold on her account. The first refusal leaves her safe in A. The same run then drops her for her second choice, and she ends with no class. She's named, with exit 1. Should a refused student be kept out of swaps that drop them first?
3. **`--most --limit` can make a swap that isn't in the `--most` plan, and shut a student out for good.** A, B and C hold ana, bo and cy, and the rows are `ana,A,B`, `bo,B,A`, `bo,B,C` and `cy,C,A`. `plan --most` moves all three. `run --most --limit 2` trades ana and bo, and says that cy is `left for a later run by --limit`. No later run can move her. The ticket's aim was batches that don't change which swaps are found. This is the first open question in NOTES.md.
4. **A small limit may move nobody.** With A holding ana, B holding bo, V empty, and the rows `ana,A,B` and `bo,B,V`, `run --limit 1` moves nobody and exits with 0, though bo could go alone. In one large school of pairs, the first swap had 12 students and the largest 21. The report doesn't say what limit would do. This is the second open question.
5. **An extra place is named once, and then forgotten.** ana (in A) and bo (in B) trade, using B's extra place, and an outsider takes A partway. The run names B, with exit 1. The next run makes other swaps and exits with 0, with no word of B, which is still over its capacity.
6. **A stranded student can go unnamed, in two ways that README.md warns of.** ana and bo trade, and every add for ana is refused. If reads lag by more than `--settle`, the report says `stayed ana`. If she's named, but the next run has another state folder, as under a colleague's account, it doesn't wait for her. Both times bo gets her place, she has no class, and the exit code is 0.
7. **After a crash, a student who has withdrawn is enrolled again.** A holds ana, V is empty, and the row is `ana,A,V`. The run is killed at its first call, which the server doesn't act on, and ana then withdraws from A. The next run adds her to A, says `stayed ana`, and moves her to V. It can't tell her drop from its own, but it doesn't say that it put her back.

Also, each refusal costs a whole new plan. A large school with pairs ran in 13 seconds with no refusal, and in 65 with 39 of them. With `--most --protect 300`, it took 9 seconds with none, and 160 with 38.

## 2027-01-08, a second look (at d4806d8)
One new bug was found, and there are five more things for the owner to decide. The bug above is still there. Sections are as above, and V is empty.

### What was tried
All with the built program, against the demo's server with faults added.
- What staff do between runs: placing a student by hand, `clear`, another file, and running again while the server still fails.
- About 75,000 random small schools with a refusal that lasts, for one student, one section, or every add or drop. In 8,000 more, each run four times, sections were resized, retimed or deleted in a swap, among kills and false answers. Nothing panicked or hung.
- `--most`, with and without `--protect`, against a separate solver, on 12,000 plain schools of 20 to 120 students. It chose the same rows every time.
- 810 schools of 5,000 students and about 2,500 rows, each planned in row order in under 2 seconds. A circle of 300, a cancelled lecture of 800, and a school of 20,000 with 12,000 rows took under 8, even with `--most`.
- Odd sections, times and server addresses, redirects, dropped connections and `Retry-After`. A closed or full output, repeated signals, `nohup`, and odd quoting in the file.

### Bug: a run drops a student whom staff have just placed, and strands her again
A holds ana and B holds bo, and the two meet at the same time. The rows are `ana,A,B` and `bo,B,A`. ana has a hold, so every add that the command sends for her gets a 409.
1. `run` is killed once the server has dropped ana from A.
2. Staff put ana in B by hand, one over its capacity. She now has the section that she asked for, and bo has his own.
3. `run` is given the same file.

**Right answer:** ana still has a class afterwards. NOTES.md says that a drop from a section that's over its capacity can't be undone, so it's only made as a swap's last step, and is otherwise left to staff. And README.md tells staff that giving a stranded student her new section is a way to help her.

**What it did:** its first call dropped ana from B. Her add to A was refused, it dropped bo from B too, her add to B was refused, and it put bo back. ana ended with no class, named as `STRANDED`, with exit 1.

No kill is needed if her adds get a 422. The first run then strands her and says to run it again, and the same thing happened each time that staff put her in B.

### For the owner to decide
README.md or NOTES.md allows each of these. In the first four, A holds ana, B holds bo, and the rows are `ana,A,B` and `bo,B,A`.

8. **One student can stop all swaps for good, and `clear` doesn't help.** C holds cy, who has the row `cy,C,V`. Every add for ana gets a 403, 404, 422 or 500, and she agrees to go without the class. `clear ana` succeeds, but each later run takes her swap up again, names her and exits with 1, even with her row out of the file. cy never moves. From the third run on, each also moves bo back to B and on to A again, and says `1 granted`. Deleting unfinished.json ended it, but nothing tells staff to. Should they be able to give up an unfinished swap?
9. **A placement by staff is undone, and reported as `stayed`.** Adds get 500s for a while, which strands ana. Staff raise B's capacity and put her there. Once the server is back, a run with another file moves her from B to A, prints `stayed ana: A -> B`, and exits with 0. Should a student who is found in her new sections be left there?
10. **One busy second can strand a student.** After ana's drop, adds get a 429 for a second, with `Retry-After: 0`, or with a date that has passed by this machine's clock. All four tries of the step and all four of the walk back go in a tenth of a second. ana has no class until the next run, and the exit code is 1. With no such header, the trade is made. Should there be a least wait?
11. **A student who can't be dropped costs another her class.** Every drop for bo gets a 409. ana is dropped from A, and bo is added to it and can't leave either section. So ana has no class, and both are named. NOTES.md only warns of this where the server refuses the student who was dropped first.
12. **An extra place is kept that could have been given back.** A, B and C hold ana, bo and cy, B allows an extra place, and A and C meet at the same time. The rows are `ana,A,B`, `bo,B,C` and `cy,C,A`, and every add for cy gets a 409. The run ends with ana and bo both in B, which is named, and with A and C empty. Either could have been added to an empty one before being dropped.
