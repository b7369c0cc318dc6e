# Reviews

## 2027-01-08, after `--limit` (at 9d09d2d)
One bug was found, and there are seven things for the owner to decide.

Unless a case says otherwise, each section is full, allows no extra place and has a time of its own. V, W, L2 and Y have one free place where they're called empty.

### What was tried
All with the built program, against the demo's server with faults added.
- About 30,000 random small schools, with pairs, clashes, overfull sections, `--most`, `--protect` and `--limit`. They were run with no fault, or with refusals, 500s, outside enrollments, or a kill and a second run. No report was untrue, no limit was passed, and no extra place went unnamed.
- Twelve schools of 5,000 students and 2,500 rows. No plan took over 4 seconds, whatever the options. In three of those and two smaller ones, row order left no swap of up to six students unmade.
- Odd values of `--limit`. Files with a byte-order mark, CR or CR LF, Latin-1, quoted line breaks, or the same content twice. A file that's linked, read from standard input, or replaced during the run.
- A linked or relative state folder, a record that's cut short, a second run during the first, and Ctrl-C in a swap.

### Bug: `run` moves other students than `plan` showed, if the server lists its sections in another order
L1 and W1 hold ana, L2 holds bo and di, W2 holds cy and ed, and V is empty.

    student,from,to,paired_from,paired_to
    ana,L1,L2,W1,W2
    bo,L2,V
    cy,W2,V
    di,L2,L1
    ed,W2,W1

The keys of `sections` come in the order L1, W1, L2, W2, V for `plan`, and L1, W1, W2, L2, V for `run`. Nothing else differs, and nothing fails.

**Right answer:** `run` takes the steps that `plan` showed, by rule 11 in NOTES.md. The order of a JSON object's keys means nothing, README.md doesn't ask the server to keep it, and one that answers from a hash map or an unsorted query may not.

**What it did:** `plan` shows `move bo: L2 -> V` and `Not moved cy`. `run` prints `moved cy: W2 -> V` and `Not moved bo`, and exits with 0. So the last place went to the later row, against the plan that staff had checked. In a school of 5,000 with its sections shuffled, 9 students in the plan didn't move, and 5 others did. It was only seen in files with pairs.

### For the owner to decide
README.md or NOTES.md allows each of these, but each could hurt someone.

1. **Someone else's refusal can cost a protected student their place.** P holds bo and cy, Q holds dee and ed, R holds flo, L1 holds bo and X holds xi. V, W, L2 and Y are empty. The rows are `bo,P,Q`, `flo,R,V`, `xi,X,Y`, `dee,Q,R`, `cy,P,R`, `dee,Q,P`, `ed,Q,W` and `bo,L1,L2`, and the server refuses xi's add. `run` moves cy, and so does the plan for `--most --protect 6`. But `run --most --protect 6` plans again after the refusal, gives R to dee, and tells cy that no chain or circle was found. It exits with 0. Should the first plan's promises last for the run, or a broken one at least be reported?
2. **A student whom the server has just refused is then dropped first, and stranded.** A holds ana, B holds bo, and V is empty. The rows are `ana,A,V`, `ana,A,B` and `bo,B,A`, and every add for ana gets a 409, as for a hold on her account. The first refusal leaves her safe in A. The same run then drops her for her second choice, and she ends with no class. She's named, with exit 1. Should a refused student be kept out of swaps that drop them first?
3. **`--most --limit` can make a swap that isn't in the `--most` plan, and shut a student out for good.** A, B and C hold ana, bo and cy, and the rows are `ana,A,B`, `bo,B,A`, `bo,B,C` and `cy,C,A`. `plan --most` moves all three. `run --most --limit 2` trades ana and bo, and says that cy is `left for a later run by --limit`. No later run can move her. The ticket's aim was batches that don't change which swaps are found. This is the first open question in NOTES.md.
4. **A small limit may move nobody.** With A holding ana, B holding bo, V empty, and the rows `ana,A,B` and `bo,B,V`, `run --limit 1` moves nobody and exits with 0, though bo could go alone. In one large school of pairs, the first swap had 12 students and the largest 21. The report doesn't say what limit would do. This is the second open question.
5. **An extra place is named once, and then forgotten.** ana (in A) and bo (in B) trade, using B's extra place, and an outsider takes A partway. The run names B, with exit 1. The next run makes other swaps and exits with 0, with no word of B, which is still over its capacity.
6. **A stranded student can go unnamed, in two ways that README.md warns of.** ana and bo trade, and every add for ana is refused. If reads lag by more than `--settle`, the report says `stayed ana`. If she's named, but the next run has another state folder, as under a colleague's account, it doesn't wait for her. Both times bo gets her place, she has no class, and the exit code is 0.
7. **After a crash, a student who has withdrawn is enrolled again.** A holds ana, V is empty, and the row is `ana,A,V`. The run is killed at its first call, which the server doesn't act on, and ana then withdraws from A. The next run adds her to A, says `stayed ana`, and moves her to V. It can't tell her drop from its own, but it doesn't say that it put her back.

Also, each refusal costs a whole new plan. A large school with pairs ran in 13 seconds with no refusal, and in 65 with 39 of them. With `--most --protect 300`, it took 9 seconds with none, and 160 with 38.
