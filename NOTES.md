# Notes

## Open questions about the spec
- **What is the server's API?** The spec gives none, so README.md defines the smallest that will do: one read, an add and a drop. A real server needs src/registrar.stet adapted to it.
- **May a circle go ahead when no instructor allows an extra place?** Here it does, by dropping one student first. That student has no place until the circle closes, and is stranded if the server then refuses to take them back.
- **Who goes first when requests compete?** Here the earlier row does, even where another choice would move more students.

## Rules that must always hold
1. No section is taken past its permitted size: its capacity, plus one while a swap borrows an extra place that the instructor allows.
2. No add gives a student two classes at the same time, even in the middle of a swap.
3. Every student ends in their original section or one that they asked for, or is named as stranded.
4. A paired lecture and workshop change is kept or undone as a whole, or its student is named as stranded.
5. The report is true: nobody is called moved, or put back, unless they are.
6. Looking at the plan changes nothing.
