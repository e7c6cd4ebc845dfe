# Notes

## Open questions
- **What is "per week"?** It could be a calendar week or any seven days. The program keeps both:
  the lists that a salon is on are at least seven days apart. So a salon that was listed on a
  Friday isn't on the next Monday's list, unless that is asked for again from Friday on.
- **What if two exports disagree about a line?** It could be a correction, or an order number that
  was used again. The import is refused, unless the user says that the new one is right.
- **Is buying less a lapse?** The spec speaks of salons that have stopped, so a salon that still
  orders on time, but less than before, isn't listed.

## Rules that must always hold
1. A salon that stocked up isn't chased: a larger purchase pushes its expected reorder later.
2. Switching to a replacement product never counts as a lapse.
3. An order line counts once, however many exports it's in.
4. A salon is on at most one call list a week.
5. What a salon told us is respected: it isn't listed for something while its answer stands.
6. A salon that has really stopped is noticed.
7. A run that's refused or interrupted loses nothing, and never saves half of its work.
