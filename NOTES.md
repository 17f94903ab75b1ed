# Notes

## Open questions about the spec
- **What if a change's companion doesn't apply?** The day is blocked. Dropping the change instead would publish regular trains through a construction site.
- **Does a companion apply if it's outranked on some of its lines?** No. It has to govern all of them, and the day has to be in its own calendar.
- **Does a tie below a higher priority block the day?** No, since the line still has one governing file.
- **What happens to the link of a day that becomes blocked?** It's removed, even today's, so that nobody works from a timetable that's known to be out of date. The other days are still built.
- **When is a date no longer "remaining"?** At 05:00 Swiss time the next morning, or when the last train in any file for that date has arrived, if that's later.
- **Is a base timetable retired if changes outrank it on all of its remaining dates?** Yes. If a change is then withdrawn, the base has to be moved back from the shelf.

## Rules that must always hold
1. Each line that runs on a day has exactly one file in that day's folder: the one with the highest priority.
2. A day on which two files tie for a line gets no folder, and no day is blocked without a reason.
3. A change never appears without the companions that it requires.
4. A file that governs a remaining date is never retired, and a retired file is never lost.
5. A day isn't over while one of its trains is still to run, even after midnight.
6. Days with the same governing files share one folder.
7. A dated link leads to a whole folder, even after a crash, and the links of past days are left alone.
