# Notes

## Open questions about the spec
- **What format are the schedulers' files in?** The spec names none, so README.md defines a small one. A departure written as 00:30 is early on its own date, and one for the night after is written 24:30, as in GTFS.
- **What if a change's companion doesn't apply?** The day is blocked. Dropping the change instead would publish regular trains through a construction site.
- **Does a companion apply if it's outranked on some of its lines?** No. It has to govern all of them, and the day has to be in its own calendar.
- **Does a tie below a higher priority block the day?** No, since the line still has one governing file.
- **What happens to the link of a day that becomes blocked?** It's removed, even today's, so that nobody works from a timetable that's known to be out of date. The other days are still built.
- **When is a date no longer "remaining"?** At 05:00 Swiss time the next morning, or when the last train in any file for that date has arrived, if that's later.
- **What if a new file has a train under way from a day that a run has already found over?** That day stays closed and keeps its folder, without the new train, since its other files may be on the shelf. The preview says so, and the exit code is still 0. No file for that day is shelved until the train has arrived.
- **Is a base timetable retired if changes outrank it on all of its remaining dates?** Yes. If a change is then withdrawn, the base has to be moved back from the shelf.
- **What if yesterday's last train is cancelled after 05:00?** If its row or its file is deleted, the day is over at once, and its folder keeps the train. A closure with a higher priority does take it out. The alternative is to keep a day open until the trains in its published folder have arrived too.
- **How far ahead are days linked?** To the end of the last calendar, so one that ends on 9999-12-31 asks for 2.9 million links. The alternative is a horizon, such as two years.
- **Is the clock trusted if it jumps ahead?** Yes, so `apply` shelves the files that seem to have expired. Move them back before correcting first-open-day, or the next run unlinks their days. The alternative is to ask for confirmation after a long gap.
- **Are past days' folders an archive?** Not a protected one. Sets share their read-only files by hard links, so forcing an edit into one can change past days too, and only remaining days are rebuilt. The alternative is a full copy for each set.

## Rules that must always hold
1. Each line that runs on a day has exactly one file in that day's folder: the one with the highest priority.
2. A day on which two files tie for a line gets no folder, and no day is blocked without a reason.
3. A change never appears without the companions that it requires.
4. A file that governs a remaining date is never retired, and a retired file is never lost.
5. A day isn't over while one of its trains is still to run, even after midnight.
6. Days with the same governing files share one folder.
7. A dated link leads to a whole folder, even after a crash, and the links of past days are left alone.
8. Once `apply` has found a day over, that day is closed: no later run changes its link, whatever the files or the clock say.

## Other rules
- A line runs on a day if any file for it has that day in its calendar. A day on which no line runs has no link, and the preview lists it.
- Every entry in timetables/ has to be a valid timetable in a plain file, or the run stops before it changes anything. Only names that start with `.` or end with `~` are skipped.
- Rows end with LF or CR LF. Any other line break inside a row, such as a lone CR or U+2028, is a mistake, even in a comment.
- A line's name has ASCII letters, digits, `-`, `_` and `.`, and doesn't start with `.`. Case is ignored, so `s1` is `S1`.
- While a remaining day is blocked, the files that have it in their calendars aren't retired, and nor are the files that they require.
- If first-open-day is later than today, or isn't a date, the run stops before it changes anything. `preview --at` ignores a record that's later than its date. Without the file, only the clock and the timetables say which days are past.
- If the shelf already has a name, the file is shelved as NAME.2, NAME.3 and so on.
- Just before shelving, `apply` reads the timetables again. If they've changed, it shelves nothing and exits with 2.
- A remaining day's set that was changed by hand, or replaced by a file or a link, is rebuilt. The new folder takes its place in one step. On a disk that can't swap two folders, such as NFS, its days have no folder for a moment, or until the next run if that's interrupted.
- A set is deleted once no link in days/ leads to it. Past links are never deleted, so remove them by hand to free their sets.
- A real file or folder in the place of a remaining day's link stops `apply` before it changes anything.
- If the output can't be written, as when its reader has gone, the run says so and exits with 2. `apply` has then changed nothing if it couldn't write the preview, and has finished if only its last rows were lost.
- A second run on the same folder waits for a running `apply`, even one that's waiting for its output to be read. An unread `preview` holds up nobody.
