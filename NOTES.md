# Notes

README.md explains the terms. A *later* day is one after `--until`.

## Rules that must always hold
1. Each line that runs on a day has exactly one file in that day's folder: the one with the highest priority. A day on which two files tie for that gets no folder, and no day is blocked without a reason.
2. A change never appears without the companions that it requires.
3. Days with the same governing files share one folder.
4. A day isn't over while one of its trains is still to run, even after midnight.
5. No file is shelved if it governs a day that isn't over, has a later day in its calendar, or is required by a file that has a later day. A shelved file is never lost, and the preview and the report mention each one that would govern a day of the run.
6. Only the run's days change, and each changes whole. No `apply` makes, changes or removes the link of a past or later day, or changes its trains except by repairing a set as below. A day that `apply` has once found over stays closed, whatever the files or the clock say. Wherever a run fails or crashes, each open day has its whole old folder or its whole new one, except on disks such as NFS, as below. All this holds as far as README.md says that links are followed.
7. With `--until DATE`, each open day up to DATE gets just the lines and trains that it would get without it. A later day may be out of date, so rules 1 and 3 hold for it as of the run that last published it.
8. The report is whole and true. For any day of the run that isn't blocked, taking its `-` rows from the published trains and adding its `+` rows gives just the trains that `apply` would publish. Straight after an `apply` that ends without an error, `changes` with the same `--until` reports no day as changed.
9. With `--approved`, no day's lines or trains change except as the approved report says, even if someone edits a timetable or runs `apply` meanwhile, and a refusal changes nothing. There are two exceptions. It may repair a set that past days share, so that they lose an edit that was made by hand. And a day can still change, or lose its set, through a link that README.md says isn't followed.

## Other rules

### Timetable files
- Every entry in timetables/ has to be a valid timetable in a plain file, or the run stops before it changes anything. Only names that start with `.` or end with `~` are skipped. So a stray copy such as regular.txt.bak ties with its original, and `apply` unlinks every day on which that would govern.
- `--until` doesn't affect which files are read, so a mistake in a draft for later days stops the run.
- Rows end with LF or CR LF. Any other line break inside a row, such as a lone CR or U+2028, is a mistake, even in a comment.
- A line's name has ASCII letters, digits, `-`, `_` and `.`, and doesn't start with `.`. Case is ignored, so `s1` is `S1`.
- A departure written as 00:30 is early on its own date, and one for the night after is written 24:30, as in GTFS. So a night train that's written by the clock, as 04:50, counts for the morning before, with no warning, and doesn't keep its day open.
- Times are on the wall clock. So on the night when the clocks go back, a train can't be written as leaving at 26:45 and arriving at 26:15, and such a row stops the run.

### Deciding a day
- A line runs on a day if any file for it has that day in its calendar. A day on which no line runs has no link, and the preview lists it, unless it's after the end of the last calendar.
- A tie below a higher priority doesn't block the day.
- To apply, a companion has to have the day in its own calendar, and govern all of its lines.
- Without `--until`, days are linked to the end of the last calendar, however far ahead that is.

### Days that are over or closed
- If yesterday's last train is deleted after 05:00, or its date is taken out of the calendar, the day is over at once, and its folder keeps the train. A closure with a higher priority does take it out.
- A train that's added to a closed day isn't published. The preview and the report say that the day is closed, and the exit code is still 0. No file for that day is shelved until the train has arrived.
- With `--until`, the preview and the report still list the days that were closed before they were over.
- If first-open-day is later than today, or isn't a date, the run stops with 2 before it changes anything. `--at` ignores a record that's later than its date. Without the file, only the clock and the timetables say which days are past.
- A clock that jumps ahead is trusted, so `apply` shelves the files that seem to have expired. Move them back before correcting first-open-day, or the next run unlinks their days.

### The shelf
- A base timetable is retired if changes outrank it on all of its remaining dates.
- While an open day is blocked, the files that have it in their calendars aren't retired, and nor are the files that they require.
- A file that's kept only because one with a later day requires it doesn't keep its own companions.
- If the shelf already has a name, the file is shelved as NAME.2, NAME.3 and so on.
- Just before shelving, `apply` reads the timetables again. If they've changed, it shelves nothing and exits with 2.
- Each shelved file is compared with timetables/ alone. A tie doesn't count, and nor do companions, other shelved files or whether the day is blocked. Its section is part of the report, so an approval lapses if that changes.
- On the shelf, anything but a valid timetable in a plain file is ignored, and no name is skipped, not even one that ends with `~`. A shelf that isn't a real folder counts as empty.
- A file on the shelf that can't be read stops the run with 2 before it changes anything, since it may be a timetable that would govern.

### Sets and links
- An open day's set that was changed by hand, or replaced by a file or a link, is rebuilt. The new folder takes its place in one step. On a disk that can't swap two folders, such as NFS, its days have no folder for a moment, or until the next run if that's interrupted.
- A day that's leaving a set which needs repair, or that leads through a link which will change, gets its new folder first. If that's a damaged set too, the day has a copy under another name until the repair is done, or until the next run if this one is interrupted.
- `apply --approved --until` doesn't repair a set that later days share. They keep it as it was edited or deleted by hand, and the days up to DATE get a whole one under another name. A plain `apply --until` repairs it in place, for the later days too. Either may repair a set that past days share.
- Past days' folders aren't a protected archive. Sets share their read-only files by hard links, so forcing an edit into one can change past days too, even those with another set. `apply` rebuilds only the open days' sets, and says nothing of either.
- A set is deleted once no link in days/ leads to it, whether straight or through other links. Past links are never deleted, so remove them by hand to free their sets. A link that's moved into a subfolder of days/ no longer keeps its set.
- Anything in sets/ whose name is 16 hexadecimal digits, such as 2127030121270310, is deleted like a set if no link leads to it.
- An old set is deleted at once, even under someone who's reading it, who may then find it empty. To read a whole day safely, do so while no `apply` runs.
- A real file or folder in the place of an open day's link stops `apply` before it changes anything, and stops `changes` too. One after `--until` is ignored.
- To make an open day's first link counts as changing it, so `apply` also refuses if a past or later day's link waits there for it. `preview` and `changes` don't look for such links.

### The report
- A published line's file is a plain file with the name that `apply` would give it, such as `S1.txt`. So `s1.txt`, `notes.txt`, a folder and a link are ignored. Its trains are the rows whose first word is `train`.
- In the report, a line's file differs if any byte does. So trains that were only reordered, or a comment that was added by hand, give a section with no train rows.
- In a train's row, the report prints a tab as it is. Any other control character, and a byte that isn't UTF-8, is shown as a code such as `\u{1b}`. So that no two rows look alike, a written `\u{` is shown as `\u{5c}u{`.
- A link that was made by hand counts by where it leads. A set is a real folder in sets/ with a set's name, so a link to any other folder, or one that leaves DIR on its way, gives its day an empty one in the report. Its trains aren't shown as going, and if no line runs that day, `apply` removes the link without the report naming the day.
- The spelling of DIR can change the report. With `cur -> net`, a day's absolute link through `cur` leads to its set for `changes cur`, but to an empty folder for `changes net`. The advice about package.stet that's then printed can be ignored.

### Output and other runs
- If the output can't be written, as when its reader has gone, the run says so and exits with 2. `apply` has then changed nothing if it couldn't write the preview or the report, and has finished if only its last rows were lost.
- A second run on the same folder waits for a running `apply`, even one that's waiting for its output to be read. An unread `preview` or `changes` holds up nobody.
- `apply` waits while any `preview` or `changes` is reading the folder, so readers that keep overlapping can hold it off for as long as they go on.
