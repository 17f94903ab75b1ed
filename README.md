# dayfolders

Builds each operating day's folder from base timetables and temporary changes. Identical days share a folder, and files that no longer govern any date are shelved.

## Running it

`stet build` writes the program to tmp/main. To try it on the example, which is the timetable year 2027:

    cp -r example tmp/bern
    tmp/main preview tmp/bern                         # shows the daily sets, and changes nothing
    tmp/main preview tmp/bern --at 2027-03-22T00:20   # the same, as of another Swiss time
    tmp/main apply tmp/bern                           # shows them, links the days and shelves files

The exit code is 0 if all is well, 1 if some days are blocked (`apply` still builds the others), and 2 for an error. If `apply` is interrupted, run it again.

    timetables/works.txt             your files
    days/2027-03-06                  a link to that day's set
    sets/3960f007dcc47058/S1.txt     one file for each running line
    shelf/new-year.txt               retired files; move one back to use it again
    first-open-day                   a date that `apply` keeps; it never rebuilds an earlier day

A line's file in a set is a read-only copy of that line's trains from the governing file, which its first row names. Make your edits in timetables/, and run `apply` again.

## A timetable file

    # Track renewal beyond Münsingen
    priority 20
    runs 2027-03-06..2027-03-21 sat,sun
    except 2027-03-14
    requires works-bus.txt

    line S1
    train 15101 05:16 05:33 Bern - Münsingen
    train 15199 23:46 00:03 Bern - Münsingen

| Row | Meaning |
|-|-|
| `priority N` | For each line and day, the highest priority governs. A tie for it blocks the day. |
| `runs DATES` | A date or a range, with optional weekdays such as `mon-fri` or `sat,sun`. |
| `except DATES` | Dates to leave out, written in the same way. |
| `requires FILE` | On any day when this file governs a line, that file has to govern all of its own lines, or the day is blocked. |
| `line NAME` | Starts a line's trains. A line without trains is closed. |
| `train NUMBER DEPARTURE ARRIVAL …` | Any text may follow the times. |

Files are UTF-8. Each needs `priority`, `runs` and `line`, and every row but `priority` may be repeated. The first four kinds come before the first `line`.

A train belongs to the day on which it starts, so Sunday's 23:46 above is in Sunday's folder though it arrives on Monday. For a night train that also *leaves* after midnight, count on past 24:00: `25:10` is 01:10 that night. Times go up to `47:59`.

## What's proved, and what's tested

Proved, for any timetables:
- Every remaining date in a calendar is decided. Unless it's blocked, each running line gets exactly one file, which outranks all the others, and each of those files has its companions.
- A tie for the highest priority blocks its day, and a day is only blocked by a tie or by a companion that doesn't apply.
- No file that's chosen for the shelf governs, or ties for, any line on any remaining date. Shelving doesn't delete or replace a file.
- A day doesn't count as past until its last train is due to have arrived, and no link of a past day is chosen to be changed.
- `apply` finishes building the sets before it changes a link, and finishes the links before it shelves. `preview` only reads.

Only tested:
- Reading the files and the clock, which dates are in a calendar, and which of a line's trains arrives last.
- That identical days share a set, and that the files which can be retired are. Both are compared with a model on generated networks.
- The preview's text, and that the folders, links and shelf on disk match the decisions. That includes kills, power cuts, disk errors and two runs at once: each day has its whole old folder or its whole new one, though an interrupted run may leave some days old and some new.

A year of 500 lines and 2,500 files, in which every day is different, takes about 5 seconds to build. NOTES.md has the choices that were made where SPEC.md is silent.
