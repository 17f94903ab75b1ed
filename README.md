# dayfolders

dayfolders is a command for Swiss train schedulers, who keep separate timetable files for regular service, holidays and construction work. It works out which file governs each line on each day, and publishes a folder for that day with one file for each running line. Days with the same files share one folder, which is called a *set*. Files that no longer govern any day are moved to a *shelf*.

## An example

Run `stet build` in this folder, which writes the program to tmp/main. Then you can run the commands below as they're shown. The example is set in March 2127, so that none of its days has passed.

**1. Put the files in a folder called timetables/.** Here, works cut the S1 short on the weekends. Their file outranks regular service, and requires the file for the replacement bus.

```console
$ rm -rf tmp/bern && cp -r example tmp/bern
$ cat tmp/bern/timetables/regular.txt
# Regular service
priority 0
runs 2127-03-01..2127-03-31

line S1
train 15101 05:16 05:48 Bern - Thun
train 15199 23:46 00:18 Bern - Thun

line S3
train 15301 05:30 06:08 Bern - Biel/Bienne
$ cat tmp/bern/timetables/works.txt
# Track renewal beyond Münsingen, on the weekends
priority 20
runs 2127-03-01..2127-03-31 sat,sun
requires works-bus.txt

line S1
train 15101 05:16 05:33 Bern - Münsingen
train 15199 23:46 00:03 Bern - Münsingen
```

The folder also has works-bus.txt, with the line EV1, and new-year.txt, whose only date is long past.

**2. Preview the sets.** This changes nothing. `--at` gives a Swiss time to use in place of now, and you can leave it out.

```console
$ tmp/main preview tmp/bern --at 2127-03-01T12:00
From operating day 2127-03-01: 2 distinct sets

Set 20051fc987241c93, 21 days:
  regular.txt: S1, S3
  on 2127-03-03..2127-03-31 mon-fri

Set 3960f007dcc47058, 10 days, like the first except:
  works-bus.txt: EV1
  works.txt: S1
  on 2127-03-01..2127-03-30 sat,sun

To shelve, with no remaining date to govern:
  new-year.txt
```

**3. Save a report of what would change, and read it.** This changes nothing either.

```console
$ tmp/main changes tmp/bern > tmp/report.txt
```

**4. Approve that report, and publish it.** `apply` prints the report again, down to "Days changed", and then says what it has done.

```console
$ tmp/main apply tmp/bern --approved tmp/report.txt
EV1: (none) -> works-bus.txt
  + train 95101 05:38 06:05 Münsingen - Thun
  + train 95199 24:08 24:35 Münsingen - Thun
  on 2127-03-01..2127-03-30 sat,sun

S1: (none) -> works.txt
  + train 15101 05:16 05:33 Bern - Münsingen
  + train 15199 23:46 00:03 Bern - Münsingen
  on 2127-03-01..2127-03-30 sat,sun

S1: (none) -> regular.txt
  + train 15101 05:16 05:48 Bern - Thun
  + train 15199 23:46 00:18 Bern - Thun
  on 2127-03-03..2127-03-31 mon-fri

S3: (none) -> regular.txt
  + train 15301 05:30 06:08 Bern - Biel/Bienne
  on 2127-03-01..2127-03-31

Days changed: 31

To shelve, with no remaining date to govern:
  new-year.txt

Linked 31 days, and unlinked 0.
Shelved 1 file.
```

**5. Read a day's folder.** March 8 is a Saturday, so it has the works and their bus.

```console
$ ls -1 tmp/bern/days/2127-03-08/
EV1.txt
S1.txt
S3.txt
$ cat tmp/bern/days/2127-03-08/S1.txt
# from works.txt
line S1
train 15101 05:16 05:33 Bern - Münsingen
train 15199 23:46 00:03 Bern - Münsingen
```

A line's file is a read-only copy of that line's trains from the governing file, which its first row names. To change it, edit the files in timetables/, and go through the steps again from the second.

## A timetable file

| Row | Meaning |
|-|-|
| `priority N` | For each line and day, the highest priority governs. A tie for it blocks the day. |
| `runs DATES` | A date or a range, with optional weekdays such as `mon-fri` or `sat,sun`. |
| `except DATES` | Dates to leave out, written in the same way, as in `except 2127-03-16`. |
| `requires FILE` | On any day when this file governs a line, that file has to govern all of its own lines, or the day is blocked. |
| `line NAME` | Starts a line's trains. A line without trains is closed. |
| `train NUMBER DEPARTURE ARRIVAL …` | Any text may follow the times. |

Files are UTF-8. Each needs `priority`, `runs` and `line`, and every row but `priority` may be repeated. The first four kinds come before the first `line`.

A train belongs to the day on which it starts, so a Sunday's 23:46 is in Sunday's folder though it arrives on Monday. For a night train that also *leaves* after midnight, count on past 24:00: `25:10` is 01:10 that night. Times go up to `47:59`.

## The commands

| Command | What it does | Options |
|-|-|-|
| `preview DIR` | Shows the sets, and the files to shelve. | `--at`, `--until` |
| `changes DIR` | Reports the trains that `apply` would change. | `--at`, `--until` |
| `apply DIR` | Publishes the days, and shelves files. Without `--approved`, it prints the preview and goes ahead. | `--approved`, `--until` |

All three deal only with *open* days, which are those that are neither over nor closed. A day is *over* once it's 05:00 Swiss time the next morning and all of its trains are due to have arrived. Once `apply` has found a day over, that day is *closed*, and is never built again.

A day is *blocked* if two files tie for one of its lines, or if a file that governs lacks a *companion*, which is a file that it requires. A blocked day gets no folder, and loses the one that it had, even if it's today. The other days are still published.

The exit code is 0 if all is well, 1 if some days are blocked, and 2 for an error. If `apply` is interrupted, run it again. If it was an approved run, and has changed some days already, it needs a new report.

A year of 500 lines and 2,500 files, in which every day is different, takes about 5 seconds to build, and under 2 to report an edit.

After an `apply`, DIR holds these:

    timetables/works.txt             your files
    days/2127-03-08                  a link to that day's set
    sets/3960f007dcc47058/S1.txt     one file for each running line
    shelf/new-year.txt               retired files; move one back to use it again
    first-open-day                   a date, before which all days are closed

### The report

`changes` compares what's really in each open day's folder with what `apply` would publish, and has a section for each line that would differ:

    S1: regular.txt -> works.txt
      - train 15199 23:46 00:18 Bern - Thun
      + train 15199 23:46 00:03 Bern - Münsingen
      on 2127-03-01..2127-03-30 sat,sun

The heading has the published source and the new one. `(none)` means that the folder lacks the line, and `?` that its file names no source. The report also lists closed days, blocked days and those of them that would lose their link, and ends with the number of days changed.

If the saved report isn't exactly what `changes` would print now, even just because a day has ended, `apply --approved` changes nothing and exits with 2. CR LF counts as LF.

An approval covers the report alone. `apply` also shelves files as usual, and deletes stray files in an open day's folder, though the report lists neither.

### Publishing up to a date

    tmp/main changes tmp/bern --until 2127-03-15 > tmp/report.txt
    tmp/main apply tmp/bern --until 2127-03-15 --approved tmp/report.txt

With `--until`, `preview`, `changes` and `apply` deal only with the open days up to and including that operating day, night trains and all. Only those days are shown and counted, and the exit code is 1 only if one of them is blocked. A later day keeps the link that it has, even if that's out of date, and gets none if it has none. A file stays if it has a later day in its calendar, even one on which it's outranked, and so do the files that it requires. The others are shelved as usual.

The run takes about as long however far the calendars go on, so you can end one on 9999-12-31 for "until further notice". The date isn't remembered, and may be beyond every calendar. If it's before the first open day, the run changes nothing and exits with 2.

### When a shelved file is needed again

A shelved file may be missed later, as when a closure that outranked it is cut short. The preview and the report then say so, after any blocked days:

    Shelved, but would govern: regular.txt
      on 2127-03-03..2127-03-10

Those are the open days of its calendar on which, for one of its lines, it has a higher priority than every file in timetables/. Nothing is moved back for you, and the exit code isn't affected.

### Links that you make by hand

A past day, or one after `--until`, may have been linked by hand so that it leads through another day's link, as `2127-01-03 -> 2127-03-02` does. If `apply` would make, change or remove that link, it changes nothing, names both days and exits with 2, with or without `--approved`. Point the first day straight at its set, and run it again.

To find this, a day's link is followed through any links inside the folder, up to the 40 that Linux follows. It may be absolute, or go up with `..` and come back, so long as it spells the folder's real path, which `pwd -P` prints there. These aren't followed, so a day that depends on one can still change with another day, or lose its set:
- A path that goes anywhere else outside the folder, such as through a link to the folder or to one above it.
- A path through a folder that you may not search.
- Links inside a day's folder, or in a subfolder of days/.

## What's proved

The rules below are proved for any timetables. The proofs start from what was read, and stop at the calls that make a link, remove one or move a file. They suppose that nobody else changes the folder meanwhile. "The run's days" are the open ones, up to any `--until`.

**Which file governs a day**
- A file runs on a date exactly if a `runs` period has that date and its weekday, and no `except` period does.
- Each of the run's days that's in a calendar is decided. Unless it's blocked, each running line gets exactly one file, which outranks all the others, and each of those files has its companions.
- A tie for the highest priority blocks its day. A day is only blocked by a tie, or by a companion that doesn't apply.
- No `requires` row is lost when a file is read.

**When a day is over**
- A day is over once it's 05:00 the next morning and all of its trains are due to have arrived, and not before. That counts every `train` row now in the day's timetable files, but not a train that's only left in its published folder.
- An arrival that's written earlier than its departure counts as after midnight.

**What `apply` publishes**
- If it ends without an error, each of the run's days is linked to its set, or has no link if it's blocked or no line runs. It makes or removes no other dated link.
- Of the days that one run publishes, two have the same set exactly if the same files govern their lines.
- It has built a set, or found it intact, before it links a day to it. It finishes the links before it shelves files or removes unused sets.
- Building and removing sets changes nothing outside sets/. `preview` and `changes` only read.

**Past days, and days after `--until`**
- No link is changed for a day that's over, or that's before the date in first-open-day. That date never goes back, and is saved before any link or timetable is touched.
- With `--until`, each day's files are chosen by the same rules as without it. No later link is made, changed or removed, and no later day is decided or counted as blocked. If the date is before the first open day, nothing is changed.
- If a past or later day was found to lead through another day's link, that link stays too. Following the links is only tested. Such a day's trains can still change if a shared set is repaired, as NOTES.md says.

**The shelf**
- No file that's shelved governs, or ties for, any line on a day that isn't over, even after `--until`. None has a day after `--until` in its calendar, or is required by a file that has.
- If `apply` ends without an error, it has shelved every other file that governs no open day. But some may stay while a day is blocked, or was closed before it was over.
- Shelving doesn't delete or replace a file.
- The days that are found for a shelved file are exactly those of the run on which it would outrank every timetable for one of its lines. Reading the shelf and printing those days are only tested.

**The report and its approval**
- Blocked days aside, a line is found changed on exactly the days when its published file differs from its planned one.
- Taking away the trains that go and adding those that come gives just the new trains, repeats included. No train both goes and comes.
- With `--approved`, nothing is changed unless the saved text is the report. That report is made from the very timetables that are then built, from the sets that the days end up with, and from folders that were read after the lock was taken.

Two more rules are checked as the program runs: that first-open-day isn't later than today, and that the timetables haven't changed just before any are shelved.

## What's only tested

**Reading**
- `--until`, `--approved` and `--at` are passed on from the command line, and `preview` and `changes` deal with the same days as `apply`.
- No timetable file is overlooked, and each row ends where it should. A file has the dates, priority, lines and trains that it gives, and no companions but those that it names.
- The Swiss time and the existing links are read rightly, and first-open-day reads back as it was saved.

**What ends up on the disk**
- A set's folder has the right files. It's named by its contents, and so is shared with past days. It's kept for as long as it's linked.
- Shelving changes no open day's files. A blocked or closed day keeps the right files, beyond those that have it in their calendars.
- The disk is compared with a model after each run of a generated history, in which files are edited, the clock moves on or back, and runs stop at different dates. Those files have weekdays, exceptions, two companions and night trains.
- Past and later days keep their sets and trains, and `apply` refuses just when it has to. Both are compared with a model, on generated tangles of links. An approved `apply` repairs no set for a later day.

**The output**
- The preview's text and the exit code are tested, and so is what happens if the output fails or isn't read.
- So is the rest of the report: reading the published folders, working out the planned ones, finding a file's source and trains, and the wording and order of the rows. The whole report is compared with a model in the generated histories, where no day may be reported as changed straight after an `apply`.

**When things go wrong**
- After a kill, a power cut, a disk error or two runs at once, each day has its whole old folder or its whole new one, though an interrupted run may leave some days old and some new. The power is also cut at each step over generated tangles of links and damaged sets. NOTES.md has an exception for disks such as NFS.
- An approved `apply` publishes nothing else if a timetable is edited at any point of its run, or if another `apply` runs at the same time.

## Where to read more

SPEC.md is the owner's brief. NOTES.md has the rules that must always hold, and the finer rules and limits. In the code, start with src/main.stet and src/apply.stet. The tests that run the whole program are in src/end_to_end/, by subject. To check a change, run `stet prove --thorough` and `stet test --thorough --scripts`.
