# Reviews

## 2027-01-08, of 74100ce

Tried on the built program: odd dates for `--until` and `--at`, odd file names and train text, links in the place of each folder, links made by hand, a file cut short, a file twice, one project inside another, a full output, kills and two runs at once on 500 lines, and calendars up to the year 9999. Some 64,000 random rounds of edits, damaged sets, `changes` and `apply`, with and without `--until` and `--approved`, agreed with a model written apart from the project's. None of those rounds had a link that led through another link.

Three bugs were seen. The first and third need a link that was made by hand. Unless it says otherwise, each case below starts from this, with `dayfolders` for the built program:

    mkdir -p net/timetables
    printf 'priority 0\nruns 2127-03-01..2127-03-10\nline S1\ntrain 1 05:16 05:48 Bern\n' > net/timetables/regular.txt
    dayfolders apply net

### Bug 1. An approved apply changes or empties a past day that links through an open day

A day was pointed at another day by hand, to run that day's service, and has since passed.

    ln -s 2127-03-02 net/days/2027-01-03
    sed -i s/05:16/05:17/ net/timetables/regular.txt
    dayfolders changes net > ok.txt
    dayfolders apply net --approved ok.txt
    cat net/days/2027-01-03/S1.txt

- **Right:** the past day still has 05:16, or the run refuses, as it does for such a link after `--until`. Rule 10 in NOTES.md lets no day's trains change except as the report says. Its one exception is the repair of a set, and no set is damaged here.
- **Seen:** the report names only 2127-03-01..2127-03-10, and the run exits with 0. The past day now has 05:17, and the set that it had is deleted. Add `except 2127-03-02` and approve that too, and the past day's link leads to nothing, against rule 7. A plain `apply` also gives the past day 05:17.

### Bug 2. With a calendar that has no real end, a few weeks take over a minute

9999-12-31 is a usual way to write "until further notice", since the format has no other.

    mkdir -p open/timetables
    for n in $(seq 500); do for w in mon-fri sat sun; do
      printf "priority 0\nruns 2027-01-01..9999-12-31 $w\nline L$n\ntrain 1 05:16 05:48 Bern\n" > open/timetables/L$n-$w
    done; done
    dayfolders preview open --until 2027-01-31

- **Right:** an answer in seconds, since the run deals with 25 days. If the calendars end on 2027-12-31, the very same preview takes 0.02 s.
- **Seen:** `preview`, `changes` and `apply` each took about 74 s (three at once, on four cores). The network of test/size.sh, moved to 2027, previews January in 0.1 s. That became 39 s with just one base file ending on 9999-12-31, and 89 s with all 500. With 2099-12-31 it was 0.7 s. The answers were right.

### Bug 3. An approved apply is refused because a later link's path has a date in it

    mkdir -p net/manual/2127-03-01
    ln -sfn ../manual/2127-03-01 net/days/2127-03-09
    sed -i s/05:16/05:17/ net/timetables/regular.txt
    dayfolders changes net --until 2127-03-05 > ok.txt
    dayfolders apply net --until 2127-03-05 --approved ok.txt

- **Right:** the five days are published, and the later link is left alone, as the ticket says. NOTES.md refuses only if a later link leads through an earlier day's link, and this one doesn't.
- **Seen:** it exits with 2 and publishes nothing, saying "a day after --until links to 2127-03-01 and would change with it", which is untrue. The same happens if the project's own folder is named 2127-03-01, and the later day has an absolute link straight to a set.

### For the owner to decide

NOTES.md allows each of these. All were seen, and each could hurt a user. The first needs only ordinary use of `--until`.

1. **A draft can shelve a file that's still published.** Publish holiday.txt for 03-09, add a draft with a higher priority for 03-08..03-10, and approve `--until 2127-03-05`. The report is just "Days changed: 0", and holiday.txt is shelved. If the draft is then dropped, the next `apply` gives the holiday regular service, and nothing mentions the shelved file. Should a file stay until what outranks it has been published?
2. **An approved apply deletes files that the report never shows.** Put notes.txt, or s9.txt with a train in it, in an open day's folder. The report is "Days changed: 0", and the approved run deletes both for good.
3. **A day that links to a folder outside sets/ is misreported.** Link 03-02 and 03-11 to `../manual`, whose S1.txt has a train. The report doesn't show that train going, and doesn't name 03-11 at all. The approved run replaces one link and removes the other.
4. **A day after `--until` can lose its folder, with exit code 0.** With `days/2127-03-10 -> ../summer` and `summer -> sets/NAME`, an approved edit up to 03-09 deletes the set. With `2127-03-09 -> 2127-03-01`, a plain `apply --until 2127-03-05` that unlinks 03-01 leaves 03-09 leading to nothing.
5. **A stray copy withdraws everything.** With regular.txt.bak beside regular.txt, a plain `apply` finds a tie on every day, removes all ten links and deletes the set. It does say so, and exits with 1.
6. **A night train that's cancelled after 05:00 stays published.** With a train at 29:30 to 31:00, add `except 2127-03-02`. `changes --at 2127-03-03T05:10` says "Days changed: 0", though that day's folder still has the train, which leaves in 20 minutes.

## 2027-01-08, a second review of the same code

The three bugs above are still open. This review tried other things on the built program:
- 30,000 random previews, read back into days and compared with a new model. They had companions, ties, closed days, `--at` on each side of a last arrival, both changes of the clocks, a leap day and a new year. All agreed.
- A disk error, a refusal, a full disk or Ctrl-C at each file call of an approved `apply`, on a real disk, and a disk that can't swap, hard-link or lock. That found bug 4. In 2,675 such runs where no day was leaving the damaged set, every day stayed whole and the next run finished.
- Empty, repeated and misplaced options, odd paths for DIR, closed outputs, `changes` piped into `apply`, other values of TZ, and odd priorities and times.
- A year of 5,000 lines and 25,000 files (6 s to preview), one of 2,000 lines that each need a companion (16 s), calendars written date by date, a year published week by week, and a copy that has lost its hard links.

One more bug was seen. It's a small one, which needs both an edit by hand and a failed run. Each case starts from the same `net` as above.

### Bug 4. A failed approved apply leaves a day with trains that are neither its old nor its new ones

A train was retimed by hand in the published folder. A works file then keeps that time for 03-05, and the run fails partway. Here a limit on file size stands in for a full disk.

    sed -i s/05:16/05:20/ net/days/2127-03-05/S1.txt
    printf 'priority 9\nruns 2127-03-05\nline S1\n' > net/timetables/works.txt
    seq -f 'train %g 05:20 05:48 Bern' 100 >> net/timetables/works.txt
    dayfolders changes net > ok.txt
    (trap '' XFSZ; ulimit -f 1; dayfolders apply net --approved ok.txt > /dev/null)
    cat net/days/2127-03-05/S1.txt

- **Right:** train 1 leaves at 05:20 on 03-05. It does in both the old folder and the new one, and the report has no row for it on that day. Rule 10 lets no open day's trains change except as the report says, and README.md says that after a disk error each day has its whole old folder or its whole new one.
- **Seen:** the run exits with 2, and 03-05 now has train 1 at 05:16, which nobody approved for that day. It stays so until another `apply` succeeds, and ok.txt no longer fits.

### More for the owner to decide

NOTES.md allows each of these, or is silent. All were seen. Cases 7 to 10 need no change by hand outside timetables/.

7. **A mistyped end date can end regular service.** Apply a closure of S1 for 03-01..03-20, correct that to 03-02, and apply again. The first run shelves regular.txt. The second unlinks 03-03..03-10 and exits with 0. Its preview doesn't name those days, even under "No line runs", and doesn't mention the shelf. This is like case 1, but needs no `--until`.
8. **A night train that's written by the clock doesn't keep its day open.** After a train at 23:46, add `train 4 04:50 05:40`. It's taken as the morning before, with no warning. So `preview --at 2127-03-11T05:10` has 03-10 over and regular.txt to be shelved, while that train is under way.
9. **A train that runs while the clocks go back can't be given its real times.** On the night of 2027-10-30, one may leave at 02:45 and arrive 30 minutes later, at 02:15. `train 9 26:45 26:15` stops the run with "the train has to arrive by the end of the next day".
10. **A day's folder is emptied under whoever is reading it.** `cd` into a day's folder, and then edit its timetable and `apply`. The old set is deleted at once, so `ls` succeeds and shows no lines. README.md gives no safe way to read a whole day.
11. **Tidying past links into a subfolder loses those days for good.** With a working link `days/2026/2026-12-30 -> ../../sets/NAME`, the next edit and `apply` delete the set, without a word. Any other folder in sets/ whose name is 16 digits, such as 2127030121270310, is deleted too.
12. **An edit by hand to an open day can stay in a past day that has another set.** Make an open day's S1.txt writable, and append a train. A past day that shares that file by a hard link gets the train too. `apply` then mends the open days and not the past one, and says nothing of either.
13. **Readers can hold off `apply`.** With three loops of `changes` on 500 lines, an `apply` didn't finish until they stopped, 40 s later. While it waited, it advised "end the run that has it", and spoke of WASI.
14. **The spelling of DIR can change the report.** With `cur -> net`, and a day linked by hand to its own set by an absolute path through `cur`, `changes cur` reports 0 days changed and `changes net` reports 1. The second also prints advice about package.stet.
