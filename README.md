# spacewent

The disk was half full on Monday and is nearly full on Friday. `spacewent` is a Linux command that tells you where the space went. It saves compact surveys of a tree, and explains the change between any two with a handful of folders. It knows files by their identity on disk, so a move isn't taken for new data.

## Try it
You need Stet and a C compiler. Run these commands from the project's top, to build the program and put it on this shell's PATH:

    stet build
    mkdir -p tmp/bin
    ln -sf ../main tmp/bin/spacewent
    PATH="$PWD/tmp/bin:$PATH"

Make a small tree in a scratch folder, and survey it:

    cd "$(mktemp -d)"
    mkdir -p demo/logs demo/build demo/downloads demo/videos
    head -c 1M /dev/urandom > demo/logs/app.log
    head -c 3M /dev/urandom > demo/build/app.o
    head -c 20M /dev/urandom > demo/downloads/film.mkv
    spacewent survey demo -o monday.survey

Now grow the log, delete the build and move the film. Then survey the tree again, and compare the two surveys:

    head -c 8M /dev/urandom >> demo/logs/app.log
    rm -r demo/build
    mv demo/downloads/film.mkv demo/videos/
    spacewent survey demo -o friday.survey
    spacewent compare monday.survey friday.survey

The last command prints this statement:

    Before  2027-01-06 16:21:46 UTC  24.0 MiB  in /…/demo  (disk 16% full)
    After   2027-01-06 16:21:46 UTC  29.0 MiB  in /…/demo  (disk 16% full)

    Grew          +8.0 MiB  +8,388,608  logs/
    Shrank        -3.0 MiB  -3,149,824  build/ (gone)
    Remainder          0 B           0
    Total change  +5.0 MiB  +5,238,784

    Moved         20.0 MiB  20,971,520  downloads/ -> videos/ (1 file)

The lines above `Total change` add up to it, and the film's move is no part of that sum. Your heading will have its own times and path, and say how full your disk is. The sizes vary a little by disk too. On this one a folder takes 4,096 bytes itself, so deleting `build/` freed that much more than 3 MiB. On tmpfs a folder takes none, so that line has -3,145,728 and the total is +5,242,880.

## Reading a statement
- Sizes are the space taken on disk, as `du -sx` counts it. The second figure on a line is exact, and is in bytes.
- `Grew` and `Shrank` name up to five folders in all, or as many as `--lines N` asks for, up to 100. A change that's spread out goes to the folder that holds it, and one that isn't goes to the culprit, however deep.
- `Remainder` is the change in all the other folders. Lines go unused only if at most 1% of the change is left there, counting each folder's own change without its sign.
- `Lost from view` has the folders that became unreadable or were covered by a mount, as in `home/bo/ (now: permission denied)`. `Came into view` is the reverse.
- A note lists the unreadable folders that aren't under `Lost from view`, since the space may be in them. It says `still` of those that the earlier survey couldn't read either, and `now` of the others.

A survey follows no symbolic link below the top, and stays on one file system. It needs a new file to save to, which only you can read.

The exit code is 0 for success, 1 for a failure, 2 for a wrong command line or a helper that can't start, and 3 if a survey was saved but some folders couldn't be read. A survey that can't be saved says why in one line. A closed pipe ends the program quietly with 141.

## Looking inside a folder
`--in FOLDER` explains just one folder, down to its large files. In the example, `spacewent compare monday.survey friday.survey --in logs` prints this below the heading:

    Inside  logs/

    Grew          +8.0 MiB  +8,388,608  files directly in logs/
    Remainder          0 B           0
    Total inside  +8.0 MiB  +8,388,608
    Elsewhere     -3.0 MiB  -3,149,824
    Total change  +5.0 MiB  +5,238,784

    Files grew    +8.0 MiB  +8,388,608  logs/app.log

- Write FOLDER as a statement prints it, escapes included, or as a full path at or below the later survey's top. Its last slash is optional, and `.` is the top. If neither survey has it, the exit code is 1.
- Lines are chosen as if FOLDER were the top, and those above `Total inside` add up to it. An obstacle above FOLDER keeps its line, and counts only FOLDER's contents. `Moved` has only what was or is in FOLDER, and a move in or out is no growth or shrinkage.
- The note lists the unreadable folders at, below or above FOLDER, and counts the others.
- The note on mount points lists each path at or below FOLDER that's one, as in `shm/ (still: another file system)`, since what's under it wasn't surveyed. It says `still` if it's one in both surveys, `now` if only in the later, and `before` if only in the earlier. Past `--lines` it ends with `and N more`, if that saves a line.
- `Files grew` and `Files shrank` each have up to `--lines` files that changed by at least 1 MiB, largest first. They're no part of the sum. A file that's `(new)` or `(gone)` counts in full, and any other by its change in size, under its later path. What's lost from view or came into it isn't listed.
- `(replaced)` is a new file at a gone one's path, with the difference. `(earlier name)` is one that has shrunk below 1 MiB, in the folder that it's in now. A file with several hard links is listed once, by its first name in the folder that it's booked to.
- A survey has the names of just the files that take at least 1 MiB on disk. One from an older version has none, and a note then replaces both lists. Older versions can't read a new survey.

## Seeing growth before a cleanup
If you deleted something before you asked why the disk was full, your own cleanup may take every line. `--growth-first` chooses the `Grew` lines first. Say that six folders each lost 60 MiB while `mail/` gained 50 MiB. With `--growth-first --lines 3`, the statement has these lines:

    Grew           +50.0 MiB   +52,428,800  mail/
    Shrank         -60.0 MiB   -62,914,560  c0/
                   -60.0 MiB   -62,914,560  c1/
    Remainder     -240.0 MiB  -251,658,240  in 4 other folders
    Total change  -310.0 MiB  -325,058,560

- Growth may take all of `--lines`. Shrinkage gets those that are left once at most 1% of the growth is outside the `Grew` lines. The growth is the change in what's directly in each folder, added up where it's positive. With `--in`, only that in or below FOLDER counts.
- A change that's spread out still goes to the folder that holds it, and a line still has its folder's whole change. So a `Grew` line is net of any cleanup inside it. A folder that shrank on balance is never a `Grew` line as a whole, and one that holds a `Grew` line is never a `Shrank` line as a whole. Their parts are named instead.
- If the lines run out while more than 1% of the growth is outside them, and some folder's own contents shrank, the statement ends with a note such as `48.8 MiB of growth is outside the Grew lines, most of it in mail/.` That's the deepest folder with more than half of that amount, and may be `./`.
- If no folder's own contents shrank, or none grew, the option changes nothing. Nor does it change the other sections, the file lists or the other notes.

## Limits
Two kinds of move look like shrinkage in one place or growth in another, and the statement has a note on each:
- A move into or out of a folder that's unreadable, or that a mount covers.
- A file that's both moved and modified, where there are no birth times.

With `--in`, such a file is listed as `(gone)` or `(new)`. With no birth times, so is one that's renamed inside its folder and modified, and that gets no note.

These may mislead too:
- A survey isn't a snapshot, so it can miss what moves while it runs.
- A deleted file that's still open looks freed.
- A file that's listed as `(gone)` or `(new)` may have one under 1 MiB at its path in the other survey, since that one's name isn't saved.
- A hard-linked file's growth shows in only one of its folders.
- A folder that changes during a survey may be lost from view, if it has over about 64 levels below it.
- Growth may "come into view" in a folder that moved into one that was unreadable, or took its name.

## What's proved
The program makes three promises, and each is proved of the whole tree's statement, for any two surveys:
1. **The figures add up.** The listed changes, including what was lost from view or came into it, and the remainder add up exactly to the change in total bytes.
2. **A move adds no growth.** A file that's recognized in both surveys adds only its change in size, wherever it went. If both found the same things unchanged, in whatever folders, nothing grows or shrinks. Limits has the moves that can't be recognized.
3. **A folder that became unreadable is lost from view, and isn't space freed.** It has a line in `Lost from view`, and what can no longer be seen in it counts in that section and not as shrinkage.

The proofs start from what the walk saw, and stop before printing, so those two steps are only tested. They don't rule out a panic or an endless loop. src/rules.stet and src/harm.stet define their terms exactly.

This much more is proved of the whole tree's statement:
- Each `Grew` or `Shrank` line has exactly what was added there, less what was freed there. No folder has two such lines, and none is inside a folder that's named as a whole.
- Lines go unused only if the folders that they leave out hold at most 1% of the change.
- The totals that moved, were lost from view and came into view are exact. A file with a reused inode and a different birth time is never a move.
- Each line of `Lost from view` names a path where the later survey was stopped, and why. The note's list has just the other unreadable folders. Each line of `Came into view` names a folder that the earlier survey couldn't see into.
- With `--growth-first`, there's a `Grew` line if any folder of the later survey grew in what's directly in it.

These are proved with or without `--in`:
- No folder is called `(new)` or `(gone)` if it was hidden from the other survey, and no path comes twice in `Lost from view` or twice in `Came into view`.
- Nothing is shown as freed if each thing in the earlier survey is either surely still there and no smaller, or missing from a place that the later one couldn't reach, with its inode found nowhere else. The same goes in reverse for growth.
- With `--growth-first`, no line shrinks while more than 1% of the growth is outside the `Grew` lines. The note on that growth comes just when it's due, and has the exact amount.

These are proved with `--in`, of whichever folder was found:
- Growth, shrinkage and the remainder add up to the figure that a line for the whole folder would have. Each `Grew` or `Shrank` line in or below it has the figure that it would have without `--in`.
- The list of mount points has just those at or below it, each with the right one of `still`, `now` and `before`.
- Each listed file has the path and the label that the surveys give it. Its figure is at least 1 MiB, and is exactly what it added less what it freed.

A survey is proved to count each inode that the walk saw once, at a size that it was seen to have, and nothing else. It records every link's folder, unless an inode was reused during the walk. Its saved bytes decode to the very survey that was encoded.

## What's only tested
Statements are tested against a plain model of a tree that changes at random, with hard links, mounts, unreadable folders, reused inodes and missing birth times. That model and smaller tests cover what the proofs don't:
- They check which folders are chosen, partly by trying every choice on small trees, and whether one that isn't hidden is `(new)` or `(gone)`.
- They check how the bytes that moved, were lost from view or came into it are split between lines, how many of them count for `--in`, and what a move's two ends are.
- They check that the file lists have just the folder's files, in order, with none missing or listed twice. They also check which names a survey saves, and how the path after `--in` is read.
- They check that a move which is taken for growth or shrinkage gets a note, whether an unreadable folder is `now` or `still` so, and which folder the note on growth names.
- They check that the printed figures add up, and that each unreadable folder and mount point is printed or counted.

The walk is tested on a simulated disk, with faults, mounts and changes during the walk, and on real files against `du`. That includes very long paths, files that are leased or can't be opened, and a helper that crashes, hangs, is deleted or is short of open files. No test makes a real mount.

Tests also check that a survey is saved whole or not at all through kills and power cuts, that a damaged one is refused, and that one from the first version is still read.

## What's checked as it runs
A survey's checksum and structure are checked each time that it's read, arithmetic is checked for overflow, and a birth time is used only if it came from the same device and inode as the file's size.

## The helper
A survey opens each file, without reading it, to learn its birth time. That makes a file server give up any write lease on the file, for which the survey waits up to 100 ms. A small helper finds the birth time of a file that can't be opened, and of an unreadable folder whose path is over about 4,096 bytes.

`stet build` writes the program to tmp/main and the helper to tmp/main.foreign. Keep the two together, and link to the program from your PATH. Neither command starts without the helper's folder, and the exit code is then 2. The helper runs in a sandbox, so the kernel has to support that (`stet doc FOREIGN.sandbox`).

If the helper fails during a walk, the survey goes on, and counts that file or folder as one with no birth time. Stet's runtime prints a report of a crash. A survey runs as two `spacewent` processes and the helper. Killing either of the two can end it with nothing saved.

## How long it takes
- A survey of a million files on tmpfs took 7 s and 180 MB of memory, and saved 10 MB. Comparing two took under a second.
- A file that needs the helper takes about twice as long as another.
- A survey's time grows with the square of the depth, so 5,000 levels take 3 to 8 s.
- Looking inside half a million folders, where a million large files were deleted and as many were new, took 5 s and 900 MB.
- Comparing half a million changed folders with `--growth-first --lines 100` took up to 3 s and 290 MB.

## The code
- src/scan.stet walks a tree, and asks src/inspector.stet what each entry is. src/survey_file.stet saves the survey.
- src/comparison.stet lays two surveys over each other. `draw_up` in src/statement.stet makes every section of a statement from that, for the whole tree or for the folder that src/inside.stet gives it.
- src/report.stet prints a statement, with the notes from src/notes.stet.
- The claims are written in the words of src/rules.stet, src/line_rules.stet and src/harm.stet, and src/proofs/ has the lemmas. `stet prove` proves them.
- For tests, src/samples.tests builds small surveys, src/worlds.tests draws random trees, src/model.tests says what their statements should be, and src/outputs.tests reads back the real ones. `stet test --scripts` runs all the tests.

NOTES.md has the rules that must always hold, and the finer ones.
