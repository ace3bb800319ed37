# spacewent

The disk was half full on Monday and is nearly full on Friday. `spacewent` saves compact surveys of a tree on Linux, and explains the change between any two with a handful of folders. It knows files by their identity on disk, so a move isn't taken for new data.

## Use
`stet build`, which needs a C compiler, writes the program to tmp/main and its helper to tmp/main.foreign. Keep the two together, and link to the program from your PATH as `spacewent`. Neither command starts without the helper's folder, and the exit code is then 2. The helper runs in a sandbox, so the kernel has to support that (`stet doc FOREIGN.sandbox`). Then, for a folder named `data`:

    spacewent survey data -o monday.survey
    spacewent survey data -o friday.survey
    spacewent compare monday.survey friday.survey
    spacewent compare monday.survey friday.survey --lines 10
    spacewent compare monday.survey friday.survey --in home
    spacewent compare monday.survey friday.survey --growth-first

A statement looks like this:

    Before  2027-01-06 06:07:06 UTC  611.1 MiB  in /data  (disk 14% full)
    After   2027-01-06 06:07:06 UTC    1.3 GiB  in /data  (disk 15% full)

    Grew            +700.0 MiB  +734,007,296  var/log/app/
                    +240.2 MiB  +251,826,176  home/ann/.cache/ (new)
    Shrank          -120.0 MiB  -125,833,216  tmp/build/ (gone)
    Lost from view   -80.0 MiB   -83,890,176  home/bo/ (now: permission denied)
    Remainder         +1.3 MiB    +1,359,872  in 2 other folders
    Total change    +741.5 MiB  +777,469,952

    Moved            400.0 MiB   419,434,496  home/ann/downloads/films/ -> home/ann/videos/films/ (1 file)

    Note: Unreadable folders: 1 before, 3 after. What changed in them is unknown,
    and a move into or out of one looks like shrinkage or growth.
      home/secret/ (now: permission denied)
      vault/ (still: permission denied)

- Sizes are the space taken on disk, as `du -sx` counts it. The second figure is exact, and the lines above `Total change` add up to it.
- Up to five changed folders are named, or `--lines N`, which goes up to 100. A change that's spread out goes to the folder that holds it, and one that isn't goes to the culprit, however deep. Lines go unused only if at most 1% of the change is left in the remainder, counting each folder's own change without its sign.
- The note lists the unreadable folders that aren't under `Lost from view`, since the space may be in them. It says `still` of those that the earlier survey couldn't read either.
- A survey follows no symbolic link below the top, and stays on one file system. It needs a new file to save to, which only you can read.
- If the helper fails during a walk, the survey goes on, and counts that file or folder as one with no birth time. Stet's runtime prints a report of a crash. A survey that can't be saved says why in one line, and exits with 1.
- The exit code is 0 for success, 1 for a failure, 2 for a wrong command line or a helper that can't start, and 3 if a survey was saved but some folders couldn't be read. A closed pipe ends it quietly with 141.

A survey of a million files on tmpfs took 7 s and 180 MB of memory, and saved 10 MB. Comparing two took under a second. A survey isn't a snapshot, so it can miss what moves while it runs. It opens each file, without reading it, to learn its birth time, and that makes a file server give up any write lease on it, for which it waits up to 100 ms. The helper finds the birth time of a file that can't be opened, which takes about twice as long, and of an unreadable folder whose path is over about 4,096 bytes. Time grows with the square of the depth, so 5,000 levels take 3 to 8 s.

## Looking inside a folder
`--in FOLDER` explains just one folder, down to its large files. With `--in home --lines 1`, this follows the heading:

    Inside  home/

    Grew          +300.0 MiB  +314,580,992  home/u7/dl/ (new)
    Remainder     +180.0 MiB  +188,743,680  in 60 other folders
    Total inside  +480.0 MiB  +503,324,672
    Elsewhere      -20.0 MiB   -20,971,520
    Total change  +460.0 MiB  +482,353,152

    Files grew    +300.0 MiB  +314,572,800  home/u7/dl/iso (new)

- Write FOLDER as a statement prints it, escapes included, or as a full path at or below the later survey's top. Its last slash is optional, and `.` is the top. If neither survey has it, the exit code is 1.
- Lines are chosen as if FOLDER were the top, and those above `Total inside` add up to it. An obstacle above FOLDER keeps its line, and counts only FOLDER's contents. `Moved` has only what was or is in FOLDER, and a move in or out is no growth or shrinkage.
- The note lists the unreadable folders at, below or above FOLDER, and counts the others.
- The note on mount points lists each path at or below FOLDER that's one, as in `shm/ (still: another file system)`, since what's under it wasn't surveyed. It says `still` if it's one in both surveys, `now` if only in the later, and `before` if only in the earlier. Past `--lines` it ends with `and N more`, if that saves a line.
- `Files grew` and `Files shrank` each have up to `--lines` files that changed by at least 1 MiB, largest first. They're no part of the sum. A file that's `(new)` or `(gone)` counts in full, and any other by its change in size, under its later path. What's lost from view or came into it isn't listed.
- `(replaced)` is a new file at a gone one's path, with the difference. `(earlier name)` is one that has shrunk below 1 MiB, in the folder that it's in now. A file with several hard links is listed once, by its first name in the folder that it's booked to.
- A survey has the names of just the files that take at least 1 MiB on disk. One from an older version has none, and a note then replaces both lists. Older versions can't read a new survey.

Looking inside half a million folders, where a million large files were deleted and as many were new, took 5 s and 900 MB.

## Seeing growth before a cleanup
If you deleted something before you asked why the disk was full, your own cleanup may take every line. `--growth-first` chooses the `Grew` lines first. With `--lines 3`:

    Grew           +50.0 MiB   +52,428,800  mail/
    Shrank         -60.0 MiB   -62,914,560  c0/
                   -60.0 MiB   -62,914,560  c1/
    Remainder     -240.0 MiB  -251,658,240  in 4 other folders
    Total change  -310.0 MiB  -325,058,560

- Growth may take all of `--lines`. Shrinkage gets those that are left once at most 1% of the growth is outside the `Grew` lines. The growth is the change in what's directly in each folder, added up where it's positive. With `--in`, only that in or below FOLDER counts.
- A change that's spread out still goes to the folder that holds it, and a line still has its folder's whole change. So a `Grew` line is net of any cleanup inside it. A folder that shrank on balance is never a `Grew` line as a whole, and one that holds a `Grew` line is never a `Shrank` line as a whole. Their parts are named instead.
- If the lines run out while more than 1% of the growth is outside them, and some folder's own contents shrank, the statement ends with a note such as `48.8 MiB of growth is outside the Grew lines, most of it in mail/.` That's the deepest folder with more than half of that amount, and may be `./`.
- If no folder's own contents shrank, or none grew, the option changes nothing. Nor does it change the other sections, the file lists or the other notes.

Comparing half a million changed folders this way, with `--lines 100`, took up to 3 s and 290 MB.

## Limits
Two kinds of move look like shrinkage in one place or growth in another, and the statement has a note on each:
- A move into or out of a folder that's unreadable, or that a mount covers.
- A file that's both moved and modified, where there are no birth times.

With `--in`, such a file is listed as `(gone)` or `(new)`. With no birth times, so is one that's renamed inside its folder and modified, and that gets no note.

These may mislead too:
- A deleted file that's still open looks freed.
- A hard-linked file's growth shows in only one of its folders.
- A folder that changes during a survey may be lost from view, if it has over about 64 levels below it.
- Growth may "come into view" in a folder that moved into one that was unreadable, or took its name.

A survey runs as two `spacewent` processes and the helper. Killing either of the two can end it with nothing saved.

## What's proved
The proofs start from what the walk saw, and stop before printing. They cover the calls that return, so they don't rule out a panic or an endless loop. They use three terms, which src/rules.stet and src/harm.stet define exactly:
- A file or folder is *recognized* if both surveys found it, by the rule in NOTES.md on when two items are the same. Otherwise it counts as new or gone, even if it really moved (see Limits).
- A folder is *hidden* if the other survey found it unreadable or covered by a mount, at its path or at the one that it moved to. So are its subfolders, unless that survey found them at the same path anyway.
- A file or folder is *kept* if the later survey found it anywhere, with the same birth time and no smaller. If neither survey has its birth time, its size and modification time have to be the same. It's also kept if its inode is missing, and that survey was stopped on the way to where it was.

Of a statement without `--in`, for any two surveys, with or without `--growth-first`:
- The changes, what's lost from view, what came into view and the remainder add up exactly to the change in total bytes.
- Each `Grew` or `Shrank` line has exactly what was added there, less what was freed there. A recognized file adds only its change in size, wherever it went.
- No such line is `(new)` if the later survey's folder there is hidden, or `(gone)` if one of the earlier survey's is. That holds with `--in` too.
- No folder has two such lines, and none is inside a folder that's named as a whole.
- If there are fewer such lines than were asked for, the folders that they leave out hold at most 1% of the change.
- If everything is kept, no line shrinks and the remainder isn't negative. The same goes in reverse for growth. So if both surveys found the same things unchanged, in whatever folders, every such figure is zero.
- The total that's lost from view is exactly what's missing and had a link in a hidden folder. Each of its lines names a path where the later survey was stopped, and why.
- A readable folder that became unreadable has such a line, under its later path. One that became hidden in another way has one too, unless its parent is hidden.
- The note's list has every other unreadable folder of the later survey, with its path and reason, and nothing else.
- The total that came into view is exactly what only the later survey found, with a link in a folder that was hidden. Each of its lines names such a folder.
- No path has two lines in `Lost from view`, or two in `Came into view`. That holds with `--in` too.
- The total that moved is exactly what's recognized and has no link left in a folder where it had one, each at its smaller size.
- A file with a reused inode and a different birth time is never a move. It counts in full, as growth or as having come into view.

With `--growth-first`:
- If any line shrinks, at most 1% of the growth is in folders that no `Grew` line covers. With `--in`, that's of the growth in or below the folder. A line's figure is net of any cleanup inside it, so it may be far less than the growth that it covers.
- There's a note on the growth that no `Grew` line covers just if that's more than 1% of the growth and some folder's own contents shrank, and it has exactly that amount. With `--in`, only the folder and what's below it count. Without the option, there's no such note. Which folder it names is only tested.
- Without `--in`, if any folder of the later survey grew in what's directly in it, there's a `Grew` line.

With `--in`, of whichever folder was found:
- Growth, shrinkage and the remainder add up to exactly the figure that a line for that whole folder would have. Each `Grew` or `Shrank` line in or below it has the figure that it would have without `--in`.
- The list of mount points has each path at or below it that's one in either survey, with the right one of `still`, `now` and `before`, and nothing else.
- Each listed file has the path and the label that the surveys give it. Its figure is at least 1 MiB, and is exactly what it added less what it freed. So it has no bytes that were recognized as moved, were lost from view or came into view.
- If everything is kept, no line shrinks, the remainder isn't negative and no file is listed as shrunk, whatever moved in or out. The same goes in reverse for growth.

Of a survey:
- Each inode that the walk saw is counted once, at a size that it was seen to have, and nothing else is counted. Every link's folder is recorded, unless an inode was reused during the walk.
- Its bytes decode to the very survey that was encoded, file names included.

The proofs don't say:
- Which folders are chosen, or whether one that isn't hidden is `(new)` or `(gone)`.
- How the bytes that were lost, came into view or moved are split between lines, how many of them count for `--in`, or what a move's two ends are.
- That the file lists have just the folder's files, with none missing or listed twice.
- That a `(gone)` or `(new)` file had nothing at its path in the other survey. A file under 1 MiB may have been there, since its name isn't saved.

## What's only tested
- Each line of a statement, with `(new)`, `(gone)` and both ends of each move, against a plain model of a tree that changes at random. The model has hard links, mounts, unreadable folders, reused inodes, missing birth times, and folders that are made, renamed, deleted and made again.
- That a move which is taken for growth or shrinkage, for want of a birth time or because of an obstacle, gets a note.
- That a change in a folder that both surveys read at the same path isn't put down to an obstacle.
- Whether an unreadable folder is `now` or `still` so, the order of that list, and that each is printed or counted.
- That the printed figures add up, however few lines are asked for.
- The choice of folders, against trying every choice on small trees, and that spare lines go to the largest changes that are left.
- With `--growth-first`: that shrinkage gets its lines as soon as growth allows, that a change which is spread out goes to its folder, the note as it's printed, and that nothing else in the statement changes. Without it, that the lines for 2,000 drawn trees are those of the version before it.
- With `--in`, against the same model for each folder: that lines stay inside it and none goes unused, what's lost from view, came into view or moved, the unreadable folders, that each mount point is printed once and in order or else counted, and which files are listed in what order. Also that lines are chosen as if the folder were the top, how its path is read, and which names a survey saves.
- The walk, on a simulated disk with faults, mounts, bind mounts, listings without kinds, changes during the walk and a device whose number changes, and on real files against `du`. No test makes a real mount.
- That a file which is leased or can't be opened is followed by its birth time, on real files.
- That a path's length doesn't change what counts as a move, on a simulated disk and on real files.
- That a survey is saved though the helper crashes, hangs, is deleted or is short of open files.
- That a survey is saved whole or not at all through kills and power cuts, that a damaged one is refused, and that one from the first version is still read.

## What's checked as it runs
A survey's checksum and structure are checked each time that it's read, arithmetic is checked for overflow, and a birth time is used only if it came from the same device and inode as the file's size.

## The code
src/scan.stet makes a survey, and src/survey_file.stet saves it. `compare` in src/statement.stet runs the steps of a comparison, which are a module each, and src/report.stet prints the result. src/inside.stet runs the same steps for one folder. Their claims are written in the words of src/rules.stet and src/harm.stet, and src/proofs/ has the lemmas. NOTES.md has the finer rules.
