# spacewent

The disk was half full on Monday and is nearly full on Friday. `spacewent` saves compact surveys of a tree on Linux, and explains the change between any two with a handful of folders. It knows files by their identity on disk, so a move isn't taken for new data.

## Use
`stet build`, which needs a C compiler, writes the program to tmp/main and its helper to tmp/main.foreign. Keep the two together, and link to the program from your PATH as `spacewent`. The helper runs in a sandbox, so the kernel has to support that (`stet doc FOREIGN.sandbox`). Then, for a folder named `data`:

    spacewent survey data -o monday.survey
    spacewent survey data -o friday.survey
    spacewent compare monday.survey friday.survey
    spacewent compare monday.survey friday.survey --lines 10

A statement looks like this:

    Before  2027-01-06 06:07:06 UTC  611.1 MiB  in /data  (disk 14% full)
    After   2027-01-06 06:07:06 UTC    1.3 GiB  in /data  (disk 15% full)

    Grew            +700.0 MiB  +734,007,296  var/log/app/
                    +240.2 MiB  +251,826,176  home/ann/.cache/ (new)
    Shrank          -120.0 MiB  -125,833,216  tmp/build/ (gone)
    Lost from view   -80.0 MiB   -83,890,176  home/bo/ (now: permission denied)
    Remainder         +1.3 MiB    +1,359,872  in 2 other folders
    Total change    +741.5 MiB  +777,469,952

    Moved            400.0 MiB   419,434,496  home/ann/downloads/films/ -> home/ann/videos/films/ (1 file)

    Note: Unreadable folders: 0 before, 1 after. What changed in them is unknown,
    and a move into or out of one looks like shrinkage or growth.

- Sizes are the space taken on disk, as `du -sx` counts it. The second figure is exact, and the lines above `Total change` add up to it.
- Up to five changed folders are named, or `--lines N`, which goes up to 100. A change that's spread out goes to the folder that holds it, and one that isn't goes to the culprit, however deep.
- A survey follows no symbolic link below the top, and stays on one file system. It needs a new file to save to, which only you can read.
- The exit code is 0 for success, 1 for a failure, 2 for a wrong command line, and 3 if a survey was saved but some folders couldn't be read.

A survey of a million files on tmpfs took 7 s and 180 MB of memory, and saved 10 MB. Comparing two took under a second. A survey isn't a snapshot, so it can miss what moves while it runs. It opens each file, without reading it, to learn its birth time, and that makes a file server give up any write lease on it. The helper finds the birth time of a file that can't be opened, which takes about twice as long. Folders that are nested thousands deep are slow: 5,000 levels take 8 s.

## What's proved
For any two surveys, whenever the comparison returns:
- The statement's changes, what's lost from view, what came into view and the remainder add up exactly to the change in total bytes. Printing them is only tested.
- If the surveys have the same things at the same sizes, in whatever folders, then no line shows growth or shrinkage, and the remainder is zero.
- Among any other changes, a file with the same device, inode and birth time in both surveys is taken neither for deleted nor for new. Files with different birth times are never taken for each other.
- Where the growth is shared out, no folder gets two shares, and none is inside a folder that's blamed as a whole.
- A folder is hidden if the other survey met an obstacle at its path, at the path that it moved to, or above it. The bytes that are booked as lost from view are exactly those of the missing items that had a link in a hidden folder. Working out those paths, and putting the bytes on the right line, are only tested.

The compiler also checks that a survey changes files only by the call that saves a new one.

## What's only tested
- Each line's amount, and the bytes moved, against a plain model of a tree that changes at random.
- The choice of folders, against trying every choice on small trees.
- The walk, on a simulated disk with mounts and faults, and on real files against `du`.
- That a survey reads back as it was saved, and is saved whole or not at all through kills and power cuts.

A survey's checksum and structure are checked each time that it's read, and arithmetic is checked for overflow as it runs.

## The code
src/scan.stet makes a survey, and src/survey_file.stet saves it. `compare` in src/statement.stet runs the steps of a comparison, which are a module each, and src/report.stet prints the result. NOTES.md has the open questions and the finer rules.
