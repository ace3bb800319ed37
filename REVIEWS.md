# Reviews

## 2027-01-06, of 3b053e1
One small bug, in a label. No wrong figure, panic or slow case turned up.

### Bug: an old folder that came into view is called `(new)`
Run this without root's right to override modes:

    mkdir -p t/backup/old t/logs
    fallocate -l 2M t/logs/x
    ln t/logs/x t/backup/old/x
    chmod 0 t/backup
    spacewent survey t -o a
    chmod 755 t/backup
    fallocate -l 9M t/logs/x
    spacewent survey t -o b
    spacewent compare a b

**Right answer:** `backup/old/` with no `(new)`. It was there all along, and the earlier survey just couldn't see it. NOTES.md says that what appears in such a folder "came into view", whenever it was born, and the second line below counts this very folder's 4 KiB that way.

**The program printed:**

    Grew            +7.0 MiB  +7,340,032  backup/old/ (new)
    Came into view  +4.0 KiB      +4,096  backup/ (before: permission denied)

If `x` is cut to 1 MiB instead, a new folder shrinks: `Shrank -1.0 MiB backup/old/ (new)`. It also happens with no hard link, if a file is moved into the folder and changes size.

### For the owner to decide
README.md or NOTES.md allows each of these, or doesn't rule it out. Each was seen on real files, and could mislead a user.
1. **`--growth-first` can still miss what grew, if the cleanup was in the same folder.** `c0` to `c5` each lose 60 MiB, and 200 folders in `mail/` each gain 256 KiB, which is 50 MiB.
   - If `mail/trash/` loses 48 MiB, the only `Grew` line is `mail/` with +2.0 MiB. That's the open question in NOTES.md.
   - If it loses 60 MiB, all five lines go to `mail/u001/` to `mail/u005/`, with 256 KiB each, and the remainder is -371.3 MiB. The 50 MiB shows in neither statement, even with `--in mail`.
2. **With `--growth-first`, a little growth splits up a cleanup.** In the ticket's case with `cache/`, add a 1 MiB file `cache/index`. Its one `Shrank` line becomes `cache/c0/` to `cache/c2/`, and -180 MiB is left in the remainder.
3. **What's moved during a survey can look freed, with no warning.** `z/data/` was moved to `a/` two seconds into a long walk. The survey exited with 0, and the statement said `Shrank -10.0 MiB z/data/ (gone)`.
4. **A deleted file that's still open looks freed,** as in `du`, though the disk gets nothing back. That's a common reason why a cleanup doesn't help, and README.md doesn't mention it.
5. **A file that's replaced across the 1 MiB mark is `(gone)` or `(new)`, in full.** Rename a 900 KiB file over a 1,200 KiB `d/db`, and `--in d` lists `-1.2 MiB d/db (gone)`, though there's still a `d/db`.
6. **A hard link can take a file's growth out of its folder.** Link `logs/x` into `backup/`, and grow it by 7 MiB. `--in logs` then shows no change and no file.
7. **One deep subfolder costs the rest of a busy folder.** `a/d/` is 70 levels deep, and a file in `a/` is made and deleted over and over during the walk. All of `a/z/` is then lost from view, though `du` counts it. The statement does say that it's lost.

The two limits that the owner has already settled are as README.md says: a move into an unreadable folder, and a file with no birth time that's moved and modified.

### What was tried
- 2,000 random trees of real files, with moves, hard links and locked folders, in 16,796 comparisons with and without `--in` and `--growth-first`. All were checked for their sums and for overlapping lines. Those with no locked folder were also checked against a separate model, for each line's figure, both 1% rules, the moved total and the listed files' figures.
- The ticket's case with `cache/`, rotated logs and snapshots, a swapped release, and a reused inode with the same size and modification time.
- Names with newlines, backslashes and bytes that aren't UTF-8, also as `--in`. Extreme times, a huge sparse file, pipes, link loops and a top that's reached through a link.
- Surveys that are cut short, doubled, empty or piped in. Saving inside the tree, onto a dangling link, with few open files, and four times at once to one name.
- 1.2 million files and 200,000 folders: 14 s to survey, and at most 2 s to compare.
- Not tried: real mounts, and file systems other than ext4 and tmpfs.

## 2027-01-06, second review, of 5076a9b
The code is the same as above, so this looked where that review didn't. One more bug, which needs a very long path. No panic or slow case turned up, and the `(new)` bug above is still open.

### Bug: past a path of about 4,096 bytes, a new folder is taken for a deleted unreadable one
Run this in bash on ext4, without root's right to override modes. `fresh` has to get the inode of `locked`, which `ls` shows.

    long=$(printf 'd%.0s' {1..200})
    deep() ( cd t; for i in $(seq 21); do mkdir -p $long; cd $long; done; eval "$1" )
    mkdir t
    deep 'mkdir -m 0 locked; ls -di locked'
    spacewent survey t -o a
    deep 'rmdir locked; mkdir fresh; fallocate -l 50M fresh/f; ls -di fresh'
    spacewent survey t -o b
    spacewent compare a b

**Right answer:** `Grew +50.0 MiB …/fresh/ (new)` and no move, which is what it prints with 20 levels in place of 21. Rule 5 says that a reused inode doesn't make new data a move. NOTES.md knows an unreadable folder by its inode alone only if there's no birth time, and this disk has them. README.md gives no limit on a path's length.

**The program printed** this, with the long names left out here:

    Came into view  +50.0 MiB  +52,428,800  …/fresh/ (before: permission denied)
    Remainder             0 B            0
    Total change    +50.0 MiB  +52,428,800

    Moved             4.0 KiB        4,096  …/locked/ -> …/fresh/ (0 files)

There's no note on birth times, and `--in .` lists no file. It also happens in reverse. Delete `old/` with 20 MiB at such a depth, and make an unreadable `secret/`. The freed space is then `Lost from view` in `secret/`, with a move from `old/`.

### For the owner to decide
NOTES.md or README.md allows each of these, but each could mislead a user.
1. **`--in` a mount point reads as "nothing changed".** With /dev surveyed before and after 50 MiB was written to /dev/shm, `--in shm` gives `Total inside 0 B`. The note counts two mount points, and doesn't say that `shm/` is one. Only `survey` names them. Someone who surveys / and asks about a separate /home would get the same answer.
2. **Growth can "come into view" in a folder that both surveys read.** `vault/` is unreadable at first. Unlock it, add 50 MiB to `logs/`, and move `logs/` into it. The statement shows the move, but puts the 50 MiB under `Came into view`, with no `Grew` line and no listed file.
3. **So can growth in a folder that's known to be new.** Rename an unreadable `x/` to `x.old/`, and put 30 MiB in a new `x/`. That's `Came into view x/ (before: permission denied)`, though the same statement shows `x/ -> x.old/` and says that `x.old/` is still unreadable.

### What was tried
- 17 ways to write the top, with `..`, `/./` and links, each with a file that only the helper can follow. Saving through links, to a write-only folder, under a 255-byte name and past a limit on file size.
- Starting through a link on the PATH, from an oddly named folder, in a deleted or locked working folder, and with no environment, closed standard streams, ignored signals or a small stack.
- Real mounts that were already there, under /dev, and a survey of part of sysfs. A top of /proc/sys/fs is refused with `access is denied`, though `du` reads it. It takes no space, so that isn't counted as a bug.
- Unreadable folders that are renamed, deleted, replaced or given a reused inode. An unreadable top, and a tree compared with its own subfolder.
- Names with direction marks, zero-width and private-use characters, and odd values for `--in` and `--lines`.
- 200,000 each of unreadable folders, files that can't be opened, links to one file and renamed folders, and 2,000 levels with an unreadable folder at each: at most 6 s to survey, and about 1 s to compare. 300 files with stuck leases took the 100 ms each that README.md gives.
- Not tried: a mount that comes or goes between surveys, a disk that's really full, and a disk with no birth times.
