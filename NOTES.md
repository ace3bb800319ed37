# Notes

## Rules that must always hold
1. The listed changes and the remainder add up exactly to the change in total bytes.
2. Moving something within the tree adds no growth.
3. A folder that became unreadable is shown as lost from view, and never as space freed.
4. A folder and a folder inside it never both take the blame.
5. New data isn't passed off as a move, even if it got a deleted file's inode number.
6. A survey's total is what the tree takes on disk, with each file counted once however many links it has.
7. A saved survey is never overwritten or left half written, and a damaged one is refused.
8. The statement names each folder that's now unreadable, or counts it in a line that sums up the rest. With `--in`, it does the same for each mount point at or below FOLDER.
9. A helper that fails during the walk never costs the survey.
10. The lines may pass over only 1%. A folder's *own change* is that of what's directly in it. *The change* adds those up without their signs, and *the growth* adds up the positive ones. With `--in`, only the folders in or below FOLDER count.
    - No line goes unused while more than 1% of the change is in the remainder.
    - With `--growth-first`, there's no `Shrank` line while more than 1% of the growth is outside the `Grew` lines. If that much is outside them and some own change is negative, the statement ends with a note of how much, and of the deepest folder that holds more than half of it.
11. Inside a folder, growth, shrinkage and the remainder add up to exactly the figure that a line for that whole folder would have.
12. No file is listed for bytes that only moved, were lost from view or came into view.
13. A path's length never changes what counts as a move.
14. A folder that was hidden from the other survey is never `(new)` or `(gone)`.
15. No path comes twice in `Lost from view`, or twice in `Came into view`.

## Other rules

### Surveys
- A folder is unreadable if it can't be listed or searched, if something in it that may be a file can't be examined, or if the walk couldn't finish it.
- A bind mount or a btrfs subvolume is a mount point too, and isn't entered. A single file that's mounted over another isn't a mount point. As in du, it counts in the other's place only if it's from the same file system, and the file under it looks deleted.
- If the top can't be opened, or the sizes add up to more than 1 EiB, no survey is saved.

### The helper
- The helper keeps its sandbox, which drops root's rights. So in another user's private folder, root's survey gets no birth time for a long symbolic link or a leased file.
- The helper has failed if it takes over 5 s to answer. After three failures in a row, it isn't asked again in that walk. Nor is it first asked while fewer than six more files can be opened. What it doesn't answer for is taken not to be a mount.
- If the helper fails on an unreadable folder whose path is over about 4,096 bytes, that folder has no birth time, since rule 9 outranks rule 13. Nor has it one in a survey that an older version saved.
- The second `spacewent` process, which Stet's runtime forks to start the helper, is part of the program and isn't the helper of rule 9.

### Moves and new data
- Two items are the same if they have the same device, inode and birth time. If either has no birth time, the size and modification time have to match instead, except that an unreadable folder is known by its inode alone.
- The top's device number isn't compared, since a reboot may change it.
- With no birth times, rule 5 outranks rule 2 for a file or folder that's moved and modified. A note counts those, apart from empty ones. There, new data does pass for a move if it has a deleted file's inode, size and modification time.
- A copy is new data, and so is a file that's moved in from outside the tree. Files that share blocks, as reflinks do, each count in full.
- A file with several hard links is booked to the first folder that the walk finds it in. It has moved only if none of its links is in a folder where it had one before. Its move is that of the first folder that carried a link along, if any did.
- A folder's own blocks count, so moving many files into one can add a little real growth.
- A file's rename inside one folder isn't shown as a move.
- When a moved file changes size, the smaller size counts as moved, and the difference is booked where it is now.
- Changes inside a renamed folder go under its new name, even deletions.

### Choosing the lines
- A folder's own files may be listed beside one of its subfolders, as `files directly in X/`, since the two share no byte.
- The best lines are chosen first, and each has to add more than 1% of the best one's worth (src/choice.stet). The whole tree is never named.
- Spare lines then go to the largest changes that are left directly in a folder, one at a time, until rule 10 holds. They never name a folder for a change that's spread below it.

### Unreadable folders and mount points
- Whatever is missing from an unreadable folder or from below it is lost from view, except in a subfolder that both surveys found at the same path and could read. So is what a new mount covers.
- What appears in a folder that couldn't be seen before "came into view", whenever it was born, and isn't growth.
- What left a renamed folder is lost from view if an unreadable one took its name. The reverse came into view.
- After a rename, two earlier folders may share a line's path. It isn't `(gone)` if either was hidden.
- A folder that became unreadable is lost from view even if it was empty.
- Rule 2 can't hold for a move into or out of an unreadable or covered folder. So there's a note on unreadable folders whenever a survey has one, and likewise on mount points. Each note's list is in byte order of its paths, with their last slashes and before any escaping. Past `--lines` it ends with `and N more`, if that saves a line.
  - Unreadable folders are listed by their path and reason in the later survey, with all of `now` before `still`. One that `Lost from view` only sums up is left out too. It's `still` too if the earlier survey found it unreadable under another name, or couldn't read the folder around it. It's `now` for a new folder that took an unreadable one's name, and for one that a mount covered. A folder that couldn't even be examined is known by its path.
  - With `--in`, `and N elsewhere` counts each unreadable folder that isn't at, below or above FOLDER, even one that's lost from view, to keep rule 8.
  - Mount points are listed only with `--in`, and then even if they're lost from view. They go by their paths, so one whose parent was renamed is `before` at its old path and `now` at its new one.

### Printing
- Past `--lines`, the rest of `Lost from view`, `Came into view` or `Moved` is summed up in one line, if that saves a line.
- Surveys of different folders, of a top that was replaced, or in reverse order are compared, with a note.
- Times are in UTC. In a name, a control character or a byte that isn't UTF-8 is shown as `\xNN`, and a backslash is doubled.

### With `--in FOLDER`
- FOLDER is a path that either survey has, or that a folder which is gone would have under its parent's new name. A full path is taken as it stands, or if there's no such folder, as having a statement's escapes.
- FOLDER is never named as a whole. A renamed folder's old name shows its move, and none of its changes.
- An obstacle above FOLDER keeps any line that it has without `--in`, even if that now counts 0 bytes. What it hides is under its folder's new name if that's behind the obstacle too, and else under the old one. A file with several links is where its first hidden one is.
- Something was in FOLDER, for `Moved`, even if it left while FOLDER had another name. So after `a/` became `b/`, `--in b` shows `a/ -> c/`.
- A file with several links counts in `Moved` only if an end of its one move is in or below FOLDER.
- The notes' counts, other than `and N more` and `and N elsewhere`, are of the whole tree.
- Rule 5 outranks rule 12 where we can't tell whether a file moved. README.md has those cases under Limits.
- A gone file and a new one count as one if they're booked to the same path, and are listed only if they differ by at least 1 MiB. If two gone files are booked there, one that really had that path is the one replaced. With no birth times, a file that's modified in place says `(replaced)` too.
- Ties between files go by their paths before any escaping. Past `--lines`, files are left out with no line for the rest.

### With `--growth-first`
These take the place of the rules on the best lines and on spare lines, if some folder's own contents grew and another's shrank.
- The best lines for growth are chosen as usual, except that what shrank is never a folder's largest part. They're taken in order of the growth that they cover, and only until at most 1% of it is left. If they leave more, the best lines for the rest are chosen in the same way, so even a small change that's spread out goes to the folder that holds it.
- Shrinkage then gets lines in the same way, until at most 1% of the shrinkage is left, however small it is beside the growth.
- Growth is inside a `Grew` line even if a cleanup in the same folder cancels some of it. If `mail/` gained 50 MiB in many subfolders and `mail/trash/` lost 10 MiB, the line is `mail/` with +40 MiB, none of that growth is outside it, and rule 4 leaves `mail/trash/` unnamed.
- A whole folder is named for growth only if it grew on balance, and for shrinkage only if it shrank on balance.
