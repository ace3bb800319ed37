# Notes

## Open questions
- **What was moved into a folder that can't be read, or one that a mount then covered?** Nothing that a survey can see tells that apart from a deletion. It's shown as shrinkage of the folder that it left, and the reverse as growth. The statement warns of this whenever a survey has an unreadable folder or a mount point. The alternative is to call every deletion lost from view then.
- **What was both moved and modified, on a disk that keeps no birth times?** That can't be told from new data on a reused inode, so rules 2 and 5 can't both hold. We keep rule 5: it's shown as shrinkage and growth, and a note counts such files and folders, apart from empty ones. There, new data does pass for a move if it has a deleted file's inode, size and modification time.
- **What left a folder that was renamed, if an unreadable one took its name?** We say that it's lost from view, since it may be in the new one. The alternative is to show it as freed.
- **Is a file growth if it was born after the first survey, in a folder that this couldn't read?** We say that it came into view, since what it replaced is unknown. Its birth time could book it as growth instead.
- **Should the statement name an unreadable folder that's new, or was unreadable both times?** It only counts them in a note, and `survey` names them. The space may have gone there.
- **Should the helper keep root's rights?** Its sandbox drops them, so in another user's private folder, root's survey gets no birth time for a long symbolic link or a leased file. Without the sandbox it would, and no file would have to be opened, but a bug in the C could do anything.
- **May a folder's own files be listed beside one of its subfolders?** We say yes, as `files directly in X/`, since the two share no byte. Otherwise one large file in the top folder could never be named.

## Rules that must always hold
1. The listed changes and the remainder add up exactly to the change in total bytes.
2. Moving something within the tree adds no growth.
3. A folder that became unreadable is shown as lost from view, and never as space freed.
4. A folder and a folder inside it never both take the blame.
5. New data isn't passed off as a move, even if it got a deleted file's inode number.
6. A survey's total is what the tree takes on disk, with each file counted once however many links it has.
7. A saved survey is never overwritten or left half written, and a damaged one is refused.

## Other rules
- Two items are the same if they have the same device, inode and birth time. If either has no birth time, the size and modification time have to match instead, except that an unreadable folder is known by its inode alone.
- The top's device number isn't compared, since a reboot may change it.
- A copy is new data, and so is a file that's moved in from outside the tree. Files that share blocks, as reflinks do, each count in full.
- A file with several hard links is booked to the first folder that the walk finds it in. It has moved only if none of its links is in a folder where it had one before. Its move is that of the first folder that carried a link along, if any did.
- A folder's own blocks count, so moving many files into one can add a little real growth.
- File names aren't saved, so a rename inside one folder isn't shown.
- When a moved file changes size, the smaller size counts as moved, and the difference is booked where it is now.
- Changes inside a renamed folder go under its new name, even deletions.
- A line has to add more than 1% of the best line's worth (src/choice.stet), so there may be fewer than `--lines`, even if the remainder is most of the change. The whole tree is never named.
- A folder is unreadable if it can't be listed or searched, if something in it that may be a file can't be examined, or if the walk couldn't finish it. Whatever is missing from it or from below it is then lost from view, except in a subfolder that both surveys found at the same path and could read.
- A mount point, including a bind mount or a btrfs subvolume, isn't entered. What a new mount covers is lost from view. As in du, a single file that's mounted over another counts in its place only if it's from the same file system. The file under it looks deleted.
- What appears in a folder that couldn't be seen before "came into view", and isn't growth.
- A folder that became unreadable is listed even if it was empty. Past `--lines`, such folders are summed up in one line of their section, and so are moves.
- If the top can't be opened, or the sizes add up to more than 1 EiB, no survey is saved.
- Surveys of different folders, of a top that was replaced, or in reverse order are compared, with a note.
- Times are in UTC. In a name, a control character or a byte that isn't UTF-8 is shown as `\xNN`, and a backslash is doubled.
