# Notes

## Open questions
- **What was moved into a folder that can't be read?** Nothing that a survey can see tells that apart from a deletion. It's shown as shrinkage of the folder that it left, and the reverse as growth. The statement warns of this whenever a survey has an unreadable folder.
- **May a folder's own files be listed beside one of its subfolders?** We say yes, as `files directly in X/`, since the two share no byte. Otherwise one large file in the top folder could never be named.

## Rules that must always hold
1. The listed changes and the remainder add up exactly to the change in total bytes.
2. Moving something within the tree adds no growth.
3. A folder that became unreadable is shown as lost from view, and never as space freed.
4. A folder and a folder inside it never both take the blame.
5. New data isn't passed off as a move, even if it got a deleted file's inode number.
6. A survey's total is what the tree takes on disk, with each file counted once however many links it has.
7. A saved survey is never overwritten or left half written, and a damaged one is refused.
