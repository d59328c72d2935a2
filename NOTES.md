# Notes

## Rules that must always hold
1. Two files are called duplicates only after all their bytes were compared, with each other or each
   with the first of their group. A file is left off the `diff` and `only` lines only as such a
   duplicate of the kept folder's file, or as another name for it.
2. A folder with an unreadable or changing entry is never called redundant, or near.
3. If I remove every extra, and everything in every near folder except its `diff` and `only` files,
   I still have a copy of every file. That also holds if I act on only some findings.
4. The total waste is exactly what that removal frees, for the findings that are shown. Two names
   for one file never count as waste, and no space is counted twice.
5. Nothing inside a folder that's reported as extra is listed again, nor are a near one's matches.
6. Folders come before single files, and the largest waste comes first in each.
7. The program writes nothing to the drive: no contents, names, owners, modes or times. Linux itself
   may move the access time of a file, a folder or a link that it reads, as for any reader.
8. `--min` only leaves findings out of the full report, and none if SIZE is 0 or isn't given. Each
   that wastes SIZE or more is shown, with the same paths and waste, and in the same order.
9. Nothing inside a folder named exactly `.git` is extra or near by itself.

## Other rules

### The scan
- A folder that's named twice, is inside another that's named, or is bind-mounted is scanned once.
  A bind mount from the same file system counts as a plain folder.
- A copy on another file system can justify an extra, if both were named.
- A file or link with the inode, size and times of an earlier one is a second view, unless it can be
  a hard link. That includes the unchanged files of a snapshot or a cloned disk.
- A folder with a pipe, a socket, a device, a second view or another file system in it is never
  extra or near. That alone doesn't change the exit code.
- A file counts as changing if some program has it open for writing when it's about to be compared,
  or if it's repeated or its folder would be near, at its last check. If Linux won't say, it's
  unchanging if its size and times stay. An unmatched file that proves unreadable at that check
  gives a warning and exit code 1, like any other.
- A folder with an unreadable or changing entry can still be kept, for its files that are intact.
- The report is true as of each entry's last check, which comes after all the comparisons. That
  goes by the printed path, so all that's in a named folder that was moved or replaced has changed.

### Identical and contained folders
- Empty files aren't listed. In a folder, one matches only an empty file of the same name, and a
  symbolic link matches only a link with the same target text.
- Empty subfolders count for identical folders, but not for contained ones.
- A folder that only wraps one subfolder isn't reported as contained. The subfolder is.
- Identical folders that another folder contains are one finding, in which they're all extra.
- A container can be above the contained folder, if at least one of the copies lies directly in it.
  That condition isn't applied to a folder that's above only some of a set of identical ones, or
  that's kept in place of an extra container.
- A container's copies can be extra themselves, if no other container is found. Those don't count
  whose kept folder is above or inside the contained one, since that match was reported.
- A repeat within the kept folder of a pair is listed, once, by its names in the kept folder.
- A real copy is reported even if it wastes 0 B, as when it has a name outside the scan or inside
  `.git`. A folder that only has hard links to the kept one's files isn't, unless those names are in
  extra folders themselves. It's extra for another container that has real copies, if some file's
  names are all in extra folders or in such folders of links. Otherwise it may go unreported.

### Near folders
- A folder that's extra, or would be with `--near 0`, is neither near nor a near finding's `keep`,
  unless it's below a pair's kept folder and is no longer extra. The kept one of identical folders
  can be near, and so can a container.
- A finding gives way to a near one if acting on both would lose a file. But one between subfolders
  that hold none of the matches, as when a subfolder was renamed, is listed as a pair of folders.
- Only the outermost near folder is reported. A subfolder that has some of its matches is never
  extra. If it has unmatched files too, it can be the `keep` for a folder outside the pair. If an
  identical folder is better to keep, their files are listed singly.
- A near folder's unmatched files can be extra in other findings.
- An unreadable or changing entry in the kept folder matches nothing, and makes a `diff` line. So
  does a folder or a pipe at that path. What's below an unreadable folder makes `only` lines.

### Which copy is kept
In each list, the first test that tells the copies apart decides.

- Of folders that contain each other but aren't identical, the one with fewer entries is kept.
- Of identical copies, the kept one:
  1. is a near finding's `keep` or `near` folder, or is above one;
  2. is in a folder that's already kept;
  3. has the most space hard-linked outside the scan;
  4. is in the folder named first, even if that's inside one that's named later;
  5. is a near folder's subfolder that has some of its matches;
  6. is nearest the top;
  7. is first by name.
- Of the folders that a folder is near, the kept one:
  1. isn't near, or inside a near one;
  2. leaves the fewest unmatched files;
  3. is in the folder named first;
  4. has the most recently modified file that the near folder doesn't match, where a symbolic link
     has its own time;
  5. is chosen as for identical copies, by their tests 2, 3, 6 and 7.

  Of two folders that are near each other, tests 3 to 5 say which is better. That one is never
  reported as near the other, even if its kept folder then has to be one that's near. Where this
  would go round in a circle, one folder of the circle isn't reported as near. If two in it are near
  each other, it's the better of them, or if there are several such pairs, the better of one. But a
  pair of outer folders still outranks one between their subfolders.

### Git
- A `.git` folder, or one above it, may be near. Its matching files then include those in `.git`.
- The findings are chosen as if `.git` were an ordinary name, and then what's inside one is taken
  off them. So the kept side of a finding that's gone still counts as kept, and isn't extra in turn.
- A named folder is inside `.git` if its real path says so, or the path as given does after its last
  `..`. A file named `.git` is ordinary.

### The command line and the report
- SIZE may have leading zeros, but no sign, spaces or commas. Only the last `--min` is checked.
- A file's space is its size, or what it takes on the disk if that's less, as for a sparse file.
- An extra that was named by a link is printed by the first of its given names that isn't one. A
  name that only passes through a link, such as `link/.` or `link/sub`, isn't a link.
- Paths are quoted for a shell. One with control characters, or that isn't UTF-8, is shown as $'…'.
