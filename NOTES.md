# Notes

## Open questions
- **May a `.git` folder, or a folder above one, be near?** We say yes, as it isn't inside one. Its
  matching files then include those in `.git`, so acting on the finding gives up that repository,
  even if its `diff` and `only` files stay. The alternative is that no such folder is ever near.

## Rules that must always hold
1. Two files are called duplicates only after all their bytes were compared.
2. Two names for one file never count as waste, and no space is counted twice.
3. A folder with an unreadable or changing entry is never called redundant, or near.
4. If I remove every extra, and everything in every near folder except its `diff` and `only` files,
   I still have a copy of every file. That also holds if I act on only some findings.
5. Nothing inside a folder that's reported as extra is listed again, nor are a near one's matches.
6. Folders come before single files, and the largest waste comes first in each.
7. The program writes nothing to the drive: no contents, names, owners, modes or times. Linux itself
   may move the access time of a file, a folder or a link that it reads, as for any reader.
8. A file is left off the `diff` and `only` lines only after a full comparison with the kept
   folder's file, or as another name for it.
9. The total waste is exactly what the removal in rule 4 frees. With `--min`, that's the removal for
   the findings that are shown.
10. Without `--min`, or with `--min 0`, the report is the full one.
11. Every finding of the full report that wastes SIZE or more is shown, with the same paths and in
    the same order.
12. Nothing inside a folder named exactly `.git` is extra or near by itself.

## Other rules
- Two files count as fully compared if each was compared in full with the first of their group.
- Names don't matter when a folder's contents all exist in another. Identical folders do need the
  same names.
- A container can be above the contained folder, if at least one of the copies lies directly in it.
  That condition isn't applied to a folder that's above only some of a set of identical ones, or
  that's kept in place of an extra container.
- A kept folder may lose files to other findings, and can even end up empty.
- If Linux won't say whether a file has a writer, it's unchanging if its size and times stay.
- A copy on another file system can justify an extra, if both were named.
- A repeat within the kept folder of a pair is listed, once, by its names in the kept folder.
- Of identical copies, the kept one is in a folder that's already kept, or else has the most space
  hard-linked outside the scan, or else is in the folder named first, nearest its top, and first by
  name. A named folder counts as such even if it's inside one that's named later.
- Of folders that contain each other but aren't identical, the one with fewer entries is kept.
- Identical folders that another folder contains are one finding, in which they're all extra.
- A container's copies can be extra themselves, if no other container is found. Those don't count
  whose kept folder is above or inside the contained one, since that match was reported.
- A folder that only wraps one subfolder isn't reported as contained. The subfolder is.
- Empty files aren't listed. In a folder, one matches only an empty file of the same name, and a
  symbolic link matches only a link with the same target text.
- Empty subfolders count for identical folders, but not for contained ones.
- A folder with a pipe, a socket, a device or another file system in it is never extra. That alone
  doesn't change the exit code. A bind mount from the same file system counts as a plain folder.
- A file or link with the inode, size and times of an earlier one is skipped as a second view,
  unless it can be a hard link. That includes the unchanged files of a snapshot or a cloned disk. No
  folder above it is extra, and it doesn't change the exit code.
- A folder with an unreadable or changing entry can still be kept, for its files that are intact.
- A folder that only has hard links to the kept one's files isn't reported, unless those names are
  in extra folders themselves. A real copy is reported even if it wastes 0 B, as when it has a name
  outside the scan or inside `.git`.
- A folder of hard links to one container's files is extra for another that has real copies, if some
  file's names are all in extra folders or in such folders of links. Otherwise it may go unreported.
- A file's space is its size, or what it takes on the disk if that's less, as for a sparse file.
- A file counts as changing if some program has it open for writing when it's about to be compared,
  or if it's repeated or its folder would be near, at its last check.
- The report is true as of each entry's last check, which comes after all the comparisons. That
  goes by the printed path, so all that's in a named folder that was moved or replaced has changed.
- A folder that's named twice, is inside another that's named, or is bind-mounted is scanned once.
- The findings are chosen as if `.git` were an ordinary name, and then what's inside one is taken
  off them. So the kept side of a finding that's gone still counts as kept, and isn't extra in turn.
- A named folder is inside `.git` if its real path says so, or the path as given does after its last
  `..`. A file named `.git` is ordinary.
- An extra that was named by a link is printed by the first of its given names that isn't one. A
  name that only passes through a link, such as `link/.` or `link/sub`, isn't a link.
- Paths are quoted for a shell. One with control characters, or that isn't UTF-8, is shown as $'…'.
- `--min` changes no finding's waste, and what's in a finding that's left out isn't listed
  elsewhere.
- `--min` shows a finding that wastes less than SIZE just when it has a hard link to a file that a
  shown finding's waste counts, since rules 2 and 9 need it.
- SIZE may have leading zeros, but no sign, spaces or commas.

## Rules for near folders
- Of two folders that are near each other, the kept one is in the folder named first, or else has
  the most recently modified unmatched file, or else is chosen as for identical copies. A symbolic
  link has its own time. Where two kept folders tie, the unmatched files of each are those that the
  near folder doesn't have.
- Given a choice of kept folders, it's one that isn't near or inside a near one, or else leaves the
  fewest unmatched files, or else is chosen as above.
- The better of two folders that are near each other is never reported as near the other, even if
  its kept folder then has to be one that's near.
- Where those rules would go round in a circle, one folder of the circle isn't reported as near. If
  two in it are near each other, it's the better of them, or if there are several such pairs, the
  better of one. But a pair of outer folders still outranks one between their subfolders.
- A folder that's extra, or would be with `--near 0`, is neither near nor a near finding's `keep`,
  unless it's below a pair's kept folder and is no longer extra. The kept one of identical folders
  can be near, and so can a container.
- A finding gives way to a near one if acting on both would lose a file.
- Only the outermost near folder is reported. A subfolder that has some of its matches is never
  extra. If it has unmatched files too, it can be the `keep` for a folder outside the pair. Depth
  and name don't count against it. If an identical folder is better to keep for another reason,
  their files are listed singly.
- A near finding doesn't outrank one between subfolders that hold none of its matches, as when a
  subfolder was renamed. That's listed as a pair of folders.
- A near folder's unmatched files can be in other findings, as `keep` or as `extra`.
- A folder that could never be extra is never near. To tell, the unmatched files of a folder that
  would be near are opened, and checked for writers, even if they have no copy. One that's
  unreadable gives a warning, and exit code 1.
- An unreadable or changing entry in the kept folder matches nothing, and makes a `diff` line. So
  does a folder or a pipe at that path. What's below an unreadable folder makes `only` lines.
