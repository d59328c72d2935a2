# Notes

## Open questions
- **Do names matter when a folder's "contents all exist in another one"?** We say no. Each file
  needs a copy somewhere below the other folder, under any name. Identical folders do need the same
  names.
- **Can the other folder be one above it,** as when photos/backup repeats photos? We say yes, if at
  least one of the copies lies directly in that folder. Without that condition, copies scattered
  over the whole drive would make its top a container. The condition isn't applied to a folder
  that's above only some of a set of identical ones, or that's kept in place of an extra container.
- **May a kept folder lose files to other findings?** We say yes. If photos contains picks, and
  photos/2019 is an extra copy of archive/2019, both are reported. No contents are lost, but a kept
  folder can end up empty. The alternative is to leave kept folders whole, and report less waste.
- **Is a file unchanging if Linux won't say whether it has a writer?** We say yes, if its size and
  times stay the same. Otherwise nothing of another user's, or on a network disk, could be reported.
- **May a copy on another file system justify an extra?** We say yes, if both were named, though a
  mount that makes up inode numbers could be showing the same files. The alternative is to match
  only within each file system.
- **Is a repeat within the kept folder of a pair a match "inside" the pair?** We say no. It wastes
  space that the pair doesn't account for, so it's listed, once, by its names in the kept folder.
- **May a run move access times?** We say yes. Stet can't open a file with O_NOATIME, which only
  works for the file's owner or root anyway. Setting the time back would be a write, and would move
  the change time that backup tools watch. To keep them, scan a read-only or `noatime` mount.

## Rules that must always hold
1. Two files are called duplicates only after all their bytes were compared.
2. Two names for one file never count as waste, and no space is counted twice.
3. A folder with an unreadable or changing entry is never called redundant.
4. If I remove everything that the report calls extra, I still have a copy of every file.
5. Nothing inside a folder that's reported as extra is listed again.
6. Folders come before single files, and the largest waste comes first in each.
7. The program writes nothing to the drive: no contents, names, owners, modes or times. Linux itself
   may move the access time of a file, a folder or a link that it reads, as for any reader.

## Other rules
- Of identical copies, the kept one is in a folder that's already kept, or else has the most space
  hard-linked outside the scan, or else is in the folder named first, nearest its top, and first by
  name. A named folder counts as such even if it's inside one that's named later.
- Of folders that contain each other but aren't identical, the one with fewer entries is kept.
- Identical folders that another folder contains are one finding, in which they're all extra.
- A container's copies can be extra themselves, if no other container is found. Those don't count
  whose kept folder is above or inside the contained one, since that match was reported.
- A folder that only wraps one subfolder isn't reported as contained. The subfolder is.
- Empty files aren't listed. In a folder, one matches only an empty file of the same name, and a
  symbolic link matches only a link with the same target text.
- Empty subfolders count for identical folders, but not for contained ones.
- A folder with a pipe, a socket, a device or another file system in it is never extra. That alone
  doesn't change the exit code. A bind mount from the same file system counts as a plain folder.
- A file or link with the inode, size and times of an earlier one is skipped as a second view,
  unless it can be a hard link. That includes the unchanged files of a snapshot or a cloned disk. No
  folder above it is extra, and it doesn't change the exit code.
- A folder with an unreadable or changing entry can still be kept, for its files that are intact.
- A folder that only has hard links to the kept one's files isn't reported. A real copy is reported
  even if it wastes 0 B, as when it has a name outside the scan.
- A file's space is its size, or what it takes on the disk if that's less, as for a sparse file.
- A file counts as changing if some program has it open for writing when it's about to be compared,
  or if it's repeated, at its last check.
- The report is true as of each entry's last check, which comes after all the comparisons. That
  goes by the printed path, so all that's in a named folder that was moved or replaced has changed.
- A folder that's named twice, is inside another that's named, or is bind-mounted is scanned once.
- Paths are quoted for a shell. One with control characters, or that isn't UTF-8, is shown as $'…'.
