# Notes

## Open questions
- **Do names matter when a folder's "contents all exist in another one"?** We say no. Each file
  needs a copy somewhere below the other folder, under any name. Identical folders do need the same
  names.
- **Can the other folder be one above it,** as when photos/backup repeats photos? We say yes, if at
  least one of the copies lies directly in that folder. Without that condition, copies scattered
  over the whole drive would make its top a container.
- **Is a repeat within the kept folder of a pair a match "inside" the pair?** We say no. It wastes
  space that the pair doesn't account for, so it's listed, once, by its names in the kept folder.
- **May a run move access times?** We say yes. Stet can't open a file with O_NOATIME, which only
  works for the file's owner or root anyway. Setting the time back would be a write, and would move
  the change time that backup tools watch. To keep them, scan a read-only or `noatime` mount.

## Rules that must always hold
1. Two files are called duplicates only after all their bytes were compared.
2. Two names for one file never count as waste, and no space is counted twice.
3. A folder with an unreadable or changing entry is never called redundant.
4. If I remove everything that the report calls extra, I still have a copy of every file.
5. Nothing inside a folder that's reported as extra is listed again.
6. Folders come before single files, and the largest waste comes first in each.
7. The program writes nothing to the drive: no contents, names, owners, modes or times. Linux itself
   may move the access time of a file, a folder or a link that it reads, as for any reader.

## Other rules
- Of identical copies, the kept one is in a folder that's already kept, or else has the most space
  hard-linked outside the scan, or else is in the folder named first, nearest its top, and first by
  name.
- Identical folders that another folder contains are one finding, in which they're all extra.
- A folder that only wraps one subfolder isn't reported as contained. The subfolder is.
- Empty files aren't listed. In a folder, one matches only an empty file of the same name, and a
  symbolic link matches only a link with the same target text.
- Empty subfolders count for identical folders, but not for contained ones.
- A folder with a pipe, a socket, a device or a mount point in it is never extra. That alone doesn't
  change the exit code.
- A folder with an unreadable or changing entry can still be kept, for its files that are intact.
- A folder that only has hard links to the kept one's files isn't reported. A real copy is reported
  even if it wastes 0 B, as when it has a name outside the scan.
- A file's space is its size, or what it takes on the disk if that's less, as for a sparse file.
- A repeated file that some program has open for writing counts as changing. Linux only tells that
  to the file's owner or root, on a local disk.
- The report is true as of each entry's last check, which comes after all the comparisons. That
  goes by the printed path, so all that's in a named folder that was moved or replaced has changed.
- A folder that's named twice, is inside another that's named, or is bind-mounted is scanned once.
- Paths are quoted for a shell. One with control characters, or that isn't UTF-8, is shown as $'…'.
