# Notes

## Open questions
- **Do names matter when a folder's "contents all exist in another one"?** We say no. Each file
  needs a copy somewhere below the other folder, under any name. Identical folders do need the same
  names.
- **Can the other folder be one above it,** as when photos/backup repeats photos? We say yes, if at
  least one of the copies lies directly in that folder. Without that condition, copies scattered
  over the whole drive would make its top a container.
- **Is a repeat within the kept folder of a pair a match "inside" the pair?** We say no. It wastes
  space that the pair doesn't account for, so it's listed, once, by its names in the kept folder.

## Rules that must always hold
1. Two files are called duplicates only after all their bytes were compared.
2. Two names for one file never count as waste, and no space is counted twice.
3. A folder with an unreadable or changing entry is never called redundant.
4. If I remove everything that the report calls extra, I still have a copy of every file.
5. Nothing inside a folder that's reported as extra is listed again.
6. Folders come before single files, and the largest waste comes first in each.
7. The program changes nothing on the drive.
