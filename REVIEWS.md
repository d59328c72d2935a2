# Reviews

Bugs 1 to 3 and points 9 and 10 have since been mended, and the owner has accepted point 2.

## 2027-01-06, at 5203d0c (after `--min`)
Two bugs were found. Neither loses data.

### What was tried
- About 53,000 random drives on a real file system, with copies inside copies, edited versions, hard
  and symbolic links and empty files, against a separate checker, with and without `--min`. None
  gave a lost file, a wrong total, a wrong `diff` or `only` line, a duplicate left over or a crash.
- `--min` at and just above a finding's waste, 25 ways to write SIZE, and `--min` with warnings.
- Odd names, names that aren't UTF-8, folders named twice or through a link, a full disk, and the
  report written into the scanned folder.
- Files that were cut short, opened for writing, or replaced by a pipe or a link during a run.
- A million files, 365 hard-linked snapshots, 40,000 versions, and trees 1,000 levels deep.
- Not tried: mounts and another user's files, which couldn't be set up here.

### Bug 1: a contained folder in a hard-linked snapshot is listed file by file, and `--min` hides it
    mkdir -p d/mon/picks
    for i in $(seq 100); do seq $i 3000 > d/mon/$i.jpg; done
    cp d/mon/{1..50}.jpg d/mon/picks
    cp -al d/mon d/tue
    dupfolders d
    dupfolders --min 100K d

**Right answer:** d/mon/picks and d/tue/picks are the extras of one folder finding of 675.2 KiB,
which `--min 100K` shows. Both hold real copies of files in their parents. SPEC.md puts contained
folders before single files, NOTES.md says that "identical folders that another folder contains are
one finding, in which they're all extra", and README.md that "a folder of many small files still
shows". Without d/tue, the program does report d/mon/picks at 675.2 KiB.

**What it did:** it reported d/mon/picks at `0 B`, and then d/tue/picks as 50 findings of single
files. With `--min 100K` it said "no findings that large", and left out 51.

It also happens when the container is elsewhere, and files were moved between two snapshots:

    mkdir -p e/photos
    for i in $(seq 100); do seq $i 3000 > e/photos/$i.jpg; done
    cp -r e/photos e/mon
    for i in $(seq 101 130); do seq $i 3000 > e/photos/$i.jpg; done
    cp -al e/mon e/tue
    mkdir e/tue/trip
    mv e/tue/{1..50}.jpg e/tue/trip
    dupfolders e

**Right answer:** two findings, since e/photos has a real copy of all that's in e/mon and in e/tue.
That's what it gives if e/tue is a real copy.

**What it did:** it gave 52 findings: e/tue/trip, e/mon at `0 B`, and 50 single files.

### Bug 2: a symbolic link is named as the extra, and removing it frees nothing
    mkdir -p f/archive f/v2
    seq 9000 | tee f/archive/x > f/v2/x
    ln -s v2 f/latest
    dupfolders f/*

**Right answer:** `extra f/v2`, which is the folder itself and was named too. By rule 9 in NOTES.md,
the total is exactly what removing the extras frees.

**What it did:** it reported 42.9 KiB wasted, with `keep f/archive` and `extra f/latest`, and never
mentioned f/v2. After `rm -r f/latest`, both copies are still there.

### For the owner to decide
These are known gaps, or could be what you want.

1. **A write through a memory mapping can lose data,** as README.md warns. On tmpfs, a program
   mapped b/f, changed a byte and closed it while the run was comparing other files. The run called
   b an identical extra, and exited with 0.
2. **`--min` can leave out nothing on a drive of hard-linked snapshots.** This is the open question
   in NOTES.md. With a live folder and 365 snapshots, each with a log of its own, `--min 1M` showed
   365 findings, of which 364 waste `0 B`. The ticket says that those are left out.
3. **A `keep` folder can end up with no files,** as NOTES.md allows. If a/s and b/s are copies of a
   part of c, it can say `keep a`, `extra b` and also `keep c`, `extra a/s`. No contents are lost,
   but someone who trusts "keep a" loses that backup. It arose on about 1 in 130 random drives.
4. **The holes in sparse files are read.** Two 200 GiB disk images with 4 KiB of data each took
   113 seconds. May a full comparison pass over a hole that both files have?
5. **Looking for near folders can take minutes,** by the square law in README.md. 40,000 folders
   with five common files, and one or two of their own by turns, took 156 seconds, and 25 with
   `--near 0`. So can depth: two trees with the same ten files at each of 1,000 levels, and one
   different file at the bottom, took 57 seconds against 5.
6. **A run can make another program's open fail.** A loop that opened a repeated file with
   `O_WRONLY | O_NONBLOCK` got `EWOULDBLOCK` 453 times during 1,500 runs. README.md says only that
   the program reads.
7. **README.md's 20 seconds for a million files didn't hold here.** It took 69 seconds on tmpfs.
8. **Only the last `--min` is checked,** so `--min x --min 1` exits with 0.

## 2027-01-07, at 9db7688 (a second look at the same code)
One more bug was found. It loses no contents. The bugs and points above weren't tried again.

### What was tried
- 170,000 random drives against a separate checker, this time with several named folders in any
  order and inside each other, `--near` 1, 2 and 20, pipes, files open for writing, and hard links
  outside the scan. None gave a lost file, a wrong total, a duplicate left over or a crash. The
  checker also asked which folder is kept, which found bug 3, and which folders were missed. About
  20 drives had a folder listed file by file, and those that were traced are allowed by NOTES.md.
- 51,000 real files, checked by their hashes. Six runs at once gave the same report.
- 2,500 runs while files and folders were being renamed, linked and removed. None crashed.
- 12,000 named folders, named folders with odd names or `..` after a link, two file systems, a mount
  inside a named folder, folders with modes 000, 100 and 400, and files on which a lease is held.
- The earliest and latest file times, a file of 2^63 - 1 bytes, and closed or full output streams.
- 16 shapes of drive that might take quadratic time, with up to 160,000 folders, and up to 500
  snapshots of a changing tree, as copies and as hard links. The slowest took 69 seconds.
- Not tried: bind mounts, network disks and another user's files.

### Bug 3: the folder that's named first, and is newer, is called near an old backup
    mkdir -p work old/backup
    for i in $(seq 100); do seq $i 3000 | tee work/$i old/$i > old/backup/$i; done
    echo notes | tee work/notes > old/backup/notes
    echo draft > old/backup/plan
    sleep 1
    echo final > work/plan
    dupfolders work old

**Right answer:** `keep work` and `near old/backup`, as `dupfolders work old/backup` gives. Each is
near the other, and README.md says that "the kept one is in the folder that you named first, or else
has the most recently modified unmatched file". Both of those are work. Since work is also near old,
the rule for circles in NOTES.md might allow `keep old` and `near work`, but not this pair reversed.

**What it did:** it said `keep old/backup`, `near work` and `diff work/plan`, and exited with 0.
Acting on that moves all the current work into a backup's backup, and removes the working folder.
`dupfolders .` does the same, against the rule for times. It arose on 30 of the random drives by the
order of naming, and by times on 8 of the 60,000 that were checked for that.

### For the owner to decide
9. **Removing an extra can break a Git repository.** After a commit and `git reset --hard`, it said
   `keep g/.git` and `extra g/.git/refs/heads`, because ORIG_HEAD has the same bytes as the branch.
   With that removed, Git said that the branch had no commits. README.md does say that names aren't
   contents, but also that "you can remove any or all" of the extras. Should it warn of such
   folders?
10. **A whole copy of a near folder's subfolder can be listed file by file,** as NOTES.md allows.
    With old/job near job, and docs a copy of old/job/docs, in which 10 of 30 files differ from
    job's, it gave 30 findings of single files. `--min 100K` left them all out, though they waste
    over 500 KiB. With `--near 0`, the two are reported as identical folders.
11. **A sparse copy can hide a large waste.** Of two identical 200 MiB images, a.img took 200 MiB
    and b.img 4 KiB. It kept a.img, by its name, and so reported 4.0 KiB, and `--min 1M` said "no
    findings that large". Should the copy that takes the least space be kept?
12. **Many copies of one small file are slow.** 200,000 copies took 104 seconds on four cores, but
    28 when held to one core. As many files in pairs took 22.
13. **Each named folder uses up an open file.** With a hard limit of 1,024, naming 1,020 folders
    exits with 2, and naming 1,015 gives warnings and "no duplicates", where there are 507 pairs.
14. **A mount that's named is still warned of,** if it's inside another named folder. It's scanned,
    but the warning calls it "another file system, which is scanned only if you name it".
15. **A program that holds a write lease and doesn't answer stalls the run,** for 45 seconds on one
    file, with nothing printed meanwhile.
