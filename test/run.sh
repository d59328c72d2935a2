#!/bin/bash
# Runs the built program on a real disk, with the entries that a fake one doesn't have.
set -euo pipefail

# Runs the program, and compares its exit code with $1 and its report with standard input.
expect_report() {
  local expected_code=$1 code=0
  shift
  "$PROGRAM" "$@" > out 2> err < /dev/null || code=$?
  diff - out
  [ "$code" = "$expected_code" ] || { echo "$*: exit code $code: $(cat err)"; exit 1; }
}

# A pipe isn't opened, a link that loops isn't followed, and a name needn't be UTF-8.
mkdir odd
mkfifo odd/pipe
ln -s . odd/loop
echo one > odd/$'\xff\n'
expect_report 0 odd <<'END'
Scanned 1 file in 1 folder: no duplicates.
END

# These paths are longer than the system lets one call take.
name=$(printf 'n%.0s' {1..200})
for top in deep deep2; do
  (
    for folder in "$top" $(yes "$name" | head -30); do mkdir "$folder"; cd "$folder"; done
    echo one > file
  )
done
expect_report 0 deep deep2 <<'END'
4 B wasted: identical folders (1 file each)
  keep   deep
  extra  deep2

Scanned 2 files in 62 folders: 4 B wasted in 1 finding.
END

# A hole takes no space.
mkdir sparse
truncate -s 64M sparse/a sparse/b
expect_report 0 sparse <<'END'
0 B wasted: identical files
  keep   sparse/a
  extra  sparse/b

Scanned 2 files in 1 folder: 0 B wasted in 1 finding.
END

# A file that's open for writing may be about to change.
mkdir -p busy/a busy/b
echo one | tee busy/a/done > busy/b/done
echo three | tee busy/a/log > busy/b/log
exec 7>> busy/b/log
expect_report 1 busy <<'END'
4 B wasted: identical files
  keep   busy/a/done
  extra  busy/b/done

Scanned 4 files in 3 folders: 4 B wasted in 1 finding.
END
exec 7>&-
grep -q '^dupfolders: busy/b/log: changed during the scan' err

# A named folder is rechecked by its path, which may be a link. Removing that would free nothing.
ln -s deep2 alias
for name in alias alias/; do
  expect_report 0 deep "$name" <<END
4 B wasted: identical folders (1 file each)
  keep   deep
  extra  $(printf %q "$(pwd -P)/deep2")

Scanned 2 files in 62 folders: 4 B wasted in 1 finding.
END
done

# A named folder that's inside another doesn't use up an open file.
mkdir -p many/{1..300}
(
  ulimit -n 128
  expect_report 0 many/* many <<< 'Scanned 0 files in 301 folders: no duplicates.'
)

code=0
"$PROGRAM" odd > /dev/full 2> err || code=$?
[ "$code" = 3 ]

# A run leaves all but the access times as they were. Any change to an entry would move its ctime.
snapshot() { find odd deep deep2 sparse busy -printf '%p %y %i %n %m %U %G %s %b %T@ %C@ %l\n'; }
snapshot > before
"$PROGRAM" odd deep deep2 sparse busy > out
snapshot | cmp before -
