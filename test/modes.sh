#!/bin/bash
# Runs the built program on a real disk, where modes deny it some entries.
set -euo pipefail

# Modes bind root too, once it has no capabilities. So the test needs no second user.
limited=()
if [ "$(id -u)" = 0 ]; then limited=(setpriv --bounding-set=-all --inh-caps=-all); fi

echo secret > probe
chmod 000 probe
if ! "${limited[@]}" true || "${limited[@]}" cat probe 2> /dev/null; then
  echo "modes can't be made to deny access here" > "$SKIP_FILE"
  exit 0
fi

trap 'chmod -R u+rwx .' EXIT

# Makes d/a and d/b, which are identical.
make_copies() {
  if [ -e d ]; then chmod -R u+rwx d; rm -r d; fi
  mkdir -p d/{a,b}/s
  echo one | tee d/a/x > d/b/x
  echo three | tee d/a/s/y > d/b/s/y
}

# Runs the program on $2. Compares its exit code with $1, and all that it prints with standard input.
expect_output() {
  local code=0
  "${limited[@]}" "$PROGRAM" "$2" > out 2> err < /dev/null || code=$?
  diff - <(cat err out)
  [ "$code" = "$1" ] || { echo "exit code $code, and not $1"; exit 1; }
}

# Expects that the entries in $2... are denied, and that only x is matched, among $1.
expect_only_x() {
  expect_output 1 d <<END
$(printf "dupfolders: %s: can't be read: access is denied\n" "${@:2}")
4 B wasted: identical files
  keep   d/a/x
  extra  d/b/x

Scanned $1: 4 B wasted in 1 finding.
END
}

# Nothing needs more than the right to read.
make_copies
chmod -R a-w d
expect_output 0 d <<'END'
10 B wasted: identical folders (2 files each)
  keep   d/a
  extra  d/b

Scanned 4 files in 5 folders: 10 B wasted in 1 finding.
END

make_copies
chmod 000 d/b/s/y
expect_only_x "4 files in 5 folders" d/b/s/y

# A folder that's closed, can be listed but not entered, or can be entered but not listed.
for mode in 000 444 111; do
  make_copies
  chmod "$mode" d/b/s
  expect_only_x "3 files in 5 folders" d/b/s
  expect_output 2 d/b/s <<< 'dupfolders: "d/b/s": access is denied'

  # Two of them don't pass for identical empty folders.
  chmod "$mode" d/a/s
  expect_only_x "2 files in 5 folders" d/a/s d/b/s

  # The folder above one can still be kept, though the other would be by its name.
  make_copies
  mkdir d/b/private
  chmod "$mode" d/b/private
  expect_output 1 d <<'END'
dupfolders: d/b/private: can't be read: access is denied
10 B wasted: a folder whose contents all exist in another (2 files)
  keep   d/b
  extra  d/a

Scanned 4 files in 6 folders: 10 B wasted in 1 finding.
END
done

# Empty files and hard links match without being compared, but they still have to be readable.
make_copies
truncate -s 0 d/{a,b}/s/y
chmod 000 d/{a,b}/s/y
expect_only_x "4 files in 5 folders" d/a/s/y d/b/s/y

make_copies
ln -f d/a/s/y d/b/s/y
chmod 000 d/a/s/y
expect_only_x "3 files in 5 folders" d/a/s/y d/b/s/y

# A folder isn't near if an unmatched file is denied, even one that needs no comparison.
make_copies
for name in p q; do echo "$name" | tee d/a/$name > d/b/$name; done
echo "an older plan" > d/b/plan
touch -d yesterday d/b/plan
echo "a new plan" > d/a/plan
chmod 000 d/b/plan
expect_output 1 d <<'END'
dupfolders: d/b/plan: can't be read: access is denied
14 B wasted: nearly the same folders (4 of 5 files match)
  keep   d/b
  near   d/a
  diff   d/a/plan

Scanned 10 files in 5 folders: 14 B wasted in 1 finding.
END

# Another user's files are compared like any others, unless their modes keep us out.
if [ "$(id -u)" = 0 ]; then
  make_copies
  chown -R 12345:12345 d
  chmod -R a+rX d
  chmod 600 d/b/s/y
  expect_only_x "4 files in 5 folders" d/b/s/y
fi
