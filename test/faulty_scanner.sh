#!/bin/sh
# Runs a copy of the built program, $PROGRAM, with faulty Python in place of stamp_offsets.py.
set -eu

cp -R "$PROGRAM" "$PROGRAM.foreign" .
program=./$(basename "$PROGRAM")
module=$(find . -name stamp_offsets.py)
find . -name 'stamp_offsets.*.pyc' -exec rm {} +

mkdir gen
printf '[@DATE__@][@DATE__@]' | tee original > gen/file

# Makes the scanner's body the given line, and checks the exit code, the message and the file.
expect_untouched() {
  cat > "$module" <<PYTHON
import os
from types import SimpleNamespace

def at(start, length, kind="date"):
    return SimpleNamespace(start=start, length=length, kind=kind)

def scan(contents):
    $1
PYTHON
  for which in file --all; do
    code=0
    "$program" --version 1 --date 2027-01-07 --commit a gen "$which" > out 2> err || code=$?
    if [ "$code" != "$2" ] || ! grep -qF -- "$3" err; then
      echo "$1, with $which: expected exit code $2 and '$3', but got $code: $(cat err)"
      exit 1
    fi

    test ! -s out
    cmp original gen/file
    test "$(ls -A gen)" = file
  done
}

expect_untouched 'return [at(0, 10), at(9, 10)]' 1 "refused: the scanner's ranges"
expect_untouched 'return [at(0, 10), at(10, 11)]' 1 "refused: the scanner's ranges"
expect_untouched 'return [at(-10, 10)]' 1 "refused: the scanner's ranges"
expect_untouched 'return [at(0, 10, "branch")]' 2 'the scan failed: ValueError'
expect_untouched 'os._exit(0)' 2 'the scan failed'

# The scanner can't write in the folder, or read the files beside it.
expect_untouched 'open("gen/file", "wb")' 2 'the scan failed: PermissionError'
expect_untouched 'open("gen/new", "wb")' 2 'the scan failed: PermissionError'
expect_untouched 'os.remove("gen/file")' 2 'the scan failed: PermissionError'
expect_untouched 'open("original", "rb")' 2 'the scan failed: PermissionError'

# Nor can it change a file in another way, in the folder or outside it.
for change in \
  'os.truncate("gen/file", 5)' \
  'os.rename("gen/file", "gen/moved")' \
  'os.link("gen/file", "gen/link")' \
  'os.chmod("gen/file", 0o777)' \
  'os.utime("gen/file", (0, 0))' \
  'open("original", "ab")' \
  'import subprocess; subprocess.run(["cp", "/dev/null", "gen/file"])'
do
  expect_untouched "$change" 2 'the scan failed: PermissionError'
done

# With --all, Python is started again after a crash, so that the other files are still checked.
expect_untouched 'return os._exit(0) if b"[" in contents else []' 2 'the scan failed'
cp original gen/a
echo plain > gen/b
code=0
"$program" --version 1 --date 2027-01-07 --commit a gen --all > out 2> err || code=$?
test "$code" = 2
test "$(grep '^stamp: ' err | cut -d : -f 2 | tr -d '\n')" = ' a file'
