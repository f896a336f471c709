#!/bin/sh
# Tests the built program, $PROGRAM, with the real Python on real files. It runs in an empty folder.
set -eu

# Stamps a file in gen/, saves what's printed in the files out and err, and checks the exit code.
expect_exit() {
  expected_code=$1
  shift
  code=0
  "$PROGRAM" --version 1.2.3 --date 2027-01-07 --commit 0123456789ab gen "$@" > out 2> err || code=$?
  if [ "$code" != "$expected_code" ]; then
    echo "$*: expected exit code $expected_code, but got $code: $(cat err)"
    exit 1
  fi
}

expect_text() {
  grep -qF -- "$2" "$1" || { echo "expected '$2' in $1, but got: $(cat "$1")"; exit 1; }
}

mkdir -p gen/bin
printf '\000\377\303\251\r\n[@VERSION@]\000[@DATE__@][@COMMIT__@]' > original
printf '\000\377\303\251\r\n1.2.3      \0002027-01-070123456789ab' > stamped

cp original gen/bin/app
chmod 750 gen/bin/app
expect_exit 0 --dry-run ./bin/app
cmp original gen/bin/app
mv out dry_report

# A binary file keeps its other bytes and its mode.
expect_exit 0 ./bin/app
cmp dry_report out
cmp stamped gen/bin/app
expect_text out './bin/app: version at byte 6, length 11: 1.2.3'
test -n "$(find gen/bin/app -perm 750)"
test "$(ls -A gen/bin)" = app

# A second run finds nothing to do.
expect_exit 0 bin/app
expect_text out 'no placeholders'
cmp stamped gen/bin/app

: > gen/empty
expect_exit 0 empty

# The last placeholder is too short, so the first isn't stamped either.
printf '[@VERSION@] [@DATE_@]' | tee short > gen/short
expect_exit 1 short
expect_text err 'the date has 10 bytes, but its placeholder at byte 12 has 9'
cmp short gen/short

# Python and Stet agree on a file's or a folder's name that isn't UTF-8.
name=$(printf 'caf\351')
cp original "gen/$name"
expect_exit 0 "$name"
cmp stamped "gen/$name"

mkdir "$name"
cp original "$name/app"
"$PROGRAM" --version 1.2.3 --date 2027-01-07 --commit 0123456789ab "$name" app > out
cmp stamped "$name/app"

# A link is followed only inside the folder.
cp original gen/target
ln -s target gen/link
expect_exit 0 link
test -L gen/link
cmp stamped gen/target

cp original outside
ln -s ../outside gen/escape
expect_exit 2 escape
expect_exit 2 ../outside
cmp original outside

expect_exit 2 bin
expect_exit 0 --help
expect_text out usage
