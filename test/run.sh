#!/bin/sh
# Tests the built program, $PROGRAM, with the real Python on real files. It runs in an empty folder.
set -eu

# Stamps a file in gen/, saves what's printed in the files out and err, and checks the exit code.
expect_exit() {
  expected_code=$1
  shift
  code=0
  "$PROGRAM" --version 1.2.3 --date 2027-01-07 --commit 0123456789ab gen "$@" > out 2> err || code=$?
  if [ "$code" != "$expected_code" ]; then
    echo "$*: expected exit code $expected_code, but got $code: $(cat err)"
    exit 1
  fi
}

expect_text() {
  grep -qF -- "$2" "$1" || { echo "expected '$2' in $1, but got: $(cat "$1")"; exit 1; }
}

# Checks that a file in gen/ is the same inode, with the same modification time, after a run.
expect_not_rewritten() {
  file=gen/$2
  touch -t 200101010000 "$file" long_ago
  inode=$(ls -i "$file")
  expect_exit "$@"
  if [ "$(ls -i "$file")" != "$inode" ] || [ -n "$(find "$file" -newer long_ago)" ]; then
    echo "$*: the file was rewritten"
    exit 1
  fi
}

mkdir -p gen/bin
printf '\000\377\303\251\r\n[@VERSION@]\000[@DATE__@][@COMMIT__@]' > original
printf '\000\377\303\251\r\n1.2.3      \0002027-01-070123456789ab' > stamped

cp original gen/bin/app
chmod 750 gen/bin/app
expect_not_rewritten 0 ./bin/app --dry-run
cmp original gen/bin/app
mv out dry_report

# A binary file keeps its other bytes and its mode.
expect_exit 0 ./bin/app
cmp dry_report out
cmp stamped gen/bin/app
expect_text out './bin/app: version at byte 6, length 11: 1.2.3'
test -n "$(find gen/bin/app -perm 750)"
test "$(ls -A gen/bin)" = app

# A second run finds nothing to do.
expect_not_rewritten 0 bin/app
expect_text out 'no placeholders'
cmp stamped gen/bin/app

: > gen/empty
expect_not_rewritten 0 empty

# The last placeholder is too short, so the first isn't stamped either.
printf '[@VERSION@] [@DATE_@]' | tee short > gen/short
expect_not_rewritten 1 short
expect_text err 'the date has 10 bytes, but its placeholder at byte 12 has 9'
cmp short gen/short

# A save can't keep a setuid, setgid or sticky bit, so such a file isn't stamped.
for mode in 4755 2755 1755; do
  cp original gen/special
  chmod "$mode" gen/special
  expect_not_rewritten 2 special --dry-run
  expect_not_rewritten 2 special
  expect_text err 'saving it would drop its setuid, setgid or sticky bit'
  test -n "$(find gen/special -perm "$mode")"

  # That doesn't matter if there's nothing to stamp.
  cp stamped gen/special
  chmod "$mode" gen/special
  expect_not_rewritten 0 special
done

# A generator that still has the file open would write the rest to the file that was replaced.
exec 3> gen/growing
cat original >&3
expect_not_rewritten 2 growing
expect_text err 'a program still has it open for writing'
expect_not_rewritten 2 growing --dry-run
cat original >&3
exec 3>&-
expect_exit 0 growing
cat stamped stamped | cmp - gen/growing

# One that hasn't finished its first placeholder would leave it unstamped.
exec 3> gen/growing
printf 'v[@VERS' >&3
expect_not_rewritten 2 growing
expect_text err 'a program still has it open for writing'
exec 3>&-

# Another hard link keeps the old bytes.
cp original gen/first
ln gen/first gen/second
expect_exit 0 first
cmp stamped gen/first
cmp original gen/second

# A version or a commit has to be UTF-8, with no line ending. An option's last value is the one used.
cp original gen/values
line_feed='
'
for option in --version --commit; do
  for bad in "$(printf 'caf\351')" "$(printf '\355\240\200')" "1$line_feed" "$(printf '1\r')"; do
    expect_exit 2 values "$option" "$bad"
    expect_text err "$option: has to be UTF-8 with no control characters"
    cmp original gen/values
  done
done

# So does a pad: not a stray byte, part of a character, a surrogate or a zero byte in two bytes.
for bad in '\351' '\342\200' '\355\240\200' '\300\200' ''; do
  expect_exit 2 values --pad "$(printf "$bad")"
  expect_text err '--pad: has to be nul, or one UTF-8 character'
  cmp original gen/values
done

# Any other character will do: a direction mark, U+FFFD, or U+10FEE9, which is also how Stet holds
# the stray byte above.
for good in '\342\200\216' '\357\277\275' '\364\217\273\251'; do
  printf '[@VERSION______@]' > gen/values
  expect_exit 0 values --pad "$(printf "$good")"
  printf "1.2.3$good$good$good$good" | head -c 17 | cmp - gen/values
done

# A value is written as it is, with no escaping, even if it looks like a placeholder.
printf '"[@VERSION@]" [@COMMIT@]' > gen/values
expect_exit 0 values --version ' "<a&b>\1' --commit '[@DATE@]'
printf '%s' '" "<a&b>\1  " [@DATE@]  ' | cmp - gen/values

# Python and Stet agree on a file's or a folder's name that isn't UTF-8.
name=$(printf 'caf\351')
cp original "gen/$name"
expect_exit 0 "$name"
cmp stamped "gen/$name"

mkdir "$name"
cp original "$name/app"
"$PROGRAM" --version 1.2.3 --date 2027-01-07 --commit 0123456789ab "$name" app > out
cmp stamped "$name/app"

# A link is followed only inside the folder.
cp original gen/target
ln -s target gen/link
expect_exit 0 link
test -L gen/link
cmp stamped gen/target

cp original outside
ln -s ../outside gen/escape
expect_exit 2 escape
expect_exit 2 ../outside
cmp original outside

# An absolute FILE is refused, wherever it leads.
cp original gen/inside
for name in "$PWD/outside" "$PWD/gen/inside" /inside; do
  expect_exit 2 "$name"
  expect_text err "it's outside gen"
done
cmp original outside
cmp original gen/inside

expect_exit 2 bin
expect_exit 0 --help
expect_text out usage
expect_text out '--pad CHAR'
