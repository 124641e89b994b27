#!/bin/sh
# Checks which paths the built program, $PROGRAM, takes for --save, on a real disk and under its
# real limits. It runs in an empty folder.
set -eu
. "$(dirname "$0")/helpers.sh"

sh "$examples/play.sh" 60 2 > hour.rec
: > a.timing
cp "$examples/all-different.timing" b.timing

# Whatever is there already is refused.
expect_exit 1 "$PROGRAM" hour.rec a.timing b.timing --save bugs/today
mkdir empty
ln -s nowhere broken
for place in bugs/today empty broken hour.rec; do
  expect_exit 2 "$PROGRAM" hour.rec a.timing b.timing --save "$place"
  test ! -s out
  expect_text err exists
done
test ! -e nowhere

# It says so even if an input is a link that leads out of that folder.
ln -s ../../hour.rec bugs/today/linked.rec
expect_exit 2 "$PROGRAM" bugs/today/linked.rec a.timing b.timing --save bugs/today
expect_text err exists

# Wherever `..` follows a folder that's missing, it says only that, and creates nothing.
mkdir -p top/work
cd top/work
for place in new/../x new/../x/y new/in/../../x ../new/../x "$PWD/new/../x" ../../broken/../x; do
  expect_exit 2 "$PROGRAM" ../../hour.rec ../../a.timing ../../b.timing --save "$place"
  test ! -s out
  test "$(cat err)" = "desync: $place: no such file or folder"
  test "$(ls -A ..) $(ls -A | tr '\n' ' ')" = "work err out "
done

mkdir new
expect_exit 1 "$PROGRAM" ../../hour.rec ../../a.timing ../../b.timing --save new/../x/y
test -f x/y/repaired.timing
