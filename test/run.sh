#!/bin/sh
# Tests the output and exit codes of the built program, $PROGRAM. It runs in an empty folder.
set -eu

# Runs a command, saves what it prints in the files out and err, and checks its exit code.
expect_exit() {
  expected_code=$1
  shift
  code=0
  "$@" > out 2> err || code=$?
  if [ "$code" != "$expected_code" ]; then
    echo "$*: expected exit code $expected_code, but got $code: $(cat err)"
    exit 1
  fi
}

expect_text() {
  grep -qF -- "$2" "$1" || { echo "expected '$2' in $1, but got: $(cat "$1")"; exit 1; }
}

# A file that's named in TIS-620 is found by a link in UTF-8, and the other way around.
mkdir site
echo '<a href="ข่าว.html">' > site/index.html
printf '<a href="\340\242\265.pdf"><img src="alias.pdf">' > "site/$(printf '\242\350\322\307').html"
: > site/เขต.pdf
ln -s เขต.pdf site/alias.pdf
mkfifo site/pipe.html
expect_exit 0 "$PROGRAM" site
expect_text out 'Links: 3'

rm site/เขต.pdf
expect_exit 1 "$PROGRAM" site/
expect_text out '/เขต.pdf: not found'
expect_text out '/alias.pdf: not found'

# An archive may be named in TIS-620, with no escapes.
mkdir -p records/กอง
: > records/index.html
echo '<a href="gone">' > records/กอง/a.html
expect_exit 0 "$PROGRAM" records --archive "$(printf '/\241\315\247')"
expect_text out 'Left out (archived): 2'
expect_exit 2 "$PROGRAM" records --archive "$(printf '/\241\315/')"
expect_text err '--archive /กอ/:'

# Symbolic links that lead out of the copy, or around in a circle, aren't followed.
echo '<a href="secret">' > outside.html
ln -s ../outside.html site/outside.html
ln -s . site/th
expect_exit 2 "$PROGRAM" site
expect_text err outside.html
expect_text err "a symbolic link to a folder isn't followed"
expect_text out 'Pages: 2'

# A report that couldn't be written makes the check incomplete.
if [ -w /dev/full ]; then
  mkdir small
  echo '<a href="gone">' > small/index.html
  expect_exit 2 sh -c '"$PROGRAM" small > /dev/full'
  expect_text err 'the disk is full'
fi

expect_exit 2 "$PROGRAM" missing
expect_text err 'no such file or folder'

expect_exit 0 "$PROGRAM" --help
expect_text out usage
