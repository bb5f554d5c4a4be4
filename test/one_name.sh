#!/bin/sh
# Checks sites where very many things have one name, and as many links just miss them, with the built
# program, $PROGRAM. Each takes under a second, unless every link is compared with all of them.
set -eu
count=80000

# Prints a format once for each number from $2 on.
numbered() {
  awk -v format="$1" -v first="$2" -v count="$count" \
    'BEGIN { for (n = first; n < first + count; n++) printf format "\n", n }'
}

# Checks the folder $1 in ten seconds of processor time, and expects the line $3 after the line $2.
expect_suggestion() {
  code=0
  (ulimit -t 10; exec "$PROGRAM" "$1") > out || code=$?
  [ "$code" = 1 ] || { echo "$1: expected exit code 1, but got $code"; exit 1; }
  grep -qxF "Broken targets: $count" out || { echo "$1: the report ends: $(tail out)"; exit 1; }
  suggested=$(grep -xF -A1 -- "$2" out | tail -n 1)
  [ "$suggested" = "$3" ] || { echo "$1: expected '$3', but got '$suggested'"; exit 1; }
}

# Every article is view.php with a query, and the links have a stray letter.
mkdir queries
numbered 'queries/view.php?id=%d' 100000 | tr '\n' '\0' | xargs -0 touch
numbered '<a href="view.php?id=%dx">' 100000 > queries/index.html
expect_suggestion queries '/view.php?id=154321x: not found' '  try /view.php?id=154321'

# Each album's folder has a thumb.jpg, and they've all moved.
mkdir -p moved/album
numbered 'moved/album/%d' 100000 | xargs mkdir
numbered 'moved/album/%d/thumb.jpg' 100000 | xargs touch
numbered '<img src="photos/%d/thumb.jpg">' 100000 > moved/index.html
expect_suggestion moved '/photos/154321/thumb.jpg: not found' '  try /album/154321/thumb.jpg'

# The sections' names only differ in case, and the links have a stray letter.
mkdir sections
awk -v count="$count" 'BEGIN {
  for (n = 0; n < count; n++) {
    name = ""
    for (bit = 0; bit < 17; bit++) name = name sprintf("%c", 97 + bit - 32 * (int(n / 2 ^ bit) % 2))
    print "<a id=" name " href=#" name "z>"
  }
}' > sections/index.html
expect_suggestion sections '/index.html#AbCdefghijklmnopqz: no such section' \
  '  try /index.html#AbCdefghijklmnopq'
