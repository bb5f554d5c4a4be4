#!/bin/sh
# Checks a generated site with the built program, $PROGRAM, in the working folder. Set PAGES to a
# multiple of 100, from 200 up, to try another size.
set -eu
pages=${PAGES:-5000}

for number in $(seq 0 $((pages / 100 - 1))); do mkdir -p "site/กอง$number"; done
echo '<a href="/old0">' > site/index.html

# Each page has about 20 KB and 53 links. The pages form a ring, and every tenth has a typo in a
# link. The redirects form one chain, which is home's only way into the ring.
LC_ALL=C awk -v pages="$pages" '
  function path(n, name) { return "กอง" int(n / 100) "/" name n ".html" }
  BEGIN {
    escaped = "%E0%B8%82%E0%B9%88%E0%B8%B2%E0%B8%A7"
    prose = "ประกาศกระทรวง เรื่องการรับสมัครบุคคลเพื่อเลือกสรรเป็นพนักงานราชการทั่วไป ประจำปีงบประมาณ"
    for (n = 0; n < pages; n++) {
      file = "site/" path(n, "ข่าว")
      print "<title>ข่าว</title><!-- <a href=gone> --><h1 id=summary><a href=\"/\">" > file
      for (k = 1; k <= 50; k++) {
        link = "../" path((n + k * k) % pages, k % 2 ? "ข่าว" : escaped) (k % 10 ? "" : "#summary")
        print "<tr><td class=\"item\" width=200><a href=\"" link "\">" prose "</a></td></tr>" > file
      }
      print "<a href=\"https://other.example/\"><a href=/" path(n, n % 10 ? "ข่าว" : "ข้าว") ">" > file
      close(file)
      print "/old" n, (n + 1 < pages ? "/old" (n + 1) : "/" path(0, "ข่าว")) > "table"
    }
  }'

expect_line() {
  grep -qxF -- "$1" out || { echo "expected '$1', but the report ends: $(tail out)"; exit 1; }
}

code=0
"$PROGRAM" site --redirects table > out || code=$?
[ "$code" = 1 ]
expect_line "Links: $((pages * 53 + 1))"
expect_line "Broken targets: $((pages / 10))"
expect_line "Unreachable pages: 0"
expect_line "  try /กอง0/ข่าว10.html"

# Every folder but the first is an archive.
code=0
"$PROGRAM" site --redirects table $(seq -f '--archive /กอง%g' 1 $((pages / 100 - 1))) > out || code=$?
[ "$code" = 1 ]
expect_line "Links: $((pages * 53 + 1))"
expect_line "Broken targets: 10"
expect_line "Left out (archived): $((pages / 10 - 10))"

# Closing the chain makes each of its redirects a loop, and cuts the ring off.
sed '$s| .*| /old0|' table > looped
code=0
"$PROGRAM" site --redirects looped > out || code=$?
[ "$code" = 1 ]
[ "$(grep -c ': redirect loop$' out)" = "$pages" ]
expect_line "Unreachable pages: $pages"

# The loops are still listed if the whole site is an archive.
code=0
"$PROGRAM" site --redirects looped --archive / > out || code=$?
[ "$code" = 1 ]
[ "$(grep -c ': redirect loop$' out)" = "$pages" ]
expect_line "Left out (archived): $((pages + pages / 10 + 1))"

# Every page refreshes to the next, by way of a redirect. That's only a loop once the ring is closed.
mkdir ring
awk -v pages="$pages" 'BEGIN {
  for (n = 0; n < pages; n++) {
    file = "ring/" n ".html"
    print "<meta http-equiv=refresh content=\"0; url=/to" (n + 1) "#top\">" > file
    close(file)
    print "/to" (n + 1), (n + 1 < pages ? "/" (n + 1) ".html" : "https://other.example/") > "hops"
  }
}'
"$PROGRAM" ring --redirects hops --home 0.html > out

sed '$s| .*| /0.html|' hops > looped
code=0
"$PROGRAM" ring --redirects looped --home 0.html > out || code=$?
[ "$code" = 1 ]
[ "$(grep -c ': refresh loop$' out)" = "$pages" ]
expect_line "Unreachable pages: 0"

# Thousands of folder lines move each of the site's folders 20 times, and then one time too many.
echo '<a href="/1/กอง0/ข่าว0.html">' > site/index.html
awk -v folders="$((pages / 100))" 'BEGIN {
  for (n = 0; n < folders; n++) {
    for (hop = 1; hop <= 20; hop++) print "/" hop "/กอง" n "/*", (hop < 20 ? "/" (hop + 1) : "") "/กอง" n "/*"
    for (year = 2500; year < 2580; year++) print "/กอง" n "/" year "/*", "/กอง" n "/*"
  }
}' > moves
code=0
"$PROGRAM" site --redirects moves > out || code=$?
[ "$code" = 1 ]
expect_line "Broken targets: $((pages / 10))"
expect_line "Unreachable pages: 0"

echo '<a href="/0/กอง0/ข่าว0.html">' > site/index.html
echo '/0/* /1/*' >> moves
code=0
"$PROGRAM" site --redirects moves > out || code=$?
[ "$code" = 1 ]
expect_line "/0/กอง0/ข่าว0.html: redirect loop"
expect_line "Broken targets: $((pages / 10 + 1))"
expect_line "Unreachable pages: $pages"
