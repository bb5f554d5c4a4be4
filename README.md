# linkcheck

Checks a saved copy of a website, offline. It finds each page's links with SIMD masks, and resolves
them against the files, their named sections and a redirect table. The report groups broken links by
target, suggests replacements, and lists the pages that can't be reached from home. A Thai name is
the same page whether it's written directly or with percent escapes, in UTF-8 or in TIS-620.

## Running it
Build it, and try it on the sample site:

    stet build -o tmp/linkcheck
    tmp/linkcheck example/site --redirects example/redirects.txt --host www.moe.example

That prints:

    Broken links

    /contact: redirect loop
      redirects to /contact
      from index.html:5
      from example/redirects.txt:3

    /news.html#budgte: no such section
      redirects to /ข่าว.html
      try /ข่าว.html#budget
      from index.html:4

    /ข้าว.html: not found
      try /ข่าว.html
      from index.html:3

    Pages that can't be reached from home

      2540.html

    Pages: 3
    Links: 4
    Links that leave the site (not checked): 0
    Broken targets: 3
    Unreachable pages: 1

| Option | Meaning |
|-|-|
| `--redirects FILE` | The redirect table. |
| `--host NAME` | A host name of the site. Full URLs are only checked if their host is named, and so are the links of a page whose `<base>` is one. It can be repeated. |
| `--home ADDRESS` | The home page, which is `/` by default. |
| `--index NAME` | The page that serves a folder, in place of `index.html`, `default.asp` and the like. It can be repeated. |

Each line of the table has an old address, a new one and perhaps a 3xx status. Separate them with
spaces, or with tabs if a name has a space in it. A line that begins with `#` is a comment.

The exit code is 0 if nothing is wrong, and 1 if a link is broken or a page is unreachable. It's 2
if the check is incomplete: something couldn't be read, an option or the table is wrong, or there's
no home page.

## Speed
On four cores, it checks a generated site of 100,000 cached pages (3 GB, with 11 million links, 20,000
redirects and 70,000 broken targets) in about 0.55 seconds and 75 MB. Reading the files is about two
fifths of that. To make that site and time it:

    python3 bench/make_site.py tmp/load
    time tmp/linkcheck tmp/load/site --redirects tmp/load/redirects.txt --host www.moe.example > tmp/report

A menu that pages repeat byte for byte is only checked a few times. Links with only Thai and everyday
ASCII in them are resolved by vector code. Others, such as those with a query, take several times as
long.

## What's proved and what's tested
Proved, for every call that returns:
- The general unescaping gives the same name, whichever of its bytes were escaped, in upper or lower
  case. Most links take a vector shortcut instead, which is only tested against it. Finding that
  name's page, and matching TIS-620 with UTF-8, are only tested too.
- Following a chain of redirects only gives an end that a visitor really gets to, so a loop is never
  given one. A chain is only called a loop if it's still going after as many hops as there are
  redirects. Matching addresses to redirects, and reporting the loop, are only tested.
- The mask search for the next delimiter, such as a closing quote, stops at the first byte that it
  looks for, as a plain search would.
- The scanner's comparison of two tag or attribute names ignores the case of both, and nothing else.
- The search for the end of a `title`, `style`, `textarea`, `xmp` or `script` stops at the first end
  tag of that name, in any case, or else at the end of the page. After a `<!--` in a script it may
  pass over such tags, and which ones is only tested. So is the rest of the scanner, including
  finding those elements' start tags, and the masks that let it skip tags.

Only tested:
- The scanner finds exactly what a plain scan does, and nothing inside comments, on random and
  damaged pages, and where a page repeats part of another. It's also compared with the library's
  HTML tokenizer.
- Changing the case of tag and attribute names changes neither the report nor the exit code, on
  random sites.
- The broken links and unreachable pages of random sites match a separate model's.
- On random sites full of odd names and links, the report matches that of a plain version of the
  check (src/plain_*.tests), byte for byte.
- Resolving addresses, suggesting replacements and the exit codes.

Enforced as it runs: the program can only read what its command line names, and can't change a file
or use the network.
