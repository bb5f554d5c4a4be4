# linkcheck

linkcheck finds the broken links in a saved copy of a website, without using the network. It checks
each link against the copy's files, their named sections and the site's redirect table. Its report
groups the broken links by target, suggests replacements, and lists the pages that can't be reached
from home.

It's made for old Thai sites. A name is the same page whether it's written directly or with percent
escapes, in UTF-8 or in the older encoding TIS-620. The same goes for a host's name.

## Running it
From the project's top folder, build it and try it on the sample site:

    stet build -o tmp/linkcheck
    tmp/linkcheck example/site --redirects example/redirects.txt --host www.moe.example

That prints:

    Broken links

    /contact: redirect loop
      redirects to /contact
      from index.html:5
      from example/redirects.txt:3

    /news.html#budgte: no such section
      redirects to /ข่าว.html
      try /ข่าว.html#budget
      from index.html:4

    /ข้าว.html: not found
      try /ข่าว.html
      from index.html:3

    Pages that can't be reached from home

      2540.html

    Pages: 3
    Links: 4
    Links that leave the site (not checked): 0
    Broken targets: 3
    Unreachable pages: 1

### Exit codes
| Code | Meaning |
|-|-|
| 0 | Nothing is listed. |
| 1 | A broken link or an unreachable page is listed, as in the sample. |
| 2 | The check is incomplete. Something couldn't be read, an option or the table is wrong, or there's no home page. |

### Reading the report
Each entry begins with a broken address and one of five reasons:

| Reason | Meaning |
|-|-|
| `not found` | No file has the address, or the one that its redirects end at. |
| `no such section` | The page is there, but has no section with the name after the `#`. |
| `redirect loop` | The redirects never end, or go on until a browser would give up. |
| `refresh loop` | The link is a meta refresh that leads straight back to its own page. |
| `a file on the author's computer` | The link is like `file:///C:/scan.gif`, which no visitor can open. |

Below that, `redirects to` shows where the table sends the address, and each `try` suggests a
replacement. Each `from` names a page or the table, and the line in it that has the link.

### Options
| Option | Meaning |
|-|-|
| `--redirects FILE` | The redirect table. A second one is refused, so join your tables into one file. |
| `--host NAME` | A host name of the site. Full URLs are only checked if their host is named, and so are the links of a page whose `<base>` is one. It can be repeated. |
| `--home ADDRESS` | The home page, which is `/` by default. A second one is refused. |
| `--index NAME` | The page that serves a folder, in place of `index.html`, `default.asp` and the like. It can be repeated. |
| `--archive FOLDER` | A folder, such as `/2540/`, whose problems are left out of the report. It can be repeated. |

## Saving a site
Give linkcheck the folder that stands for the site's `/`. A copy of the server's own folder is best
for finding unreachable pages, since a downloader only saves the pages that it finds links to.

If you use a downloader such as wget, don't let it rename the pages, or else have it convert the
links too. With wget, that means using `--adjust-extension` only together with `--convert-links`.
Otherwise it saves `view.php?id=9` as `view.php?id=9.html`, which the original link doesn't find.

Once a file was saved with a query, as `view.php?id=1` is, a link to it with a query that wasn't
saved is `not found`. If none of a file's queries was saved, a link's query is ignored.

## The redirect table
Each line of the table has an old address, a new one and perhaps a 3xx status, as in
`/old.html /new.html 301`. Separate them with spaces, or with tabs if a name has a space in it. A
line that begins with `#` is a comment. Begin each new address with `/` or a host, since a table is
refused if one could mean two places.

A redirect wins over a file at the same address. An address that finds no file or redirect is tried
again with a final slash. If an index page's own address is redirected, as by `/index.php /`, and its
folder's still serves it, its links are read from the folder's address.

### Folder lines and exceptions
An *ordinary line* is for one address. A *folder line* covers all that's under a folder, at any depth:

| Line | Meaning |
|-|-|
| `/old/* /new/*` | Sends each address to the same place under `/new/`, and keeps its query. |
| `/old/* /closed.html` | Sends them all to one address, and drops the query. |
| `/old/img/* -` or `/old/a.html -` | An exception: what this line wins isn't redirected. |

An ordinary line beats a folder line, and a deeper folder beats a shallower one, in any order. If an
exception wins an address, the second try with a final slash may find an index page, but a redirect
there makes it `not found`.

A folder's address begins with `/` or a host and ends in `/*`, so `/*` is the whole site. Any other
`*` is refused, so write `%2A` for one in a name. A line such as `/old/* /nwe/*` is listed as broken
if the folder that it ends in holds no file and no redirected address.

## Refreshes
A loop is broken whether it's made of redirects, of meta refreshes that wait less than a second, or
of both. A slower refresh is never part of a loop. Nor is a refresh to a section of its own page,
which only scrolls, unless visitors are redirected on the way, even just to add a slash or to reach
HTTPS.

## Archives
An *archive* is a folder of records that may not be edited. Name it from the root, in any spelling,
with or without its final slash. It's refused if it holds no file and no redirected address.
- The report leaves out the broken links on the pages under it, those of its pages that are
  unreachable, and the broken table lines whose old address is under it. A last line,
  `Left out (archived): N`, counts them. `Broken targets` and `Unreachable pages` count what's listed.
- **Loops are still listed:** a table line whose chain is a loop, and a refresh that's on one. An
  archived page's other links to them are left out. To mend a refresh loop without editing its pages,
  redirect one of them.
- Its pages are still read. Links to them are checked, their own links make pages reachable, and they
  can be suggested.

## Limits
### What isn't checked
- Nothing after a `<title>` or a comment that's never closed is checked, nor are the relative links of
  a page whose `<base>` has a host that isn't named. Neither gets a warning.
- A host's `xn--` spelling needs its own `--host`.
- Links such as `http:news.html`, `htp://…` and `\\server\share` count as leaving the site.
- Any `<script>` tag that ends in `/>` is taken to be empty.
- A refresh with no address, such as `content="0"`, isn't a loop.
- Some wrongly escaped links pass. `ทำไม?.html` finds the file `ทำไม%3F.html`, and
  `%25E0%25B8%2581.html` finds `%E0%B8%81.html`.

### Files and names
- A name that a downloader lengthened isn't found by the original address (see "Saving a site").
- A file with an unknown extension isn't a page, but a download such as `download.php?id=1` is.
- A file that may be a page is read whole, so a 5 GB `video.ashx?id=1` takes 5 GB of memory.
- `INDEX.HTM` and `index.cfm` only serve their folders if `--index` names them.
- `+` isn't a space in a query.
- A name that mixes two encodings isn't found, and a short TIS-620 name that's also Thai in UTF-8 is
  read as UTF-8.
- A page that's saved in two spellings is printed and counted twice, and a refresh from one to the
  other is a loop.

### Redirects and archives
- A chain that would follow folder lines more than 20 times is a `redirect loop`, since browsers give
  up at about that point. Ordinary lines have no limit. If such a chain does end, and only archived
  pages link to it, it's left out.
- All schemes and named hosts are one site, with one set of redirects. So with both hosts named,
  `http://old.example/* https://www.example/old/*` is a loop.
- A line with a tab is only split at tabs, so a status after a space becomes part of its new address.
- The line `/2540 /gone` isn't in the archive `/2540`. A mistyped archive isn't refused if a folder
  line above it, such as `/* /th/*`, redirects its addresses.

### Suggestions
- An extension only counts as mistyped if it's one typo from `html` or `htm`, as in `contact.hmtl`,
  or is a page's with more after it, as in `contact.php-old`.
- A mistyped index name, as in `news/indx.html`, gets its own folder's index page if it's at most one
  typo away, apart from case and extension.
- A file that's redirected is never suggested, even an index page that its folder still serves.

### Known bugs
- A page whose `?` was saved as `%3F` has its relative links misread if its query has a slash, and
  then doesn't serve its folder.
- If a name is in UTF-8 and its query is in TIS-620, it isn't found when just the file or just
  the link has `%3F` for the `?`. Such a file's name may be garbled in the report too.
- Some UTF-8 names that aren't Thai, such as `ລາວ.html` and `30°.html`, are printed as Thai.
- A symbolic link within the copy is refused if it goes by way of the copy's parent.

## Speed
On four cores, it checks a generated site of 100,000 cached pages (3 GB, with 11 million links, 20,000
redirects and 70,000 broken targets) in about 0.55 seconds and 80 MB. Reading the files is about two
fifths of that. To make that site and time it:

    python3 bench/make_site.py tmp/load
    time tmp/linkcheck tmp/load/site --redirects tmp/load/redirects.txt --host www.moe.example > tmp/report

It finds each page's tags, quoted attributes and comments with SIMD masks, many bytes at a time.
A menu that pages repeat byte for byte is only checked a few times. Links with only Thai and everyday
ASCII in them are resolved by vector code. Others, such as those with a query, take several times as
long.

Adding 5,000 folder lines costs that site about a tenth more time. If the whole site is moved, so
that most links go through a folder line, it takes about 60% longer. Naming 1,500 archives adds no
time that can be measured.

## What's proved and what's tested
What's *proved* holds for every input, and `stet prove --thorough` checks that. What's *only tested*
is tried on chosen and random inputs, by `stet test --thorough --scripts`. The proofs cover single
steps of the check, and don't rule out a crash.

These jobs join the steps together. The rules below rely on them, and they're only tested:
- Telling which files are pages, and reading each of them.
- Checking each link that's found, and recording the result under its own page.
- Writing and printing the report, including its `from`, `try` and `redirects to` lines, its order
  and its totals.
- Choosing between exit codes 1 and 2, and refusing a second table or home page.

### Links and comments
Proved:
- The links and sections that are found on a page are exactly those that a plain scan finds, even
  where masks skip tags or a repeated menu is reused. The plain scan is src/markup.stet, which goes a
  byte at a time, ignores the case of tag and attribute names, and shares no code with the scanner.
- That scan finds nothing in a comment: from a `<!--` that's between tags to the first `-->` or
  `--!>`, or else to the end of the page.
- A link in a repeated menu is only skipped if one with the same text passed on an earlier page. If
  that one was noted as relative, both have to start from the same folder.

Only tested:
- That the plain scan reads HTML as the standard says. The scanner is compared with a second plain
  scan and with the library's tokenizer, on random and damaged pages.
- That a skipped link would lead to the same place from the later page. Every kind of link is tried
  in a menu, under every pair of kinds of `<base>`.
- Reading UTF-16, character references, `srcset` and meta refreshes, and counting lines.
- That changing the case of tag and attribute names changes neither the report nor the exit code.

### Spellings of a name
Links, files and table lines are matched by their *keys*. A key is an address with its escapes
decoded and its Thai in one encoding.

Proved:
- Escaping any of the bytes in a link's path or query doesn't change the address that it asks for.
  That's for relative links and those from the root. It leaves out a link with no path, such as
  `?id=1`, one with a `:` or a backslash in its path, one with a tab or a line break, and one that
  begins or ends with a space or a control character.
- A path of Thai and ASCII has the same key in UTF-8 and in TIS-620, unless three of its TIS-620
  bytes in a row would also be Thai in UTF-8.
- The fast vector code gives a relative link, or one from the root, the same key as the general code.
  For a full URL, it gives the key of what follows the host.
- Addresses whose paths and queries have the same keys find the same file or redirect. Each file is
  found by its key, unless it's redirected.

Only tested:
- Working out a saved file's address from its name, and so where its relative links start from.
  That includes reading a redirected index page's links from its folder's address.
- The links that the first rule leaves out, matching hosts in every spelling, and finding sections
  and index pages.

### Queries
Proved:
- Once a file is known to have been saved with queries, an address with a query reaches only the copy
  with that query, unless it's redirected. That goes for a redirect's new address too.
- The one allowance is for wget, which escapes a query's slashes and control characters to make a
  file's name. A query that still has a `%` in its key may also reach the copy whose key it gets by
  decoding those escapes, as `?u=%252F` reaches the copy of `?u=/`. No other escape is decoded again,
  so `?id=%2531` can't pass as `?id=1`.

Only tested:
- Reading the query in a saved file's name, and ignoring a link's query where none was saved.
- Which index page a folder's query finds, and that a folder has the queries of all its index pages.

### Redirects and their loops
An address's *chain* is the redirects that a visitor follows from it, one after another.

Proved, once the table has been read and its lines have been filed under their old addresses:
- An address is a redirect loop exactly when its chain never ends, or follows folder lines more than
  20 times. Otherwise it leads to the chain's end, with the last section that was given on the way.
- A redirect beats a file, a line for one address beats a folder line, and a deeper folder beats a
  shallower one. Exceptions rank in the same way. No folder line catches a path outside its folder.
- A line such as `/old/* /new/*` keeps the rest of the path and the query, and the next hop chooses
  its line afresh.
- An address that an exception wins is never redirected, even when it's tried with a final slash.
- If a table line's chain is a loop, the report has an entry for it, even in an archive, and the check
  doesn't pass. A folder line is checked by following a made-up address in its folder, with a name
  that no file or other line has.
- A link into a loop never counts as working, and a loop's entry says "redirect loop".

Only tested:
- Reading the table, and filing its folder lines and exceptions. Which new addresses could mean two
  places is compared with the library's URL resolver.
- Finding the loops among lines that only change a scheme, a host or an encoding. The other such
  lines are ignored by the rules above. This is compared with a model of a server.
- That one made-up address for each folder line is enough to find every endless chain. That's
  compared with visitors who are sent to real addresses.
- That reordering a table changes neither the pages' broken links nor the unreachable pages, and
  that repeating its lines changes nothing.
- Whether the folder that a line leads to holds anything.

### Refresh loops
Proved: a link that's listed as being on a refresh loop never shares its entry with one that isn't.

Only tested: finding those loops, and listing each of their refreshes once. That's compared with a
model that follows each refresh as a visitor would, and tried on a ring of 5,000 pages. Whether a
refresh to its own page's section loops is compared with a model of a server too.

### Unreachable pages
Proved:
- If there's a home page, a page is listed as unreachable exactly when it isn't archived and no chain
  of the recorded links leads to it from home.
- A link counts as leading to its page even if its section is missing.

Only tested: finding the home page.

### Archives
Proved:
- An archive covers exactly the addresses that begin with its folder and a slash, so `/2540/` doesn't
  cover `/2540-plan.html`.
- Once it's known which pages and table lines are archived, their broken links are left out, and no
  others are. A table line whose chain is a loop stays in, and so does a refresh that was found to be
  on one.
- A broken target is listed once if any link to it is left, and otherwise not at all.

Only tested:
- Reading and refusing the folders, and finding the pages and table lines that are under them.
- That the report is the same however the archives are spelled, ordered or repeated.
- That what's left has the same reason and suggestions as without the option.

### The report as a whole
Only tested:
- That every broken link is reported once, and no working link is. The broken links, unreachable
  pages, totals and exit code of random sites match a separate model's (src/report_model.tests). Its
  sites have queries, index pages, bases, hosts, shared menus, refreshes, all three kinds of line
  end, redirects that give a section, folder lines, exceptions and archives.
- On random sites full of odd names and links, the report matches that of a plain version of the
  check (src/plain_*.tests), byte for byte.
- A check that couldn't read everything exits with 2, including when the disk fails partway.
- Suggesting replacements, and that it stays quick when very many files share a name.

The compiler checks that the program only ever reads files. As it runs, it's also kept to what its
command line names, and can't use the network.

## Finding your way in the code
A check goes through these modules of src/, in this order:

| Step | Modules |
|-|-|
| Read the options, and list the copy's files | main, saved_copy, file_names |
| Read the table | redirects, rules, respellings |
| Answer requests as the server would | site and its parts in site/, folder_lines, chains |
| Find and resolve each page's links | surveys, tags, skimming, templates, links, addresses, names |
| Decide what's broken or unreachable | findings, line_checks, refreshes, sections, reach |
| Write the report | report, archives, suggestions, titles |

The larger sets of definitions for the claims are in src/specs/, and the lemmas are in src/proofs/.
Each module's tests are beside it, and src/command/ tests the whole command, with a file for each
topic. The scripts in test/ run the built program.
