# linkcheck

Checks a saved copy of a website, offline. It finds each page's links with SIMD masks, and resolves
them against the files, their named sections and a redirect table. The report groups broken links by
target, suggests replacements, and lists the pages that can't be reached from home. A Thai name is
the same page whether it's written directly or with percent escapes, in UTF-8 or in TIS-620.

## Running it
Build it, and try it on the sample site:

    stet build -o tmp/linkcheck
    tmp/linkcheck example/site --redirects example/redirects.txt --host www.moe.example

That prints:

    Broken links

    /contact: redirect loop
      redirects to /contact
      from index.html:5
      from example/redirects.txt:3

    /news.html#budgte: no such section
      redirects to /ข่าว.html
      try /ข่าว.html#budget
      from index.html:4

    /ข้าว.html: not found
      try /ข่าว.html
      from index.html:3

    Pages that can't be reached from home

      2540.html

    Pages: 3
    Links: 4
    Links that leave the site (not checked): 0
    Broken targets: 3
    Unreachable pages: 1

| Option | Meaning |
|-|-|
| `--redirects FILE` | The redirect table. |
| `--host NAME` | A host name of the site. Full URLs are only checked if their host is named, and so are the links of a page whose `<base>` is one. It can be repeated. |
| `--home ADDRESS` | The home page, which is `/` by default. |
| `--index NAME` | The page that serves a folder, in place of `index.html`, `default.asp` and the like. It can be repeated. |
| `--archive FOLDER` | A folder, such as `/2540/`, whose problems are left out of the report. It can be repeated. |

Each line of the table has an old address, a new one and perhaps a 3xx status. Separate them with
spaces, or with tabs if a name has a space in it. A line that begins with `#` is a comment. Begin
each new address with `/` or a host, since a table is refused if one could mean two places.

A *folder line* covers all that's under a folder, at any depth:

| Line | Meaning |
|-|-|
| `/old/* /new/*` | Sends each address to the same place under `/new/`, and keeps its query. |
| `/old/* /closed.html` | Sends them all to one address, and drops the query. |
| `/old/img/* -` or `/old/a.html -` | An exception: what this line wins isn't redirected. |

An ordinary line beats a folder line, and a deeper folder beats a shallower one, in any order. `/*`
is the whole site. A starred address begins with `/` or a host and ends in `/*`. Any other `*` is
refused, so write `%2A` for one in a name. An address that finds no file or redirect is tried again
with a final slash. If an exception won it, that try may find an index page, but a redirect there
makes it `not found`. A line such as `/old/* /nwe/*` is listed as broken if the folder that it ends
in holds no file and no redirected address.

A loop is broken whether it's made of redirects, of meta refreshes that wait less than a second, or
of both. Once a file was saved with a query, as `view.php?id=1` is, a link to it with a query that
wasn't saved is broken too.

An *archive* is a folder of records that may not be edited. Name it from the root, in any spelling,
with or without its final slash. It's refused if it holds no file and no redirected address.
- The report leaves out the broken links on the pages under it, those of its pages that are
  unreachable, and the broken table lines whose old address is under it. A last line,
  `Left out (archived): N`, counts them. `Broken targets` and `Unreachable pages` count what's listed.
- **Loops are still listed:** a table line whose chain is a loop, and a refresh that's on one. An
  archived page's other links to them are left out. To mend a refresh loop without editing its pages,
  redirect one of them.
- Its pages are still read. Links to them are checked, their own links make pages reachable, and they
  can be suggested.

The exit code is 0 if nothing is listed, and 1 if a broken link or an unreachable page is. It's 2 if
the check is incomplete: something couldn't be read, an option or the table is wrong, or there's no
home page.

## Limits
- A chain that would follow folder lines more than 20 times is a `redirect loop`, since browsers give
  up at about that point. Ordinary lines have no limit.
- All schemes and named hosts are one site, with one set of redirects.
- A name that a downloader lengthened, such as `view.php?id=9.html`, isn't found by the original
  address. Save the site without renaming, or with its links converted.
- A file with an unknown extension isn't a page.
- A name that mixes two encodings isn't found, and a short TIS-620 name that's also Thai in UTF-8 is
  read as UTF-8.
- `http:news.html` leaves the site, and any `<script>` tag that ends in `/>` is empty.

## Speed
On four cores, it checks a generated site of 100,000 cached pages (3 GB, with 11 million links, 20,000
redirects and 70,000 broken targets) in about 0.55 seconds and 80 MB. Reading the files is about two
fifths of that. To make that site and time it:

    python3 bench/make_site.py tmp/load
    time tmp/linkcheck tmp/load/site --redirects tmp/load/redirects.txt --host www.moe.example > tmp/report

A menu that pages repeat byte for byte is only checked a few times. Links with only Thai and everyday
ASCII in them are resolved by vector code. Others, such as those with a query, take several times as
long.

Adding 5,000 folder lines costs that site about a tenth more time. If the whole site is moved, so
that most links go through a folder line, it takes about 60% longer. Naming 1,500 archives adds no
time that can be measured.

## What's proved and what's tested
The proofs are about calls that return, so they don't rule out a panic.

### Links and comments
Proved:
- The links and sections that are found on a page are exactly those that a plain scan finds. That
  includes the masks that skip tags, and the menus that are reused. The plain scan is
  src/markup.stet, which goes a byte at a time, reads names in lower case and shares no code with
  the scanner.
- That scan finds nothing in a comment: from a `<!--` that's between tags to the first `-->` or
  `--!>`, or else to the end of the page.
- A link in a menu is only passed over if one with the same text was settled on an earlier page,
  and in the same folder if it was settled as relative.

Only tested:
- Which files are pages, that each of them is scanned, and that each link that's found is checked.
- That the plain scan reads HTML as the standard says. The scanner is compared with a second plain
  scan and with the library's tokenizer, on random and damaged pages.
- That a settled link would lead to the same place from the later page. Every kind of link is tried
  in a menu, under every pair of kinds of `<base>`.
- Reading UTF-16, character references, `srcset` and meta refreshes, and counting lines.
- That changing the case of tag and attribute names changes neither the report nor the exit code.

### Spellings of a name
Proved:
- Two links that spell the same path and query in the same encoding make the same request, whichever
  bytes are escaped. That's for relative links and those from the root that have a path with no `:`
  or backslash in it, no tab or line break anywhere, and no space or control character at either
  end.
- A path of Thai and ASCII has one key in UTF-8 and in TIS-620, unless three of its TIS-620 bytes in
  a row would also be Thai in UTF-8.
- The vector shortcut gives a relative link, or one from the root, the key that the general code
  does, if it's given the key of the page's folder. For a full URL, it gives the key of what follows
  the host.
- Which file or redirect a request meets depends only on the keys of its path and query, and the
  shortcut meets the same one. Each file is found by its key, unless a redirect is
  there, whatever the keys' hashes are.

Only tested: making the keys of the saved files and of a page's folder, matching hosts, finding
sections, folders' index pages, and the links that the first rule leaves out.

### Queries
Proved: where a file was saved with queries, a request for it with a query reaches no file but the
one that's found by that query, unless it's redirected. That goes for a redirect's new address too.

Only tested: reading the query in a saved file's name, which index page a folder's query finds, that
a folder has the queries of all its index pages, and that a query is ignored where none was saved.

### Redirects and their loops
Proved:
- Each redirect leads on to the one that a request for its new address meets, and a redirect wins
  over a file. A request lands in a loop exactly when its chain never ends, or follows more than 20
  folder lines. Otherwise it lands where the chain does, with the last section that was given on the
  way.
- Once the lines are filed under their old addresses, an ordinary line or exception beats a folder
  line, and the deepest folder line wins. None catches a path outside its folder. A folder that moves
  keeps the rest of the path and the query, and the next hop chooses afresh. A request that an
  exception wins finds a file or nothing, even on its second try.
- Every redirect that's followed and whose own chain is a loop is listed as broken, with its line in
  the table, even in an archive, and the check then doesn't pass. A folder line's own chain is that
  of its `*`.
- A link into a loop is never settled. Each one that a page's survey hands on is listed, with its
  page and line, unless its page is archived.
- The report's parts have each listed target once, and a loop's entry says "redirect loop".

Only tested:
- Reading the table. Which new addresses could mean two places is compared with the library's URL
  resolver.
- Choosing which redirects to follow. One that only changes a scheme, a host or an encoding is
  followed only if it's part of a loop, which is compared with a model of a server.
- Filing the folder lines and exceptions, and that reordering a table changes neither the pages'
  broken links nor the unreachable pages.
- That checking each folder line's `*` is enough to find every endless chain. That's compared with
  visitors who are sent to real addresses.
- Whether a folder holds anything, and the addresses that "redirects to" shows.
- That a survey hands on each link that it didn't settle.
- The rest of each entry, printing the parts, and the exit code of a check that doesn't pass.

### Refresh loops
Proved: a link that's listed as being on a refresh loop never shares its entry with one that isn't.

Only tested: finding those loops, and listing each of their refreshes once. That's compared with a
model that follows each refresh as a visitor would, and tried on a ring of 5,000 pages.

### Unreachable pages
Proved:
- A page is listed as unreachable exactly when it isn't archived and no chain of the surveyed links
  leads to it from home, in whatever order the pages come. A file that isn't a page counts as
  reached, and has no links.
- A link that lands on a file counts as leading to it, even if its section is missing.
- The report's parts have each of those pages once.

Only tested: finding home, that each page's links are surveyed under that page, and that every
survey is added.

### Archives
Proved:
- Once it's known which pages and table lines are archived, a broken link is kept for the report
  exactly if it's outside them, or is a table line or a refresh that loops. A target is listed
  exactly if a link to it is kept.
- A key is under the archives exactly if it begins with one of their keys, final slash included.

Only tested:
- Reading and refusing the folders, and finding the files and lines that have those keys.
- That the report is the same however the archives are spelled, ordered or repeated.
- That what's left has the same reason and suggestions as without the option.
- Filing the kept links under their targets, the order of those, and the count of what's left out.

### The report as a whole
Only tested:
- That every broken link is reported once, and no working link is. The broken links, unreachable
  pages, totals and exit code of random sites match a separate model's (src/site_model.tests). Its
  sites have queries, index pages, bases, hosts, shared menus, refreshes, all three kinds of line
  end, redirects that give a section, folder lines, exceptions and archives.
- On random sites full of odd names and links, the report matches that of a plain version of the
  check (src/plain_*.tests), byte for byte.
- A check that couldn't read everything exits with 2, including when the disk fails partway.
- Suggesting replacements, and that it stays quick when very many files share a name.

The compiler checks that the program only ever reads files. As it runs, it's also kept to what its
command line names, and can't use the network.
