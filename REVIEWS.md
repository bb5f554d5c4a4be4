# Reviews
Bugs 1, 4 to 8, 10 and 12 have since been fixed, and `/news#top` is now a refresh loop. The owner
left the other questions as built. README.md's limits give those, and the bugs that remain.

## 2027-01-08, at 4b3b0e6
Tried on the built program:
- 6,000 random sites with folder lines, exceptions, archives and four spellings of each Thai name,
  against a model written for this review. None differed, and both of the archive ticket's "must
  hold" rules held.
- 12,000 runs with odd names, links, bases, refreshes and tables. None panicked.
- By hand: saved queries, index pages, symbolic links, pages cut short, and the gaps that README.md
  and NOTES.md name.
- 200,000 sections, a chain of 200,000 redirects, 50,000 saved queries, and 50,000 folder lines with
  5,000 archives. Each took seconds at most. A page of 1.2 GB was read too.

### Bugs, worst first
Rules are numbered as in NOTES.md. A file is empty unless its contents are given.

**1. A link such as `?id=9` on an index page gets the wrong answer if the page's file name is
redirected to its folder.**
- Input: the table is `/index.php /`. The files are `index.php?id=1`, and `index.php`, which has
  `<a href="/?id=1"><a href="?id=9">`.
- Right answer: `?id=9` is `not found`, as it is with no table (rules 5 and 9). Visitors only ever
  see the page at `/`, so they ask for `/?id=9`, which is neither saved nor redirected.
- The program lists nothing, and exits with 0.
- It also reports what works. If the page has just `<a href="?id=1">`, `index.php?id=1` is listed
  as unreachable. If it has an instant refresh to `?lang=th`, and `index.php?lang=th` is saved,
  that's listed as a `refresh loop`.

**2. A page whose `?` was saved as `%3F` is misread if its query has a slash.**
- Input: `index.html` links to `view.php?p=news/1`. The file `view.php%3Fp=news%2F1` links to
  `only.html`, which is beside it.
- Right answer: exit code 0, as when the file is named `view.php?p=news%2F1`. NOTES.md says that a
  `%3F` after a dot begins the query (and see rules 1, 5 and 6).
- The program lists `/view.php%3Fp=news/only.html: not found`, and `only.html` as unreachable.
- Likewise, a link to `/?r=site/about` is `not found`, though `index.php%3Fr=site%2Fabout` is saved.

**3. A page whose `?` was saved as `%3F` isn't found if its name is in UTF-8 and its query is in
TIS-620.**
- Input: `index.html` links to `ข่าว.php?q=%A1%CD%A7`, and the file is `ข่าว.php%3Fq=%A1%CD%A7`.
- Right answer: exit code 0, as when the file's name has a plain `?`. NOTES.md lets a query have its
  own encoding (and see rule 9).
- The program lists the link as `not found`, and the page as unreachable.
- If `ข่าว.php` is saved too, a link to `ข่าว.php?q=9` passes, though that query wasn't saved.

**4. A refresh loop through a redirect to HTTPS passes if the refresh names a section.**
- Input: `--host www.moe.example`, and the table `http://www.moe.example/* https://www.moe.example/*`.
  `index.html` links to `a.html`, which has
  `<meta http-equiv="refresh" content="0;url=http://www.moe.example/a.html#top">`.
- Right answer: `/a.html: refresh loop`, as it is without the `#top` (rule 3). The visitor is at the
  HTTPS address, so each refresh asks the server again, and is sent back. NOTES.md only excuses a
  refresh to its own page's section that has no redirect on the way.
- The program lists nothing, and exits with 0.

**5. A folder that really has a `%` in its name doesn't serve its index page.**
- Input: the file `a%20b/index.html`. `index.html` links to `a%2520b/` and `a%2520b/index.html`.
- Right answer: both links work, since they're the same page (rule 5).
- The program passes the second, but lists `/a%2520b/: not found`.

### For the owner to decide
Each of these was seen, and may be deliberate.

The check passes, though something is wrong:
- **Should a page that's partly unchecked get a warning?** Nothing is checked after a `<title>` or a
  comment that's never closed. Nor is a page whose `<base>` has the site's host, if `--host` doesn't
  name it.
- **Is a refresh with no address a loop?** `content="0"` reloads its page forever, and passes. So
  does `0;url=/news#top` on `news/index.html`, which loops on a server that redirects to add the slash.
- **Should a wrongly escaped link be broken?** `ทำไม?.html` finds the file `ทำไม%3F.html`, though a
  browser asks for `/ทำไม`. `%25E0%25B8%2581.html` finds `%E0%B8%81.html`, which is wrong if it was
  the downloader that escaped the file's name.
- **Should an archive hide a chain of over 20 hops that does end?** If only an archived page links to
  it, no `redirect loop` is listed, though there's one without the option.
- **Should a mistyped archive always be refused?** With `/* /th/*` and `/th/* -`, `--archive /2450`
  is accepted, and leaves nothing out.

The check fails, and the webmaster may have nothing to mend:
- **Should an archive's loops be listed?** They are, though the ticket leaves out all of an archive's
  broken links. This is the open question in NOTES.md. SPEC.md only speaks of redirect loops, so
  refresh loops could be decided separately.
- **Is the table line `/2540 /gone` in the archive?** It's listed, even with `--archive /2540`.
- **Is a download a page?** A PDF that's saved as `download.php?id=1` can be listed as unreachable,
  and a link to its `#page=2` is `no such section`.
- **Is `+` a space in a query?** `s.php?q=a+b` doesn't find the file `s.php?q=a b`.
- **Should hosts still share their redirects, now that there are folder lines?** With both hosts
  named, `http://old.example/* https://www.example/old/*` makes every address a `redirect loop`.

## 2027-01-08, a second review, at 92dd5f8
The code hasn't changed, so the bugs and questions above still stand. Tried on the built program:
- Five copies that wget saved, with different options, of a site with 26 awkward addresses.
- 1,000 random sites, each with repeated menus and again with every tag made unique. No two reports
  differed.
- Suggestions for about 3,600 missing Thai and ASCII names, against a plain count of typos. None
  differed.
- By hand: the command line, Thai host names, extensions, other alphabets, character references,
  `srcset`, malformed refreshes, a piped table and a full disk.
- 300 runs while a page with a broken link was being replaced and deleted. None passed.
- A link of 50 MB, 100,000 missing sections, 100,000 missing pictures among 150,000 with similar
  names, and 50,000 redirects between encodings with 100 hosts. The slowest took 11 seconds.

### Bugs, worst first
Rules are numbered as in NOTES.md. A file is empty unless its contents are given.

**6. If `--redirects` is given twice, the first table is dropped without warning.**
- Input: `index.html`, and `--redirects t1 --redirects t2`, where t1 is `/a /a` and t2 is `/b /`.
- Right answer: exit code 2, which README.md gives for a wrong option, or else `/a: redirect loop`
  (rule 3). It's an easy mistake, since three of the other four options can be repeated.
- The program lists nothing, and exits with 0. In the other order, it lists the loop.

**7. A Thai host name isn't recognized in TIS-620, so its broken links and loops pass.**
- Input: `--host ศธ.ไทย`. `index.html` is in TIS-620, and links to `http://ศธ.ไทย/gone.html`.
- Right answer: `/gone.html: not found`, as when the page is in UTF-8. The host is named, and a
  browser makes the same request from both pages (rule 5).
- The program counts the link as leaving the site, and exits with 0.
- Likewise, the table `/a http://ศธ.ไทย/a` is a `redirect loop` in UTF-8, but passes in TIS-620.

**8. A page that wget saved isn't found if its query holds an escaped Thai address.**
- Input: `index.html` links to `print.php?u=%2F%25E0%25B8%2581.html`, as a print or login link to
  `/ก.html` would. The file is `print.php?u=%2F%E0%B8%81.html`, as wget names it by default.
- Right answer: exit code 0, since that query was saved (rules 5 and 9). It passes if the `%2F` is
  taken out of both.
- The program lists the link as `not found`, and the page as unreachable.

**9. A link that wget converted isn't found if its name is in UTF-8 and its query is in TIS-620.**
This is bug 3 the other way round: here the link has the `%3F`, and the file has a plain `?`.
- Input, as `wget -k -E` saves it: `index.html` links to `ข่าว.php%3Fq=%A1%CD%A7.html`. The file is
  `ข่าว.php?q=กอง.html`, with just `กอง` in TIS-620.
- Right answer: exit code 0, as when both are all in UTF-8. README.md advises converting the links,
  and NOTES.md lets a query have its own encoding.
- The program lists the link as `not found`, and the page as unreachable.
- It also garbles the file's name, even if nothing links to it: `เธ%82เน%88เธฒเธง.php?q=กอง.html`.

**10. Suggestions miss the right file, and may offer a wrong one.** By NOTES.md, they ignore the
extension, an extension has no Thai or hyphen, and a name of three characters may be one typo away.
So each of these links from `index.html` should get the file beside it:

| Link | File | The program suggests |
|-|-|-|
| `พ.ร.บ.การศึกษา` | `พ.ร.บ.การศึกษา.html` | only another act, the page `พ.ร.บ.งบประมาณ` (which has `<p>`) |
| `v1.0-news` | `v1.0-news.html` | nothing |
| `contact.hmtl` | `contact.html` | nothing, though `contact.htm` gets it |
| `news/indx.html` | `news/index.html` | nothing |
| `ข่าว&#8203;ใหม่.html`, with a zero-width space | `ข่าวใหม่.html` | nothing, though a hyphen there gets it |

The last is printed with its space unescaped, so the report seems to say that an existing file is
`not found`.

**11. Some UTF-8 names that aren't Thai are printed as Thai nonsense.**
- Input: the files `ລາວ.html` (in Lao) and `30°.html`. `index.html` links to `old/ລາວ.html`.
- Right answer: those names, and `try /ລາວ.html`.
- The program lists `เบฅเบฒเบง.html` and `30ยฐ.html`, which don't exist, and says `try /เบฅเบฒเบง.html`.
- If that suggestion is copied into a UTF-8 page, the link passes, though no file has that name.

**12. A refresh whose delay runs straight into other text is read as a link.**
- Input: `index.html` has `<meta http-equiv="refresh" content="30s">`.
- Right answer: exit code 0. NOTES.md says that a refresh is only a link if it has an address, and
  by the HTML standard a browser ignores this one.
- The program lists `/s: not found`.
- `content="0url=a.html"`, which a browser ignores too, makes `a.html` count as reachable.

**13. A symbolic link to a file in the copy is refused if it goes by way of the copy's parent.**
- Input: the copy is `s`. `s/l.html` is a symbolic link to `../s/index.html`, which links to `l.html`.
- Right answer: exit code 0, as when the link has the file's absolute path. NOTES.md says that a link
  to a file in the copy is a file of its own.
- The program lists `/l.html: not found`, says that access is denied, and exits with 2.

### For the owner to decide
Each of these was seen, and may be deliberate.

The check passes, though something is wrong:
- **Is a Thai host the same as its `xn--` spelling?** `--host ศธ.ไทย` leaves links to
  `xn--p3c5a.xn--o3cw4h` unchecked, and the other way round.
- **Should a link that no visitor can follow count as leaving the site?** `\\server\share\a.doc` and
  `htp://h.example/gone.html` do, though `C:\` links are broken.

The check fails, and the webmaster may have nothing to mend:
- **Should two spellings of one file be told apart?** With `ก.html` saved in both encodings, the same
  line is printed twice, and the one page counts as two unreachable ones. If the TIS-620 file only
  refreshes to the UTF-8 one, that's a `refresh loop`.
- **Should a table line that mixes tabs and spaces be refused?** `/a`, a tab and `/b.html 301`
  redirects to the missing `/b.html 301`.
- **Should `INDEX.HTM` and `index.cfm` serve their folders by default?** They don't.

Memory:
- **Should a large download need its size in memory?** A check with a 5 GB `video.ashx?id=1` took
  5 GB, though that file isn't a page.
