# Reviews

## 2027-01-08, at 4b3b0e6
Tried on the built program:
- 6,000 random sites with folder lines, exceptions, archives and four spellings of each Thai name,
  against a model written for this review. None differed, and both of the archive ticket's "must
  hold" rules held.
- 12,000 runs with odd names, links, bases, refreshes and tables. None panicked.
- By hand: saved queries, index pages, symbolic links, pages cut short, and the gaps that README.md
  and NOTES.md name.
- 200,000 sections, a chain of 200,000 redirects, 50,000 saved queries, and 50,000 folder lines with
  5,000 archives. Each took seconds at most. A page of 1.2 GB was read too.

### Bugs, worst first
Rules are numbered as in NOTES.md. A file is empty unless its contents are given.

**1. A link such as `?id=9` on an index page gets the wrong answer if the page's file name is
redirected to its folder.**
- Input: the table is `/index.php /`. The files are `index.php?id=1`, and `index.php`, which has
  `<a href="/?id=1"><a href="?id=9">`.
- Right answer: `?id=9` is `not found`, as it is with no table (rules 5 and 9). Visitors only ever
  see the page at `/`, so they ask for `/?id=9`, which is neither saved nor redirected.
- The program lists nothing, and exits with 0.
- It also reports what works. If the page has just `<a href="?id=1">`, `index.php?id=1` is listed
  as unreachable. If it has an instant refresh to `?lang=th`, and `index.php?lang=th` is saved,
  that's listed as a `refresh loop`.

**2. A page whose `?` was saved as `%3F` is misread if its query has a slash.**
- Input: `index.html` links to `view.php?p=news/1`. The file `view.php%3Fp=news%2F1` links to
  `only.html`, which is beside it.
- Right answer: exit code 0, as when the file is named `view.php?p=news%2F1`. NOTES.md says that a
  `%3F` after a dot begins the query (and see rules 1, 5 and 6).
- The program lists `/view.php%3Fp=news/only.html: not found`, and `only.html` as unreachable.
- Likewise, a link to `/?r=site/about` is `not found`, though `index.php%3Fr=site%2Fabout` is saved.

**3. A page whose `?` was saved as `%3F` isn't found if its name is in UTF-8 and its query is in
TIS-620.**
- Input: `index.html` links to `ข่าว.php?q=%A1%CD%A7`, and the file is `ข่าว.php%3Fq=%A1%CD%A7`.
- Right answer: exit code 0, as when the file's name has a plain `?`. NOTES.md lets a query have its
  own encoding (and see rule 9).
- The program lists the link as `not found`, and the page as unreachable.
- If `ข่าว.php` is saved too, a link to `ข่าว.php?q=9` passes, though that query wasn't saved.

**4. A refresh loop through a redirect to HTTPS passes if the refresh names a section.**
- Input: `--host www.moe.example`, and the table `http://www.moe.example/* https://www.moe.example/*`.
  `index.html` links to `a.html`, which has
  `<meta http-equiv="refresh" content="0;url=http://www.moe.example/a.html#top">`.
- Right answer: `/a.html: refresh loop`, as it is without the `#top` (rule 3). The visitor is at the
  HTTPS address, so each refresh asks the server again, and is sent back. NOTES.md only excuses a
  refresh to its own page's section that has no redirect on the way.
- The program lists nothing, and exits with 0.

**5. A folder that really has a `%` in its name doesn't serve its index page.**
- Input: the file `a%20b/index.html`. `index.html` links to `a%2520b/` and `a%2520b/index.html`.
- Right answer: both links work, since they're the same page (rule 5).
- The program passes the second, but lists `/a%2520b/: not found`.

### For the owner to decide
Each of these was seen, and may be deliberate.

The check passes, though something is wrong:
- **Should a page that's partly unchecked get a warning?** Nothing is checked after a `<title>` or a
  comment that's never closed. Nor is a page whose `<base>` has the site's host, if `--host` doesn't
  name it.
- **Is a refresh with no address a loop?** `content="0"` reloads its page forever, and passes. So
  does `0;url=/news#top` on `news/index.html`, which loops on a server that redirects to add the slash.
- **Should a wrongly escaped link be broken?** `ทำไม?.html` finds the file `ทำไม%3F.html`, though a
  browser asks for `/ทำไม`. `%25E0%25B8%2581.html` finds `%E0%B8%81.html`, which is wrong if it was
  the downloader that escaped the file's name.
- **Should an archive hide a chain of over 20 hops that does end?** If only an archived page links to
  it, no `redirect loop` is listed, though there's one without the option.
- **Should a mistyped archive always be refused?** With `/* /th/*` and `/th/* -`, `--archive /2450`
  is accepted, and leaves nothing out.

The check fails, and the webmaster may have nothing to mend:
- **Should an archive's loops be listed?** They are, though the ticket leaves out all of an archive's
  broken links. This is the open question in NOTES.md. SPEC.md only speaks of redirect loops, so
  refresh loops could be decided separately.
- **Is the table line `/2540 /gone` in the archive?** It's listed, even with `--archive /2540`.
- **Is a download a page?** A PDF that's saved as `download.php?id=1` can be listed as unreachable,
  and a link to its `#page=2` is `no such section`.
- **Is `+` a space in a query?** `s.php?q=a+b` doesn't find the file `s.php?q=a b`.
- **Should hosts still share their redirects, now that there are folder lines?** With both hosts
  named, `http://old.example/* https://www.example/old/*` makes every address a `redirect loop`.
