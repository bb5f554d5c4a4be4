# Notes

## Rules that must always hold
1. A link gets the answer that a visitor to its page would get, within README.md's limits. So its
   host, name and query are the same whether they're written directly or with percent escapes.
2. The links and sections that are found are exactly those that a plain scan finds, a byte at a time.
   That scan ignores comments. The case of a tag's or an attribute's name never changes the report or
   the exit code, even where a start tag and its end tag differ.
3. A loop that sends visitors round at once is always reported as broken, whatever mix of folder
   lines, ordinary lines and instant refreshes makes it, even if no page links to it or it's in an
   archive. The check always ends.
4. Outside the archives, every broken link is reported once, under its target, and no working link
   is. A page is listed as unreachable exactly when no links lead to it from home and it isn't
   archived.
5. Where a file was saved with queries, a link with a query only reaches the copy with that query,
   unless it's redirected.
6. Within 20 hops by folder lines, a link ends where it would if each folder line were written out
   as an ordinary line for every address that it wins. An address that an exception wins is never
   redirected.
7. Reordering a table's lines never changes which of the pages' links are broken, or which pages
   are unreachable.
8. Whatever is listed without `--archive`, for a page or table line outside the archives, is still
   listed with it, with the same reason and suggestions. The report is the same however the archives
   are spelled, ordered or repeated.
9. The saved copy is never changed. A check never passes without reading all of it, and every table
   that the command line names.

## Other rules
Pages and links:
- A page is a file with an extension such as .html, .htm, .php or .asp. So is one that begins with a
  tag, if it has no extension or a script's, such as .cgi or .do. Other files can be linked to, but
  are never listed as unreachable.
- An extension has a Latin letter, and no Thai, space or hyphen, so `v1.0-news` has none.
- Links are `href`, `src`, `srcset`, `background`, `poster`, an object's `data` and a meta refresh.
  Forms, CSS and scripts aren't searched.
- There are no links inside `script`, `style`, `title`, `textarea` or `xmp`, or in a tag that the end
  of the file cuts off. Those five run to the end of the page if they're never closed, and are empty
  if they're written like `<title/>`. Links inside `noframes`, `noscript` and `iframe` do count.
- A page or the table may be in UTF-16 if it has a byte order mark. In both, CR, LF and CR LF each
  end one line. Any of the table's lines may begin with a byte order mark.
- A `file:` or `C:\` link is always broken.
- A section is an `id` or an `<a name>`. `#` and `#top` always work, and a `#` on a file that isn't a
  page is ignored.

Names:
- Case matters in paths, so `News.html` and `news.html` are different pages. It doesn't in hosts.
- Files' own names may have escapes too. Two files whose names are spellings of one name are one
  page, with the links and sections of both. A `%3F` after a dot begins the file's query.
- A file is also found if its escapes are taken as they're written, by a link that has `%25` for each
  `%` in its name, or just in its query. That goes for an index page at its folder's address too.
  wget escapes a query's slashes and control characters, so each such escape may be read either way.
- Each name in a path has one encoding, and so does the query, which needn't be the same one. A
  character reference, such as `&#8211;`, takes the encoding of the name that it's in.
- `%2F` and a backslash are slashes, and `//` in a path is `/`.
- An empty query is no query. The queries of a file such as `news?page=2` count for `/news`, along
  with those of that folder's index pages.
- A symbolic link to a file in the copy is a file of its own. One to a folder, or out of the copy, is
  skipped with a warning, and makes the check incomplete.

Redirects:
- A relative address in the table is read from the root. If the old address has a first slash or a
  host, and the new one would lead elsewhere when read from there, the table is refused. So
  `/news/a.html a.html` and `/a.html ?x` are, but not `/old.html new.html` or `news/a.html a.html`.
- A redirect that only changes the scheme, the host or a Thai name's encoding *respells* its address.
  It's a loop only if such redirects lead back. Otherwise links *pass it by*, and its line is checked
  with any section that it gives. An old address with no host matches every scheme and host, so a
  redirect from `/a` to `https://www.moe.example/a` is a loop.
- A redirect without a query matches any query, and drops it.
- A link keeps its section through redirects, unless they give one.
- Each line of the table is checked as a link to its old address, but doesn't make a page reachable.
- A table that sends one address to two places is refused, though all other sites count as one
  place. So is one that has both a redirect and an exception for an old address.
- If repeated lines differ by a bare `#` or an escaped `?` in the new address, the one without counts.

Folder lines and exceptions:
- A starred address has no query or section. An ordinary line's new address can't be starred, and a
  folder line's can't be relative.
- A line or an exception with the request's query beats one with just its path.
- A line that's passed by wins nothing, and isn't one of the 20 hops. A folder line that sends all to
  one address in its own folder is passed by just there, if it only respells that address.
- A folder line that only respells can lead back to a deeper or an ordinary line that does, unless a
  redirect or an exception beats it there. Only the deeper line's addresses are then a loop.
- When a folder line is checked, its `*` is a name that no file or line has, so it never shares an
  entry with a page's link. If the `*` is still there at the end, there are no suggestions.
- An exception isn't checked, and neither it nor a line that's passed by makes an address redirected.
- An exception for a folder wins its subfolders' addresses that have no final slash. So with `/a/* -`
  and `/a/b/* /c/*`, a link to `/a/b` is "not found".

Refreshes:
- A refresh is only a link if it has an address, and begins with a delay, after any spaces: a run of
  digits and dots, followed by `;`, `,` or white space. It's *instant* if that's under one second.
- An instant refresh is on a loop if it leads back to its own page, through any instant refreshes and
  redirects. Each of a page's refreshes counts, and not just the first.
- One on a loop is listed once, under its target without any section, and has no suggestions. It
  still reaches its page, and whatever else leads to that page still works.
- A refresh to a section of its own page, even a bare `#`, is a loop if a line that links pass by
  could send a visitor back every time. With `http://h/* https://h/*`, a refresh from `a.html` to
  `http://h/a.html#top` is a loop, but one to `a.html#top` isn't. As in a browser, a path is only
  asked for in TIS-620 if it has those escapes.

Archives:
- A folder is read as a link from the root is, so `//2540/` names a host. One with a query or a
  section is refused.
- A folder line for a folder above the archive isn't archived.
- A page is archived by where its file is, whatever redirects lead to it or away from it.

The report:
- The targets with the most `from` lines come first. Ties go by address, and then by the first link
  that's listed. Up to eight hops of a chain are shown.
- Where a redirected index page is read from its folder's address, which has to serve it with the
  same query, so is its `<base>`. Its `#gone` is then listed as `/news/#gone`.
- There are up to three suggestions, from the closest names, ignoring case, folder and extension.
  A name may be one typo away if it has three characters, and two if it has six. If more than 256
  files share a name, only those whose addresses begin or end most like the link's are considered.
- A missing page only gets pages, and any other file only gets files that aren't pages. A name whose
  extension seems mistyped gets both, with the pages first.
- An index page goes by its folder's name. It also comes first for a typo of its own name in its own
  folder, with no other folder's index page, unless another page has the link's very name.
- A zero-width space is printed as `%E2%80%8B`. It makes a name or a section a different one, but
  suggestions ignore it.
- With no home page, the broken links are still reported, and no page counts as left out.
