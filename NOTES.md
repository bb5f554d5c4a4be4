# Notes

## Open questions
- **What does the redirect table look like?** SPEC.md doesn't say. For now, each line has an old
  address and a new one, with no wildcards.
- **Does the real server ignore case?** For now `News.html` and `news.html` are different pages.
- **Is a Thai name in TIS-620 the same as that name in UTF-8?** Old Thai pages use TIS-620, and a
  copy's file names may have been converted, so for now it is. A real server may tell them apart,
  so a redirect from a name to itself in the other encoding is a loop only if another leads back.

## Rules that must always hold
1. A name is the same page whether it's written directly or with percent escapes.
2. A link inside a comment is ignored.
3. A redirect loop is always reported as broken.
4. The links that are found are exactly those that a plain scan finds, a byte at a time.
5. Every broken link is reported once, under its target, and no working link is.
6. A page is listed as unreachable exactly when no links lead to it from home.
7. The saved copy is never changed, and a check that couldn't read all of it never passes.
