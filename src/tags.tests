import html
import random
import ./plain_scan
import ./tag_soup

fn scan(page: [u8]) -> List<Mark> {
  var marks = List<Mark>(), at: Size = 0
  while at < page.size { at = scan_next(page, at, edit marks) }
  marks
}

fn found(page: Str) -> Text {
  marks = scan(page)
  expect marks == plain_scan.scan(page)

  // Only whole blocks are skimmed, so also try the page at every place in a block.
  for indent in 0..=64 {
    padded = "{".".repeat(indent)}{page}{".".repeat(70)}"
    expect scan(padded) == plain_scan.scan(padded)
  }

  marks.map(mark => "{mark.kind.name}:{page.bytes[mark.start..mark.end].utf8_lossy()}").join(" ")
}

test found {
  `<a href="a"><A HREF='b'><a href = c>`                     => "link:a link:b link:c"
  `<a title="x > <a href=no>" href="it's">`                  => "link:it's"
  `<p>It's 5" < 6" <img src=ข่าว/1.gif>`                      => "link:ข่าว/1.gif"
  `<a title=it's href="a"id='b'>`                            => "link:a section:b"
  `<a href=a href=b><a href>`                                => "link:a link:"
  `<a name=a><input name=b><h1 id=c></a href=d>`             => "section:a section:c"
  `<a data-href=a data=b><object data=c><body background=d>` => "link:c link:d"
  `<base href=a><video poster=b><img srcset="c 2x">`         => "base:a link:b image_list:c 2x"
  `<meta content="0;a" id=b http-equiv=Refresh><meta content=c id=d>` => "refresh:0;a section:b section:d"
  `<a href=a><a href="b" `                                   => "link:a"
  `<!-- <a href=no> -- > <a href=no> --><a href=a>`          => "link:a"
  `<!--><a href=a><!---><a href=b><!-- --!><a href=c>`       => "link:a link:b link:c"
  `<p class="><b " title="<a href=no>"><b x = '><i ' y='<a href=no>'><p a=" b=" c="><b " id=a>` => "section:a"
  `<p class="><a href=no>"><p class='"><a href=no>'><a src/><a id >` => "link: section:"
  `<!--!><a href=no>`                                        => ""
  `<a title="<!--" href=a><a href=b>-->`                     => "link:a link:b"
  `<!doctype html><?php <a href=no ?><a href=a>`             => "link:a"
}

test "scripts and other raw text have no links" {
  expect found(`<script src=a>s = "<a href=no></scripts>"</SCRIPT ><a href=b>`) == "link:a link:b"
  expect found(`<script><!-- w("<script></script><a href=no>") //--></script><a href=a>`)
    == "link:a"
  expect found(`<script><!-- never closed </script><a href=a>`) == "link:a"
  expect found(`<style><!--</style><textarea><a href=no></textarea><a href=a>`) == "link:a"
  expect found(`<svg><title/></svg><noframes><a href=a></noframes>`) == "link:a"
  expect found(`<title><a href=no>`) == ""
}

test "raw text ends at its own end tag and no other, in any case" (seed: u64) {
  var rng = random.new(seed)
  names = ["script", "style", "title", "textarea", "xmp"]
  for opened in names {
    for closed in names {
      page = "<{opened}><a href=no></{closed}><a id=after>{".".repeat(rng.below(100))}"
      expected: List<Kind> = if opened == closed { [:section] } else { [] }
      expect scan(tag_soup.mix_case(page, edit rng)).map(mark => mark.kind) == expected
    }
  }
}

test "the marks of tag soup don't depend on its case" (seed: u64) {
  var rng = random.new(seed)
  for _ in 0..50 {
    page = tag_soup.generate(edit rng)
    expect scan(tag_soup.mix_case(page, edit rng)) == scan(page)
  }
}

test "the marks of tag soup match a plain scan" (seed: u64) {
  var rng = random.new(seed)
  for _ in 0..100 {
    page = tag_soup.generate(edit rng)
    expect scan(page) == plain_scan.scan(page)
  }
}

// The plain scan shares its author's reading of the standard, and the library's tokenizer doesn't.
test "tag soup has the links that the library's tokenizer finds" (seed: u64) {
  var rng = random.new(seed)
  for _ in 0..50 {
    // The library turns a CR into an LF, and reads <title/> as <title>.
    page = tag_soup.generate(edit rng).replace("\r", "\n").replace("/>", "/ >")
    var expected = List<Text>()
    for token in html.tokens(page) {
      :start(tag) = token else continue
      for (name, value) in tag.attributes {
        is_link = name is "src" | "poster" | "background"
          or name == "href" and tag.name != "base"
          or name == "data" and tag.name == "object"
        if is_link { expected.push(value) }
      }
    }

    links = scan(page).filter(mark => mark.kind is :link)
    expect links.map(mark => page.bytes[mark.start..mark.end].utf8_lossy()) == expected
  }
}

test "the marks match a plain scan, whichever byte is changed and wherever the page ends" {
  sample = `<!-- <a id=a> --><a href="b" id = 'c' name=d/><meta http-equiv=refresh content=e>`
  for at in 0..sample.size {
    expect scan(sample.bytes[..at]) == plain_scan.scan(sample.bytes[..at])
    var page = concat([sample, " ".repeat(32)])
    for byte in 0..256 {
      page[at] = u8(byte)
      expect scan(page) == plain_scan.scan(page)
    }
  }
}

test "nothing inside a comment is found" (seed: u64) {
  var rng = random.new(seed)
  inside = tag_soup.generate(edit rng).replace("-->", "-- >").replace("--!>", "--! >")
  expect found("<a href=a><!-- {inside} --><a href=b>") == "link:a link:b"
}
