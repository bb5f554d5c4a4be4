import url

fn resolved(link: Str) -> Text {
  match resolve(link, resolve("/b/c/d?q", :inside(root()), []), ["moe.example"]) {
    :inside(address) => address.display()
    :outside => "outside"
    :local_file(_) => "local"
  }
}

test resolved {
  "g"                                  => "/b/c/g"
  ""                                   => "/b/c/d?q"
  "#s"                                 => "/b/c/d?q#s"
  "?y"                                 => "/b/c/d?y"
  "../../../g/."                       => "/g/"
  "%2e%2E/g//h"                        => "/b/g/h"
  "%E0%B8%81?%E0%B8%82#%E0%B8%84"      => "/b/c/ก?ข#ค"
  " ..\\g\n.html#a\\b "                => "/b/g.html#a\\b"
  "HTTP://Moe.Example.:80/g"           => "/g"
  "//moe.example#s"                    => "/#s"
  "https://moe.example@other.example/" => "outside"
  "https://moe.example.other.example/" => "outside"
  "http://moe.example:8080/"           => "outside"
  "mailto:a@moe.example"               => "outside"
  "10:30.html"                         => "/b/c/10:30.html"
  `C:\web\g.html`                      => "local"
  "file:///C:/web/g.html"              => "local"
}

test "an escaped ? or # is part of the name" {
  expect root().join("a%3Fb%23c") == Address { path: copy "/a?b#c".bytes }
}

table Segment | text: Str {
  name        | "g"
  here        | "."
  up          | ".."
  dots        | "..."
}

table Ending | text: Str {
  bare       | ""
  slash      | "/"
  query      | "?y/../z"
  section    | "#s?t"
  both       | "?y#s"
}

test "a link resolves as RFC 3986 says" (
  is_absolute: Bool,
  first: Segment,
  rest: List<Segment>,
  ending: Ending,
) {
  path = ([first] + rest).map(segment => segment.text).join("/")
  link = "{if is_absolute { "/" } else { "" }}{path}{ending.text}"
  expect url.resolve_as_written("http://a/b/c/d?q", link) == "http://a{resolved(link)}"
}
