import random
import ./addresses { Address }
import ./names
import ./odd_sites
import ./pages

// Returns none if the link isn't ordinary. Otherwise it also checks it against addresses.resolve.
fn resolved(written: [u8]) -> Text? {
  var resolver = Resolver(["moe.example"])
  marks = [Mark { kind: :link, start: 0, end: written.size }]
  resolver.resolve(written, marks, names.key("/กอง/2550"))
  link = try resolver.links.first()
  section = written[link.path_end..].strip_prefix("#").map(name => names.unescape(name))
  shown = Address { path: ordinary.spelling(resolver.keys.at(0)), section }.display()

  base = Target.inside(Address { path: copy "/กอง/2550/a.html".bytes })
  expect addresses.resolve(pages.decode_references(written), base, ["moe.example"])
      is :inside(address)
    and address.key() == resolver.keys.at(0)
    and address.section == section
    and address.display() == shown
  shown
}

test resolved {
  "/"                                  => "/"
  "ข่าว.html#%E0%B8%81"                 => "/กอง/2550/ข่าว.html#ก"
  "./../%A2%E8%D2%C7/"                 => "/กอง/ข่าว/"
  "../../../a#"                        => "/a#"
  "../"                                => "/กอง/"
  "https://moe.example/%E0%B8%81"      => "/ก"
  "https://moe.example.other.example/" => none
  "mailto:a"                           => none
  "a?b"                                => none
  "#a"                                 => none
  "a "                                 => none
}

test "an odd link is either left alone or resolved as usual" (seed: u64) {
  var rng = random.new(seed)
  for _ in 0..100 { _ = resolved(odd_sites.any_link([], edit rng)) }
}

test "a host that no URL could name has no shortcut" {
  host = each("a#b", "a?b", "a&amp;b")
  var resolver = Resolver([host])
  link = "//{host}/c"
  resolver.resolve(link, [Mark { kind: :link, start: 0, end: link.size }], none)
  expect resolver.links.is_empty()
}
