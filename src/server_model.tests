// A model of a server that tells one page's spellings apart, without any of the program's code.
import random

// The addresses of one page, as a server tells them apart. A URL may leave out its first parts.
pub data Spelled { scheme: Text, host: Text, path: Text }

pub const hosts: List<Text> = ["moe.example", "old.example"]

pub fn any_spelled(edit rng: random.Rng) -> Spelled {
  parts = rng.below(4)
  Spelled {
    scheme: if parts >= 2 { ["http:", "https:"][rng.below(2)] } else { "" },
    host: if parts >= 1 { "//{hosts[rng.below(2)]}" } else { "" },
    path: ["/ก/ข", "/%A1/ข", "/%A1/%A2"][rng.below(3)],
  }
}

pub fn Spelled.text(self) -> Text { @scheme + @host + @path }

// Where a browser goes, if it's given this address while it's at `current`.
fn Spelled.seen_from(self, current: Spelled) -> Spelled {
  Spelled {
    scheme: if @scheme.is_empty() { current.scheme } else { @scheme },
    host: if @host.is_empty() { current.host } else { @host },
    path: if @path.is_empty() { current.path } else { @path },
  }
}

// Starts a visitor at every address, and has a server follow any line that matches. If none does,
// the page sends the visitor on by each of its `links`, unless that changes nothing.
pub fn can_redirect_forever(lines: [(Spelled, Spelled)], links: [Spelled] = []) -> Bool {
  var visitors = Set<Spelled>()
  for scheme in ["http:", "https:"] {
    for host in hosts {
      for (from, _) in lines {
        visitors.add(Spelled { scheme, host: "//{host}", path: from.path })
      }
    }
  }

  for _ in 0..=2 * visitors.size {
    visitors = Set.of(visitors.keys().flat_map(visitor => {
      matching = lines.filter(line => line.0.seen_from(visitor) == visitor)
      if not matching.is_empty() { return matching.map(line => line.1.seen_from(visitor)) }
      var next = copy visitor
      for address in links { next = address.seen_from(next) }
      if next == visitor { [] } else { [next] }
    }))
  }

  not visitors.is_empty()
}
