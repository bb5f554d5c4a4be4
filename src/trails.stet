// Retraces a chain of redirects address by address. A Route only says where it ends, which is all
// that a working link needs.
import ./addresses { Address, Target }
import ./names
import ./site { Site, max_folder_hops }

// If it `is_starred`, its last name is the * of a folder line.
pub data Request { address: Address, is_starred: Bool }

// A folder line stands for an ordinary line for each address that it wins, so `won` tells its hops
// apart.
data Hop { rule: u32, won: (names.Key, Bool)? }

// Returns the redirect that the request meets, and where that sends it.
fn next_hop(site: Site, request: Request) -> (Hop, Target)? {
  asked = request.address
  (:redirect(number), adds_slash) =
    site.first_route(names.key(asked.path), asked.query_key(), request.is_starred) else return none
  rule = site.rules[number]
  if not rule.kind.is_folder() { return (Hop { rule: number, won: none }, rule.target()) }

  matched = Address {
    path: concat([asked.path, if adds_slash { "/" } else { "" }]),
    query: asked.query,
  }

  hop = Hop { rule: number, won: (matched.key(), request.is_starred) }
  if rule.kind is not :move(_) { return (hop, rule.target()) }
  rest = addresses.below(matched.path, rule.source.key())
  (hop, :inside(Address { ..matched, path: concat([site.sent_to(number).folder(), rest]) }))
}

// Returns the first `limit` addresses that a chain goes through, until it ends or comes back on
// itself.
pub fn addresses_after(site: Site, take start: Request, limit: Size) -> List<Target> {
  var passed = List<Target>(), followed = List<Hop>(), request = start
  while passed.size < limit
      and next_hop(site, request) is some((hop, to))
      and not followed.has(hop) {
    passed.push(to)
    :inside(address) = to else break
    request = Request {
      address,
      is_starred: request.is_starred and site.rules[hop.rule].kind is :move(_),
    }

    followed.push(hop)
  }

  passed
}

// The same, more quickly, for a chain that has only ordinary lines.
pub fn ordinary_addresses(site: Site, first: Size, limit: Size) -> List<Target> {
  var followed = List<Size>(), next = some(first)
  followed.reserve(limit)
  while followed.size < limit and next is some(rule) and not followed.has(rule) {
    followed.push(rule)
    next = site.next_rule[rule]
  }

  followed.map(rule => site.rules[rule].target())
}

// Returns the request that finds nothing, for a chain that lands on `:missing(last_rule)`.
pub fn missing_end(site: Site, take start: Request, last_rule: u32?) -> Request {
  var request = start
  if last_rule is some(rule) {
    request = Request { address: site.sent_to(rule), is_starred: site.rules[rule].kind is :move(_) }
  }

  for _ in 0..max_folder_hops {
    some((_, :inside(moved))) = next_hop(site, request) else break
    request.address = moved
  }

  request
}
