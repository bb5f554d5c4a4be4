// Gives each broken target a key, so that the links that belong together have the same one.
//
// Most targets only have a request in the site. Its key begins with a slash, and is then the whole
// key. Any other is a # and then the target's details, at the positions below.
import ./site { Route }

part specs/target_keys

const via_at = 1               // four bytes, from `via`
const section_at = via_at + 4  // four bytes: 0 for none, or else one more than its key's number
const refresh_loop_at = section_at + 4
const starred_at = refresh_loop_at + 1
const moves_at = starred_at + 1
const request_at = moves_at + 1

// What tells apart the targets that have one request. Of the route, that's its `via` and its moves.
pub data Details { route: Route, section: u32?, is_refresh_loop: Bool, is_starred: Bool }

pub fn key(take request: List<u8>, details: Details) -> List<u8> {
  claim records(result, details.route, details.is_refresh_loop)

  way = via(details.route)
  section = details.section.map(number => number + 1) else 0
  flags = [u8(Int(details.is_refresh_loop)), u8(Int(details.is_starred)), details.route.moves()]
  if way == direct and section == 0 and flags == [0, 0, 0] and request.starts_with("/") {
    return request
  }

  concat(["#", way.le_bytes(), section.le_bytes(), flags, request])
}

pub inline fn request_in(target_key: [u8]) -> [u8] {
  if target_key[0] == '/' { target_key } else { target_key[request_at..] }
}

// The ways that a broken link can go. Each rule has its own, counting up from the first.
const direct: u32 = 0
const dead_end: u32 = 1  // to a file on the author's computer, or moved to nothing
const first_rule: u32 = 2

fn via(route: Route) -> u32 {
  if route.rule() is some(rule) { return first_rule + rule }
  if route is :local_file | :moved(_, :nothing) { dead_end } else { direct }
}
