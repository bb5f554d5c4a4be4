// Reads a target's key back, for the claims. Nothing here runs.
part of target_keys

// Whether the key is one for a link that goes this way, and is or isn't on a refresh loop.
pub spec fn records(target_key: [u8], route: Route, is_refresh_loop: Bool) -> Bool {
  via_in(target_key) == expected_via(route)
    and byte_in(target_key, moves_at) == route.moves()
    and (byte_in(target_key, refresh_loop_at) == 1) == is_refresh_loop
}

// No two rules have the same number, and none has that of a route without a rule.
spec fn expected_via(route: Route) -> Int {
  claim (result >= first_rule) == (route.rule() is not none)
  claim (result == dead_end) == (route is :local_file | :moved(_, :nothing))

  match route {
    :redirect(rule) | :moved(_, :redirect(rule)) => first_rule + rule
    :local_file | :moved(_, :nothing) => dead_end
    :file(_) | :nothing | :outside | :moved(_, :file(_)) => direct
  }
}

spec fn via_in(target_key: [u8]) -> Int {
  if target_key.first() == '#' { target_key.le32(via_at) else direct } else { direct }
}

spec fn byte_in(target_key: [u8], at: Int) -> u8 {
  if target_key.first() == '#' { target_key.get(at) else 0 } else { 0 }
}
