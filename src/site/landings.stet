// Follows each chain of redirects once, so that any Route's Landing is a lookup.
part of site

fn Site.follow_chains(edit self) {
  proved require @has_slashless_folders()
  claim @follows_its_table()

  new_keys = Strings.of(@rules, rule => rule.kind.new_address()?.key() else [])
  found = @keys.find_each(new_keys, key => @routes.prefetch(key))
  onward = parallel.filled_by(@rules.size, rule => @route_after(@rules[rule], found[rule]))

  spec before = self
  @onward = proof_only(onward)
  @next_rule = onward.map(route => route.rule().map(rule => Size(rule)))
  has_section = @rules.map(rule => rule.kind.new_address()?.has_section() == true)
  prove has_section == section_givers(@rules)
  givers = chains.last_marked(@next_rule, has_section)
  weights =
    List.filled_by(@rules.size, rule => Int(@rules[rule].kind.is_folder()) + onward[rule].moves())
  @folder_hops = chains.total_weights(@next_rule, weights)
  last_rules = chains.last_rules(@next_rule)
  @landings = List.filled_by(@rules.size, rule => {
    last = last_rules[rule] else return Landing.redirect_loop
    match onward[last] {
      :file(file) | :moved(_, :file(file)) => :file(file, givers[rule].map(giver => u32(giver)))
      :nothing | :moved(_, :nothing) => :missing(u32(last))
      :outside => :outside
      :local_file => :local_file
      :redirect(_) | :moved(_, :redirect(_)) => panic("a chain's last redirect leads to no other")
    }
  })

  prove weights == hop_weights(@rules, @onward)
  prove every rule in 0..@rules.size { @is_route_after(@rules[rule], onward[rule]) } by {
    if @rules[rule].kind.new_address() is some(to) {
      chains_leave_routes_alone(before, self, to.key(), none, @rules[rule].kind is :move(_), 0)
      if to is :unusual(place) and place is :inside(address) {
        path = names.key_for(address.path)
        chains_leave_routes_alone(before, self, path, query_key(address), false, 0)
      }
    }
  }
}

// Returns the route of a rule's new address, whose key has been looked up.
inline fn Site.route_after(self, rule: Rule, found: u32?) -> Route {
  if rule.kind is :move(starred) { return @starred_route(starred) }
  match rule.kind.new_address() {
    some(:ordinary(key)) => @ordinary_route(key, found)
    some(:unusual(target)) => @route(target)
    none => :nothing
  }
}

pub inline fn Site.landing(self, route: Route) -> Landing {
  claim (result is :redirect_loop) == @is_loop(route)
  claim if route.rule() is some(rule) and not @is_loop(route) { result == @landings[rule] }
  claim if route is :file(file) | :moved(_, :file(file)) { result == :file(file, none) }
  claim if route is :nothing | :moved(1..=20, :nothing) { result is :missing(_) }

  match route {
    :file(file) | :moved(_, :file(file)) => :file(file, none)
    :redirect(rule) | :moved(_, :redirect(rule)) => if @folder_hops[rule] + route.moves()
        > max_folder_hops {
      :redirect_loop
    } else {
      @landings[rule]
    }
    :moved(count, :nothing) if count > max_folder_hops => :redirect_loop
    :nothing | :moved(_, :nothing) => :missing(none)
    :outside => :outside
    :local_file => :local_file
  }
}

// Whether the rule's chain has only ordinary lines, so that `next_rule` gives each of its hops.
pub fn Site.is_ordinary_chain(self, rule: u32) -> Bool { @folder_hops[rule] == 0 }

// Returns where a redirect that's named in a Landing sends its visitors.
pub fn Site.sent_to(self, rule: u32) -> Address {
  :inside(address) =
    @rules[rule].target() else panic("a landing only names redirects within the site")
  address
}
