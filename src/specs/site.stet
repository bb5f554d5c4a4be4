// Defines the terms of the site's claims. Nothing here runs. Each `expected_` function says what
// its namesake in site/requests has to return, and builds on those before it.
part of site

// The route that's stored for a key, even one that only matches once a slash is added.
pub spec fn Site.stored_at(self, key: [u8]) -> Route {
  number = @keys.strings.items.find_where(item => item == key) else return :nothing
  @routes.get(number) else Route.nothing
}

// The same, for just the keys that match as they are.
spec fn Site.expected_lookup(self, key: [u8]) -> Route {
  is_exact =
    @keys.strings.items.find_where(item => item == key) is some(number) and number < @exact_count
  if is_exact { @stored_at(key) } else { :nothing }
}

spec fn query_key(address: Address) -> [u8]? {
  if address.query.is_empty() { none } else { names.key_for(address.query) }
}

// A query's key once the escapes that wget could have added to a file's name are decoded. Those are
// just its slashes and control characters, as names.no_query_passes_as_another shows.
spec fn second_reading(query: [u8]) -> [u8] { names.key_for(names.unsavable_unescaped(query)) }

// What's stored for the path with this query, or else the file that has its second reading.
spec fn Site.stored_for_query(self, path: [u8], query: [u8]) -> Route {
  own = @expected_lookup(path + ['?'] + query)
  as_saved = @expected_lookup(path + ['?'] + second_reading(query))
  if own is :nothing and query.has('%') and as_saved is :file(_) { as_saved } else { own }
}

// The redirect or the file that matches a path as it is, even a file that's for another query.
spec fn Site.expected_match(self, path: [u8], query: [u8]?) -> Route {
  bare = if query is some(key)
      and @exceptions.has(path + ['?'] + key)
      and @expected_lookup(path) is :redirect(rule) {
    @hidden_by(rule)
  } else {
    @expected_lookup(path)
  }

  whole = if query is some(key) { @stored_for_query(path, key) } else { bare }
  has_own_line = whole is :redirect(_)
    or bare is :redirect(_)
    or @exceptions.has(path)
    or query is some(key) and @exceptions.has(path + ['?'] + key)
  request = if query is some(key) { path + ['?'] + key } else { path }
  if not has_own_line and @folder_lines.deepest(path, request, path.size) is some(rule) {
    :redirect(rule)
  } else if whole is :redirect(_) or whole is not :nothing and bare is not :redirect(_) {
    whole
  } else {
    bare
  }
}

spec fn Site.needs_slash(self, path: [u8], query: [u8]?) -> Bool {
  @expected_match(path, query) is :nothing and path.last() != '/'
}

// Whether the line that ranks first for a request is an exception.
spec fn Site.is_won_by_exception(self, path: [u8], query: [u8]?) -> Bool {
  request = if query is some(key) { path + ['?'] + key } else { path }
  if @expected_lookup(request) is :redirect(_) { return false }
  if @exceptions.has(request) { return true }
  if @expected_lookup(path) is :redirect(_) { return false }
  @exceptions.has(path) or @folder_lines.is_deepest_an_exception(path, request)
}

// What a request meets, with a final slash if it needs one, even if that's a rule that moves it.
spec fn Site.expected_first_route(self, path: [u8], query: [u8]?, is_starred: Bool) -> Route {
  if is_starred {
    rule = @folder_lines.deepest(path, [], path.size) else return :nothing
    return :redirect(rule)
  }

  matched = if @needs_slash(path, query) { path + ['/'] } else { path }
  found = @expected_match(matched, query)
  is_missing = found is :file(file)
    and query is some(key)
    and @stored_for_query(matched, key) is :nothing
    and (@queried.has(path)
      or @queried.has(matched)
      or @keys.strings.items.get(file) is some(own) and @queried.has(own))
  is_stopped =
    found is :redirect(_) and @needs_slash(path, query) and @is_won_by_exception(path, query)
  if is_missing or is_stopped { :nothing } else { found }
}

// What a request meets after any moves. Each move chooses afresh, with the same query.
spec fn Site.expected_route(self, path: [u8], query: [u8]?, is_starred: Bool, moves: u8) -> Route {
  decreases max(21 - Int(moves), 0)
  claim if 1 <= moves <= 21 { result is not :file(_) }

  if moves > 20 { return Route.nothing.after_moves(moves) }
  first = @expected_first_route(path, query, is_starred)
  matched = if not is_starred and @needs_slash(path, query) { path + ['/'] } else { path }
  if first is :redirect(rule) and @folder_lines.moved_path(rule, matched) is some(moved) {
    @expected_route(moved, query, is_starred, moves + 1)
  } else {
    first.after_moves(moves)
  }
}

pub spec fn Site.expected_ordinary_route(self, key: [u8]) -> Route {
  @expected_route(key, none, false, 0)
}

// Whether a file was saved with this path and a query.
spec fn Site.was_saved_with_query(self, path: [u8]) -> Bool {
  any file, key in @keys.strings.items {
    file < @file_count and key.size > path.size + 1 and key.starts_with(path + ['?'])
  }
}

// If the address or the file that it reaches was saved with queries, a request with a query only
// gets the copy that has that query, as far as a file's name can tell.
spec fn Site.keeps_to_query(self, path: [u8], query: [u8]?, route: Route) -> Bool {
  if query is some(key)
      and route is :file(file)
      and (@was_saved_with_query(path)
        or @was_saved_with_query(@keys.strings.items.get(file) else path)) {
    @is_copy(route, path, key) or key.has('%') and @is_copy(route, path, second_reading(key))
  }
}

spec fn Site.is_copy(self, route: Route, path: [u8], query: [u8]) -> Bool {
  route == @stored_at(path + ['?'] + query) or route == @stored_at(path + ['/', '?'] + query)
}

// Whether `route` is what happens first at the rule's new address. A rule that moves only has its
// own chain for the check of its line.
spec fn Site.is_route_after(self, rule: Rule, route: Route) -> Bool {
  if rule.kind is :move(starred) {
    return if @starred_route(starred) returns found { route == found }
  }

  match rule.kind.new_address() {
    some(:ordinary(key)) => route == @expected_ordinary_route(key)
    some(:unusual(target)) => if @route(target) returns found { route == found }
    none => route is :nothing
  }
}

// Whether each redirect leads on to the one at its new address, and lands where its chain ends.
pub spec fn Site.follows_its_table(self) -> Bool {
  weights = hop_weights(@rules, @onward)
  @next_rule.size == @rules.size and @onward.size == @rules.size and every rule in 0..@rules.size {
    @is_route_after(@rules[rule], @onward[rule])
      and @next_rule[rule] == @onward[rule].rule().map(next => Size(next))
      and every hops: Int {
        last = chains.after(@next_rule, rule, hops)
        giver = chains.last_mark(@next_rule, section_givers(@rules), rule, hops)
        if chains.is_last(@next_rule, last) {
          is_landing(@landings[rule], last, @onward[last], giver)
            and @folder_hops.get(rule)
              == weights[rule] + chains.weight_after(@next_rule, weights, rule, hops)
        }
      }
  }
}

// Each rule's own hop if it's a folder line, and the moves that come straight after it.
spec fn hop_weights(rules: [Rule], onward: [Route]) -> [Int] {
  range_list(0, min(rules.size, onward.size))
    .map(rule => Int(rules[rule].kind.is_folder()) + onward[rule].moves())
}

spec fn section_givers(rules: [Rule]) -> [Bool] {
  rules.map(
    rule => rule.kind.new_address() is some(:unusual(to))
      and to is :inside(address)
      and address.section is not none
  )
}

// `end` is what happens at the new address of the chain's `last` redirect.
spec fn is_landing(landing: Landing, last: Int, end: Route, giver: Size?) -> Bool {
  match landing {
    :file(file, named) => end is :file(met) | :moved(_, :file(met))
      and met == file
      and named.map(rule => Size(rule)) == giver
    :missing(named) =>
      end is :nothing | :moved(_, :nothing) and named is some(rule) and rule == last
    :outside => end is :outside
    :local_file => end is :local_file
    :redirect_loop => false
  }
}

// Whether it's a loop for a visitor who comes to this rule after some `earlier` folder lines.
pub spec fn Site.is_loop_from(self, rule: Int, earlier: Int) -> Bool {
  chains.never_ends(@next_rule, rule) or earlier + (@folder_hops.get(rule) else 0) > 20
}

pub spec fn Site.is_loop(self, route: Route) -> Bool {
  route.rule() is some(rule) and @is_loop_from(rule, route.moves())
    or route is :moved(count, :nothing) and count > 20
}

pub spec fn Site.is_routed(self) -> Bool { @routes.size == @keys.strings.items.size }

pub spec fn Site.knows_its_queries(self) -> Bool {
  @file_count <= @keys.strings.items.size and every file in 0..@file_count {
    has_paths_of(@queried, @keys.strings.items[file], @keys.strings.items[file].size)
  }
}

pub spec fn Site.has_slashless_folders(self) -> Bool { @has_slashless(@exact_count) }
