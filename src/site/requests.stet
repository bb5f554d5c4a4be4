// Finds the Route of a request, which is what happens to it first.
part of site

pub fn Site.route(self, target: Target) -> Route {
  // The answer only depends on the keys, so all of an address's spellings have the same one.
  claim if target is :inside(address) {
    result == @whole_route(names.key_for(address.path), query_key(address), false, 0)
  }

  // With no query, it's what an ordinary link finds by its key.
  claim if target is :inside(address) and address.query.is_empty() {
    result == @route_for_key(names.key_for(address.path))
  }

  claim if target is :inside(address) and @knows_its_queries() {
    @keeps_to_query(names.key_for(address.path), query_key(address), result)
  }

  // An address that an exception wins is never redirected.
  claim if target is :inside(address)
      and @is_won_by_exception(names.key_for(address.path), query_key(address)) {
    result is :file(_) | :nothing
  }

  :inside(address) = target else return if target is :outside { :outside } else { :local_file }
  @follow_moves(names.key(address.path), address.query_key(), false, 0)
}

// Returns the route of an ordinary link, whose key has been looked up. That's usually enough.
pub inline fn Site.route_by_key(self, key: [u8], found: u32?) -> Route {
  claim if @has_slashless_folders() and @keys.is_answer(key, found) {
    result == @route_for_key(key)
  }

  prove if @has_slashless_folders() and @folder_lines.is_empty() {
    @route_at(key) == @route_for(key, none)
  } by {
    one_lookup_is_enough(self, key)
  }

  route = found.map(number => @routes[number]) else Route.nothing
  if @folder_lines.is_empty() { return route }
  is_file = found is some(number) and number < @exact_count and route is :file(_)
  if is_file and @folder_lines.redirect_for(key, key) is none {
    route
  } else {
    @follow_moves(key, none, false, 0)
  }
}

// Returns the route of a starred address, whose * is a name that no file or line has.
pub fn Site.starred_route(self, starred: Endpoint) -> Route {
  claim result == @whole_route(starred.key(), none, true, 0)

  @follow_moves(starred.key(), none, true, 0)
}

fn Site.follow_moves(self, path: [u8], query: [u8]?, is_starred: Bool, moves: u8) -> Route {
  decreases max(max_folder_hops + 1 - Int(moves), 0)
  claim result == @whole_route(path, query, is_starred, moves)

  if moves > max_folder_hops { return Route.nothing.after_moves(moves) }
  (first, adds_slash) = @first_route(path, query, is_starred)
  if first is :redirect(rule) and @folder_lines.move(rule, path, adds_slash) is some(moved) {
    return @follow_moves(moved, query, is_starred, moves + 1)
  }

  first.after_moves(moves)
}

// Returns what the request with these keys meets, even if that's a rule that moves it, and whether
// a final slash was added. An address that finds no file or redirect may be a folder's without one.
pub fn Site.first_route(self, path: [u8], query: [u8]?, is_starred: Bool) -> (Route, Bool) {
  claim result.0 == @first_route_for(path, query, is_starred)
  claim result.1 == (not is_starred and @needs_slash(path, query))
  claim if @knows_its_queries() { @keeps_to_query(path, query, result.0) }

  if is_starred {
    return (
      @folder_lines.redirect_for(path, []).map(rule => Route.redirect(rule)) else Route.nothing,
      false,
    )
  }

  if @exact_route(path, query, path) is some(exact) { return (exact, false) }
  if path.ends_with("/") { return (:nothing, false) }
  second = @exact_route(concat([path, "/"]), query, path) else Route.nothing
  if second is :redirect(_) and @is_excepted(path, query) { return (:nothing, true) }
  (second, true)
}

// Whether an exception wins a request that no redirect does.
fn Site.is_excepted(self, path: [u8], query: [u8]?) -> Bool {
  request = query.map(key => concat([path, "?", key]))
  @exceptions.has(path)
    or request is some(key) and @exceptions.has(key)
    or @folder_lines.excepts(path, request else path)
}

// A redirect comes before a file, and a match with the query before one without it, and that before
// a folder line. It's none if it finds no file or redirect. `path` is the key that was `asked` for,
// perhaps with a slash added.
fn Site.exact_route(self, path: [u8], query: [u8]?, asked: [u8]) -> Route? {
  request = query.map(key => concat([path, "?", key]))
  with_query = if request is some(key) { @route_of(key) } else { Route.nothing }
  if with_query is :redirect(_) { return with_query }
  is_query_kept = request is some(key) and @exceptions.has(key)
  var without_query = @route_of(path)
  if without_query is :redirect(rule) {
    if not is_query_kept { return without_query }
    without_query = @hidden_by(rule)
  }

  if @folder_lines.redirect_for(path, request else path) is some(rule)
      and not is_query_kept
      and not @exceptions.has(path) {
    return :redirect(rule)
  }

  if with_query is not :nothing { return with_query }
  if query is some(key)
      and key.has('%')
      and @route_of(concat([path, "?", names.key(names.unescape_unsavable(key))])) is :file(file) {
    return :file(file)
  }

  if without_query is :nothing { return none }

  // Where other queries were saved, the plain file can't stand in for one that wasn't.
  is_missing = query is not none
    and without_query is :file(file)
    and (@queried.has(asked) or @queried.has(path) or @queried.has(@keys.at(file)))
  if is_missing { Route.nothing } else { without_query }
}

fn Site.route_of(self, key: [u8]) -> Route {
  claim result == @exact_route_at(key)

  if @keys.find(key) is some(number) and number < @exact_count { @routes[number] } else { :nothing }
}

pub fn Site.is_redirected(self, file: Size) -> Bool {
  route = if @is_ordinary(file) {
    @route_by_key(@keys.at(file), u32(file))
  } else {
    @route(:inside(@address(file)))
  }

  route.is_redirected()
}

// Returns the address that a page's links are read from. Visitors see an index page at its folder's
// address if its own is redirected.
pub fn Site.seen_at(self, file: u32) -> Address {
  own = @served_at(file)
  if @index_rank(file) is none or not @route(:inside(own)).is_redirected() { return own }
  folder = own.without_name()
  if @route(:inside(folder)) == :file(file) { folder } else { own }
}

// Whether a visitor who keeps following a page's link to itself may be redirected each time, in a
// way that no route shows: to add a slash, or to respell the `target`.
pub fn Site.keeps_redirecting(self, target: Target, base: [u8], link: [u8]) -> Bool {
  :inside(address) = target else return false
  (:file(_), adds_slash) =
    @first_route(names.key(address.path), address.query_key(), false) else return false
  adds_slash or @respellings.send_round(address, base, link)
}
