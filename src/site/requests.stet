// Finds the Route of a request, which is what happens to it first.
//
// `route` takes any link's target, `ordinary_route` is the quick way for a link that only has a
// key, and `starred_route` is for the check of a folder line. They all rest on these steps:
// - `follow_moves` repeats `first_route` for as long as a folder line moves the request.
// - `first_route` tries `match_path`, and then tries it again with a final slash.
// - `match_path` ranks the lines and files that `lookup` finds for one path.
part of site

pub fn Site.route(self, target: Target) -> Route {
  // The answer only depends on the keys, so all of an address's spellings have the same one.
  claim if target is :inside(address) {
    result == @expected_route(names.key_for(address.path), query_key(address), false, 0)
  }

  // With no query, it's what an ordinary link finds by its key.
  claim if target is :inside(address) and address.query.is_empty() {
    result == @expected_ordinary_route(names.key_for(address.path))
  }

  claim if target is :inside(address) and @knows_its_queries() {
    @keeps_to_query(names.key_for(address.path), query_key(address), result)
  }

  // An address that an exception wins is never redirected.
  claim if target is :inside(address)
      and @is_won_by_exception(names.key_for(address.path), query_key(address)) {
    result is :file(_) | :nothing
  }

  :inside(address) = target else return if target is :outside { :outside } else { :local_file }
  @follow_moves(names.key(address.path), address.query_key(), false, 0)
}

// Returns the route of an ordinary link, whose key has been looked up. That's usually enough.
pub inline fn Site.ordinary_route(self, key: [u8], found: u32?) -> Route {
  claim if @has_slashless_folders() and @keys.is_answer(key, found) {
    result == @expected_ordinary_route(key)
  }

  prove if @has_slashless_folders() and @folder_lines.is_empty() {
    @stored_at(key) == @expected_first_route(key, none, false)
  } by {
    one_lookup_is_enough(self, key)
  }

  route = found.map(number => @routes[number]) else Route.nothing
  if @folder_lines.is_empty() { return route }
  is_file = found is some(number) and number < @exact_count and route is :file(_)
  if is_file and @folder_lines.redirect_for(key, key) is none {
    route
  } else {
    @follow_moves(key, none, false, 0)
  }
}

// Returns the route of a starred address, whose * is a name that no file or line has.
pub fn Site.starred_route(self, starred: Endpoint) -> Route {
  claim result == @expected_route(starred.key(), none, true, 0)

  @follow_moves(starred.key(), none, true, 0)
}

fn Site.follow_moves(self, path: [u8], query: [u8]?, is_starred: Bool, moves: u8) -> Route {
  decreases max(max_folder_hops + 1 - Int(moves), 0)
  claim result == @expected_route(path, query, is_starred, moves)

  if moves > max_folder_hops { return Route.nothing.after_moves(moves) }
  (first, adds_slash) = @first_route(path, query, is_starred)
  if first is :redirect(rule) and @folder_lines.move(rule, path, adds_slash) is some(moved) {
    return @follow_moves(moved, query, is_starred, moves + 1)
  }

  first.after_moves(moves)
}

// Returns what the request with these keys meets, even if that's a rule that moves it, and whether
// a final slash was added. An address that finds no file or redirect may be a folder's without one.
pub fn Site.first_route(self, path: [u8], query: [u8]?, is_starred: Bool) -> (Route, Bool) {
  claim result.0 == @expected_first_route(path, query, is_starred)
  claim result.1 == (not is_starred and @needs_slash(path, query))
  claim if @knows_its_queries() { @keeps_to_query(path, query, result.0) }

  if is_starred {
    return (
      @folder_lines.redirect_for(path, []).map(rule => Route.redirect(rule)) else Route.nothing,
      false,
    )
  }

  exact = @match_path(path, query, path)
  if exact is not :no_match or path.ends_with("/") { return (exact.route(), false) }
  with_slash = @match_path(concat([path, "/"]), query, path)
  if with_slash is :redirect(_) and @is_excepted(path, query) { return (:nothing, true) }
  (with_slash.route(), true)
}

// Whether an exception wins a request that no redirect does.
fn Site.is_excepted(self, path: [u8], query: [u8]?) -> Bool {
  request = query.map(key => concat([path, "?", key]))
  @exceptions.has(path)
    or request is some(key) and @exceptions.has(key)
    or @folder_lines.excepts(path, request else path)
}

// What one path finds. Only one with `no_match` is tried again with a final slash.
type Match =
  | redirect(u32)
  | file(u32)
  | unsaved_query  // The path has a file, but only other queries of it were saved.
  | no_match

fn Match.route(self) -> Route {
  match self {
    :redirect(rule) => :redirect(rule)
    :file(file) => :file(file)
    :unsaved_query | :no_match => :nothing
  }
}

// A redirect comes before a file, and a match with the query before one without it, and that before
// a folder line. `path` is the key that was `asked` for, perhaps with a slash added.
fn Site.match_path(self, path: [u8], query: [u8]?, asked: [u8]) -> Match {
  claim result is :unsaved_query or result.route() == @expected_match(path, query)

  // A query only gets another file than its own copy where no query was saved.
  claim if @knows_its_queries() and result is :file(file) and query is some(key) {
    @stored_at(path + ['?'] + key) == :file(file)
      or key.has('%') and @stored_at(path + ['?'] + second_reading(key)) == :file(file)
      or not @was_saved_with_query(asked)
        and not @was_saved_with_query(@keys.strings.items.get(file) else asked)
  }

  request = query.map(key => concat([path, "?", key]))
  with_query = if request is some(key) { @lookup(key) } else { Route.nothing }
  if with_query is :redirect(rule) { return :redirect(rule) }
  is_query_kept = request is some(key) and @exceptions.has(key)
  var without_query = @lookup(path)
  if without_query is :redirect(rule) {
    if not is_query_kept { return :redirect(rule) }
    without_query = @hidden_by(rule)
  }

  if @folder_lines.redirect_for(path, request else path) is some(rule)
      and not is_query_kept
      and not @exceptions.has(path) {
    return :redirect(rule)
  }

  if with_query is :file(file) { return :file(file) }
  if query is some(key) and @lookup_second_reading(path, key) is :file(file) { return :file(file) }
  :file(plain) = without_query else return :no_match

  // Where other queries were saved, the plain file can't stand in for one that wasn't.
  is_unsaved = query is not none
    and (@queried.has(asked) or @queried.has(path) or @queried.has(@keys.at(plain)))
  if is_unsaved { :unsaved_query } else { :file(plain) }
}

// A file's name can't hold a slash, so wget saves both ?u=/ and ?u=%252F as ?u=%2F, and does the
// same for control characters. The file has keys with all of those escapes decoded. So a query that
// has such an escape of its own only finds its copy on a second reading, which decodes that too.
fn Site.lookup_second_reading(self, path: [u8], query: [u8]) -> Route {
  if not query.has('%') { return :nothing }
  @lookup(concat([path, "?", names.key(names.unescape_unsavable(query))]))
}

// Returns the file or the ordinary line that has just this key.
fn Site.lookup(self, key: [u8]) -> Route {
  claim result == @expected_lookup(key)

  if @keys.find(key) is some(number) and number < @exact_count { @routes[number] } else { :nothing }
}

pub fn Site.is_redirected(self, file: Size) -> Bool {
  route = if @is_ordinary(file) {
    @ordinary_route(@keys.at(file), u32(file))
  } else {
    @route(:inside(@address(file)))
  }

  route.is_redirected()
}

// Returns the address that a page's links are read from. Visitors see an index page at its folder's
// address if its own is redirected.
pub fn Site.seen_at(self, file: u32) -> Address {
  own = @served_at(file)
  if @index_rank(file) is none or not @route(:inside(own)).is_redirected() { return own }
  folder = own.without_name()
  if @route(:inside(folder)) == :file(file) { folder } else { own }
}
