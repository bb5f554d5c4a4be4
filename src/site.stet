// Answers a request as the site's server would, from its files' names and its redirect table.
import parallel
import system
import ./addresses { Address, Target }
import ./chains
import ./file_names { Run }
import ./folder_lines { FolderLines }
import ./names
import ./ordinary
import ./pages
import ./redirects { Endpoint, Redirects, Rule }
import ./respellings { Respellings }
import ./strings { Strings, Table }

part proofs/site

// Browsers give up after about this many redirects. Ordinary lines have no limit.
pub const max_folder_hops = 20

// A file on the disk that may be a page. The copy may have one `file` under several spellings.
pub data Page { file: u32, spelling: u32, kind: pages.Kind }

// Leaving folder lines aside, `keys` has every request that leads somewhere, and `routes` says
// where. The files' own come first, so a file has its key's number. Those after `exact_count` only
// match once a slash is added.
pub type Site {
  pub readonly keys: Table = Table(),
  pub readonly routes: List<Route> = [],
  pub readonly file_count: Size = 0,
  exact_count: Size = 0,
  unusual: Map<Size, List<Text>> = Map(),  // a file's paths, unless it has just the ordinary one
  queried: Set<names.Key> = Set(),         // the paths at which some query has a copy of its own
  pub readonly pages: List<Page> = [],
  pub readonly rules: List<Rule> = [],
  folder_lines: FolderLines = FolderLines([]),
  respellings: Respellings = Respellings.empty(),
  exceptions: Set<names.Key> = Set(),  // those for one address
  hidden: Map<u32, u32> = Map(),  // the file at a rule's old address, which an exception may reach
  pub readonly hosts: List<Text>,
  pub readonly index_keys: List<names.Key>,
  pub readonly next_rule: List<Size?> = [],
  landings: List<Landing> = [],  // where each rule's chain ends, however long it is
  folder_hops: List<Int> = [],  // the folder lines on each chain, or on a few laps of a loop
  onward: ProofOnly<List<Route>> = proof_only([]),  // what happens at each rule's new address
}
  claim every route in @routes { route is :file(_) | :redirect(_) }
  claim @landings.size == @next_rule.size
  claim every rule in 0..@landings.size {
    (@landings[rule] is :redirect_loop) == chains.never_ends(@next_rule, rule)
  }

// What happens to a request first. A rule that moves a folder sends each request to its own place,
// so all such rules in a row count as one step.
pub type Route =
  | redirect(u32)
  | file(u32)
  | nothing
  | outside
  | local_file
  | moved(count: Moves, then: Arrival)

// A request that's moved too often is given up on, and arrives at `nothing`.
pub type Moves = u8 where 1 <= it <= max_folder_hops + 1
pub type Arrival = redirect(u32) | file(u32) | nothing

pub fn Route.moves(self) -> u8 {
  if self is :moved(count, _) { count } else { 0 }
}

pub fn Route.is_redirected(self) -> Bool { self is :redirect(_) | :moved(_, _) }

// Returns the redirect that it meets after any moves.
pub fn Route.rule(self) -> u32? {
  if self is :redirect(rule) | :moved(_, :redirect(rule)) { rule } else { none }
}

fn Route.after_moves(self, moves: u8) -> Route {
  count = Moves.of(moves) else return self
  match self {
    :redirect(rule) => :moved(count, :redirect(rule))
    :file(file) => :moved(count, :file(file))
    :nothing => :moved(count, :nothing)
    :outside | :local_file | :moved(_, _) => self
  }
}

// Where a visitor ends up, after any redirects. `giver` is the last of those to give a #section.
pub type Landing =
  | file(file: u32, giver: u32?)
  | missing(last_rule: u32?)
  | redirect_loop
  | outside
  | local_file

// A folder is served by the first of `index_names` that it has. Call `add_rules` next.
pub fn Site.new(take runs: List<Run>, take hosts: List<Text>, index_names: [Text]) -> Site {
  claim result.is_routed() and result.knows_its_queries()

  // A file is found by its key.
  claim every run in old runs {
    every key in run.keys.items {
      result.route_at(key) is :file(file) and result.keys.is_answer(key, file)
    }
  }

  var site = Site { hosts, index_keys: index_names.map(name => names.key(names.unescape(name))) }
  site.add_files(runs)
  site.add_literal_names()
  site.add_folders()
  site.queried = queried_paths(site.keys.strings)
  site
}

pub spec fn Site.is_routed(self) -> Bool { @routes.size == @keys.strings.items.size }

fn Site.add_files(edit self, take runs: List<Run>) {
  proved require @routes.is_empty() and @is_routed()
  claim @is_routed() and @has_files(old runs)

  // The spare room is for the keys that come later, and takes no memory unless it's used.
  (count, byte_count) = (runs.sum(run => run.keys.count()), runs.sum(run => run.keys.byte_count()))
  @keys.make_room(count)
  @keys.reserve(2 * count, 2 * byte_count)
  @routes.reserve(2 * count)
  for done, run in take runs {
    invariant @is_routed() and @has_files((old runs)[..done])

    spec first = @routes.size
    files = @keys.add_each(run.keys)
    for index, file in files {
      invariant first <= @routes.size <= @keys.strings.items.size
        and @has_files((old runs)[..done + 1])
      invariant every earlier in 0..index { files[earlier] < @routes.size }

      var spelling: u32 = 0
      if file == @routes.size {
        @routes.push(:file(file))
        if run.unusual.get(index) is some(path) { @unusual[file] = [path] }
      } else {
        usual = @usual_path(file)
        edit paths = @unusual.get_or_insert(file, [usual])
        spelling = u32(paths.size)
        paths.push(run.unusual.get(index) else usual)
      }

      kind = run.kinds[index]
      if kind is not :other { @pages.push(Page { file, spelling, kind }) }
    }
  }

  @file_count = @keys.count()
  if @pages.any(page => page.spelling > 0) { @pages.sort_by_int(page => page.file) }
}

// The server may really have a % in a name, which a link then writes as %25.
fn Site.add_literal_names(edit self) {
  proved require @is_routed()
  claim @extends(old self)

  for file in @unusual.keys().sorted() {
    invariant @extends(old self)

    for path in @paths_with_percent(file) {
      @add_route(names.key(system.raw_name_bytes("/{path}")), :file(u32(file)))
      if not path.has('?') { continue }
      for address in file_names.literal_addresses(path) {
        @add_route(address.key(), :file(u32(file)))
      }
    }
  }
}

fn Site.paths_with_percent(self, file: Size) -> List<Text> {
  @unusual.get(file)?.filter(path => path.has('%')) else []
}

fn Site.add_folders(edit self) {
  proved require @is_routed()
  claim @extends(old self)

  ranks = parallel.filled_by(@file_count, file => @index_rank(file))
  var index_pages = List<(u32, u32)>()
  for file, rank in ranks {
    if rank is some(found) { index_pages.push((found, u32(file))) }
  }

  index_pages.sort()
  for (_, file) in index_pages {
    @add_route(@served_at(file).without_name().key(), :file(file))
  }

  // As with the files, a literal % only gets an address that no other index page has.
  for (_, file) in index_pages {
    for address in @paths_with_percent(file).flat_map(file_names.literal_addresses) {
      if @index_keys.has(names.key(address.name())) {
        @add_route(address.without_name().key(), :file(file))
      }
    }
  }
}

// Returns which of the index names the file has.
fn Site.index_rank(self, file: Size) -> u32? {
  rank = if @is_ordinary(file) {
    name = @keys.at(file).cut_last('/').1 else []
    @index_keys.find_where(key => key == name)
  } else {
    @index_keys.find(names.key(@served_at(file).name()))
  }

  u32(try rank)
}

// A path may have a ? of its own, so any of a key's may be the one that begins a query.
fn queried_paths(keys: Strings) -> Set<names.Key> {
  claim every key in keys.items { has_paths_of(result, key, key.size) }

  var paths = Set<names.Key>()
  for number in 0..keys.count() {
    key = keys.at(number)
    for at in key.find_or_end('?')..key.size - 1 {
      invariant every done in 0..number {
        has_paths_of(paths, keys.items[done], keys.items[done].size)
      }

      invariant has_paths_of(paths, key, at)

      if key[at] == '?' { paths.add(key[..at]) }
    }
  }

  paths
}

pub spec fn Site.knows_its_queries(self) -> Bool {
  @file_count <= @keys.strings.items.size and every file in 0..@file_count {
    has_paths_of(@queried, @keys.strings.items[file], @keys.strings.items[file].size)
  }
}

// What happens to a request that has this key.
pub spec fn Site.route_at(self, key: [u8]) -> Route {
  number = @keys.strings.items.find_where(item => item == key) else return :nothing
  @routes.get(number) else Route.nothing
}

// Whether `route` is what happens first at the rule's new address. A rule that moves only has its
// own chain for the check of its line.
spec fn Site.is_route_after(self, rule: Rule, route: Route) -> Bool {
  if rule.action is :move {
    return if @starred_route(rule.target) returns found { route == found }
  }

  match rule.target {
    :ordinary(key) => route == @route_for_key(key)
    :unusual(target) => if @route(target) returns found { route == found }
  }
}

// Whether each redirect leads on to the one at its new address, and lands where its chain ends.
pub spec fn Site.follows_its_table(self) -> Bool {
  weights = hop_weights(@rules, @onward)
  @next_rule.size == @rules.size and @onward.size == @rules.size and every rule in 0..@rules.size {
    @is_route_after(@rules[rule], @onward[rule])
      and @next_rule[rule] == @onward[rule].rule().map(next => Size(next))
      and every hops: Int {
        last = chains.after(@next_rule, rule, hops)
        giver = chains.last_mark(@next_rule, section_givers(@rules), rule, hops)
        if chains.is_last(@next_rule, last) {
          is_landing(@landings[rule], last, @onward[last], giver)
            and @folder_hops.get(rule)
              == weights[rule] + chains.weight_after(@next_rule, weights, rule, hops)
        }
      }
  }
}

// Each rule's own hop if it's a folder line, and the moves that come straight after it.
spec fn hop_weights(rules: [Rule], onward: [Route]) -> [Int] {
  range_list(0, min(rules.size, onward.size))
    .map(rule => Int(rules[rule].is_folder) + onward[rule].moves())
}

spec fn section_givers(rules: [Rule]) -> [Bool] {
  rules.map(
    rule => rule.target is :unusual(to) and to is :inside(address) and address.section is not none
  )
}

// `end` is what happens at the new address of the chain's `last` redirect.
spec fn is_landing(landing: Landing, last: Int, end: Route, giver: Size?) -> Bool {
  match landing {
    :file(file, named) => end is :file(met) | :moved(_, :file(met))
      and met == file
      and named.map(rule => Size(rule)) == giver
    :missing(named) =>
      end is :nothing | :moved(_, :nothing) and named is some(rule) and rule == last
    :outside => end is :outside
    :local_file => end is :local_file
    :redirect_loop => false
  }
}

// This isn't part of `new`, so that the table can be parsed meanwhile.
pub fn Site.add_rules(edit self, take parsed: Redirects) {
  require @routes.size == @keys.count()
  claim @rules == (old parsed).rules and @follows_its_table() and @has_slashless_folders()
  claim if (old self).knows_its_queries() { @knows_its_queries() }

  // The other keys keep their routes.
  claim every number in 0..old @routes.size {
    @keys.strings.items[number] == (old @keys.strings.items)[number]
      and (@routes[number] == (old @routes)[number]
        or any rule in @rules[..@rules.count(each => each.redirects_one())] {
          rule.source.key() == @keys.strings.items[number]
        })
  }

  // A request for an old address meets a redirect from there, even if there's a file too.
  claim every rule in 0..@rules.count(each => each.redirects_one()) {
    @route_at(@rules[rule].source.key()) is :redirect(met)
      and met < @rules.size
      and @rules[met].source.key() == @rules[rule].source.key()
  }

  rules = take parsed.rules
  @respellings = take parsed.respellings
  followed = rules[..rules.count(rule => rule.redirects_one())]
  numbers = @keys.add_each(Strings.of(followed, rule => rule.source.key()))
  @routes.grow_to(@keys.count(), :nothing)
  for rule, number in numbers {
    invariant @is_routed()
    invariant every kept in 0..old @routes.size {
      @routes[kept] == (old @routes)[kept] or any earlier in numbers { earlier == kept }
    }

    invariant every earlier in 0..rule {
      @routes[numbers[earlier]] is :redirect(met)
        and met < rule
        and numbers[met] == numbers[earlier]
    }

    if @routes[number] is :file(file) { @hidden[u32(rule)] = file }
    @routes[number] = :redirect(u32(rule))
  }

  for rule in rules {
    if rule.action is :keep and not rule.is_folder { @exceptions.add(rule.source.key()) }
  }

  @folder_lines = FolderLines(rules)
  @rules = rules
  @add_slashless_folders()
  @follow_chains()
}

pub spec fn Site.has_slashless_folders(self) -> Bool { @has_slashless(@exact_count) }

fn Site.add_slashless_folders(edit self) {
  proved require @is_routed()
  claim @extends(old self) and @has_slashless_folders()

  @exact_count = @keys.count()
  for number in 0..@exact_count {
    invariant @extends(old self) and @has_slashless(number)

    if @keys.at(number).strip_suffix("/") is some(folder)
        and not folder.ends_with("/")
        and not (@routes[number] is :redirect(_) and @exceptions.has(folder)) {
      @add_route(copy folder, @routes[number])
    }
  }
}

// A key keeps the first route that it's given.
fn Site.add_route(edit self, key: [u8], route: Route) {
  proved require @is_routed() and route is :file(_) | :redirect(_)
  claim @extends(old self) and @keys.strings.items.has(key)
  claim @routes == old @routes
    or @routes == old @routes + [route] and @keys.strings.items[old @routes.size] == key

  if @keys.add(key) == @routes.size { @routes.push(route) }
}

fn Site.follow_chains(edit self) {
  proved require @has_slashless_folders()
  claim @follows_its_table()

  targets =
    @keys.find_each(Strings.of(@rules, rule => rule.target.key()), key => @routes.prefetch(key))
  onward = parallel.filled_by(@rules.size, rule => match @rules[rule].target {
    _ if @rules[rule].action is :move => @starred_route(@rules[rule].target)
    :ordinary(key) => @route_by_key(key, targets[rule])
    :unusual(target) => @route(target)
  })

  spec before = self
  @onward = proof_only(onward)
  @next_rule = onward.map(route => route.rule().map(rule => Size(rule)))
  has_section = @rules.map(rule => rule.target.has_section())
  prove has_section == section_givers(@rules)
  givers = chains.last_marked(@next_rule, has_section)
  weights = List.filled_by(@rules.size, rule => Int(@rules[rule].is_folder) + onward[rule].moves())
  @folder_hops = chains.total_weights(@next_rule, weights)
  last_rules = chains.last_rules(@next_rule)
  @landings = List.filled_by(@rules.size, rule => {
    last = last_rules[rule] else return Landing.redirect_loop
    match onward[last] {
      :file(file) | :moved(_, :file(file)) => :file(file, givers[rule].map(giver => u32(giver)))
      :nothing | :moved(_, :nothing) => :missing(u32(last))
      :outside => :outside
      :local_file => :local_file
      :redirect(_) | :moved(_, :redirect(_)) => panic("a chain's last redirect leads to no other")
    }
  })

  prove weights == hop_weights(@rules, @onward)
  prove every rule in 0..@rules.size { @is_route_after(@rules[rule], onward[rule]) } by {
    target = @rules[rule].target
    chains_leave_routes_alone(before, self, target.key(), none, @rules[rule].action is :move, 0)
    if target is :unusual(place) and place is :inside(address) {
      chains_leave_routes_alone(
        before,
        self,
        names.key_for(address.path),
        query_key(address),
        false,
        0,
      )
    }
  }
}

// Whether the file's key stands for its address and its only path.
pub fn Site.is_ordinary(self, file: Size) -> Bool { @unusual.is_empty() or not @unusual.has(file) }

pub fn Site.address(self, file: Size) -> Address {
  paths = @unusual.get(file) else return Address { path: ordinary.spelling(@keys.at(file)) }
  file_names.address_of(paths[0])
}

pub fn Site.served_at(self, file: Size) -> Address { file_names.served_at(@address(file)) }

// Returns the address that a page's links are read from. Visitors see an index page at its folder's
// address if its own is redirected.
pub fn Site.seen_at(self, file: u32) -> Address {
  own = @served_at(file)
  if @index_rank(file) is none or not @route(:inside(own)).is_redirected() { return own }
  folder = own.without_name()
  if @route(:inside(folder)) == :file(file) { folder } else { own }
}

// Returns the page's path in the copy.
pub fn Site.saved_as(self, page: Page) -> Text {
  if @unusual.get(page.file) is some(paths) { paths[page.spelling] } else { @usual_path(page.file) }
}

fn Site.usual_path(self, file: Size) -> Text {
  ordinary.spelling(@keys.at(file)[1..]).into_text_lossy()
}

spec fn query_key(address: Address) -> [u8]? {
  if address.query.is_empty() { none } else { names.key_for(address.query) }
}

spec fn Site.exact_route_at(self, key: [u8]) -> Route {
  is_exact =
    @keys.strings.items.find_where(item => item == key) is some(number) and number < @exact_count
  if is_exact { @route_at(key) } else { :nothing }
}

// A file's name doesn't tell a slash in its query from a %2F, so a query with both needs another
// try.
spec fn second_reading(query: [u8]) -> [u8] { names.key_for(names.unsavable_unescaped(query)) }

spec fn Site.query_route_at(self, path: [u8], query: [u8]) -> Route {
  own = @exact_route_at(path + ['?'] + query)
  as_saved = @exact_route_at(path + ['?'] + second_reading(query))
  if own is :nothing and query.has('%') and as_saved is :file(_) { as_saved } else { own }
}

spec fn Site.exact_route_for(self, path: [u8], query: [u8]?) -> Route {
  bare = if query is some(key)
      and @exceptions.has(path + ['?'] + key)
      and @exact_route_at(path) is :redirect(rule) {
    @hidden_by(rule)
  } else {
    @exact_route_at(path)
  }

  whole = if query is some(key) { @query_route_at(path, key) } else { bare }
  has_own_line = whole is :redirect(_)
    or bare is :redirect(_)
    or @exceptions.has(path)
    or query is some(key) and @exceptions.has(path + ['?'] + key)
  request = if query is some(key) { path + ['?'] + key } else { path }
  if not has_own_line and @folder_lines.deepest(path, request, path.size) is some(rule) {
    :redirect(rule)
  } else if whole is :redirect(_) or whole is not :nothing and bare is not :redirect(_) {
    whole
  } else {
    bare
  }
}

spec fn Site.needs_slash(self, path: [u8], query: [u8]?) -> Bool {
  @exact_route_for(path, query) is :nothing and path.last() != '/'
}

// Whether the line that ranks first for a request is an exception.
spec fn Site.is_won_by_exception(self, path: [u8], query: [u8]?) -> Bool {
  request = if query is some(key) { path + ['?'] + key } else { path }
  if @exact_route_at(request) is :redirect(_) { return false }
  if @exceptions.has(request) { return true }
  if @exact_route_at(path) is :redirect(_) { return false }
  @exceptions.has(path) or @folder_lines.is_deepest_an_exception(path, request)
}

spec fn Site.route_for(self, path: [u8], query: [u8]?) -> Route {
  matched = if @needs_slash(path, query) { path + ['/'] } else { path }
  found = @exact_route_for(matched, query)
  is_missing = found is :file(file)
    and query is some(key)
    and @query_route_at(matched, key) is :nothing
    and (@queried.has(path)
      or @queried.has(matched)
      or @keys.strings.items.get(file) is some(own) and @queried.has(own))
  is_stopped =
    found is :redirect(_) and @needs_slash(path, query) and @is_won_by_exception(path, query)
  if is_missing or is_stopped { :nothing } else { found }
}

spec fn Site.first_route_for(self, path: [u8], query: [u8]?, is_starred: Bool) -> Route {
  if not is_starred { return @route_for(path, query) }
  if @folder_lines.deepest(path, [], path.size) is some(rule) { :redirect(rule) } else { :nothing }
}

// Each move chooses afresh, with the same query.
spec fn Site.whole_route(self, path: [u8], query: [u8]?, is_starred: Bool, moves: u8) -> Route {
  decreases max(21 - Int(moves), 0)
  claim if 1 <= moves <= 21 { result is not :file(_) }

  if moves > 20 { return Route.nothing.after_moves(moves) }
  first = @first_route_for(path, query, is_starred)
  matched = if not is_starred and @needs_slash(path, query) { path + ['/'] } else { path }
  if first is :redirect(rule) and @folder_lines.moved_path(rule, matched) is some(moved) {
    @whole_route(moved, query, is_starred, moves + 1)
  } else {
    first.after_moves(moves)
  }
}

// Whether a file was saved with this path and a query.
spec fn Site.was_saved_with_query(self, path: [u8]) -> Bool {
  any file, key in @keys.strings.items {
    file < @file_count and key.size > path.size + 1 and key.starts_with(path + ['?'])
  }
}

// If the address or the file that it reaches was saved with queries, a request with a query only
// gets the copy that has that query, as far as a file's name can tell.
spec fn Site.keeps_to_query(self, path: [u8], query: [u8]?, route: Route) -> Bool {
  if query is some(key)
      and route is :file(file)
      and (@was_saved_with_query(path)
        or @was_saved_with_query(@keys.strings.items.get(file) else path)) {
    @is_copy(route, path, key) or key.has('%') and @is_copy(route, path, second_reading(key))
  }
}

spec fn Site.is_copy(self, route: Route, path: [u8], query: [u8]) -> Bool {
  route == @route_at(path + ['?'] + query) or route == @route_at(path + ['/', '?'] + query)
}

pub fn Site.route(self, target: Target) -> Route {
  // The answer only depends on the keys, so all of an address's spellings have the same one.
  claim if target is :inside(address) {
    result == @whole_route(names.key_for(address.path), query_key(address), false, 0)
  }

  // With no query, it's what an ordinary link finds by its key.
  claim if target is :inside(address) and address.query.is_empty() {
    result == @route_for_key(names.key_for(address.path))
  }

  claim if target is :inside(address) and @knows_its_queries() {
    @keeps_to_query(names.key_for(address.path), query_key(address), result)
  }

  // An address that an exception wins is never redirected.
  claim if target is :inside(address)
      and @is_won_by_exception(names.key_for(address.path), query_key(address)) {
    result is :file(_) | :nothing
  }

  :inside(address) = target else return if target is :outside { :outside } else { :local_file }
  @follow_moves(names.key(address.path), address.query_key(), false, 0)
}

pub spec fn Site.route_for_key(self, key: [u8]) -> Route { @whole_route(key, none, false, 0) }

// Returns the route of an ordinary link, whose key has been looked up. That's usually enough.
pub inline fn Site.route_by_key(self, key: [u8], found: u32?) -> Route {
  claim if @has_slashless_folders() and @keys.is_answer(key, found) {
    result == @route_for_key(key)
  }

  prove if @has_slashless_folders() and @folder_lines.is_empty() {
    @route_at(key) == @route_for(key, none)
  } by {
    one_lookup_is_enough(self, key)
  }

  route = found.map(number => @routes[number]) else Route.nothing
  if @folder_lines.is_empty() { return route }
  is_file = found is some(number) and number < @exact_count and route is :file(_)
  if is_file and @folder_lines.redirect_for(key, key) is none {
    route
  } else {
    @follow_moves(key, none, false, 0)
  }
}

// Returns the route of a starred address, whose * is a name that no file or line has.
pub fn Site.starred_route(self, starred: Endpoint) -> Route {
  claim result == @whole_route(starred.key(), none, true, 0)

  @follow_moves(starred.key(), none, true, 0)
}

fn Site.follow_moves(self, path: [u8], query: [u8]?, is_starred: Bool, moves: u8) -> Route {
  decreases max(max_folder_hops + 1 - Int(moves), 0)
  claim result == @whole_route(path, query, is_starred, moves)

  if moves > max_folder_hops { return Route.nothing.after_moves(moves) }
  (first, adds_slash) = @first_route(path, query, is_starred)
  if first is :redirect(rule) and @folder_lines.move(rule, path, adds_slash) is some(moved) {
    return @follow_moves(moved, query, is_starred, moves + 1)
  }

  first.after_moves(moves)
}

// Returns what the request with these keys meets, even if that's a rule that moves it, and whether
// a final slash was added. An address that finds no file or redirect may be a folder's without one.
pub fn Site.first_route(self, path: [u8], query: [u8]?, is_starred: Bool) -> (Route, Bool) {
  claim result.0 == @first_route_for(path, query, is_starred)
  claim result.1 == (not is_starred and @needs_slash(path, query))
  claim if @knows_its_queries() { @keeps_to_query(path, query, result.0) }

  if is_starred {
    return (
      @folder_lines.redirect_for(path, []).map(rule => Route.redirect(rule)) else Route.nothing,
      false,
    )
  }

  if @exact_route(path, query, path) is some(exact) { return (exact, false) }
  if path.ends_with("/") { return (:nothing, false) }
  second = @exact_route(concat([path, "/"]), query, path) else Route.nothing
  if second is :redirect(_) and @is_excepted(path, query) { return (:nothing, true) }
  (second, true)
}

// Whether an exception wins a request that no redirect does.
fn Site.is_excepted(self, path: [u8], query: [u8]?) -> Bool {
  request = query.map(key => concat([path, "?", key]))
  @exceptions.has(path)
    or request is some(key) and @exceptions.has(key)
    or @folder_lines.excepts(path, request else path)
}

// A redirect comes before a file, and a match with the query before one without it, and that before
// a folder line. It's none if it finds no file or redirect. `path` is the key that was `asked` for,
// perhaps with a slash added.
fn Site.exact_route(self, path: [u8], query: [u8]?, asked: [u8]) -> Route? {
  request = query.map(key => concat([path, "?", key]))
  with_query = if request is some(key) { @route_of(key) } else { Route.nothing }
  if with_query is :redirect(_) { return with_query }
  is_query_kept = request is some(key) and @exceptions.has(key)
  var without_query = @route_of(path)
  if without_query is :redirect(rule) {
    if not is_query_kept { return without_query }
    without_query = @hidden_by(rule)
  }

  if @folder_lines.redirect_for(path, request else path) is some(rule)
      and not is_query_kept
      and not @exceptions.has(path) {
    return :redirect(rule)
  }

  if with_query is not :nothing { return with_query }
  if query is some(key)
      and key.has('%')
      and @route_of(concat([path, "?", names.key(names.unescape_unsavable(key))])) is :file(file) {
    return :file(file)
  }

  if without_query is :nothing { return none }

  // Where other queries were saved, the plain file can't stand in for one that wasn't.
  is_missing = query is not none
    and without_query is :file(file)
    and (@queried.has(asked) or @queried.has(path) or @queried.has(@keys.at(file)))
  if is_missing { Route.nothing } else { without_query }
}

fn Site.hidden_by(self, rule: u32) -> Route {
  if @hidden.get(rule) is some(file) { :file(file) } else { :nothing }
}

fn Site.route_of(self, key: [u8]) -> Route {
  claim result == @exact_route_at(key)

  if @keys.find(key) is some(number) and number < @exact_count { @routes[number] } else { :nothing }
}

// Whether it's a loop for a visitor who comes to this rule after some `earlier` folder lines.
pub spec fn Site.is_loop_from(self, rule: Int, earlier: Int) -> Bool {
  chains.never_ends(@next_rule, rule) or earlier + (@folder_hops.get(rule) else 0) > 20
}

pub spec fn Site.is_loop(self, route: Route) -> Bool {
  route.rule() is some(rule) and @is_loop_from(rule, route.moves())
    or route is :moved(count, :nothing) and count > 20
}

pub inline fn Site.landing(self, route: Route) -> Landing {
  claim (result is :redirect_loop) == @is_loop(route)
  claim if route.rule() is some(rule) and not @is_loop(route) { result == @landings[rule] }
  claim if route is :file(file) | :moved(_, :file(file)) { result == :file(file, none) }
  claim if route is :nothing | :moved(1..=20, :nothing) { result is :missing(_) }

  match route {
    :file(file) | :moved(_, :file(file)) => :file(file, none)
    :redirect(rule) | :moved(_, :redirect(rule)) => if @folder_hops[rule] + route.moves()
        > max_folder_hops {
      :redirect_loop
    } else {
      @landings[rule]
    }
    :moved(count, :nothing) if count > max_folder_hops => :redirect_loop
    :nothing | :moved(_, :nothing) => :missing(none)
    :outside => :outside
    :local_file => :local_file
  }
}

// Whether the rule's chain has only ordinary lines, so that `next_rule` gives each of its hops.
pub fn Site.is_ordinary_chain(self, rule: u32) -> Bool { @folder_hops[rule] == 0 }

// Returns the keys of the folders that hold a file or a redirected address, at any depth.
pub fn Site.occupied_folders(self) -> Set<names.Key> {
  var folders = Set<names.Key>()
  for number in 0..@exact_count { add_folders_of(edit folders, @keys.at(number)) }
  for rule in @rules {
    if rule.is_folder and rule.is_followed { add_folders_of(edit folders, rule.source.key()) }
  }

  folders
}

fn add_folders_of(edit folders: Set<names.Key>, key: [u8]) {
  var end = key.size
  while key[..end].find_last('/') is some(slash) and not folders.has(key[..slash + 1]) {
    folders.add(key[..slash + 1])
    end = slash
  }
}

// Whether a folder line, for this folder or one above it, redirects addresses in it.
pub fn Site.redirects_folder(self, folder: [u8]) -> Bool {
  @folder_lines.redirect_for(folder, []) is not none
}

// Returns the files that have a wanted key, even if a redirect hides them. One with a % in its path
// has two keys.
pub fn Site.files_where(self, is_wanted: fn([u8]) -> Bool) -> Set<u32> {
  var files = Set<u32>()
  for number in 0..@exact_count {
    if not is_wanted(@keys.at(number)) { continue }
    route = if @routes[number] is :redirect(rule) { @hidden_by(rule) } else { @routes[number] }
    if route is :file(file) { files.add(file) }
  }

  files
}

pub fn Site.is_redirected(self, file: Size) -> Bool {
  route = if @is_ordinary(file) {
    @route_by_key(@keys.at(file), u32(file))
  } else {
    @route(:inside(@address(file)))
  }

  route.is_redirected()
}

// Whether a visitor who keeps following a page's link to itself may be redirected each time, in a
// way that no route shows: to add a slash, or to respell the `target`.
pub fn Site.keeps_redirecting(self, target: Target, base: [u8], link: [u8]) -> Bool {
  :inside(address) = target else return false
  (:file(_), adds_slash) =
    @first_route(names.key(address.path), address.query_key(), false) else return false
  adds_slash or @respellings.send_round(address, base, link)
}

// Returns where a redirect that's named in a Landing sends its visitors.
pub fn Site.sent_to(self, rule: u32) -> Address {
  :inside(address) =
    @rules[rule].target.target() else panic("a landing only names redirects within the site")
  address
}
