// Answers a request as the site's server would, from its files' names and its redirect table.
//
// site/files indexes the files, and site/lines then adds the table to that index. site/requests
// looks a request up in it, and site/landings says where its redirects end. The terms of their
// claims are in specs/site.
import parallel
import system
import ./addresses { Address, Target }
import ./chains
import ./file_names { Run }
import ./folder_lines { FolderLines }
import ./names
import ./ordinary
import ./pages
import ./redirects { Redirects }
import ./respellings { Respellings }
import ./rules { Endpoint, Rule }
import ./strings { Strings, Table }

part site/files, site/lines, site/requests, site/landings, specs/site, proofs/site

// Browsers give up after about this many redirects. Ordinary lines have no limit.
pub const max_folder_hops = 20

// A file on the disk that may be a page. The copy may have one `file` under several spellings.
pub data Page { file: u32, spelling: u32, kind: pages.Kind }

// Leaving folder lines aside, `keys` has every request that leads somewhere, and `routes` says
// where. The files' own come first, so a file has its key's number. Those after `exact_count` only
// match once a slash is added.
pub type Site {
  pub readonly keys: Table = Table(),
  pub readonly routes: List<Route> = [],
  pub readonly file_count: Size = 0,
  exact_count: Size = 0,
  unusual: Map<Size, List<Text>> = Map(),  // a file's paths, unless it has just the ordinary one
  queried: Set<names.Key> = Set(),         // the paths at which some query has a copy of its own
  pub readonly pages: List<Page> = [],
  pub readonly rules: List<Rule> = [],
  folder_lines: FolderLines = FolderLines([]),
  pub readonly respellings: Respellings = Respellings.empty(),
  exceptions: Set<names.Key> = Set(),  // those for one address
  hidden: Map<u32, u32> = Map(),  // the file at a rule's old address, which an exception may reach
  pub readonly hosts: List<Text>,
  pub readonly index_keys: List<names.Key>,
  pub readonly next_rule: List<Size?> = [],
  landings: List<Landing> = [],  // where each rule's chain ends, however long it is
  folder_hops: List<Int> = [],  // the folder lines on each chain, or on a few laps of a loop
  onward: ProofOnly<List<Route>> = proof_only([]),  // what happens at each rule's new address
}
  claim every route in @routes { route is :file(_) | :redirect(_) }
  claim @landings.size == @next_rule.size
  claim every rule in 0..@landings.size {
    (@landings[rule] is :redirect_loop) == chains.never_ends(@next_rule, rule)
  }

// What happens to a request first. A rule that moves a folder sends each request to its own place,
// so all such rules in a row count as one step.
pub type Route =
  | redirect(u32)
  | file(u32)
  | nothing
  | outside
  | local_file
  | moved(count: Moves, then: Arrival)

// A request that's moved too often is given up on, and arrives at `nothing`.
pub type Moves = u8 where 1 <= it <= max_folder_hops + 1
pub type Arrival = redirect(u32) | file(u32) | nothing

pub fn Route.moves(self) -> u8 {
  if self is :moved(count, _) { count } else { 0 }
}

pub fn Route.is_redirected(self) -> Bool { self is :redirect(_) | :moved(_, _) }

// Returns the redirect that it meets after any moves.
pub fn Route.rule(self) -> u32? {
  if self is :redirect(rule) | :moved(_, :redirect(rule)) { rule } else { none }
}

fn Route.after_moves(self, moves: u8) -> Route {
  count = Moves.of(moves) else return self
  match self {
    :redirect(rule) => :moved(count, :redirect(rule))
    :file(file) => :moved(count, :file(file))
    :nothing => :moved(count, :nothing)
    :outside | :local_file | :moved(_, _) => self
  }
}

// Where a visitor ends up, after any redirects. `giver` is the last of those to give a #section.
pub type Landing =
  | file(file: u32, giver: u32?)
  | missing(last_rule: u32?)
  | redirect_loop
  | outside
  | local_file

// A key keeps the first route that it's given.
fn Site.add_route(edit self, key: [u8], route: Route) {
  proved require @is_routed() and route is :file(_) | :redirect(_)
  claim @extends(old self) and @keys.strings.items.has(key)
  claim @routes == old @routes
    or @routes == old @routes + [route] and @keys.strings.items[old @routes.size] == key

  if @keys.add(key) == @routes.size { @routes.push(route) }
}
