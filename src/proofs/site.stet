// Says how far a site has been built, and why one lookup finds a folder without its slash.
part of site

// Whether it only has more keys than the `earlier` site, with a route for each.
spec fn Site.extends(self, earlier: Site) -> Bool {
  @is_routed()
    and earlier.keys.strings.items.is_prefix_of(@keys.strings.items)
    and earlier.routes.is_prefix_of(@routes)
}

spec fn Site.has_files(self, runs: [Run]) -> Bool {
  (every number, route in @routes { route is :file(file) and file == number })
    and every run in runs {
      every key in run.keys.items { @keys.strings.items.has(key) }
    }
}

// Whether `paths` has what comes before each query that begins in the key's first `count` bytes.
spec fn has_paths_of(paths: Set<names.Key>, key: [u8], count: Int) -> Bool {
  every at in 0..min(count, key.size - 1) {
    if key[at] == '?' { paths.has(key[..at]) }
  }
}

// Whether the keys after the exact ones are just those of the first `count` without a final slash.
// An exception's address never gets its folder's redirect.
spec fn Site.has_slashless(self, count: Int) -> Bool {
  items = @keys.strings.items
  @is_routed()
    and count <= @exact_count <= items.size
    and (every number in @exact_count..items.size {
      items[number].last() != '/'
        and not (@routes[number] is :redirect(_) and @exceptions.has(items[number]))
        and any folder in 0..count {
          items[folder] == items[number] + ['/'] and @routes[folder] == @routes[number]
        }
    })
    and every folder in 0..count {
      if items[folder].strip_suffix("/") is some(bare) and bare.last() != '/' {
        items.has(bare) or @routes[folder] is :redirect(_) and @exceptions.has(bare)
      }
    }
}

proof fn one_lookup_is_enough(site: Site, key: [u8]) {
  require site.has_slashless_folders(), site.folder_lines.is_empty()
  claim site.stored_at(key) == site.expected_first_route(key, none, false)

  items = site.keys.strings.items
  if items.find_where(item => item == key + ['/']) is some(number) {
    prove items[number][..key.size] == key
  }
}

// Working out the chains doesn't change any request's route.
proof fn chains_leave_routes_alone(
  before: Site,
  after: Site,
  path: [u8],
  query: [u8]?,
  is_starred: Bool,
  moves: u8,
) {
  require identical(before.keys, after.keys), before.routes == after.routes
  require before.exact_count == after.exact_count, identical(before.queried, after.queried)
  require identical(before.folder_lines, after.folder_lines)
  require identical(before.exceptions, after.exceptions), identical(before.hidden, after.hidden)
  decreases max(21 - Int(moves), 0)
  claim before.expected_route(path, query, is_starred, moves)
    == after.expected_route(path, query, is_starred, moves)

  first = before.expected_first_route(path, query, is_starred)
  prove first == after.expected_first_route(path, query, is_starred)
  prove before.needs_slash(path, query) == after.needs_slash(path, query)
  matched = if not is_starred and before.needs_slash(path, query) { path + ['/'] } else { path }
  if moves <= 20
      and first is :redirect(rule)
      and before.folder_lines.moved_path(rule, matched) is some(moved) {
    chains_leave_routes_alone(before, after, moved, query, is_starred, moves + 1)
  }
}
