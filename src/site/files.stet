// Indexes the copy's files by their keys, and says what each one's address and path are.
part of site

// A folder is served by the first of `index_names` that it has. Call `add_rules` next.
pub fn Site.new(take runs: List<Run>, take hosts: List<Text>, index_names: [Text]) -> Site {
  claim result.is_routed() and result.knows_its_queries()

  // A file is found by its key.
  claim every run in old runs {
    every key in run.keys.items {
      result.stored_at(key) is :file(file) and result.keys.is_answer(key, file)
    }
  }

  var site = Site { hosts, index_keys: index_names.map(name => names.key(names.unescape(name))) }
  site.add_files(runs)
  site.add_literal_names()
  site.add_folders()
  site.queried = queried_paths(site.keys.strings)
  site
}

fn Site.add_files(edit self, take runs: List<Run>) {
  proved require @routes.is_empty() and @is_routed()
  claim @is_routed() and @has_files(old runs)

  // The spare room is for the keys that come later, and takes no memory unless it's used.
  (count, byte_count) = (runs.sum(run => run.keys.count()), runs.sum(run => run.keys.byte_count()))
  @keys.make_room(count)
  @keys.reserve(2 * count, 2 * byte_count)
  @routes.reserve(2 * count)
  for done, run in take runs {
    invariant @is_routed() and @has_files((old runs)[..done])

    spec first = @routes.size
    files = @keys.add_each(run.keys)
    for index, file in files {
      invariant first <= @routes.size <= @keys.strings.items.size
        and @has_files((old runs)[..done + 1])
      invariant every earlier in 0..index { files[earlier] < @routes.size }

      var spelling: u32 = 0
      if file == @routes.size {
        @routes.push(:file(file))
        if run.unusual.get(index) is some(path) { @unusual[file] = [path] }
      } else {
        usual = @usual_path(file)
        edit paths = @unusual.get_or_insert(file, [usual])
        spelling = u32(paths.size)
        paths.push(run.unusual.get(index) else usual)
      }

      kind = run.kinds[index]
      if kind is not :other { @pages.push(Page { file, spelling, kind }) }
    }
  }

  @file_count = @keys.count()
  if @pages.any(page => page.spelling > 0) { @pages.sort_by_int(page => page.file) }
}

// The server may really have a % in a name, which a link then writes as %25.
fn Site.add_literal_names(edit self) {
  proved require @is_routed()
  claim @extends(old self)

  for file in @unusual.keys().sorted() {
    invariant @extends(old self)

    for path in @paths_with_percent(file) {
      @add_route(names.key(system.raw_name_bytes("/{path}")), :file(u32(file)))
      if not path.has('?') { continue }
      for address in file_names.literal_addresses(path) {
        @add_route(address.key(), :file(u32(file)))
      }
    }
  }
}

fn Site.paths_with_percent(self, file: Size) -> List<Text> {
  @unusual.get(file)?.filter(path => path.has('%')) else []
}

fn Site.add_folders(edit self) {
  proved require @is_routed()
  claim @extends(old self)

  ranks = parallel.filled_by(@file_count, file => @index_rank(file))
  var index_pages = List<(u32, u32)>()
  for file, rank in ranks {
    if rank is some(found) { index_pages.push((found, u32(file))) }
  }

  index_pages.sort()
  for (_, file) in index_pages {
    @add_route(@served_at(file).without_name().key(), :file(file))
  }

  // As with the files, a literal % only gets an address that no other index page has.
  for (_, file) in index_pages {
    for address in @paths_with_percent(file).flat_map(file_names.literal_addresses) {
      if @index_keys.has(names.key(address.name())) {
        @add_route(address.without_name().key(), :file(file))
      }
    }
  }
}

// Returns which of the index names the file has.
fn Site.index_rank(self, file: Size) -> u32? {
  rank = if @is_ordinary(file) {
    name = @keys.at(file).cut_last('/').1 else []
    @index_keys.find_where(key => key == name)
  } else {
    @index_keys.find(names.key(@served_at(file).name()))
  }

  u32(try rank)
}

// A path may have a ? of its own, so any of a key's may be the one that begins a query.
fn queried_paths(keys: Strings) -> Set<names.Key> {
  claim every key in keys.items { has_paths_of(result, key, key.size) }

  var paths = Set<names.Key>()
  for number in 0..keys.count() {
    key = keys.at(number)
    for at in key.find_or_end('?')..key.size - 1 {
      invariant every done in 0..number {
        has_paths_of(paths, keys.items[done], keys.items[done].size)
      }

      invariant has_paths_of(paths, key, at)

      if key[at] == '?' { paths.add(key[..at]) }
    }
  }

  paths
}

// Whether the file's key stands for its address and its only path.
pub fn Site.is_ordinary(self, file: Size) -> Bool { @unusual.is_empty() or not @unusual.has(file) }

pub fn Site.address(self, file: Size) -> Address {
  paths = @unusual.get(file) else return Address { path: ordinary.spelling(@keys.at(file)) }
  file_names.address_of(paths[0])
}

pub fn Site.served_at(self, file: Size) -> Address { file_names.served_at(@address(file)) }

// Returns the page's path in the copy.
pub fn Site.saved_as(self, page: Page) -> Text {
  if @unusual.get(page.file) is some(paths) { paths[page.spelling] } else { @usual_path(page.file) }
}

fn Site.usual_path(self, file: Size) -> Text {
  ordinary.spelling(@keys.at(file)[1..]).into_text_lossy()
}

// Returns the files that have a wanted key, even if a redirect hides them. One with a % in its path
// has two keys.
pub fn Site.files_where(self, is_wanted: fn([u8]) -> Bool) -> Set<u32> {
  var files = Set<u32>()
  for number in 0..@exact_count {
    if not is_wanted(@keys.at(number)) { continue }
    route = if @routes[number] is :redirect(rule) { @hidden_by(rule) } else { @routes[number] }
    if route is :file(file) { files.add(file) }
  }

  files
}
