// Works out which files can be reached from home, while the pages are still being read. A page's
// links are only kept until it's reached.
part proofs/reach

// All that a Reach has been told. Each link is from its first file to its second.
pub spec data Web { pages: List<u32>, home: u32?, links: List<(u32, u32)> }

spec data Clicks { count: Int }

// Only the pages are tracked, so any other file counts as reached.
spec fn Web.is_start(self, file: u32) -> Bool { @home == file or not @pages.has(file) }

spec fn Web.is_within(self, file: u32, clicks: Int) -> Bool {
  decreases max(clicks, 0)

  @is_start(file)
    or clicks > 0 and any link in @links { link.1 == file and @is_within(link.0, clicks - 1) }
}

pub spec fn Web.leads_to(self, file: u32) -> Bool {
  any clicks: Clicks { clicks.count >= 0 and @is_within(file, clicks.count) }
}

pub spec fn Web.with_links(self, page: u32, files: [u32]) -> Web {
  Web { ..self, links: @links + files.map(file => (page, file)) }
}

// `reached` has just a bit for each file, since it moves from core to core with every survey.
pub type Reach {
  reached: List<u64>,
  waiting: Map<u32, List<u32>> = Map(),
  is_finished: Bool = false,
  pub readonly web: ProofOnly<Web>,
}
  // A file is reached exactly when the links lead to it.
  claim is_forced(@web, @reached)
  claim are_links(@web, @waiting)
  claim every link in @web.links {
    if is_set(@reached, link.0) { is_set(@reached, link.1) }
  }
  claim @is_finished or is_pending(@web, @reached, @waiting, [])

spec fn is_set(bits: [u64], file: u32) -> Bool {
  file / 64 >= bits.size or (bits[file / 64] >> (file % 64)) & 1 != 0
}

// Every start is reached, and nothing that the links don't lead to.
spec fn is_forced(web: Web, reached: [u64]) -> Bool {
  every file: u32 {
    if is_set(reached, file) { web.leads_to(file) } else { not web.is_start(file) }
  }
}

spec fn are_links(web: Web, waiting: Map<u32, List<u32>>) -> Bool {
  every page, files in waiting {
    every file in files { web.links.has((page, file)) }
  }
}

// Each link that hasn't been followed is `next`, or is waiting for its page to be reached.
spec fn is_pending(web: Web, reached: [u64], waiting: Map<u32, List<u32>>, next: [u32]) -> Bool {
  every link in web.links {
    is_set(reached, link.1)
      or next.has(link.1)
      or not is_set(reached, link.0) and waiting.get(link.0) is some(files) and files.has(link.1)
  }
}

pub fn Reach.new(file_count: Size, pages: [u32], home: u32?) -> Reach {
  claim result.web == Web { pages, home, links: [] }

  var reached = List.filled(file_count.ceil_div(64), ~u64(0))
  for at, page in pages {
    invariant every file: u32 { is_set(reached, file) == not pages[..at].has(file) }

    unset(edit reached, page)
  }

  if home is some(file) { set(edit reached, file) }
  Reach { reached, web: proof_only(Web { pages, home, links: [] }) }
}

pub fn Reach.has(self, file: u32) -> Bool {
  // That's so in whatever order the pages came.
  claim result == @web.leads_to(file)

  prove every clicks: Clicks {
    if @web.is_within(file, clicks.count) { is_set(@reached, file) }
  } by {
    closed_has_all(@web, @reached, file, clicks.count)
  }

  get(@reached, file)
}

inline fn get(bits: [u64], file: u32) -> Bool {
  claim result == is_set(bits, file)

  (bits[file / 64] >> (file % 64)) & 1 != 0
}

inline fn set(edit bits: [u64], file: u32) {
  claim every other: u32 {
    is_set(bits, other) == (other == file or is_set(old bits, other))
  }

  bits[file / 64] |= u64(1) << (file % 64)
}

inline fn unset(edit bits: [u64], file: u32) {
  claim every other: u32 {
    is_set(bits, other) == (other != file and is_set(old bits, other))
  }

  bits[file / 64] &= ~(u64(1) << (file % 64))
}

pub fn Reach.add_links(edit self, page: u32, leads_to: [u32]) {
  require not @is_finished
  claim @web == (old @web).with_links(page, leads_to)

  spec earlier = @web
  @web = proof_only(@web.with_links(page, leads_to))
  proof more_links_lose_nothing(earlier, @web)
  prove every file in leads_to { @web.links.has((page, file)) }
  var unreached = leads_to.filter(file => not get(@reached, file))
  if not get(@reached, page) and not unreached.is_empty() {
    @waiting.get_or_insert(page, []).extend(unreached)
    return
  }

  prove every file in unreached { @web.leads_to(file) } by { one_more_click(@web, page, file) }
  while unreached.pop() is some(file) {
    invariant is_forced(@web, @reached)
    invariant are_links(@web, @waiting)
    invariant is_pending(@web, @reached, @waiting, unreached)
    invariant every next in unreached { @web.leads_to(next) }

    if get(@reached, file) { continue }
    set(edit @reached, file)
    if @waiting.swap_remove(file) is some(further) {
      prove every next in further { @web.leads_to(next) } by { one_more_click(@web, file, next) }
      unreached.extend(further)
    }
  }
}

// Frees the links that were kept, once there are no more pages.
pub fn Reach.finish(edit self) {
  claim @web == old @web

  @waiting = Map()
  @is_finished = true
}
