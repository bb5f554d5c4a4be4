// Works out which files can be reached from home, while the pages are still being read. A page's
// links are only kept until it's reached.

// `reached` has just a bit for each file, since it moves from core to core with every survey.
pub type Reach { reached: List<u64>, waiting: Map<u32, List<u32>> = Map() }

// Only the `pages` are tracked, and any other file counts as reached.
pub fn Reach.new(file_count: Size, pages: [u32], home: u32?) -> Reach {
  var reach = Reach { reached: List.filled(file_count.ceil_div(64), ~u64(0)) }
  for file in pages { reach.reached[file / 64] &= ~(u64(1) << (file % 64)) }
  if home is some(file) { reach.mark(file) }
  reach
}

pub fn Reach.has(self, file: u32) -> Bool { (@reached[file / 64] >> (file % 64)) & 1 != 0 }

fn Reach.mark(edit self, file: u32) { @reached[file / 64] |= u64(1) << (file % 64) }

pub fn Reach.add_links(edit self, page: u32, leads_to: [u32]) {
  var unreached = leads_to.filter(file => not @has(file))
  if not @has(page) and not unreached.is_empty() {
    @waiting.get_or_insert(page, []).extend(unreached)
    return
  }

  while unreached.pop() is some(file) {
    if @has(file) { continue }
    @mark(file)
    if @waiting.swap_remove(file) is some(further) { unreached.extend(further) }
  }
}

// Frees the links that were kept, once there are no more pages.
pub fn Reach.finish(edit self) { @waiting = Map() }
