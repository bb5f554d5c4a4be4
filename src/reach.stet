// Works out which files can be reached from home, while the pages are still being read. A page's
// links are only kept until it's reached.

pub type Reach { pub readonly is_reached: List<Bool>, waiting: Map<u32, List<u32>> = Map() }

pub fn Reach.new(file_count: Size, home: u32?) -> Reach {
  var is_reached = List.filled(file_count, false)
  if home is some(file) { is_reached[file] = true }
  Reach { is_reached }
}

pub fn Reach.add_links(edit self, page: u32, leads_to: [u32]) {
  var unreached = leads_to.filter(file => not @is_reached[file])
  if not @is_reached[page] {
    @waiting.get_or_insert(page, []).extend(unreached)
    return
  }

  while unreached.pop() is some(file) {
    if replace(edit @is_reached[file], true) { continue }
    if @waiting.swap_remove(file) is some(further) { unreached.extend(further) }
  }
}
