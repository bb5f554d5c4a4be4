// Finds which of the table's folder lines wins a path. That takes a lookup for each folder in the
// path, however many lines there are.
import ./names
import ./rules { Rule }

// An exception has no `rule`. A line is passed by for the request that's `spared`.
data FolderLine { rule: u32?, spared: names.Key? }

data Move { from: names.Key, to: names.Key }

// A folder's key has its final slash.
pub type FolderLines {
  by_folder: Map<names.Key, FolderLine>,
  longest: Size,
  moves: Map<u32, Move>,  // by their rules
}
  claim every folder, _ in @by_folder { folder.size <= @longest }

pub fn FolderLines.new(rules: [Rule]) -> FolderLines {
  var by_folder = Map<names.Key, FolderLine>(), longest: Size = 0, moves = Map<u32, Move>()
  for number, rule in rules {
    if not rule.kind.is_folder() or rule.kind.is_passed_by() { continue }
    folder = rule.source.folder_key()
    longest = max(longest, folder.size)
    if rule.kind is :move(to) {
      moves[u32(number)] = Move { from: folder, to: to.folder_key() }
    }

    by_folder[folder] = FolderLine {
      rule: if rule.kind.is_followed() { u32(number) } else { none },
      spared: if rule.kind is :gather_others(to) { to.key() } else { none },
    }
  }

  FolderLines { by_folder, longest, moves }
}

pub fn FolderLines.is_empty(self) -> Bool { @by_folder.is_empty() and @moves.is_empty() }

// The line for the folder that ends with the path's byte at `slash`, unless it's passed by.
spec fn FolderLines.line_at(self, path: [u8], request: [u8], slash: Int) -> FolderLine? {
  if path.get(slash) != '/' { return none }
  line = try @by_folder.get(path[..slash + 1])
  if line.spared is some(key) and key == request { none } else { line }
}

// The line of the deepest folder that has one, among those in the path's first `size` bytes.
spec fn FolderLines.deepest_line(self, path: [u8], request: [u8], size: Int) -> FolderLine? {
  decreases max(size, 0)

  if size <= 0 { return none }
  @line_at(path, request, size - 1) else @deepest_line(path, request, size - 1)
}

// That line's redirect.
pub spec fn FolderLines.deepest(self, path: [u8], request: [u8], size: Int) -> u32? {
  (try @deepest_line(path, request, size)).rule
}

pub spec fn FolderLines.is_deepest_an_exception(self, path: [u8], request: [u8]) -> Bool {
  @deepest_line(path, request, path.size) is some(line) and line.rule is none
}

// Returns the rule that redirects the path with this key, if no ordinary line wins it. `request` is
// its key with any query, or is empty for a starred address, which is no line's target.
pub fn FolderLines.redirect_for(self, path: [u8], request: [u8]) -> u32? {
  claim result == @deepest(path, request, path.size)

  // A line only loses to a deeper one, and never catches what's outside its folder.
  claim every slash in 0..path.size {
    if @line_at(path, request, slash) is some(line) and line.rule != result {
      any deeper in slash + 1..path.size { @line_at(path, request, deeper) is not none }
    }
  }

  claim if result is not none {
    any folder, line in @by_folder { path.starts_with(folder) and line.rule == result }
  }

  (try @winner(path, request)).rule
}

// Whether an exception wins the path with this key, if no ordinary line does.
pub fn FolderLines.excepts(self, path: [u8], request: [u8]) -> Bool {
  claim result == @is_deepest_an_exception(path, request)

  @winner(path, request) is some(line) and line.rule is none
}

inline fn FolderLines.winner(self, path: [u8], request: [u8]) -> read FolderLine? {
  for slash in reverse 0..min(path.size, @longest) {
    if path[slash] != '/' { continue }
    line = @by_folder.get(path[..slash + 1]) else continue
    if not (line.spared is some(key) and key == request) { return line }
  }

  none
}

pub spec fn FolderLines.moved_path(self, rule: u32, path: [u8]) -> [u8]? {
  Move { from, to } = try @moves.get(rule)
  to + path[min(from.size, path.size)..]
}

// Returns the new key of a path that the rule wins, perhaps once it has a final slash. It's none
// unless the rule is one that moves.
pub fn FolderLines.move(self, rule: u32, path: [u8], adds_slash: Bool) -> names.Key? {
  claim result == @moved_path(rule, if adds_slash { path + ['/'] } else { path })

  found = try @moves.get(rule)
  if adds_slash {
    return concat([found.to, concat([path, "/"])[found.from.size..]])
  }

  concat([found.to, path[found.from.size..]])
}
