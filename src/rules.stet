// A line of the redirect table, once it has been read.
import ./addresses { Address, Target }
import ./names
import ./ordinary

pub data Rule { line: Int, source: Endpoint, kind: Kind }

// What a line does, with its new address. A folder line's old address ends in a *, which stands for
// all that's in its folder, and so does a move's new address. Links pass a line by where it only
// respells an address, and doesn't lead back (see respellings.stet).
pub type Kind =
  | redirect(Endpoint)         // /a /b
  | move(Endpoint)             // /a/* /b/*, which keeps the rest of the path and the query
  | gather(Endpoint)           // /a/* /b, or any folder line to another site
  | exception                  // /a -
  | folder_exception           // /a/* -
  | passed_redirect(Endpoint)  // http://h/a https://h/a
  | passed_move(Endpoint)      // http://h/* https://h/*
  | gather_others(Endpoint)    // http://h/* https://h/a, which is passed by just at /a

pub fn Kind.is_folder(self) -> Bool {
  match self {
    :move(_) | :gather(_) | :folder_exception | :passed_move(_) | :gather_others(_) => true
    :redirect(_) | :exception | :passed_redirect(_) => false
  }
}

pub fn Kind.is_exception(self) -> Bool { self is :exception | :folder_exception }

pub fn Kind.is_passed_by(self) -> Bool { self is :passed_redirect(_) | :passed_move(_) }

pub fn Kind.is_followed(self) -> Bool { not @is_exception() and not @is_passed_by() }

pub fn Kind.new_address(self) -> read Endpoint? {
  match self {
    :redirect(to) | :move(to) | :gather(to) => to
    :passed_redirect(to) | :passed_move(to) | :gather_others(to) => to
    :exception | :folder_exception => none
  }
}

// Returns the new address of a rule that isn't an exception.
pub inline fn Rule.target(self) -> Target {
  to = @kind.new_address() else panic("an exception sends nobody anywhere")
  to.target()
}

// Stands for the requests that a line is for. An ordinary line's is the key of its old address.
pub type Scope = List<u8>

// A folder line's is marked, since the folder /a/* has the same key as the one address /a/%2A.
pub fn folder_scope(folder_key: [u8]) -> Scope { concat(["*", folder_key]) }

pub fn Rule.scope(self) -> Scope {
  if @kind.is_folder() { folder_scope(@source.folder_key()) } else { @source.key() }
}

// An ordinary address with no section only needs its key.
pub type Endpoint = ordinary(names.Key) | unusual(Box<Target>)

pub inline fn Endpoint.target(self) -> Target {
  match self {
    :ordinary(key) => :inside(Address { path: ordinary.spelling(key) })
    :unusual(target) => target
  }
}

// It's empty if the address isn't in the site.
pub fn Endpoint.key(self) -> names.Key {
  match self {
    :ordinary(key) => key
    :unusual(target) => if target is :inside(address) { address.key() } else { [] }
  }
}

// Returns the key of a starred address's folder, with its final slash.
pub fn Endpoint.folder_key(self) -> names.Key {
  @key().strip_suffix("*") else panic("a starred address ends in its star")
}

pub fn Endpoint.section(self) -> List<u8>? {
  if @target() is :inside(address) { address.section } else { none }
}

pub fn Endpoint.has_section(self) -> Bool {
  self is :unusual(target) and target is :inside(address) and address.section is not none
}
