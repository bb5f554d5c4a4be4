// Files the table's lines under their old addresses, and says which folders then hold anything.
part of site

// This isn't part of `new`, so that the table can be parsed meanwhile.
pub fn Site.add_rules(edit self, take parsed: Redirects) {
  require @routes.size == @keys.count()
  claim @rules == (old parsed).rules and @follows_its_table() and @has_slashless_folders()
  claim if (old self).knows_its_queries() { @knows_its_queries() }

  // The other keys keep their routes.
  claim every number in 0..old @routes.size {
    @keys.strings.items[number] == (old @keys.strings.items)[number]
      and (@routes[number] == (old @routes)[number] or any rule in @rules {
        rule.kind is :redirect(_) and rule.source.key() == @keys.strings.items[number]
      })
  }

  // A request for an old address meets a redirect from there, even if there's a file too.
  claim every rule in @rules {
    if rule.kind is :redirect(_) {
      @stored_at(rule.source.key()) is :redirect(met)
        and met < @rules.size
        and @rules[met].kind is :redirect(_)
        and @rules[met].source.key() == rule.source.key()
    }
  }

  rules = take parsed.rules
  @respellings = take parsed.respellings
  filed = ordinary_redirects(rules)
  numbers = @keys.add_each(Strings.of(filed, rule => rules[rule].source.key()))
  @routes.grow_to(@keys.count(), :nothing)
  for index, number in numbers {
    invariant @is_routed()
    invariant every kept in 0..old @routes.size {
      @routes[kept] == (old @routes)[kept] or any earlier in numbers { earlier == kept }
    }

    invariant every earlier in 0..index {
      @routes[numbers[earlier]] is :redirect(met)
        and any other in 0..index { filed[other] == met and numbers[other] == numbers[earlier] }
    }

    if @routes[number] is :file(file) { @hidden[filed[index]] = file }
    @routes[number] = :redirect(filed[index])
  }

  for rule in rules {
    if rule.kind is :exception { @exceptions.add(rule.source.key()) }
  }

  @folder_lines = FolderLines(rules)
  @rules = rules
  @add_slashless_folders()
  @follow_chains()
}

// Returns the numbers of the rules that each redirect one address.
fn ordinary_redirects(rules: [Rule]) -> List<u32> {
  claim every number in result { number < rules.size and rules[number].kind is :redirect(_) }
  claim every number, rule in rules {
    if rule.kind is :redirect(_) {
      any found in result { found == number }
    }
  }

  var numbers = List<u32>()
  for number, rule in rules {
    if rule.kind is :redirect(_) { numbers.push(u32(number)) }
  }

  numbers
}

fn Site.add_slashless_folders(edit self) {
  proved require @is_routed()
  claim @extends(old self) and @has_slashless_folders()

  @exact_count = @keys.count()
  for number in 0..@exact_count {
    invariant @extends(old self) and @has_slashless(number)

    if @keys.at(number).strip_suffix("/") is some(folder)
        and not folder.ends_with("/")
        and not (@routes[number] is :redirect(_) and @exceptions.has(folder)) {
      @add_route(copy folder, @routes[number])
    }
  }
}

fn Site.hidden_by(self, rule: u32) -> Route {
  if @hidden.get(rule) is some(file) { :file(file) } else { :nothing }
}

// Returns the keys of the folders that hold a file or a redirected address, at any depth.
pub fn Site.occupied_folders(self) -> Set<names.Key> {
  var folders = Set<names.Key>()
  for number in 0..@exact_count { add_folders_of(edit folders, @keys.at(number)) }
  for rule in @rules {
    if rule.kind.is_folder() and rule.kind.is_followed() {
      add_folders_of(edit folders, rule.source.key())
    }
  }

  folders
}

fn add_folders_of(edit folders: Set<names.Key>, key: [u8]) {
  var end = key.size
  while key[..end].find_last('/') is some(slash) and not folders.has(key[..slash + 1]) {
    folders.add(key[..slash + 1])
    end = slash
  }
}

// Whether a folder line, for this folder or one above it, redirects addresses in it.
pub fn Site.redirects_folder(self, folder: [u8]) -> Bool {
  @folder_lines.redirect_for(folder, []) is not none
}
