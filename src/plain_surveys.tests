// The plain version of surveys.stet, which follows each link by itself.
import ./addresses { Address, Target }
import ./file_names
import ./names
import ./pages
import ./plain_scan
import ./plain_site { Landing, Site }

// A link that has been followed. `via` is the first redirect that it met. It `loads` a file if
// it's an instant refresh to one, and doesn't just move within its page.
pub data Visit {
  line: Int,
  target: Target,
  via: Size?,
  landing: Landing,
  loads: Size? = none,
  is_starred: Bool = false,
}

pub data Survey {
  file: Size,
  saved_as: Text,
  sections: List<List<u8>> = [],
  leads_to: List<Size> = [],   // the files that its links reach
  doubtful: List<Visit> = [],  // the links that are broken, need a section or load a file
  link_count: Int = 0,
  outside_count: Int = 0,
}

pub fn survey(site: Site, file: Size, saved_as: Str, contents: [u8]) -> Survey {
  page = parse(contents)
  named = file_names.served_at(site.files[file].address)
  ways_in = [Target.inside(named), :inside(Address { path: named.folder(), query: named.query })]
  own = ways_in.first_where(
    way => site.first_rule(way) is none and site.follow(way) == :file(file, none)
  ) else ways_in[0]
  base = addresses.resolve(page.base else [], own, site.hosts)
  var found = Survey { file, saved_as, link_count: page.links.size }

  for link in page.links {
    target = addresses.resolve(link.written, base, site.hosts)
    is_sent_back = link.is_instant
      and target is :inside(asked)
      and site.follow(target) is :file(met, _)
      and met == file
      and site.always_redirects(asked, [page.base else [], link.written])

    // A browser moves within a page without asking the server, so no redirect applies.
    if link.written.starts_with("#") and base == own and target is :inside(address) {
      found.doubtful.push(Visit {
        line: link.line,
        target,
        via: none,
        landing: :file(file, address.section),
        loads: if is_sent_back { file } else { none },
      })
    } else {
      found.add_link(site, link, target, is_sent_back)
    }
  }

  // A % in a section's name may be an escape, or be meant as it is.
  for name in page.sections {
    found.sections.push(names.unescape(name))
    if name.has('%') { found.sections.push(name) }
  }

  found
}

fn Survey.add_link(edit self, site: Site, link: Link, take target: Target, is_sent_back: Bool) {
  landing = site.follow(target)
  if landing is :file(file, _) { @leads_to.push(file) }
  via = site.first_rule(target)
  loads = match landing {
    :file(file, some(_)) if file == @file and via is none and not is_sent_back => none
    :file(file, _) if link.is_instant => some(file)
    else => none
  }

  match landing {
    :folder(_) => panic("a link is never starred")
    :outside => @outside_count += 1
    :file(_, none) if loads is none => {}
    :file(_, _) | :missing(_) | :redirect_loop | :local_file => {
      @doubtful.push(Visit { line: link.line, via, target, landing, loads })
    }
  }
}

pub data Link { line: Int, written: List<u8>, is_instant: Bool = false }
pub data Page { links: List<Link> = [], sections: List<List<u8>> = [], base: List<u8>? = none }

pub fn parse(contents: [u8]) -> Page {
  if pages.from_utf16(contents) is some(text) { parse_bytes(text) } else { parse_bytes(contents) }
}

fn parse_bytes(contents: [u8]) -> Page {
  var page = Page {}
  for mark in plain_scan.scan(contents) {
    line = 1 + contents[..mark.start].replace("\r\n", "\n").count(byte => byte is '\r' | '\n')
    value = pages.decode_references(contents[mark.start..mark.end])
    match mark.kind {
      :link => page.links.push(Link { line, written: value })
      :image_list => for written in pages.image_addresses(value) {
        page.links.push(Link { line, written })
      }
      :refresh => if pages.read_refresh(value) is some(refresh) {
        page.links.push(Link { line, written: refresh.address, is_instant: refresh.is_instant })
      }
      :base => if page.base is none { page.base = value }
      :section => page.sections.push(value)
    }
  }

  page
}
