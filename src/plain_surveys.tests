// The plain version of surveys.stet, which follows each link by itself.
import ./addresses { Target }
import ./file_names
import ./names
import ./pages
import ./plain_scan
import ./plain_site { Landing, Site }

// A link that has been followed. `via` is the first redirect that it met.
pub data Visit { line: Int, target: Target, via: Size?, landing: Landing }

pub data Survey {
  file: Size,
  saved_as: Text,
  sections: List<List<u8>> = [],
  leads_to: List<Size> = [],   // the files that its links reach
  doubtful: List<Visit> = [],  // the links that are broken, or need a section to be looked up
  link_count: Int = 0,
  outside_count: Int = 0,
}

pub fn survey(site: Site, file: Size, saved_as: Str, contents: [u8]) -> Survey {
  page = parse(contents)
  own = Target.inside(file_names.served_at(site.files[file].address))
  base = addresses.resolve(page.base else [], own, site.hosts)
  var found = Survey { file, saved_as, link_count: page.links.size }

  for link in page.links {
    target = addresses.resolve(link.written, base, site.hosts)

    // A browser moves within a page without asking the server, so no redirect applies.
    if link.written.starts_with("#") and base == own and target is :inside(address) {
      found.doubtful.push(Visit {
        line: link.line,
        target,
        via: none,
        landing: :file(file, address.section),
      })
    } else {
      found.add_link(site, link.line, target)
    }
  }

  // A % in a section's name may be an escape, or be meant as it is.
  for name in page.sections {
    found.sections.push(names.unescape(name))
    if name.has('%') { found.sections.push(name) }
  }

  found
}

fn Survey.add_link(edit self, site: Site, line: Int, take target: Target) {
  landing = site.follow(target)
  if landing is :file(file, _) { @leads_to.push(file) }
  match landing {
    :outside => @outside_count += 1
    :file(_, none) => {}
    :file(_, some(_)) | :missing(_) | :redirect_loop | :local_file => {
      @doubtful.push(Visit { line, via: site.first_rule(target), target, landing })
    }
  }
}

pub data Link { line: Int, written: List<u8> }
pub data Page { links: List<Link> = [], sections: List<List<u8>> = [], base: List<u8>? = none }

pub fn parse(contents: [u8]) -> Page {
  if pages.from_utf16(contents) is some(text) { parse_bytes(text) } else { parse_bytes(contents) }
}

fn parse_bytes(contents: [u8]) -> Page {
  var page = Page {}, line = 1, counted_to = 0
  for mark in plain_scan.scan(contents) {
    line += contents[counted_to..mark.start].count(byte => byte == '\n')
    counted_to = mark.start
    value = pages.decode_references(contents[mark.start..mark.end])
    match mark.kind {
      :link => page.links.push(Link { line, written: value })
      :image_list => for written in pages.image_addresses(value) {
        page.links.push(Link { line, written })
      }
      :refresh => if pages.refresh_address(value) is some(written) {
        page.links.push(Link { line, written })
      }
      :base => if page.base is none { page.base = value }
      :section => page.sections.push(value)
    }
  }

  page
}
