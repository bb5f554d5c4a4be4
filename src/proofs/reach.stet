// Lemmas about following links.
part of reach

proof fn within_is_led_to(web: Web, file: u32, clicks: Int) {
  require clicks >= 0, web.is_within(file, clicks)
  claim web.leads_to(file)
}

proof fn one_more_click(web: Web, page: u32, file: u32) {
  require web.leads_to(page), web.links.has((page, file))
  claim web.leads_to(file)

  prove every clicks: Clicks {
    if clicks.count >= 0 and web.is_within(page, clicks.count) { web.leads_to(file) }
  } by {
    within_is_led_to(web, file, clicks.count + 1)
  }
}

proof fn more_links_lose_nothing(web: Web, larger: Web) {
  require larger.pages == web.pages, larger.home == web.home
  require every link in web.links { larger.links.has(link) }
  claim every file: u32 {
    if web.leads_to(file) { larger.leads_to(file) }
  }

  prove every file: u32 {
    every clicks: Clicks {
      if web.is_within(file, clicks.count) { larger.is_within(file, clicks.count) }
    }
  } by {
    stays_within(web, larger, file, clicks.count)
  }
}

proof fn stays_within(web: Web, larger: Web, file: u32, clicks: Int) {
  require larger.pages == web.pages, larger.home == web.home
  require every link in web.links { larger.links.has(link) }
  decreases max(clicks, 0)
  claim if web.is_within(file, clicks) { larger.is_within(file, clicks) }

  if clicks > 0 {
    prove every link in web.links {
      if web.is_within(link.0, clicks - 1) { larger.is_within(link.0, clicks - 1) }
    } by {
      stays_within(web, larger, link.0, clicks - 1)
    }
  }
}

proof fn closed_has_all(web: Web, reached: [u64], file: u32, clicks: Int) {
  require every start: u32 {
    if web.is_start(start) { is_set(reached, start) }
  }

  require every link in web.links {
    if is_set(reached, link.0) { is_set(reached, link.1) }
  }

  decreases max(clicks, 0)
  claim if web.is_within(file, clicks) { is_set(reached, file) }

  if clicks > 0 {
    prove every link in web.links {
      if web.is_within(link.0, clicks - 1) { is_set(reached, link.0) }
    } by {
      closed_has_all(web, reached, link.0, clicks - 1)
    }
  }
}
