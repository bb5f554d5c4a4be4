import random
import ./server_model { Spelled, any_spelled, can_redirect_forever, hosts }
import ./test_sites { refresh, site_of }

fn has_refresh_loop(redirect_table: Str, page: Str) -> Bool {
  found = test_sites.survey(site_of(["ก/ข"], redirect_table, hosts), [page])
  found.broken.any(broken => broken.is_refresh_loop)
}

test "a refresh to its own section is a loop exactly if a visitor could go round forever" (
  seed: u64,
) {
  var rng = random.new(seed)
  lines = List.filled_by(rng.between(1, 3), _ => (any_spelled(edit rng), any_spelled(edit rng)))
  if can_redirect_forever(lines) { return }  // That's a redirect loop.
  text = lines.map(((from, to)) => "{from.text()} {to.text()}\n").join("")
  for _ in 0..10 {
    written = List.filled_by(2, _ => if rng.below(3) == 0 {
      Spelled { scheme: "", host: "", path: "" }
    } else {
      any_spelled(edit rng)
    })

    page = "<base href='{written[0].text()}'>" + refresh("0;url={written[1].text()}#top")
    expect has_refresh_loop(text, page) == can_redirect_forever(lines, written)
  }
}

test "a refresh to its own section may be a loop under another site's base" {
  (scheme, start, is_loop) =
    each(("https:", "http:", true), ("http:", "", true), ("https:", "", false))
  page = "<base href={scheme}//other.example/>" + refresh("0;url={start}//moe.example/ก/ข#top")
  expect has_refresh_loop("http://moe.example/* https://moe.example/*", page) == is_loop
}

test "a refresh to its own section may be a loop if a TIS-620 name in it is partly escaped" {
  served = site_of(["ก/ขค"], "/ก/* /%A1/*")
  link = concat(["/", [0xa1], "/", [0xa2], "%A4#top"])
  target = addresses.resolve(link, :inside(addresses.root()), [])
  own = Refresh { file: 0, base: [], link, target, has_section: true, route: :file(0) }
  expect own.loads_a_file(served)
}
