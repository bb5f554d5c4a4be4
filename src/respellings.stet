// A site that moved to HTTPS, to a new host or from TIS-620 to UTF-8 redirects each page to another
// spelling of its own address. Those have one key, so such a *respelling* looks like a loop. This
// module tells the spellings apart as a server would, to find the ones that really are.
import graph
import ./addresses { Url }

pub data Respelling { from: Url, to: Url }

// Returns whether each is part of a loop, for a visitor with any scheme and any of the hosts.
// Where several lines match a request, the server might follow any of them.
pub fn are_in_loops(respellings: [Respelling], hosts: [Text]) -> List<Bool> {
  tops = ["/"] + hosts.flat_map(host => ["http://{host}", "https://{host}"])
  origins = tops.filter_map(top => addresses.url_of(top, hosts))
  var numbers = Map<Url, Bool>()
  hops = respellings.map(respelling => origins.map(origin => {
    asked = respelling.from.seen_from(origin)
    sent_to = respelling.to.seen_from(asked)
    (numbers.position_or_insert(asked, true), numbers.position_or_insert(sent_to, true))
  }))

  urls = graph.Graph.from_edges(numbers.size, hops.flatten()) else panic("every URL has a number")
  loops = urls.strongly_connected_components().labels
  hops.map(own => own.any(((from, to)) => loops[from] == loops[to]))
}
