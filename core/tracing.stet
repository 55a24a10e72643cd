// Traces the curves of all of a tile's edges, so that partners still match exactly.

import ./curves { Mark, runs_through, traced }
import ./edges { carried, copies_back, is_closed, is_copy, matches_partner, partners_match }
import ./lattice { Point, flips, maps }
import ./layout { Link, is_paired, layout_of }
import ./scheme { Scheme }

// The edges with the points of their curves, or none if one of them alone has too many.
//
// Rounding a turned curve doesn't give the turned copy of the rounded one. So only the first of
// two partners is traced, whichever was edited.
internal fn traced_edges(
  scheme: Scheme,
  edges: [List<Point>],
  marks: [List<Mark>],
) -> List<List<Point>>? {
  proved require is_closed(edges), partners_match(edges, layout_of(scheme).links)
  claim if result is some(curves) {
    is_closed(curves)
      and partners_match(curves, layout_of(scheme).links)
      and every edge in 0..edges.size { runs_through(curves[edge], edges[edge]) }
  }

  layout = layout_of(scheme)
  var traces = List<List<Point>>()
  for edge, link in layout.links {
    invariant every done in 0..edge { runs_through(traces[done], edges[done]) }

    if link.partner < edge {
      trace = carried(traces[link.partner], layout.links[link.partner])
      proof copy_runs_through(
        traces[link.partner],
        edges[link.partner],
        layout.links[link.partner],
        trace,
        edges[edge],
      )
      traces.push(trace)
    } else {
      traces.push(try traced(edges[edge], marks[edge], layout.grid))
    }
  }

  proof traces_fit(edges, traces, layout.links)
  traces
}

proof fn copy_runs_through(
  trace: [Point],
  path: [Point],
  link: Link,
  other_trace: [Point],
  other_path: [Point],
) {
  require runs_through(trace, path),
    is_copy(trace, link, other_trace),
    is_copy(path, link, other_path)
  claim runs_through(other_trace, other_path)

  prove every index in 0..path.size { other_trace.has(other_path[index]) } by {
    point = path[if flips(link.transform) { index } else { path.size - 1 - index }]
    prove maps(link.transform, point, other_path[index])
    if trace.find(point) is some(at) {
      prove other_trace[if flips(link.transform) { at } else { trace.size - 1 - at }]
        == other_path[index]
    }
  }
}

proof fn traces_fit(edges: [List<Point>], traces: [List<Point>], links: [Link]) {
  require is_closed(edges), traces.size == edges.size == links.size
  require every edge in 0..links.size { is_paired(links, edge) }
  require every edge in 0..links.size { runs_through(traces[edge], edges[edge]) }
  require every edge in 0..links.size {
    partner = links[edge].partner
    if partner < edge { is_copy(traces[partner], links[partner], traces[edge]) }
  }

  claim is_closed(traces) and partners_match(traces, links)

  prove every edge in 0..links.size { matches_partner(traces, links, edge) } by {
    partner = links[edge].partner
    if partner < edge { copies_back(traces[partner], traces[edge], links, partner) }
  }
}
