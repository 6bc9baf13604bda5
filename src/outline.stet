// Finds the edges of a large polygon that are at some weight, without looking at all the others.
import ./polygon { Point }

// `spans` is a binary tree. Its root, at 1, is for the path from the first vertex to the last, and
// the halves of the path at n are at 2n and 2n + 1.
pub type Outline { pub readonly vertices: [Point], spans: List<Span> }

// The least and the greatest weight along a path.
data Span { lightest: Int, heaviest: Int }

// A path with no more vertices than this isn't split.
const short_path = 16

pub fn Outline.new(vertices: [Point]) -> Outline {
  var spans = List<Span>()
  measure(edit spans, 1, vertices)
  Outline { vertices, spans }
}

fn measure(edit spans: List<Span>, node: Int, path: [Point]) {
  if path.size <= short_path { return }
  var span = Span { lightest: path[0].weight, heaviest: path[0].weight }
  for vertex in path {
    span.lightest = min(span.lightest, vertex.weight)
    span.heaviest = max(span.heaviest, vertex.weight)
  }

  spans.grow_to(node + 1, span)
  spans[node] = span
  measure(edit spans, 2 * node, path[..path.size / 2 + 1])
  measure(edit spans, 2 * node + 1, path[path.size / 2..])
}

// A smaller polygon, which at this weight holds the same points and has the same sloping edges, in
// the same order. A long path that's all above it, all below it or all level becomes one edge.
pub fn Outline.around(self, weight: Int) -> List<Point> {
  var kept: List<Point> = [@vertices[0]]
  @follow(edit kept, 1, @vertices, weight)
  kept
}

// `kept` ends with the path's first vertex.
fn Outline.follow(self, edit kept: List<Point>, node: Int, path: [Point], weight: Int) {
  if path.size <= short_path { return kept.extend(path[1..]) }
  Span { lightest, heaviest } = @spans[node]
  if weight < lightest or weight > heaviest or lightest == heaviest {
    kept.push(path[path.size - 1])
  } else {
    @follow(edit kept, 2 * node, path[..path.size / 2 + 1], weight)
    @follow(edit kept, 2 * node + 1, path[path.size / 2..], weight)
  }
}
