import ./graph { Graph }

// Reads links that are written as in "ab bc", which is a to b and b to c.
pub fn graph_of(links: Str) -> Graph {
  var graph = Graph()
  for link in links.words() { graph.get_or_insert(link[..1], []).push(link[1..]) }
  graph
}
