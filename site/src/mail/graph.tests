import ./sketch { graph_of }

expect reach(graph_of("ab ac bd cd ea"), ["a"]) == ["a", "b", "c", "d"]
expect upstream(graph_of("ab bc cd ec"), ["c"]) == ["c", "b", "e", "a"]
