#!/bin/sh
# Does what README.md tells a user to: adds the package to a new program, releases the example and
# runs it. A release by an importer has its own rules, so this project's gate doesn't show that.
set -eu
package=$PWD
user=$(mktemp -d)
trap 'rm -rf "$user"' EXIT

block() { sed -n "/^\`\`\`$1\$/,/^\`\`\`\$/p" "$package/README.md" | sed '1d;$d'; }

stet new "$user" tool empty
cd "$user"
stet add "$package" my/reach
block stet > src/main.stet
block text > expected.txt
stet release
out/main | diff expected.txt -

# No call may make its caller prove the package's claims, which takes minutes. One would if it
# reached a `pub` function that has a `proved require`, even in a private module.
cat > src/main.stet <<'END'
import my/reach { Distribution, Edge, Graph }

fn main() {
  edges = [Edge { from: 0, to: 1 }, Edge { from: 1, to: 2, length: 3 }]
  for graph in [Graph.directed(3, edges), Graph.undirected(3, edges)] {
    sketches = reach.sketch_all(graph, reach.random_ranks(graph.node_count(), seed: 1), k: 2)
    own = sketches[0].only(node => node > 0)
    Console.print("{own.count_within(1)} {own.count_reachable()} {own.closeness().value()}")
    all = Distribution.of(sketches)
    Console.print("{all.count_within(1)} {all.mean() is none}")
    Console.print("{all.median() is none} {all.quantile(0.9) is none}")
  }
}
END
stet release
grep 'not proved here, because they all belong to packages' out/main.report
