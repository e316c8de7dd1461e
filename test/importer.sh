#!/bin/sh
# Does what README.md tells a user to: adds the package to a new program, releases each example
# and runs it. A release by an importer has its own rules, so this project's gate doesn't show that.
set -eu
package=$PWD
user=$(mktemp -d)
trap 'rm -rf "$user"' EXIT

# Prints one of README.md's blocks, given its language and which of those it is.
block() {
  awk -v fence="\`\`\`$1" -v wanted="$2" \
    '$0 == "```" { on = 0 } on { print } $0 == fence { on = ++seen == wanted }' "$package/README.md"
}

stet new "$user" tool empty
cd "$user"
stet add "$package" my/reach
for example in 1 2 3; do
  block stet $example > src/main.stet
  block text $example > expected.txt
  stet release
  out/main | diff expected.txt -
done

# No call may make its caller prove the package's claims, which takes minutes. One would if it
# reached a `pub` function that has a `proved require`, even in a private module.
cat > src/main.stet <<'END'
import my/reach { Distribution, Edge, Graph, SketchedGraph }

fn main() {
  edges = [Edge { from: 0, to: 1 }, Edge { from: 1, to: 2, length: 3 }]
  for graph in [Graph.directed(3, edges), Graph.undirected(3, edges)] {
    sketches = reach.sketch_all(graph, reach.random_ranks(graph.node_count(), seed: 1), k: 2)
    own = sketches[0].only(node => node > 0)
    Console.print("{own.count_within(1)} {own.count_reachable()} {own.closeness().value()}")
    Console.print("{own.count_within_by(1, node => node)} {own.count_reachable_by(node => node)}")
    all = Distribution.of(sketches)
    Console.print("{all.count_within(1)} {all.mean().value() is none}")
    Console.print("{all.median() is :exact(none)} {all.quantile(0.9) is :estimate(none)}")
    sketched = SketchedGraph.new(graph, reach.random_ranks(graph.node_count(), seed: 1), k: 2)
    Console.print("{sketched.group([0, 2]).count_reachable()} {sketched.pick(1, 2).size}")
    picks = sketched.pick(1, 2, candidates: [0, 1], members: [2], passes: node => node > 0)
    Console.print("{picks.sum(pick => pick.adds)}")
  }
}
END
stet release
grep 'not proved here, because they all belong to packages' out/main.report

# A user can't put other sketches with a graph, or change the ones that it has.
expect_refused() {
  cat > src/main.stet <<END
import my/reach { Graph, SketchedGraph }

fn main() {
  var sketched = SketchedGraph.new(Graph.directed(1, []), [0.5], k: 1)
  other = SketchedGraph.new(Graph.directed(1, []), [0.25], k: 2)
  $1
  Console.print("{sketched.group([0]).count_reachable()} {other.sketches.size}")
}
END
  if stet check > said.txt 2>&1; then echo "this was allowed: $1"; exit 1; fi
  grep 'error: private-field:' said.txt || { cat said.txt; exit 1; }
}

expect_refused 'sketched.sketches = other.sketches'
expect_refused 'sketched.sketches[0] = sketched.sketches[0].only(node => node > 0)'
expect_refused 'sketched = SketchedGraph { ..sketched, sketches: other.sketches }'
expect_refused 'sketched.k = 2'
