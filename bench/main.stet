// Times a caller's whole job on large graphs. The arguments name the loads to run, and with none it
// runs the first four. Answers go to standard output and times to the log, so that two builds can
// be compared by `stet profile`.
import random
import reach { Distribution, Edge, Graph, Sketch }
import ../test/graphs { road_edges, social_edges }

type Shape = social | follows | roads | ring

table Load | shape: Shape | nodes: Int | edges: Int | longest: Int | k: Int {
  social   | :social      | 1_000_000  | 5_000_000  | 1            | 16
  directed | :follows     | 300_000    | 2_000_000  | 1            | 32
  roads    | :roads       | 250_000    | 499_000    | 1000         | 32
  precise  | :social      | 50_000     | 250_000    | 1            | 256
  tiny     | :social      | 30         | 90         | 1            | 4
  weighted | :social      | 100_000    | 500_000    | 100          | 16
  far      | :roads       | 90_000     | 179_400    | 0xffff_ffff  | 8
  streets  | :roads       | 90_000     | 179_400    | 1            | 16
  ring     | :ring        | 100_000    | 100_000    | 1            | 4
}

fn edges_of(load: Load) -> List<Edge> {
  var rng = random.new(1)
  match load.shape {
    :social | :follows =>
      social_edges(load.nodes, load.edges, load.longest, is_either_way: load.shape is :follows)
    :roads => road_edges(load.nodes, load.longest, edit rng)
    :ring => List.filled_by(load.nodes, from => Edge { from, to: (from + 1) % load.nodes })
  }
}

fn mix(digest: u64, value: u64) -> u64 { (digest.rotate_left(5) ^ value) *% 0x517c_c1b7_2722_0a95 }

// A hash of every entry and step, so that two builds print the same only if all of those agree.
fn digest_of(sketches: [Sketch], all: Distribution) -> u64 {
  var digest: u64 = 0
  for sketch in sketches {
    digest = mix(digest, u64(sketch.estimated_from else Int.max_value()))
    for entry in sketch.entries {
      digest = mix(mix(mix(digest, u64(entry.distance)), entry.node), entry.weight.bits())
    }
  }

  for step in all.steps {
    digest = mix(mix(digest, u64(step.distance)), step.pairs.bits())
  }

  digest
}

fn run(load: Load) {
  edges = edges_of(load)
  unit = if load.shape is :roads { 10 * load.longest } else { load.longest }

  start = Clock.monotonic()
  graph = if load.shape is :follows {
    Graph.directed(load.nodes, edges)
  } else {
    Graph.undirected(load.nodes, edges)
  }

  built = Clock.monotonic()
  sketches = reach.sketch_all(graph, reach.random_ranks(load.nodes, seed: 2), load.k)
  sketched = Clock.monotonic()

  var counts = 0.0, closeness = 0.0, passing = 0.0
  for sketch in sketches {
    for steps in [2, 3, 5] { counts += sketch.count_within(steps * unit).value() }
    closeness += sketch.closeness().value()
    passing += sketch.only(node => node % 10 == 3).count_within(4 * unit).value()
  }

  asked = Clock.monotonic()
  all = Distribution.of(sketches)
  mean = all.mean().value() else panic("the graph has edges")
  median = all.median().value() else panic("the graph has edges")
  most = all.quantile(0.9).value() else panic("the graph has edges")
  summed = Clock.monotonic()

  entries = sketches.sum(sketch => sketch.entries.size)
  Console.print("{load}: {entries} entries, {counts} {closeness} {passing} {mean} {median} {most}")
  Console.print("  digest {digest_of(sketches, all)}")
  Log.line("{load}: {(summed - start).ms()} ms")
  Log.line("  graph {(built - start).ms()}, sketches {(sketched - built).ms()}")
  Log.line("  questions {(asked - sketched).ms()}, distribution {(summed - asked).ms()}")
}

fn main() {
  names = Env.args()
  if names.is_empty() {
    for load in Load.all[..4] { run(load) }
  }

  for name in names {
    run(Load.from_name(name.utf8_lossy()) else panic("there's no such load"))
  }
}
