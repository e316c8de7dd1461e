// A program that uses the package. A town's people each know their neighbors, and some of them know
// a stranger across town as well.
import random
import reach { Answer, Distribution, Edge, Graph }

const population = 5000

fn friendships() -> List<Edge> {
  var rng = random.new(1), edges = List<Edge>()
  for person in 0..population {
    for step in 1..=2 {
      edges.push(Edge { from: person, to: (person + step) % population })
    }

    if rng.chance(0.3) { edges.push(Edge { from: person, to: rng.below(population) }) }
  }

  edges
}

fn is_doctor(person: Int) -> Bool { person % 10 == 3 }

fn describe(answer: Answer<F64>, places: u8 = 0) -> Text {
  match answer {
    :exact(value) => "exactly {value.to_fixed(places)}"
    :estimate(value) => "about {value.to_fixed(places)}"
  }
}

fn main() {
  town = Graph.undirected(population, friendships())
  sketches = reach.sketch_all(town, reach.random_ranks(population, seed: 2), k: 32)

  ann = sketches[0]
  Console.print("Ann's sketch remembers {ann.entries.size} of the {population - 1} others.")
  doctors = ann.only(is_doctor)
  for hops in 2..=10 by 2 {
    everyone = describe(ann.count_within(hops))
    Console.print(
      "Within {hops} hops: {everyone} (doctors: {describe(doctors.count_within(hops))})"
    )
  }

  Console.print("Ann's closeness is {describe(ann.closeness())}.")

  separation = Distribution.of(sketches)
  match separation.mean() {
    :exact(some(mean)) => Console.print("Two people are {mean.to_fixed(1)} hops apart on average.")
    :estimate(some(mean)) =>
      Console.print("Two people are about {mean.to_fixed(1)} hops apart on average.")
    :exact(none) => Console.print("Nobody knows anybody.")
    :estimate(none) => Console.print("The sketches show no pairs, but may have missed some.")
  }

  if separation.quantile(0.9).value() is some(most) {
    Console.print("Nine pairs in ten are within {most} hops.")
  }
}
