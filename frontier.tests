type Step = push(u8) | pop

test "each visit comes out once, and before any that's farther" (steps: List<Step>) {
  var frontier = Frontier(), waiting = List<Visit>()
  for target, step in steps + List.filled(steps.size, Step.pop) {
    match step {
      :push(distance) => {
        visit = Visit { distance, target: u32(target) }
        frontier.push(visit)
        waiting.push(visit)
      }
      :pop => {
        popped = frontier.pop()
        expect popped?.distance == waiting.map(visit => visit.distance).min()
        if popped is some(visit) {
          _ = waiting.remove(waiting.find(visit) else panic("not waiting"))
        }
      }
    }
  }

  expect frontier.pop() is none
}
