// There are few of these, so that ties are common.
type Thirds = Int where 0 <= it <= 20
type Step = add(Thirds, Thirds) | change(u8, Thirds) | remove(u8)
data Waiting { thirds: Int, turn: Int, ticket: Ticket }

// The serial numbers run against the turns, to show that they don't decide the order.
fn deadline(thirds: Int, turn: Int) -> Deadline {
  Deadline { due: Time.seconds(thirds, 3), turn, serial: 1_000_000 - turn }
}

test "a queue agrees with a list that's sorted at the end" (steps: List<Step>) {
  var queue = Queue(), model = List<Waiting>(), turn = 0
  for step in steps {
    match step {
      :add(a, b) => for thirds in [a, b] {
        turn += 1
        model.push(Waiting { thirds, turn, ticket: queue.add(deadline(thirds, turn)) })
      }
      :change(pick, thirds) => if not model.is_empty() {
        edit waiting = model[pick % model.size]
        waiting.thirds = thirds
        queue.change(waiting.ticket, deadline(thirds, waiting.turn))
      }
      :remove(pick) => if not model.is_empty() {
        waiting = model.remove(pick % model.size)
        expect queue.remove(waiting.ticket) == deadline(waiting.thirds, waiting.turn)
      }
    }
  }

  for waiting in model.sorted_by(waiting => (waiting.thirds, waiting.turn)) {
    expected = deadline(waiting.thirds, waiting.turn)
    expect queue.first() == expected and queue.get(waiting.ticket) == expected
    _ = queue.remove(waiting.ticket)
  }

  expect queue.first() is none
}

test "tickets are reused, so a queue that stays short stays small" {
  var queue = Queue()
  for turn in 0..100 { _ = queue.remove(queue.add(deadline(1, turn))) }
  expect queue.positions.size == 1
}
