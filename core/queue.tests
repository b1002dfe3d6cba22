// There are few of these, so that ties are common.
type Thirds = Int where 0 <= it <= 20
type Step = add(Thirds, Thirds) | change(u8, Thirds) | remove(u8)
data Queued { thirds: Int, turn: Int, ticket: Ticket }

// The serial numbers run against the turns, to show that they don't decide the order.
fn deadline(thirds: Int, turn: Int) -> Deadline {
  Deadline { due: Time.seconds(thirds, 3), turn, serial: 1_000_000 - turn }
}

test "a queue agrees with a list that's sorted at the end" (steps: List<Step>) {
  var queue = Queue(), model = List<Queued>(), turn = 0
  for step in steps {
    match step {
      :add(a, b) => for thirds in [a, b] {
        turn += 1
        model.push(Queued { thirds, turn, ticket: queue.add(deadline(thirds, turn)) })
      }
      :change(pick, thirds) => if not model.is_empty() {
        edit queued = model[pick % model.size]
        queued.thirds = thirds
        queue.change(queued.ticket, deadline(thirds, queued.turn))
      }
      :remove(pick) => if not model.is_empty() {
        queued = model.remove(pick % model.size)
        expect queue.remove(queued.ticket) == deadline(queued.thirds, queued.turn)
      }
    }
  }

  for queued in model.sorted_by(queued => (queued.thirds, queued.turn)) {
    expected = deadline(queued.thirds, queued.turn)
    expect queue.first() == expected and queue.get(queued.ticket) == expected
    _ = queue.remove(queued.ticket)
  }

  expect queue.first() is none
}

test "tickets are reused, so a queue that stays short stays small" {
  var queue = Queue()
  for turn in 0..100 { _ = queue.remove(queue.add(deadline(1, turn))) }
  expect queue.positions.size == 1
}
