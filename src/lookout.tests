import cores
import ./plan { Message }
import ./samples { plan_of }

const no_escape = Load { messages_per_route: 1, may_escape: false }

test "only the buffers of a cycle are watched, and only without lanes" {
  plan = plan_of(samples.bypassed_triangle + "link x a\nroute x a b\n")
  expect buffers_to_watch(plan, no_escape) == [0, 2, 4]
  expect buffers_to_watch(plan, Load { messages_per_route: 1 }).is_empty()
}

// In this network, route 0 begins in buffer 0 and then wants buffer 1, and route 1 does the
// reverse.
const there_and_back: Str = "link a b\nroute a b a\nroute b a b"

fn jam(number: Size) {
  for serial in 0..2 {
    _ = Buffers.push(number, Message { route: number, serial, hops: 1 })
  }
}

test "buffers that take turns to be jammed never look frozen" {
  plan = plan_of(there_and_back)
  simulate(only: [], () => {
    with Buffers = forwarder.empty_buffers(plan) {
      cores.each(2, thread => {
        for turn in 0..6 {
          if thread == 0 {
            expect not is_frozen(plan, [0, 1])
          } else {
            jam(turn % 2)
            _ = Buffers.pop(turn % 2)
          }
        }
      })
    }
  })
}

test "every thread learns of a gridlock that one has seen" {
  plan = plan_of(there_and_back)
  with Buffers = forwarder.empty_buffers(plan), Watch = Rota { interval: 1000 } {
    var busy = Lookout {}, slow = Lookout {}
    jam(0)
    expect not busy.reports_gridlock(plan, [0, 1], 1000)
    jam(1)
    expect not slow.reports_gridlock(plan, [0, 1], alerts_per_report)
    expect busy.reports_gridlock(plan, [0, 1], 1000)
    expect slow.reports_gridlock(plan, [0, 1], alerts_per_report)
  }
}
