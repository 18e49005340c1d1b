type Action = push | pop

test "a buffer agrees with a plain list" (actions: List<Action>) {
  capacity = each(1..=3)
  var fifo = Fifo(Capacity(capacity)), model = List<Message>(), usage = Usage {}
  var was_refused = false
  for serial, action in actions {
    message = Message { route: 0, serial, hops: 1 }
    match action {
      :push if model.size == capacity => {
        expect fifo.push(message) == :full
        if not was_refused { usage.stalls += 1 }
        was_refused = true
      }
      :push => {
        expect fifo.push(message) == if model.is_empty() { :at_head } else { :behind_others }
        model.push(message)
        usage.carried += 1
        usage.peak = max(usage.peak, model.size)
      }
      :pop => if not model.is_empty() {
        expect fifo.pop() == was_refused
        _ = model.remove(0)
        was_refused = false
      }
    }

    expect fifo.messages.into_list() == model and fifo.usage == usage
  }
}
