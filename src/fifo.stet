// The contents of one buffer. One node writes to it and one reads from it, and each call says
// whether the other side may be waiting for what it did.
import ./network { Capacity }
import ./plan { Message }

// `stalls` counts the times that the writer found the buffer full, not counting its retries.
pub data Usage { carried: Size = 0, peak: Size = 0, stalls: Size = 0 }

pub type Fifo {
  pub readonly capacity: Capacity,
  pub readonly messages: Deque<Message> = Deque(),
  pub readonly usage: Usage = Usage {},
  pub readonly is_writer_waiting: Bool = false,
}
  // No buffer ever holds more than its capacity.
  claim @messages.size <= @usage.peak <= @capacity
  claim if @is_writer_waiting { @messages.size == @capacity }

pub fn Fifo.new(capacity: Capacity) -> Fifo { Fifo { capacity } }

// The first message, if the buffer is jammed: it has refused its writer, and is still full.
pub fn Fifo.jammed_head(self) -> Message? {
  claim if result is some(head) { @messages.size == @capacity and head == @messages[0] }
  claim (result is none) == not @is_writer_waiting

  if @is_writer_waiting { @messages.first() } else { none }
}

// `at_head` means that the buffer was empty, so its reader has to be told.
pub type Pushed = full | at_head | behind_others

pub fn Fifo.push(edit self, message: Message) -> Pushed {
  claim @capacity == old @capacity
  claim (result is :full) == ((old @messages).size == @capacity)
  claim (result is :at_head) == (old @messages).is_empty()
  claim @is_writer_waiting == (result is :full or old @is_writer_waiting)
  claim if result is :full {
    @messages == old @messages
  } else {
    @messages.into_list() == (old @messages).into_list() + [message]
  }

  if @messages.size == @capacity {
    if not @is_writer_waiting { @usage.stalls += 1 }
    @is_writer_waiting = true
    return :full
  }

  @messages.push_back(message)
  @usage.carried += 1
  @usage.peak = max(@usage.peak, @messages.size)
  if @messages.size == 1 { :at_head } else { :behind_others }
}

// Removes the oldest message, and returns whether the writer has to be told that there's room.
pub fn Fifo.pop(edit self) -> Bool {
  require not @messages.is_empty()
  claim @capacity == old @capacity
  claim @messages.into_list() == (old @messages).into_list()[1..]
  claim result == old @is_writer_waiting

  @messages.pop_front()
  replace(edit @is_writer_waiting, false)
}
