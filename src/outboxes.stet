// What each client has yet to be sent. Only a client's own task writes to its socket, so replies
// and news stay in order, and a client that doesn't read holds up nobody else.
import shared_state { Table, Tx, Visitor }
import tasks
import ./address { Address }

const max_outbox_size = 64 << 10  // A client that falls further behind than this is disconnected.
const output_added = tasks.Notify.new()

// One connection. A number is never used twice.
pub data Client { number: Int, address: Address }

// If `is_last` is set, the connection ends once the text is sent.
pub data Outbox { text: Text = "", is_last: Bool = false }

pub type Outboxes { by_number: Table<Int, Outbox> = Table(), opened: Int = 0 }

pub spec fn Outboxes.differs_only_for(self, client: Client, before: Outboxes) -> Bool {
  every number: Int {
    number == client.number or @by_number.get(number) == before.by_number.get(number)
  }
}

pub fn Outboxes.new() -> Outboxes { Outboxes {} }

pub fn Outboxes.visit_tables(edit self, edit visitor: Visitor) { @by_number.visit(edit visitor) }

// This is woken whenever something is added to the client's outbox.
pub fn Client.doorbell(self) -> tasks.Notify { output_added.derive(@number) }

pub fn Outboxes.open(edit self, address: Address) -> Client {
  @opened += 1
  @by_number.put(@opened, Outbox {})
  Client { number: @opened, address }
}

pub fn Outboxes.remove(edit self, client: Client) { @by_number.remove(client.number) }

pub fn Outboxes.is_empty(self) -> Bool { @by_number.is_empty() }

// Adds one or more lines. `text` has no final newline.
pub fn Outboxes.tell(edit self, edit tx: Tx, client: Client, text: Str) {
  if @by_number.at(client.number).text.size + text.size >= max_outbox_size {
    return @tell_last(edit tx, client, "error: you fell too far behind")
  }

  @add(edit tx, client, text, is_last: false)
}

// Like `tell`, but the connection then ends.
pub fn Outboxes.tell_last(edit self, edit tx: Tx, client: Client, text: Str) {
  @add(edit tx, client, text, is_last: true)
}

fn Outboxes.add(edit self, edit tx: Tx, client: Client, text: Str, is_last: Bool) {
  edit outbox = @by_number.at_to_edit(client.number)
  if outbox.is_last { return }
  outbox.text.add("{text}\n")
  outbox.is_last = is_last
  tx.wake_all(client.doorbell())
}

// Whether the client has been told the last thing that it will be.
pub fn Outboxes.is_ending(self, client: Client) -> Bool {
  @by_number.get(client.number)?.is_last == true
}

pub fn Outboxes.has_output(self, client: Client) -> Bool {
  not @by_number.at(client.number).text.is_empty()
}

pub fn Outboxes.take_output(edit self, client: Client) -> Outbox {
  edit outbox = @by_number.at_to_edit(client.number)
  Outbox { text: replace(edit outbox.text, ""), is_last: outbox.is_last }
}

test "a client that falls behind is told so once, and gets nothing more" {
  var outboxes = Outboxes(), tx = Tx.for_test()
  client = outboxes.open(1)
  line = "x".repeat(1023)
  for _ in 0..100 { outboxes.tell(edit tx, client, line) }

  expect outboxes.take_output(client)
    == Outbox { text: "{line}\n".repeat(64) + "error: you fell too far behind\n", is_last: true }
}
