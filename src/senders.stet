// Hands texts to the gateway. Each phone has a task of its own, so its texts stay in order and one
// that's slow or failing holds up nobody else's.
import backoff
import io
import tasks
import ./gateway { Gateway }
import ./outbox { Outgoing, Party, everyone }
import ./road { Road }
import ./wording { log_line }

const changed = tasks.Notify.new()

pub shared port Tray = Stack { refill, next_for, mark_sent, sent, unsent_count }

// The saved outbox, and which of its texts have been sent since it was saved.
pub type Stack { waiting: List<Outgoing> = [], done: Set<Int> = Set() }
  claim every method except [refill] { @waiting == old @waiting }

pub fn Stack.new() -> Stack {
  claim result.waiting.is_empty()

  Stack {}
}

pub fn Stack.refill(edit self, take texts: List<Outgoing>) {
  claim @waiting == old texts

  @done.retain(id => texts.any(text => text.id == id))
  @waiting = texts
  changed.wake_all()
}

pub fn Stack.next_for(self, party: Party) -> Outgoing? {
  claim if result is some(text) { text.to == party and @waiting.has(text) }

  @waiting.first_where(text => text.to == party and not @done.has(text.id))
}

pub fn Stack.mark_sent(edit self, id: Int) {
  @done.add(id)
  changed.wake_all()
}

pub fn Stack.sent(self) -> List<Int> { @done.keys() }

pub fn Stack.unsent_count(self) -> Int { @waiting.count(text => not @done.has(text.id)) }

pub fn wait_until_all_sent(limit: Duration) {
  _ = changed.wait_until(limit, () => Tray.unsent_count() == 0)
}

pub fn log(road: Road, heading: Str, text: Str) {
  io.print_error(log_line(road, Clock.now(), heading, text))
}

// Sends whatever is put in the tray, until it's canceled.
pub fn keep_sending(sms: Gateway, road: Road) {
  _ = tasks.map(everyone(road), party => keep_sending_to(sms, road, party))
}

// A text is looked up again for each try, since its order may have been called off meanwhile.
fn keep_sending_to(sms: Gateway, road: Road, party: Party) {
  // Nothing is sent but what the tray gave for this phone.
  claim before Gateway.send(_, phone, words) {
    any Tray.next_for(asked) returned some(given) {
      asked == party and words == given.text and phone == party.phone(road)
    }
  }

  name = party.name(road)
  var failures = 0
  while not tasks.is_canceled() and changed.wait_for_item(() => Tray.next_for(party)) is :ok(text) {
    outcome = sms.send(party.phone(road), text.text) catch e {
      if failures == 0 { log(road, "can't text {name} yet", e.why) }
      failures += 1
      _ = tasks.sleep(backoff.delay_after(failures, 5s, 1m))
      continue
    }

    match outcome {
      :taken => log(road, "to {name}", text.text)
      :undeliverable(why) => log(road, "NOT SENT to {name} ({why})", text.text)
    }

    failures = 0
    Tray.mark_sent(text.id)
  }
}
