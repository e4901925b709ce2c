// Runs a real job. One task owns the desk and reads the inbox, while the others send.
import tasks
import ./desk { Desk }
import ./gateway { Content, Gateway }
import ./journal { Progress }
import ./outbox { party_of }
import ./road { Road }
import ./senders { Stack, Tray, log }
import ./works { Works }

// How long the last texts of a run are tried for. The next run sends any that are left.
const parting_time = 2m

// Returns a new job. The texts that are already in the inbox were about something else.
pub fn begin(sms: Gateway, road: Road) -> Progress {
  var last_text = 0
  loop {
    messages = sms.texts_after(last_text)
    for message in messages {
      if message.content is :broken(_, _) { log_incoming(road, message.content) }
    }

    last_text = messages.last()?.id else break
  }

  Progress { desk: Desk.new(road, Clock.now()), last_text }
}

fn log_incoming(road: Road, content: Content) {
  match content {
    :whole(sms) => log(road, "from {sender_name(road, sms.from)}", sms.text)
    :broken(some(phone), source) =>
      log(road, "a broken message from {sender_name(road, phone)}", source)
    :broken(none, source) => log(road, "a broken message with no sender", source)
  }
}

fn sender_name(road: Road, phone: Str) -> Text {
  party_of(road, phone)?.name(road) else "a stranger, {phone}"
}

type Director {
  folder: Path,
  progress: Progress,
  saved: Progress? = none,
  is_cut_off: Bool = false,  // whether the last try at reading the inbox failed
}

// Directs the crews until the work ends or this is canceled, and returns how things stand.
pub fn run(sms: Gateway, folder: Path, take progress: Progress, poll: Duration) -> Works {
  road = copy progress.desk.works.road
  var director = Director { folder, progress }
  director.progress.desk.begin_run(Clock.now())
  with Tray = Stack.new() {
    tasks.cancel_when(() => director.work(sms, poll), () => senders.keep_sending(sms, road))
    as_cleanup(() => director.commit())
    if Tray.unsent_count() > 0 {
      log(
        road,
        "still to send",
        "{Tray.unsent_count().with_noun("text", "texts")}, on the next run",
      )
    }
  }

  director.progress.desk.works
}

fn Director.work(edit self, sms: Gateway, poll: Duration) {
  loop {
    @read_inbox(sms)
    if tasks.is_canceled() { return }

    now = Clock.now()
    @note_sent()
    if @is_cut_off { @progress.desk.review(now) } else { @progress.desk.direct(now) }
    ending = @progress.desk.ending(now)
    if ending is some(reason) { @progress.desk.close(reason) }

    // Ctrl-C lets a save finish.
    tasks.uncanceled(forever, () => @commit())
    if ending is not none { return senders.wait_until_all_sent(parting_time) }
    if tasks.sleep(poll) is not :woke { return }
  }
}

fn Director.read_inbox(edit self, sms: Gateway) {
  road = copy @progress.desk.works.road
  loop {
    texts = sms.texts_after(@progress.last_text) catch e {
      if not @is_cut_off and not tasks.is_canceled() {
        log(road, "no new orders until the inbox can be read", e.why)
      }

      @is_cut_off = true
      return
    }

    if @is_cut_off { log(road, "inbox", "it can be read again") }
    @is_cut_off = false
    if texts.is_empty() { return }

    for message in texts {
      log_incoming(road, message.content)
      match message.content {
        // The gateway's clock may be ahead of this one.
        :whole(text) => @progress.desk.hear(text.from, text.text, min(text.date, Clock.now()))
        :broken(some(phone), _) => @progress.desk.ask_again(phone, Clock.now())
        :broken(none, _) => {}
      }

      @progress.last_text = message.id
    }
  }
}

fn Director.note_sent(edit self) {
  for id in Tray.sent() { @progress.desk.mark_sent(id) }
}

// Saves what has changed, and only then lets the senders see it.
fn Director.commit(edit self) {
  @note_sent()
  if @saved == @progress { return }

  journal.save(@folder, @progress)
  @saved = @progress
  Tray.refill(@progress.desk.outbox.waiting)
}
