// The SMS gateway, which speaks Africa's Talking's API.
import json { Json }
import settings
import web

pub type Gateway { api: web.Client, username: Text, short_code: Text }

// The gateway couldn't be reached, or didn't do what was asked. It's worth asking again.
pub data Unavailable { why: Text }

pub fn from_env() -> Gateway {
  url = settings.url("SMS_URL") else fail settings.invalid("SMS_URL", "it isn't set")
  username =
    settings.text("SMS_USERNAME") else fail settings.invalid("SMS_USERNAME", "it isn't set")
  short_code =
    settings.text("SMS_SHORT_CODE") else fail settings.invalid("SMS_SHORT_CODE", "it isn't set")
  api = web.Client {
    site: web.site(url),
    auth: web.header_from_env("apikey", "SMS_API_KEY", url),
    headers: [("accept", "application/json")],
  }

  Gateway { api, username: copy Str(username), short_code: copy Str(short_code) }
}

// ## Reading

// `date` is when the text reached the gateway. Later texts have higher ids.
pub data Incoming { id: Int, from: Text, text: Text, date: Moment }

data InboxReply { page: Page }
data Page { texts: List<Incoming> }
InboxReply is Json { page as "SMSMessageData" }
Page is Json { texts as "Messages" }

// Returns the next few texts after the one whose id is `last_id`, oldest first. It's only empty if
// there are no more.
pub fn Gateway.texts_after(self, last_id: Int) -> List<Incoming> {
  reply = @api.get_json<InboxReply>(
    "/version1/messaging?username={@username}&lastReceivedId={last_id}"
  ) catch e {
    fail Unavailable { why: e.operator_message() }
  }

  // Acting on a text twice could stop work for yesterday's rain.
  if reply.page.texts.any(text => text.id <= last_id) {
    fail Unavailable { why: "the gateway gave a text that has been read already" }
  }

  reply.page.texts.sorted_by(text => text.id)
}

// ## Sending

pub type Outcome = taken | undeliverable(why: Text)

data SendReply { receipt: Receipt }
data Receipt { message: Text = "", recipients: List<Recipient> }
data Recipient { status_code: Int, status: Text }
SendReply is Json { receipt as "SMSMessageData" }

Receipt is Json {
  message as "Message"
  recipients as "Recipients"
}

Recipient is Json { casing = :camel }

// A text may have gone out even if this fails. So each is worded to be safe to get twice.
pub fn Gateway.send(self, phone: Str, text: Str) -> Outcome {
  fields: [(Str, Str)] = [
    ("username", @username),
    ("from", @short_code),
    ("to", phone),
    ("message", text),
  ]
  reply = @api.post(
    "/version1/messaging",
    :form(web.form(fields)),
  ).parse_json<SendReply>() catch e {
    fail Unavailable { why: e.operator_message() }
  }

  [recipient] = reply.receipt.recipients else fail Unavailable { why: reply.receipt.message }
  match recipient.status_code {
    100..=102 => :taken
    403 | 404 | 406 => :undeliverable(recipient.status)  // a bad number, or one that has opted out
    else => fail Unavailable { why: recipient.status }
  }
}
