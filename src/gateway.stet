// The SMS gateway, which speaks Africa's Talking's API.
import json { Json }
import settings
import web

pub type Gateway { api: web.Client, username: Text, short_code: Text }

// The gateway couldn't be reached, or didn't do what was asked. It's worth asking again.
pub data Unavailable { why: Text }

pub fn from_env() -> Gateway {
  url = settings.url("SMS_URL") else fail settings.invalid("SMS_URL", "it isn't set")
  username =
    settings.text("SMS_USERNAME") else fail settings.invalid("SMS_USERNAME", "it isn't set")
  short_code =
    settings.text("SMS_SHORT_CODE") else fail settings.invalid("SMS_SHORT_CODE", "it isn't set")
  api = web.Client {
    site: web.site(url),
    auth: web.header_from_env("apikey", "SMS_API_KEY", url),
    headers: [("accept", "application/json")],
  }

  Gateway { api, username: copy Str(username), short_code: copy Str(short_code) }
}

// ## Reading

// Later messages have higher ids.
pub data Incoming { id: Int, content: Content }

// A broken message lacks a sender, a text or a date that can be read. `source` is its JSON.
pub type Content = whole(Sms) | broken(from: Text?, source: Text)

// `date` is when the text reached the gateway.
pub data Sms is Json { from: Text, text: Text, date: Moment }

// Returns the next few messages after the one whose id is `last_id`, oldest first. It's only empty
// if there are no more.
pub fn Gateway.texts_after(self, last_id: Int) -> List<Incoming> {
  // Acting on a text twice could stop work for yesterday's rain.
  claim if succeeds {
    every message in result { message.id > last_id }
  }

  body = @api.request(
    "/version1/messaging?username={@username}&lastReceivedId={last_id}",
    web.Request { decompress: true, allow_close_delimited: true },
  )
      .full_body()
      .utf8_lossy() catch e {
    fail Unavailable { why: e.operator_message() }
  }

  page = parse_page(body) catch e { fail Unavailable { why: "the inbox isn't as expected: {e}" } }
  page.filter(message => message.id > last_id).sorted_by(message => message.id)
}

// Only a message's id has to be right, so that nothing else in it can hold up the others.
fn parse_page(body: Str) -> List<Incoming> {
  lenient = json.Options { allow_duplicates: true, keep_deeper_raw: true }
  page = json.parse_with(body, lenient)
  page.at("SMSMessageData").at("Messages").list(f: message => {
    content = Content.whole(message.decode<Sms>()) catch _ {
      Content.broken(message.at("from").as_text(), message.json())
    }

    Incoming { id: message.at("id").decode<Int>(), content }
  })
}

// ## Sending

pub type Outcome = taken | undeliverable(why: Text)

data SendReply { receipt: Receipt }
data Receipt { message: Text = "", recipients: List<Recipient> }
data Recipient { status_code: Int, status: Text }
SendReply is Json { receipt as "SMSMessageData" }

Receipt is Json {
  message as "Message"
  recipients as "Recipients"
}

Recipient is Json { casing = :camel }

// A text may have gone out even if this fails. So each is worded to be safe to get twice.
pub fn Gateway.send(self, phone: Str, text: Str) -> Outcome {
  fields: [(Str, Str)] = [
    ("username", @username),
    ("from", @short_code),
    ("to", phone),
    ("message", text),
  ]
  reply = @api.post(
    "/version1/messaging",
    :form(web.form(fields)),
  ).parse_json<SendReply>() catch e {
    fail Unavailable { why: e.operator_message() }
  }

  [recipient] = reply.receipt.recipients else fail Unavailable { why: reply.receipt.message }
  match recipient.status_code {
    100..=102 => :taken
    403 | 404 | 406 => :undeliverable(recipient.status)  // a bad number, or one that has opted out
    else => fail Unavailable { why: recipient.status }
  }
}
