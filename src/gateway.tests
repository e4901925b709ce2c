import web { Http }

fn gateway() -> Gateway {
  api = web.Client { site: web.site("https://sms.example") }
  Gateway { api, username: "roads & works", short_code: "20880" }
}

fn answering(status: u16, data: Str) -> web.FakeHttp {
  web.FakeHttp { replies: [web.reply(status, "\{\"SMSMessageData\": {data}\}")] }
}

fn receipt(code: Int, status: Str) -> web.FakeHttp {
  answering(201, "\{\"Recipients\": [\{\"statusCode\": {code}, \"status\": \"{status}\"\}]\}")
}

const two_texts = `
  {"Messages": [
    {"id": 9, "from": "+254701", "to": "20880", "text": "DOWN", "date": "2027-03-01T05:01:00.000Z"},
    {"id": 8, "from": "+254701", "to": "20880", "text": "DONE 1", "date": "2027-03-01T05:00:00.000Z"}
  ]}
  `

test "the inbox is read from the last text, oldest first" {
  var http = answering(200, two_texts)
  with Http = edit http {
    expect gateway().texts_after(7).map(text => text.text) == ["DONE 1", "DOWN"]
  }

  expect http.sent[0].url
    == "https://sms.example/version1/messaging?username=roads%20%26%20works&lastReceivedId=7"
}

test "a text isn't read twice" with Http = answering(200, two_texts) {
  expect gateway().texts_after(8) fails Unavailable { .. }
}

test "an answer that isn't understood isn't an empty inbox" {
  with Http = answering(each(200, 401, 500), "\{\}") {
    expect gateway().texts_after(0) fails Unavailable { .. }
  }
}

test "a text is sent as a form" {
  var http = receipt(101, "Success")
  with Http = edit http { expect gateway().send("+254701", "a&b") == :taken }
  expect http.sent[0].body.utf8()
    == "username=roads%20%26%20works&from=20880&to=%2B254701&message=a%26b"
}

test "a bad number is final" with Http = receipt(403, "InvalidPhoneNumber") {
  expect gateway().send("+2", "a") == :undeliverable("InvalidPhoneNumber")
}

test "a lack of credit isn't" with Http = receipt(405, "InsufficientBalance") {
  expect gateway().send("+254701", "a") fails Unavailable { why: "InsufficientBalance" }
}

test "a text that went to nobody wasn't sent"
    with Http = answering(201, `{"Message": "InvalidSenderId", "Recipients": []}`) {
  expect gateway().send("+254701", "a") fails Unavailable { why: "InvalidSenderId" }
}
