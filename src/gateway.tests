import json
import web { Http }
import ./samples { morning }

fn gateway() -> Gateway {
  api = web.Client { site: web.site("https://sms.example") }
  Gateway { api, username: "roads & works", short_code: "20880" }
}

fn answering(status: u16, data: Str) -> web.FakeHttp {
  web.FakeHttp { replies: [web.reply(status, "\{\"SMSMessageData\": {data}\}")] }
}

fn receipt(code: Int, status: Str) -> web.FakeHttp {
  answering(201, "\{\"Recipients\": [\{\"statusCode\": {code}, \"status\": \"{status}\"\}]\}")
}

const two_texts = `
  {"Messages": [
    {"id": 9, "from": "+254701", "to": "20880", "text": "DOWN", "date": "2027-03-01T05:01:00.000Z"},
    {"id": 8, "from": "+254701", "to": "20880", "text": "DONE 1", "date": "2027-03-01T05:00:00.000Z"}
  ]}
  `

test "the inbox is read from the last text, oldest first" {
  var http = answering(200, two_texts)
  with Http = edit http {
    expect gateway().texts_after(7).map(message => message.content) == [
      :whole(Sms { from: "+254701", text: "DONE 1", date: morning }),
      :whole(Sms { from: "+254701", text: "DOWN", date: morning + 1m }),
    ]
  }

  expect http.sent[0].url
    == "https://sms.example/version1/messaging?username=roads%20%26%20works&lastReceivedId=7"
}

test "a text isn't read twice" with Http = answering(200, two_texts) {
  expect gateway().texts_after(8).map(message => message.id) == [9]
}

// Returns the ids that are read after 7, if a message with these members comes before 9.
fn ids_read_around(members: [u8]) -> List<Int> {
  last = `{"id": 9, "from": "+254701", "text": "DOWN", "date": "2027-03-01T05:01:00Z"}`
  body = concat([`{"SMSMessageData": {"Messages": [{`, members, "\}, {last}]\}\}"])
  with Http = web.FakeHttp { replies: [:response(web.Response { status: 200, body })] } {
    gateway().texts_after(7).map(text => text.id)
  }
}

type Member = from | text | date | to

test "whatever else a message has or lacks, an id lets the next be read" (
  members: List<(Member, json.Sample)>,
) {
  rest = members.map(((member, value)) => ", \"{member.name}\": {value.tree().json()}")
  expect ids_read_around("\"id\": 8{rest.join("")}") == [8, 9]
}

test "a message with stray bytes or deep nesting doesn't hold up the next" {
  value: List<u8> = each(
    concat([`"`, [0xff, 0xc3], `"`]),
    concat([`"\ud83d"`]),
    concat(["[".repeat(2000), "]".repeat(2000)]),
  )
  expect ids_read_around(concat(["\"id\": 8, \"{each(Member.all).name}\": ", value])) == [8, 9]
}

test "a message that has been read already doesn't hold up the next" {
  whole = `"from": "+254701", "text": "RAIN", "date": "2027-03-01T05:00:00Z"`
  expect ids_read_around("\"id\": {each(-1, 0, 7)}, {whole}") == [9]
}

test "a message with no id makes the inbox unreadable" {
  id = each("", `"id": null, `, `"id": "eight", `)
  expect ids_read_around(
    id + `"from": "+254701", "text": "RAIN", "date": "2027-03-01T05:00:00Z"`
  ) fails Unavailable { .. }
}

test "an answer that isn't understood isn't an empty inbox" {
  with Http = answering(each(200, 401, 500), each("\{\}", `{"Messages": null}`, "\{")) {
    expect gateway().texts_after(0) fails Unavailable { .. }
  }
}

test "a text is sent as a form" {
  var http = receipt(101, "Success")
  with Http = edit http { expect gateway().send("+254701", "a&b") == :taken }
  expect http.sent[0].body.utf8()
    == "username=roads%20%26%20works&from=20880&to=%2B254701&message=a%26b"
}

test "a text to a bad number isn't tried again" with Http = receipt(403, "InvalidPhoneNumber") {
  expect gateway().send("+2", "a") == :undeliverable("InvalidPhoneNumber")
}

test "a text that's refused for lack of credit is worth trying again"
    with Http = receipt(405, "InsufficientBalance") {
  expect gateway().send("+254701", "a") fails Unavailable { why: "InsufficientBalance" }
}

test "a text that went to nobody wasn't sent"
    with Http = answering(201, `{"Message": "InvalidSenderId", "Recipients": []}`) {
  expect gateway().send("+254701", "a") fails Unavailable { why: "InvalidSenderId" }
}
