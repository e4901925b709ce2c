// The texts that have been written, and that the gateway hasn't yet taken.
import json { Json }
import ./road { Road }

pub type Party = supervisor | crew(Size)

// `order` is the number of the order that the text gives, repeats or calls off.
pub data Outgoing { id: Int, to: Party, text: Text, order: Int? = none }

pub type Outbox { pub readonly waiting: List<Outgoing> = [], written: Int = 0 }

pub Outbox is Json

pub fn Outbox.new() -> Outbox { Outbox {} }

// A text about an order replaces any earlier one about it.
pub fn Outbox.post(edit self, to: Party, text: Str, order: Int? = none) {
  if order is some(number) { @withdraw(number) }
  @written += 1
  @waiting.push(Outgoing { id: @written, to, text, order })
}

pub fn Outbox.withdraw(edit self, order: Int) { @waiting.retain(text => text.order != order) }
pub fn Outbox.remove(edit self, id: Int) { @waiting.retain(text => text.id != id) }
pub fn Outbox.has_order(self, order: Int) -> Bool { @waiting.any(text => text.order == order) }

pub fn party_of(road: Road, phone: Str) -> Party? {
  if phone == road.supervisor { return :supervisor }
  :crew(try road.crews.find_where(crew => crew.phone == phone))
}

pub fn everyone(road: Road) -> List<Party> {
  List.filled_by(road.crews.size, crew => Party.crew(crew)) + [Party.supervisor]
}

pub fn Party.name(self, road: Road) -> Text {
  if self is :crew(crew) { road.crews[crew].name } else { "supervisor" }
}

pub fn Party.phone(self, road: Road) -> Text {
  if self is :crew(crew) { road.crews[crew].phone } else { road.supervisor }
}
