// All that the host supplies, and how it's read from JSON and saved.
import json { Json }
import ./bill { Rates }
import ./guests { Appetites, Party }
import ./menu { Dish }

pub type GuestList = List<Party> where not it.is_empty(), "can't be empty"

pub data Event {
  guests: GuestList,
  menu: List<Dish>,
  appetites: Appetites = Appetites {},
  rates: Rates,
}

// Event's fields again. Stet's own reader for a record can skip an unknown field, so only this
// private copy has one, and Event's JSON goes through it in both directions. Keep the two alike.
data EventFields is Json {
  guests: GuestList,
  menu: List<Dish>,
  appetites: Appetites = Appetites {},
  rates: Rates,
}

// An unknown field is refused, since skipping a misspelled "needs" would hide an allergy.
pub fn Event.from_json(source: [u8]) -> Event fails json.Error {
  fields = json.decode_strict<EventFields>(source)
  Event {
    guests: fields.guests,
    menu: fields.menu,
    appetites: fields.appetites,
    rates: fields.rates,
  }
}

pub Event is Json

// Every other reader goes through `from_json`, even for an event inside a caller's own record.
pub Event is StandIn {
  rejection = "must be a valid event with no unknown field (Event.from_json says what's wrong)"

  fn stand_in(self) -> json.RawJson {
    fields = EventFields { guests: @guests, menu: @menu, appetites: @appetites, rates: @rates }
    json.encode_raw(fields)
  }

  fn from_stand_in(take raw: json.RawJson) -> Event? {
    Event.from_json(raw.text()) catch _ { none }
  }
}
