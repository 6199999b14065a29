// What can make a leg or a route fall short, and how a result says so.
import ./flight { Limit }

pub type Cause = limit(Limit) | seats

// In the order that a result names them.
pub fn all() -> List<Cause> {
  claim every cause: Cause { result.has(cause) }
  claim result.size == Limit.all.size + 1

  Limit.all.map(limit => Cause.limit(limit)) + [Cause.seats]
}

pub fn Cause.words(self) -> Str {
  claim not result.is_empty()
  claim (result == "seats") == (self is :seats)
  claim (result == "departure runway") == (self is :limit(:departure_runway))
  claim (result == "arrival runway") == (self is :limit(:arrival_runway))

  match self {
    :limit(limit) => limit.words
    :seats => "seats"
  }
}

// So what's proved of the causes holds of the words that a customer reads.
pub proof fn no_two_read_alike(one: Cause, other: Cause) {
  claim (one.words() == other.words()) == (one == other)
}

pub type Standing = served | short | no_flight

// A whole result, such as "short: takeoff weight + seats".
pub fn Standing.with_causes(self, causes_in_words: Str) -> Text {
  match self {
    :served => "served"
    :short => "short: {causes_in_words}"
    :no_flight => "no flight: {causes_in_words}"
  }
}
