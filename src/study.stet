// Reads a study, and works out all that the report and the chart show.
import json { Json }
import unicode
import ./bidi
import ./envelope { Envelope }
import ./flight { Aircraft }
import ./route { Route }
import ./service { Service }
import ./units { Name, PositiveKg, max_miles }
import ./variant { Variant }

type Variants = List<Variant>
  where it.size > 0, "needs at least one variant",
    Set.of(it.map(each => unicode.name_key(each.name))).size == it.size,
    "can't have two variants with the same name"

data Input is Json {
  title: Name = "Payload and range",
  passenger_kg: PositiveKg,  // With baggage.
  variants: Variants,
  routes: List<Route> = [],
}

// `services` has one item for each of the study's routes, in order.
pub data Performance { variant: Variant, envelope: Envelope, services: List<Service> }

pub fn Performance.tally(self) -> Text {
  served = @services.count(each => not each.falls_short())
  "Routes served: {served.with_commas()} of {@services.size.with_commas()}"
}

pub data Study {
  title: Text,
  season: Text? = none,  // The one that was picked, as it was typed.
  passenger_kg: PositiveKg,
  routes: List<Route>,
  performances: List<Performance>,
}

pub fn Study.heading(self) -> Text {
  title = bidi.marked(@title)
  if @season is some(name) { "{title} ({bidi.marked(name)})" } else { title }
}

pub data BadStudy { message: Text }

pub fn Study.read(source: [u8]) -> Study {
  claim if succeeds {
    json.decode_strict<Input>(source) returns input and result.answers(input)
  }

  input = json.decode_strict<Input>(source) catch e { fail BadStudy { message: "{e}" } }
  performances = input.variants.map(each => performance(each, input))
  Study { title: input.title, passenger_kg: input.passenger_kg, routes: input.routes, performances }
}

fn performance(variant: Variant, input: Input) -> Performance {
  claim if succeeds { result.is_for(variant, input.routes, input.passenger_kg) }

  aircraft = Aircraft(variant)
  traced = Envelope(aircraft) catch e {
    fail BadStudy {
      message: match e {
        :grounded(limits) =>
          "{variant.name} can't fly at all, even with no payload: {flight.describe(limits)}"
        :endless =>
          "{variant.name} would fly {max_miles.with_commas()} nm or more, so check its burn table"
      },
    }
  }

  Performance {
    variant,
    envelope: traced,
    services: assess(input.routes, aircraft, input.passenger_kg),
  }
}

fn assess(routes: [Route], aircraft: Aircraft, passenger_kg: PositiveKg) -> List<Service> {
  routes.map(each => {
    service.assess(each, aircraft, passenger_kg) catch e {
      fail BadStudy { message: "{aircraft.variant.name} on {e.message}" }
    }
  })
}

// The study of one season alone, or none if no route has it.
pub fn Study.in_season(self, name: Name) -> Study? {
  claim if succeeds {
    (result is not none) == @routes.any(each => each.season(name) is not none)
  }

  claim if succeeds and result is some(study) {
    study.passenger_kg == @passenger_kg
      and study.routes == @routes.filter_map(each => each.in_season(name))
      and study.performances.size == @performances.size
      and every at, each in study.performances {
        each.variant == @performances[at].variant
          and each.envelope == @performances[at].envelope
          and each.serves(study.routes, @passenger_kg)
      }
  }

  if @routes.all(each => each.season(name) is none) { return none }
  routes = @routes.filter_map(each => each.in_season(name))
  performances = @performances.map(each => Performance {
    variant: each.variant,
    envelope: each.envelope,
    services: assess(routes, Aircraft(each.variant), @passenger_kg),
  })

  Study { title: @title, season: name, passenger_kg: @passenger_kg, routes, performances }
}

// Every variant and route of the input is there, in order.
spec fn Study.answers(self, input: Input) -> Bool {
  @title == input.title
    and @passenger_kg == input.passenger_kg
    and @routes == input.routes
    and @performances.size == input.variants.size
    and every at, each in @performances { each.is_for(input.variants[at], @routes, @passenger_kg) }
}

spec fn Performance.is_for(
  self,
  variant: Variant,
  routes: [Route],
  passenger_kg: PositiveKg,
) -> Bool {
  @variant == variant
    and Aircraft(variant) returns _
    and envelope.follows(@envelope.allowances, Aircraft(variant))
    and @serves(routes, passenger_kg)
}

spec fn Performance.serves(self, routes: [Route], passenger_kg: PositiveKg) -> Bool {
  Aircraft(@variant) returns _ and @services.size == routes.size and every at, each in routes {
    service.assess(each, Aircraft(@variant), passenger_kg) returns served
      and @services[at] == served
  }
}
