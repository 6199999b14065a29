// The plot's axes, and where a distance and a payload fall between them.
import markup
import ./draw { Font, Pen, Xy, xy }

// An axis runs from 0 to `end`, with a tick at every `step`.
pub data Axis { step: Int, end: Int }

// The first of 1, 2, 5, 10, 20 and so on that reaches `most` in a dozen steps.
fn round_step(most: Int) -> Int {
  var power = 1
  loop {
    for digit in [1, 2, 5] {
      if digit * power * 12 >= most { return digit * power }
    }

    power *= 10
  }
}

// This leaves some room past `most`, for labels.
pub fn Axis.new(most: Int) -> Axis {
  roomy = most + most / 25 + 1
  step = round_step(roomy)
  Axis { step, end: roomy.round_up(step) }
}

pub data Frame { left: F64, top: F64, right: F64, bottom: F64, miles: Axis, payload: Axis }

pub fn Frame.at(self, miles: Int, payload: Int) -> Xy {
  xy(
    @left + (@right - @left) * F64(miles) / F64(@miles.end),
    @bottom - (@bottom - @top) * F64(payload) / F64(@payload.end),
  )
}

// The right side repeats the payload as a number of passengers.
pub fn Frame.axes(self, passenger_kg: Int) -> Html {
  grid = Pen { color: draw.faint }
  rule = Pen { color: draw.muted }
  font = Font { color: draw.muted }
  var svg: Html = ""
  for miles in 0..=@miles.end by @miles.step {
    foot = @at(miles, 0)
    svg.add(draw.line([foot, @at(miles, @payload.end)], grid))
    svg.add(draw.text(foot.moved(0.0, 18.0), miles.with_commas(), font, :middle))
  }

  for payload in 0..=@payload.end by @payload.step {
    side = @at(0, payload)
    svg.add(draw.line([side, @at(@miles.end, payload)], grid))
    svg.add(draw.text(side.moved(-9.0, 0.0), payload.with_commas(), font, :end))
  }

  most_passengers = @payload.end / passenger_kg
  for passengers in 0..=most_passengers by round_step(most_passengers) {
    side = @at(@miles.end, passengers * passenger_kg)
    svg.add(draw.line([side, side.moved(5.0, 0.0)], rule))
    svg.add(draw.text(side.moved(10.0, 0.0), passengers.with_commas(), font))
  }

  svg.add(
    draw.line([xy(@left, @top), xy(@left, @bottom), xy(@right, @bottom), xy(@right, @top)], rule)
  )
  heading = Font { size: 13.0 }
  middle = xy((@left + @right) / 2.0, (@top + @bottom) / 2.0)
  svg.add(
    draw.text(xy(middle.x, @bottom + 42.0), "Still-air distance (nautical miles)", heading, :middle)
  )
  svg.add(draw.text(xy(@left - 70.0, middle.y), "Payload (kg)", heading, :middle, -90.0))
  svg.add(
    draw.text(
      xy(@right + 56.0, middle.y),
      "Passengers at {passenger_kg.with_commas()} kg each",
      heading,
      :middle,
      90.0,
    )
  )
  svg
}

expect Axis(0) == Axis { step: 1, end: 1 }
expect Axis(4_786) == Axis { step: 500, end: 5_000 }
expect Axis(20_000) == Axis { step: 2_000, end: 22_000 }

test "an axis passes its largest value in a few steps" (most: u32) {
  axis = Axis(most)
  expect axis.end > most and axis.end % axis.step == 0 and axis.end / axis.step <= 12
}
