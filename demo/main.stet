// A program that uses the package. A logger in a wall reads every ten minutes for two weeks, apart
// from a night with a flat battery, and the log has room for only 48 spans.
import curelog { CuringLog, DegreeHours, Degrees, Period, Temperature }
import math { tau }

const hour = 3600
const day = 24 * hour
const interval = 600
const base: Temperature = 10
const target: DegreeHours = 1800

// Stands in for the sensor. The cement's own heat peaks after 18 hours, and then the wall follows
// the weather.
fn read_sensor(now: Int) -> Temperature? {
  if 66 * hour < now <= 78 * hour { return none }
  age = F64(now) / F64(18 * hour)
  celsius = 13.0 + 28.0 * age * (1.0 - age).exp() + 4.0 * (tau * F64(now) / F64(day)).sin()
  Temperature.of(try Degrees.from_float(celsius, :half_even))
}

fn report(log: CuringLog, title: Str, period: Period) -> Text {
  bounds = log.degree_hours(period, base)
  envelope = log.envelope(period) else return "{title}: no readings"
  "{title}: {bounds.lower} to {bounds.upper} degree-hours, {envelope.low} to {envelope.high} C"
}

fn main() {
  var log = CuringLog(capacity: 48, interval), is_reached = false
  for now in interval..=14 * day by interval {
    log.record(now, read_sensor(now) else continue)

    since_pour = Period { from: 0, to: now }
    if not is_reached and log.has_reached(since_pour, base, target) {
      is_reached = true
      Console.print("Reached {target} degree-hours above {base} C in hour {now.ceil_div(hour)}")
    }
  }

  spans = log.spans().list()
  Console.print("{spans.sum(span => span.readings)} readings in {spans.size} spans")
  Console.print(report(log, "Both weeks", curelog.all_time))
  Console.print(report(log, "First day", Period { from: 0, to: day }))
  Console.print(report(log, "Last day", Period { from: 13 * day, to: 14 * day }))
  Console.print(report(log, "Flat battery", Period { from: 66 * hour, to: 78 * hour }))
}
