// README.md's logger, on a device whose battery keeps going flat.

import curelog {
  Bounds, CuringLog, Place, Temperature, Time, all_time, save_size, save_starts_before,
}
import system { FakeLog }
import ./helpers { exactly }

port Device {
  pour() -> Time
  read(place: Place) -> List<u8>?           // It's none if the read failed.
  write(place: Place, bytes: [u8]) -> Bool  // Whether all of them were stored.
  next_reading() -> (Time, Temperature)?
}

// Returns what's in a place, or none if it can't be read. An earlier pour's save counts as blank.
fn load(place: Place, pour: Time) -> List<u8>? {
  bytes = Device.read(place) else {
    Log.line("couldn't read the {place} place")
    return none
  }

  if save_starts_before(bytes, pour) {
    Log.line("the {place} place has an earlier pour, which isn't counted")
    return []
  }

  bytes
}

// Returns the log and the place for its next save, or none if it isn't safe to go on.
fn start_up() -> (CuringLog, Place)? {
  pour = Device.pour()
  (first, second) = (load(:first, pour), load(:second, pour))
  (log, place) = CuringLog.restore_latest(first else [], second else []) catch problem {
    if first is none or second is none {
      Log.line("the log may be in a place that wasn't read, so the logger stops")
      return none
    }

    if problem == :damaged { Log.line("{problem}, so a new one begins") }
    return (CuringLog(capacity: 48, interval: 3600, base: 10, pour: pour), :first)
  }

  (log, place.other())
}

fn run_logger() {
  var (log, place) = start_up() else return
  var buffer = List.filled(save_size(log.capacity()), u8(0))
  while Device.next_reading() is some((at, temperature)) {
    log.record(at, temperature) catch problem {
      Log.line("{problem}")
      continue
    }

    // After a write that failed, the other place has the only sound save, so it's left alone.
    log.save(edit buffer)
    if Device.write(place, buffer) {
      place = place.other()
    } else {
      Log.line("couldn't write the {place} place")
    }
  }
}

const readme: [u8] = embed "../README.md"
const this_file: [u8] = embed "logger.tests"

test "the tested logger is the one in README.md" {
  example = readme.cut_bytes("port Device").1 else panic("README.md has a logger")
  expect this_file.contains(example.cut_bytes("```").0)
}

// A write that the logger asked for.
data Write { place: Place, bytes: List<u8>, pour: Time, is_torn: Bool }

// It reads 30 each hour until `flat_at`. Each write from `torn_from` up to `mended_at` stops after
// `torn_size`, unless it's to `sound_place`.
type FakeDevice {
  places: List<List<u8>> = List.filled(2, List.filled(4096, u8(255))),
  poured_at: Time = 0,
  hour: Int = 0,
  flat_at: Int = 0,
  torn_from: Int = Int.max_value(),
  mended_at: Int = Int.max_value(),
  torn_size: Size = 0,
  sound_place: Place? = none,
  unreadable: List<Place> = [],
  writes: List<Write> = [],
}

FakeDevice is Device {
  fn pour(self) -> Time { @poured_at }

  fn read(self, place: Place) -> List<u8>? {
    if @unreadable.has(place) { none } else { @places[Int(place)] }
  }

  fn write(edit self, place: Place, bytes: [u8]) -> Bool {
    is_torn = @torn_from <= @hour < @mended_at and place != @sound_place
    size = if is_torn { @torn_size } else { bytes.size }
    @places[Int(place)][..size].copy_from(bytes[..size])
    @writes.push(Write { place, bytes, pour: @poured_at, is_torn })
    size == bytes.size
  }

  fn next_reading(edit self) -> (Time, Temperature)? {
    if @hour == @flat_at { return none }
    @hour += 1
    (@hour * 3600, 30)
  }
}

test "a logger loses only the readings whose saves were torn" {
  var device = FakeDevice { torn_size: each(0, 60, 80, 100) }
  (stored, torn) = (each(1..=3), each(0..=2))
  for life in 1..=40 {
    device.torn_from = device.hour + stored + 1
    device.flat_at = device.hour + stored + torn
    with Device = edit device { run_logger() }

    (log, _) = CuringLog.restore_latest(device.places[0], device.places[1])
    expect log.degree_hours(all_time, 10).lower.units == 20_00 * stored * life
  }
}

// Starts the logger, has it read at each of these hours, and returns what it said.
fn run_hours(edit device: FakeDevice, from: Int, to: Int) -> List<Text> {
  device.hour = from - 1
  device.flat_at = to
  var said = FakeLog.new()
  with Device = edit device, Log = edit said { run_logger() }
  said.lines
}

fn after_ten_days() -> FakeDevice {
  var device = FakeDevice {}
  expect run_hours(edit device, 1, 240) == []
  device
}

fn FakeDevice.restored_bounds(self) -> Bounds {
  CuringLog.restore_latest(@places[0], @places[1]).0.degree_hours(all_time, 10)
}

test "a new pour doesn't get the old one's warmth, whether or not a place was blanked" {
  var device = after_ten_days()
  blanked: Place? = each(Place.first, Place.second, none)
  if blanked is some(place) { device.places[Int(place)].fill(255) }
  device.poured_at = 959 * 3600

  said = run_hours(edit device, 960, 960)
  expect device.restored_bounds() == exactly(20)
  expect said.any(line => line.contains("earlier pour"))

  _ = run_hours(edit device, 961, 961)
  expect device.restored_bounds() == exactly(40)
}

test "a pour that's a second after the old log starts doesn't get that log's warmth" {
  var device = after_ten_days()
  device.poured_at = 1
  expect run_hours(edit device, 241, 241) == [
    "the first place has an earlier pour, which isn't counted",
    "the second place has an earlier pour, which isn't counted",
  ]

  expect device.restored_bounds() == exactly(20)
}

test "this pour's save is carried on, even if an earlier pour's has a later last reading" {
  var device = FakeDevice { poured_at: 959 * 3600 }
  var leapt = CuringLog(48, 3600, base: 10, pour: 0)
  for at in [3600, all_time.to] { leapt.record(at, 30) }
  leapt.save(edit device.places[1])

  for hour in [960, 961] { _ = run_hours(edit device, hour, hour) }
  expect device.restored_bounds() == exactly(40)
}

test "if both places are damaged, the logger says so once and begins a new log" {
  var device = after_ten_days()
  for edit place in device.places { place.fill(7) }
  expect run_hours(edit device, 241, 241) == [`"the saved log is damaged", so a new one begins`]
  expect device.restored_bounds() == exactly(20)
}

test "after a restart, the logger reports readings that it already has, and doesn't save them" {
  var device = FakeDevice { ..after_ten_days(), writes: [] }
  expect run_hours(edit device, 239, 241) == [
    `"a reading at 860400 isn't later than the last one, at 864000"`,
    `"a reading at 864000 isn't later than the last one, at 864000"`,
  ]

  expect device.writes.size == 1 and device.restored_bounds() == exactly(4820)
}

const stopped = "the log may be in a place that wasn't read, so the logger stops"

test "if both reads fail, the logger reports them and writes nothing" {
  var device = FakeDevice { ..after_ten_days(), unreadable: [:first, :second], writes: [] }
  said = run_hours(edit device, 241, 242)
  expect device.restored_bounds() == exactly(4800) and device.writes == []
  expect said == ["couldn't read the first place", "couldn't read the second place", stopped]
}

test "if one read fails and the other place is blank or damaged, the logger reports it and stops" {
  place = each(Place.all)
  var device = FakeDevice { ..after_ten_days(), unreadable: [place], writes: [] }
  device.places[Int(place.other())].fill(each(255, 7))
  said = run_hours(edit device, 241, 242)
  expect device.writes.size == 0
  expect said == ["couldn't read the {place} place", stopped]
}

test "if one read fails and the other has this pour's save, the logger reports it and goes on" {
  var device = FakeDevice { ..after_ten_days(), unreadable: [:second] }
  expect run_hours(edit device, 241, 241) == ["couldn't read the second place"]
  expect device.restored_bounds() == exactly(4800)
  expect CuringLog.restore(device.places[0]).spans().last()?.end == 239 * 3600
}

test "every failed write is reported, and the other place is left alone" {
  var device = FakeDevice { torn_from: 10, torn_size: each(0, 100), sound_place: :first }
  said = run_hours(edit device, 1, 240)
  expect CuringLog.restore(device.places[0]).degree_hours(all_time, 10) == exactly(180)
  expect said.size == 231 and said.all(line => line == "couldn't write the second place")
}

// The write that a place still has the whole of, if there is one.
fn FakeDevice.held_in(self, place: Place) -> Write? {
  @writes.last_where(write => @places[Int(place)].starts_with(write.bytes))
}

type Few = Int where 0 <= it <= 3
type WithinAnHour = Int where -3600 <= it < 3600

// What happens to the logger from one start to the next.
data Life {
  new_pour: WithinAnHour?,  // From the start, before which the logger was off for an hour.
  blanked: Place?,
  unreadable: (Bool, Bool),
  stored: Few,  // The numbers of readings whose saves are stored, then torn, and then stored again.
  torn: Few,
  stored_again: Few,
}

type Lives = List<Life> where it.size <= 12

test "whatever happens to it, the logger saves only this pour's log, and hides no failure" (
  lives: Lives,
) {
  var device = FakeDevice { torn_size: each(0, 100) }
  for life in lives {
    start = device.hour + 1
    if life.new_pour is some(offset) { device.poured_at = start * 3600 + offset }
    if life.blanked is some(place) { device.places[Int(place)].fill(0) }
    device.unreadable = Place.all.filter(place => {
      if place == :first { life.unreadable.0 } else { life.unreadable.1 }
    })

    device.torn_from = start + life.stored + 1
    device.mended_at = device.torn_from + life.torn
    readings = life.stored + life.torn + life.stored_again

    // The log should go on from the last save of this pour that can be read, or from nothing.
    readable = Place.all.filter(place => not device.unreadable.has(place))
    held = readable.filter_map(place => device.held_in(place))
    ours = held.filter(write => write.pour == device.poured_at)
    carried = device.writes.last_where(write => ours.has(write))
    var log = CuringLog(48, 3600, base: 10, pour: device.poured_at)
    if carried is some(write) { log = CuringLog.restore(write.bytes) }

    earlier_writes = device.writes.size
    said = run_hours(edit device, start + 1, start + readings)
    expect said.count(line => line.contains("earlier pour")) == held.size - ours.size
    expect said.filter(line => line.starts_with("couldn't read"))
      == device.unreadable.map(place => "couldn't read the {place} place")

    // It can only go on from nothing if it has seen that there's nothing to lose.
    may_run = carried is not none or device.unreadable.is_empty()
    writes = device.writes[earlier_writes..]
    expect writes.size == if may_run { readings } else { 0 }
    expect said.has(stopped) == not may_run
    expect said.filter(line => line.starts_with("couldn't write"))
      == writes
        .filter(write => write.is_torn)
        .map(write => "couldn't write the {write.place} place")

    var last_sound = carried?.place
    for i, write in writes {
      log.record((start + 1 + i) * 3600, 30)
      expect CuringLog.restore(write.bytes).spans().list() == log.spans().list()
      expect write.place != last_sound
      if not write.is_torn { last_sound = write.place }
    }
  }
}
