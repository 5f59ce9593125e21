// A quarter of a second on a microscope with three cameras, one of which is switched off for a
// while. Times are in microseconds.
import framesets { Camera, Frame, FrameSet, Matcher, Reason, Receiver }
import random

// Stands for a driver's handle. With a type like this, the compiler refuses to lose one.
unique type Buffer { number: Int } must finish

table Channel | period: Int | delay: Int {
  brightfield | 5_000       | 1_000
  green       | 20_000      | 6_000
  red         | 33_000      | 14_000
}

const run_time = 250_000
const jitter = 200

// To spare the sample, the red channel takes no frames between these times.
const red_off = 100_000
const red_on = 190_000

// The application's side. It uses each set, and puts buffers back in their drivers' queues.
data Microscope { now: Int = 0, buffers_out: Set<Int> = Set(), reasons: Map<Reason, Int> = Map() }

Microscope is Receiver<Buffer> {
  fn matched(edit self, edit set: FrameSet<Buffer>) {
    frames = Channel.all.map(channel => {
      time = if set.has(Int(channel)) { ms(set.time(Int(channel))) } else { "  off" }
      "{channel.name} {time}"
    })

    remark = if set.is_forced { " (forced)" } else { "" }
    Console.print("at {ms(@now)} ms: {frames.join(", ")}, spread {ms(set.spread)}{remark}")
  }

  fn give_back(edit self, take frame: Frame<Buffer>, reason: Reason) {
    Buffer { number } = take frame.buffer
    if not @buffers_out.swap_remove(number) { panic("buffer {number} came back twice") }
    @reasons.increment(reason)
  }
}

fn main() { run(simulated_events(red_off, red_on)) }

fn run(events: [Event]) {
  cameras =
    Channel.all.map(channel => Camera { capacity: 8, min_interval: channel.period - jitter })
  var microscope = Microscope {}

  // max_wait is more than red's delay plus twice max_spread, and more than the time from its last
  // frame until it's paused.
  var matcher = Matcher<Buffer>.new(cameras, max_spread: 10_000, max_wait: 40_000)

  for number, event in events {
    // A real program would sleep until the deadline or the next event, whichever comes first.
    while matcher.deadline() is some(deadline) and deadline < event.at {
      microscope.now = deadline
      matcher.expire(deadline, edit microscope)
    }

    microscope.now = event.at
    camera = Int(event.channel)
    match event.action {
      :arrival(taken) => {
        microscope.buffers_out.add(number)
        frame = Frame { camera, time: taken, buffer: Buffer { number } }
        matcher.push(frame, edit microscope, now: event.at)
      }
      :pause => {
        Console.print("at {ms(event.at)} ms: {event.channel.name} is paused")
        matcher.pause(camera, edit microscope)
      }
      :resume => {
        Console.print("at {ms(event.at)} ms: {event.channel.name} is resumed")
        matcher.resume(camera, event.at, edit microscope)
      }
      :pause_until(end) => {
        Console.print("at {ms(event.at)} ms: {event.channel.name} was off until {ms(end)} ms")
        matcher.pause_until(camera, end, edit microscope)
      }
    }
  }

  matcher.finish(edit microscope)
  counts = microscope.reasons.map((reason, count) => "{count} {reason.name}")
  Console.print("{events.count(event => event.action is :arrival(_))} frames: {counts.join(", ")}")
  Console.print("{microscope.buffers_out.size} buffers are still out")
}

type Action = arrival(Int) | pause | resume | pause_until(Int)
data Event { at: Int, channel: Channel, action: Action }

// Each camera starts at a time of its own, and drops one frame in ten.
fn simulated_events(off_at: Int, on_at: Int) -> List<Event> {
  var rng = random.new(1), events = List<Event>()
  for channel in Channel.all {
    var due = rng.below(channel.period)
    while due < run_time {
      taken = due + rng.below(jitter)
      is_off = channel == :red and off_at <= taken < on_at
      if not rng.chance(0.1) and not is_off {
        events.push(Event { at: taken + channel.delay, channel, action: :arrival(taken) })
      }

      due += channel.period
    }
  }

  // The pause has to wait until the last frame has had time to arrive. If the channel is on
  // again by then, it's too late to resume it, so the pause is given its end.
  pause_at = off_at + Channel.red.delay
  if on_at <= pause_at {
    events.push(Event { at: pause_at, channel: :red, action: :pause_until(on_at) })
  } else {
    events.push(Event { at: pause_at, channel: :red, action: :pause })
    events.push(Event { at: on_at, channel: :red, action: :resume })
  }

  events.sorted_by(event => event.at)
}

fn ms(microseconds: Int) -> Text { (F64(microseconds) / 1000.0).to_fixed(1).pad_start(5) }
