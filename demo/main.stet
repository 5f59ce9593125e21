// A quarter of a second on a microscope with three cameras. Times are in microseconds.
import framesets { Camera, Frame, FrameSet, Matcher, Reason, Receiver }
import random

// Stands for a driver's handle. With a type like this, the compiler refuses to lose one.
unique type Buffer { number: Int } must finish

table Channel | period: Int | delay: Int {
  brightfield | 5_000       | 1_000
  green       | 20_000      | 6_000
  red         | 33_000      | 14_000
}

const run_time = 250_000
const jitter = 200

// The application's side. It uses each set, and puts buffers back in their drivers' queues.
data Microscope { now: Int = 0, buffers_out: Set<Int> = Set(), reasons: Map<Reason, Int> = Map() }

Microscope is Receiver<Buffer> {
  fn matched(edit self, edit set: FrameSet<Buffer>) {
    frames = Channel.all.map(channel => "{channel.name} {ms(set.time(Int(channel)))}")
    remark = if set.is_forced { " (forced)" } else { "" }
    Console.print("at {ms(@now)} ms: {frames.join(", ")}, spread {ms(set.spread)}{remark}")
  }

  fn give_back(edit self, take frame: Frame<Buffer>, reason: Reason) {
    Buffer { number } = take frame.buffer
    if not @buffers_out.swap_remove(number) { panic("buffer {number} came back twice") }
    @reasons.increment(reason)
  }
}

fn main() {
  cameras =
    Channel.all.map(channel => Camera { capacity: 8, min_interval: channel.period - jitter })
  all_arrivals = simulated_arrivals()
  var microscope = Microscope {}
  var matcher = Matcher<Buffer>.new(cameras, max_spread: 10_000, max_wait: 40_000)

  for number, arrival in all_arrivals {
    // A real program would sleep until the deadline or the next frame, whichever comes first.
    while matcher.deadline() is some(deadline) and deadline < arrival.at {
      microscope.now = deadline
      matcher.expire(deadline, edit microscope)
    }

    microscope.now = arrival.at
    microscope.buffers_out.add(number)
    frame = Frame { camera: Int(arrival.channel), time: arrival.taken, buffer: Buffer { number } }
    matcher.push(frame, edit microscope, now: arrival.at)
  }

  matcher.finish(edit microscope)
  counts = microscope.reasons.map((reason, count) => "{count} {reason.name}")
  Console.print("{all_arrivals.size} frames: {counts.join(", ")}")
  Console.print("{microscope.buffers_out.size} buffers are still out")
}

data Arrival { channel: Channel, taken: Int, at: Int }

// Each camera starts at a time of its own, and drops one frame in ten.
fn simulated_arrivals() -> List<Arrival> {
  var rng = random.new(1), arrivals = List<Arrival>()
  for channel in Channel.all {
    var due = rng.below(channel.period)
    while due < run_time {
      taken = due + rng.below(jitter)
      if not rng.chance(0.1) {
        arrivals.push(Arrival { channel, taken, at: taken + channel.delay })
      }

      due += channel.period
    }
  }

  arrivals.sorted_by(arrival => arrival.at)
}

fn ms(microseconds: Int) -> Text { (F64(microseconds) / 1000.0).to_fixed(1).pad_start(5) }
