type Step = set(u8, List<u8>) | interrupt(u8) | advance(u8)

// Times are coarse, so that there are many ties, and some are beyond the wheel.
fn micros(n: u8) -> u32 { u32(n % 7) * 4096 }

test "timers go off as they would from a plain list" (steps: List<Step>) {
  var timers = Timers.new(), model = List<(Timer, TimerId, Bool)>(), now = 0s
  for number, step in List.filled_by(10, n => Step.set(u8(n), [])) + steps {
    match step {
      :set(wait, more) => {
        (at, path, waits) = (now + micros(wait) * 1us, PathId(u64(number)), more.map(micros))
        model.push(
          (Timer { at, path, task: :install, waits }, timers.set(at, path, :install, waits), false)
        )
      }
      :interrupt(n) => if edit model.get(n % 12) is some(entry) {
        timers.interrupt(entry.1)
        entry.2 = true
      }
      :advance(wait) => {
        now += micros(wait) * 1us
        while model.find_min_by(entry => entry.0.at) is some(first) and model[first].0.at <= now {
          var entry = model.remove(first)
          if not entry.2 and entry.0.waits.pop() is some(next) {
            entry.0.at += next * 1us
            model.push(entry)
          } else {
            expect timers.pop_due(now, (_, _) => {}) == entry.0
          }
        }

        expect timers.pop_due(now, (_, _) => {}) is none
      }
    }

    expect timers.next_time() == model.map(entry => entry.0.at).min()
  }
}
