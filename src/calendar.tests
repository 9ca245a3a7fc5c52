type Step = add(u16) | advance(u16)

test "a calendar gives out the same items as a plain list" (steps: List<Step>) {
  var calendar = Calendar<Duration>.new(), model = List<Duration>()
  for step in steps {
    match step {
      :add(wait) => {
        time = calendar.now + Int(wait) * 1us
        calendar.add(time, time)
        model.push(time)
      }
      :advance(wait) => {
        now = calendar.now + Int(wait) * 1us
        var out = List<Duration>()
        calendar.advance_to(now, edit out)
        for time in out.filter(each => each > now) { calendar.add(time, time) }

        expect out.filter(time => time <= now).sorted()
          == model.filter(time => time <= now).sorted()
        model.retain(time => time > now)
      }
    }

    expect calendar.latest(time => time) == model.max()
  }
}
