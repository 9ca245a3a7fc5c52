type Step = add(u16, u8) | advance(u16) | remove(u8)

test "parcels come out as they would from a sorted list" (steps: List<Step>) {
  var express = Express.new(), model = List<Event>(), now = 0, number = 0
  for step in steps {
    match step {
      :add(transit, count) => for n in 0..count % 40 {
        (arrives, path) = (now + transit + n % 3, PathId(u64(n % 4)))
        expect express.prepare_for(arrives - now) is not none
        is_added = express.add(arrives, number, path, Router(7))
        expect is_added == (arrives / page_time > now / page_time)
        if not is_added { continue }

        model.push(Event { at: arrives * 1us, path, kind: :delivered(number, Router(7)) })
        number += 1
      }
      :advance(wait) => {
        now += wait
        var events = List<Event>()
        express.deliver_before(now, number, edit events)
        expect events == model.filter(event => event.at <= now * 1us).sorted_by(event => event.at)
        model.retain(event => event.at > now * 1us)
      }
      :remove(n) => {
        gone = PathId(n % 4)
        found = express.find_all(path => path == gone)
        expect express.remove_all(path => path == gone) == found
        expect found.map(each => each.arrives).sorted()
          == model.filter(event => event.path == gone).map(event => event.at).sorted()
        model.retain(event => event.path != gone)
      }
    }

    expect express.last_arrival() == model.map(event => event.at).max()
  }
}

test "a page refuses a number that it couldn't give back" {
  var express = Express.new(), events = List<Event>()
  _ = express.prepare_for(5000)
  numbers = [1 << 40, (1 << 40) + number_span - 1, (1 << 40) + number_span]
  expect numbers.map(number => express.add(5000, number, PathId(0), Router(1)))
    == [true, true, false]

  express.deliver_before(5001, 0, edit events)
  expect events.map(event => event.kind)
    == [:delivered(numbers[0], Router(1)), :delivered(numbers[1], Router(1))]
}
