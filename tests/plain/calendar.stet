// Items that each wait for a time, kept so that moving the clock on touches few that aren't due.
//
// This is a radix heap that doesn't put the due items in order. An item is in the bucket numbered
// by the highest bit in which its time differs from the clock's, so a step of the clock that leaves
// the high bits alone leaves their buckets alone too.

pub type Calendar<T: Plain> { pub readonly now: Duration, buckets: List<List<T>> }

pub fn Calendar.new() -> Calendar<T> { Calendar { now: 0s, buckets: List.filled(64, List<T>()) } }

pub fn Calendar.add(edit self, time: Duration, item: T) {
  require time >= @now

  bucket = @bucket_of(time)
  @buckets[bucket].push(item)
}

// Moves the clock on, and moves every item that is due by then to `out`, in no particular order.
// Some later items come out too, and the caller adds those again.
pub fn Calendar.advance_to(edit self, time: Duration, edit out: List<T>) {
  require time >= @now

  last = @bucket_of(time)
  for edit bucket in @buckets[..last + 1] {
    out.extend(bucket)
    bucket.clear()
  }

  @now = time
}

// Removes the items that match, whatever their times.
pub fn Calendar.remove_where(edit self, matches: fn(T) -> Bool) -> List<T> {
  var removed = List<T>()
  for edit bucket in @buckets {
    bucket.retain(item => {
      is_match = matches(item)
      if is_match { removed.push(item) }
      not is_match
    })
  }

  removed
}

// The time of the last item, or none if there are no items.
pub fn Calendar.latest(self, time_of: fn(T) -> Duration) -> Duration? {
  bucket = try @buckets.last_where(items => not items.is_empty())
  time_of(try bucket.max_by(item => time_of(item)))
}

fn Calendar.bucket_of(self, time: Duration) -> Int {
  u64(time.micros() ^ @now.micros()).bit_width()
}
