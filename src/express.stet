// Packets whose way through the label tables is already known, and so only have to wait until they
// arrive.
//
// Time is divided into pages, which form a ring. A parcel is added to the end of its page, and a
// page is put in order when the clock reaches it. Times here are in microseconds.

import ./event { Event }
import ./paths { PathId }
import ./topology { Router }

const page_bits = 10
const page_time = 1 << page_bits

// The ring grows to about 4 s at most. Slower packets have to go hop by hop.
const max_pages = 4096

const end_of_time = Duration.from_seconds(Int.max_value()).micros()

// A time within a page.
type Offset = u32 where it < page_time

pub type Parcel { pub number: Int, pub path: PathId, destination: Router, offset: Offset }

pub type Express {
  ring: List<List<Parcel>> = [[]],  // The pages after the open one. Its size is a power of two.
  latest: Int = 0,                  // No parcel arrives after this.

  // The page that the clock is in.
  open_number: Int = 0,
  open: List<Parcel> = [],
  order: List<u32> = [],  // Positions in `open`, by time and then by number.
  delivered: Size = 0,    // How much of `order` is done.
}

pub fn Express.new() -> Express { Express {} }

// Whether a parcel that arrives then can be added.
pub inline fn Express.accepts(self, arrives: Int) -> Bool {
  0 < (arrives >> page_bits) - @open_number < @ring.size and arrives < end_of_time
}

// Makes room for parcels that take this long, or returns false if that's too long.
pub fn Express.prepare_for(edit self, transit: Int) -> Bool {
  pages = (transit >> page_bits) + 2
  if pages > max_pages { return false }

  while @ring.size < pages {
    size = @ring.size
    @ring.grow_by(size, [])
    for page in @open_number..@open_number + size { @ring.swap(page % size, page % (2 * size)) }
  }

  true
}

// Numbers have to rise from one call to the next.
pub inline fn Express.add(edit self, arrives: Int, number: Int, path: PathId, destination: Router) {
  offset = u32(arrives & (page_time - 1))
  @page(arrives >> page_bits).push(Parcel { number, path, destination, offset })
  @latest = max(@latest, arrives)
}

inline fn Express.page(self, number: Int) -> edit List<Parcel> { @ring[number & (@ring.size - 1)] }

// No more than this many parcels arrive by then.
pub fn Express.most_due(self, time: Int) -> Int {
  var count = @order.size - @delivered
  for page in @open_number + 1..=min(time, @latest) >> page_bits { count += @page(page).size }
  count
}

// Delivers, in order, the parcels that come before a packet with this time and number.
pub fn Express.deliver_before(edit self, time: Int, number: Int, edit events: List<Event>) {
  last_page = time >> page_bits
  while @open_number < last_page {
    @deliver(@order.size - @delivered, edit events)
    @turn_to(if @open_number < @latest >> page_bits { @open_number + 1 } else { last_page })
  }

  end = (u32(time & (page_time - 1)), number)
  count = @order[@delivered..].partition_point(at => (@open[at].offset, @open[at].number) < end)
  @deliver(count, edit events)
}

fn Express.deliver(edit self, count: Int, edit events: List<Event>) {
  start = @open_number * page_time * 1us
  for at in @order[@delivered..@delivered + count] {
    Parcel { number, path, destination, offset } = @open[at]
    events.push(Event { at: start + offset * 1us, path, kind: :delivered(number, destination) })
  }

  @delivered += count
}

fn Express.turn_to(edit self, number: Int) {
  @open_number = number
  @open = @page(number).take()
  @sort_open()
}

// The parcels of any one time are already in order, so this only has to be stable.
fn Express.sort_open(edit self) {
  @delivered = 0
  @order.truncate(@open.size)
  @order.grow_to(@open.size, 0)
  if @open.size < 24 {
    for at, edit position in @order { position = u32(at) }
    @order.sort_by(at => @open[at].offset)
  } else {
    sort_by_counting(@open, edit @order)
  }
}

fn sort_by_counting(parcels: [Parcel], edit order: [u32]) {
  var places = [u32(0); page_time], total: u32 = 0
  for parcel in parcels { places[parcel.offset] += 1 }
  for edit place in places { total += replace(edit place, total) }
  for at, parcel in parcels {
    order[places[parcel.offset]] = u32(at)
    places[parcel.offset] += 1
  }
}

// When the last parcel arrives, or none if there are none.
pub fn Express.last_arrival(self) -> Int? {
  for page in reverse @open_number + 1..=@latest >> page_bits {
    if @page(page).max_by(each => each.offset) is some(parcel) { return arrival(page, parcel) }
  }

  arrival(@open_number, @open[try @order[@delivered..].last()])
}

// The parcels of the paths that match, each with its time of arrival.
pub fn Express.find_all(self, matches: fn(PathId) -> Bool) -> List<(Parcel, Int)> {
  var found = List<(Parcel, Int)>()
  for at in @order[@delivered..] {
    if matches(@open[at].path) { found.push((@open[at], arrival(@open_number, @open[at]))) }
  }

  for page in @open_number + 1..=@latest >> page_bits {
    for parcel in @page(page) {
      if matches(parcel.path) { found.push((parcel, arrival(page, parcel))) }
    }
  }

  found
}

// Like `find_all`, but removes them too.
pub fn Express.remove_all(edit self, matches: fn(PathId) -> Bool) -> List<(Parcel, Int)> {
  var removed = List<(Parcel, Int)>()
  @open = @order[@delivered..].map(at => @open[at])
  remove_from(edit @open, @open_number, edit removed, matches)
  @sort_open()

  for page in @open_number + 1..=@latest >> page_bits {
    remove_from(edit @page(page), page, edit removed, matches)
  }

  removed
}

fn remove_from(
  edit parcels: List<Parcel>,
  page: Int,
  edit removed: List<(Parcel, Int)>,
  matches: fn(PathId) -> Bool,
) {
  parcels.retain(parcel => {
    is_match = matches(parcel.path)
    if is_match { removed.push((parcel, arrival(page, parcel))) }
    not is_match
  })
}

fn arrival(page: Int, parcel: Parcel) -> Int { page * page_time + parcel.offset }
