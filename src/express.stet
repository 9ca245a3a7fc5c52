// Packets whose way through the label tables is already known, and so only have to wait until they
// arrive.
//
// Time is divided into pages, which form a ring. A parcel is added to the end of its page, and a
// page is put in order when the clock reaches it. Times here are in microseconds.

import ./event { Event, EventKind }
import ./paths { PathId }
import ./topology { Router }

const page_bits = 10
const page_time = 1 << page_bits

// The ring grows to about 4 s at most. Slower packets have to go hop by hop.
const max_pages = 4096

const end_of_time = Duration.from_seconds(Int.max_value()).micros()

pub type Transit = u32 where it < max_pages * page_time

// A parcel whose number is this far past its page's first has to go hop by hop.
const number_span = 1 << (32 - page_bits)

// `packed` has its number, counting from its page's first, above its time within the page.
type Parcel { path: PathId, destination: Router, packed: u32 }

fn Parcel.offset(self) -> u32 { @packed & (page_time - 1) }

type Page { first_number: Int = 0, parcels: List<Parcel> = [] }

fn Page.number_of(self, parcel: Parcel) -> Int { @first_number + (parcel.packed >> page_bits) }

// A parcel that hasn't arrived yet, with its number and time in full.
pub data ExpressPacket { number: Int, path: PathId, arrives: Duration }

fn Page.describe(self, page_number: Int, parcel: Parcel) -> ExpressPacket {
  arrives = (page_number * page_time + parcel.offset()) * 1us
  ExpressPacket { number: @number_of(parcel), path: parcel.path, arrives }
}

pub type Express {
  ring: List<Page> = [Page {}],  // The pages after the open one. Its size is a power of two.
  last_number: Int = 0,          // No later page has parcels.

  // The page that the clock is in.
  open_number: Int = 0,
  open: Page = Page {},
  order: List<u32> = [],  // Positions in it, by time and then by number.
  delivered: Size = 0,    // How much of `order` is done.
}

pub fn Express.new() -> Express { Express {} }

// Makes room for parcels that take this long, or returns none if that's too long.
pub fn Express.prepare_for(edit self, transit: Int) -> Transit? {
  // A trip can begin at the end of a page, and mustn't come all the way around the ring to it.
  claim (result is not none) == (transit < (max_pages - 1) * page_time)
  claim if result is some(prepared) {
    prepared == transit and page_time - 1 + transit < @ring.size * page_time
  }

  pages = (transit >> page_bits) + 2
  if pages > max_pages { return none }

  while @ring.size < pages {
    size = @ring.size
    @ring.grow_by(size, Page {})
    for page in @open_number..@open_number + size { @ring.swap(page % size, page % (2 * size)) }
  }

  u32(transit)
}

// Returns false if the packet has to go hop by hop. Its transit has to have been prepared for, and
// numbers have to rise from one call to the next.
pub inline fn Express.add(edit self, arrives: Int, number: Int, path: PathId, to: Router) -> Bool {
  page_number = arrives >> page_bits
  if page_number == @open_number or arrives >= end_of_time { return false }

  edit page = @ring[page_number & (@ring.size - 1)]
  if page.parcels.is_empty() {
    page.first_number = number
    @last_number = max(@last_number, page_number)
  }

  later = number - page.first_number
  if not 0 <= later < number_span { return false }

  packed = u32((later << page_bits) | (arrives & (page_time - 1)))
  page.parcels.push(Parcel { path, destination: to, packed })
  true
}

fn Express.page(self, number: Int) -> edit Page { @ring[number & (@ring.size - 1)] }

// No more than this many parcels arrive by then.
pub fn Express.most_due(self, time: Int) -> Int {
  var count = @order.size - @delivered
  for number in @open_number + 1..=min(time >> page_bits, @last_number) {
    count += @page(number).parcels.size
  }

  count
}

// Delivers, in order, the parcels that come before a packet with this time and number.
pub fn Express.deliver_before(edit self, time: Int, number: Int, edit events: List<Event>) {
  last = time >> page_bits
  while @open_number < last {
    @deliver(@order.size - @delivered, edit events)

    var next = @open_number + 1
    while next < min(last, @last_number) and @page(next).parcels.is_empty() { next += 1 }
    @turn_to(if next <= @last_number { next } else { last })
  }

  end = (u32(time & (page_time - 1)), number)
  count = @order[@delivered..].partition_point(at => {
    parcel = @open.parcels[at]
    (parcel.offset(), @open.number_of(parcel)) < end
  })

  @deliver(count, edit events)
}

fn Express.deliver(edit self, count: Int, edit events: List<Event>) {
  start = @open_number * page_time * 1us
  for at in @order[@delivered..@delivered + count] {
    parcel = @open.parcels[at]
    kind = EventKind.delivered(@open.number_of(parcel), parcel.destination)
    events.push(Event { at: start + parcel.offset() * 1us, path: parcel.path, kind })
  }

  @delivered += count
}

fn Express.turn_to(edit self, number: Int) {
  @open_number = number
  @open = replace(edit @page(number), Page {})
  @sort_open()
}

// The parcels of any one time are already in order, so this only has to be stable.
fn Express.sort_open(edit self) {
  count = @open.parcels.size
  @delivered = 0
  @order.truncate(count)
  @order.grow_to(count, 0)
  if count < 24 {
    for at, edit position in @order { position = u32(at) }
    @order.sort_by(at => @open.parcels[at].offset())
  } else {
    sort_by_counting(@open.parcels, edit @order)
  }
}

fn sort_by_counting(parcels: [Parcel], edit order: [u32]) {
  var places = [u32(0); page_time], total: u32 = 0
  for parcel in parcels { places[parcel.offset()] += 1 }
  for edit place in places { total += replace(edit place, total) }
  for at, parcel in parcels {
    order[places[parcel.offset()]] = u32(at)
    places[parcel.offset()] += 1
  }
}

// When the last parcel arrives, or none if there are none.
pub fn Express.last_arrival(self) -> Duration? {
  for number in reverse @open_number + 1..=@last_number {
    if @page(number).parcels.max_by(each => each.offset()) is some(parcel) {
      return @page(number).describe(number, parcel).arrives
    }
  }

  @open.describe(@open_number, @open.parcels[try @order[@delivered..].last()]).arrives
}

// The packets of the paths that match.
pub fn Express.find_all(self, matches: fn(PathId) -> Bool) -> List<ExpressPacket> {
  var found = List<ExpressPacket>()
  for at in @order[@delivered..] {
    parcel = @open.parcels[at]
    if matches(parcel.path) { found.push(@open.describe(@open_number, parcel)) }
  }

  for number in @open_number + 1..=@last_number {
    for parcel in @page(number).parcels {
      if matches(parcel.path) { found.push(@page(number).describe(number, parcel)) }
    }
  }

  found
}

// Like `find_all`, but removes them too.
pub fn Express.remove_all(edit self, matches: fn(PathId) -> Bool) -> List<ExpressPacket> {
  var removed = List<ExpressPacket>()
  @open.parcels = @order[@delivered..].map(at => @open.parcels[at])
  @open.remove_all(@open_number, edit removed, matches)
  @sort_open()

  for number in @open_number + 1..=@last_number {
    @page(number).remove_all(number, edit removed, matches)
  }

  removed
}

fn Page.remove_all(
  edit self,
  number: Int,
  edit removed: List<ExpressPacket>,
  matches: fn(PathId) -> Bool,
) {
  var kept = 0
  for at in 0..@parcels.size {
    parcel = @parcels[at]
    if matches(parcel.path) {
      removed.push(@describe(number, parcel))
    } else {
      @parcels[kept] = parcel
      kept += 1
    }
  }

  @parcels.truncate(kept)
}
