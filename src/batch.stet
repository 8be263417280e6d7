// What's written to a checker in one go: a line for each listing, and then an empty line.
import ./wire { Listing }

pub type Positive = Int where 1 <= it <= Size.max_items()

// `max_bytes` counts all that's written for a batch, including its line ends.
pub data Limits { max_items: Positive, max_bytes: Positive }

// The bytes that a listing takes up in a batch.
pub fn bytes_for(listing: Listing) -> Size { listing.line.size + 1 }

// Whether a batch may have this many listings, if they take up this many bytes together.
pub fn Limits.allow(self, items: Int, bytes: Int) -> Bool {
  items <= @max_items and bytes < @max_bytes  // The empty line takes the last byte.
}

pub type Batch { pub readonly limits: Limits, pub readonly listings: List<Listing>, used: Int }
  claim @used == @listings.sum(listing => listing.line.size + 1)
  claim @listings.size <= @limits.max_items and @used + 1 <= @limits.max_bytes

pub fn Batch.new(limits: Limits) -> Batch { Batch { limits, listings: [], used: 0 } }

pub fn Batch.has_bytes_for(self, bytes: Size) -> Bool { @limits.allow(1, @used + bytes) }

// Returns false if there's no room for the listing.
pub fn Batch.add(edit self, listing: Listing) -> Bool {
  claim @limits == old @limits
  claim @listings == if result { old @listings + [listing] } else { old @listings }
  claim result
    == old (@listings.size < @limits.max_items
      and @used + listing.line.size + 2 <= @limits.max_bytes)

  used = @used + bytes_for(listing)
  if not @limits.allow(@listings.size + 1, used) { return false }
  @listings.push(listing)
  @used = used
  true
}

pub fn Batch.encode(self) -> Text {
  claim result.size <= @limits.max_bytes

  // The checker sees the very lines that it will be believed about.
  claim result.bytes == @listings.flat_map(listing => listing.line.bytes + ['\n']) + ['\n']

  var text = ""
  for at, listing in @listings {
    invariant text.size == @listings[..at].sum(done => done.line.size + 1)

    text.add(listing.line)
    text.push('\n')
  }

  text.push('\n')
  text
}
