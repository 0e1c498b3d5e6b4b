// A frequency plan: the transmitters and receivers at one event or site.

const max_hz = 3_000_000_000_000  // The radio spectrum ends at 3 THz.
pub const max_channels = 1_000

pub type Hertz = Int where 0 <= it <= max_hz
pub type Frequency = Int where 1 <= it <= max_hz

pub type Name = Text where is_name(it), "must be 1 to 100 bytes of printable text"

fn is_name(text: Str) -> Bool {
  text.size <= 100 and not text.is_blank() and not text.chars.any(c => c.is_unsafe_to_print())
}

// A transmitter or a receiver. Its band reaches half of its bandwidth to each side of its centre.
pub data Channel { name: Name, centre_hz: Frequency, bandwidth_hz: Hertz }
pub type Channels = List<Channel> where 1 <= it.size <= max_channels

pub data Plan { name: Name, transmitters: Channels, receivers: Channels }

// Returns the channels in order of name, or none if two have the same one. Reports break ties by a
// channel's position, so this keeps them from depending on the order of an upload.
pub fn by_name(channels: Channels) -> Channels? {
  claim if result is some(sorted) {
    is_permutation(sorted, channels)
      and every i in 1..sorted.size { sorted[i - 1].name < sorted[i].name }
  }

  claim (result is not none) == channels.all_distinct(channel => channel.name)

  sorted = channels.sorted_by(channel => channel.name[..])
  for i in 1..sorted.size {
    if sorted[i].name == sorted[i - 1].name { return none }
  }

  sorted
}
