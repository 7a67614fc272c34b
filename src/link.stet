// What traffic costs on the sender's link.
import ./audio { Format, Layer }
import ./envelope

pub const max_packet_size = 1280  // Any IPv6 link carries this much in one packet.
const ip_and_udp_headers = 40 + 8
pub const max_datagram_size = max_packet_size - ip_and_udp_headers

const longest_piece_line = "upper 9999 1048575 4294967295\n".size

pub const max_rate = 125_000_000  // a gigabit

// Kept for the sender's own requests, at all times. It's enough for 30 a second.
pub const control_rate = 4000

pub type Rate = Int where 0 <= it <= max_rate  // in bytes a second
pub type PacketSize = Int where 1 <= it <= max_packet_size

// The most that one piece takes on the link, with all of its headers.
pub fn piece_cost(format: Format, layer: Layer) -> PacketSize {
  ip_and_udp_headers + envelope.overhead + longest_piece_line + format.layer_size(layer)
}

// Whether a rate covers a take's upper bits and the sender's requests, as PROTOCOL.md counts them.
pub spec fn carries_live(rate: Int, format: Format) -> Bool {
  (rate - 4000) * 384 >= format.rate * format.channels * (48 * format.live_bits + 111)
}

// The smallest reserve that carries a live take.
pub fn least_reserve(format: Format) -> Int {
  claim carries_live(result, format) and not carries_live(result - 1, format)

  (piece_cost(format, :upper) * format.rate).ceil_div(format.block_frames()) + control_rate
}

expect least_reserve(Format { rate: 48_000, channels: 1, live_bits: 12 })
  == 125 * (576 + 111) + 4000

expect least_reserve(Format { rate: 44_100, channels: 2, live_bits: 8 }) == 113_696 + 4000
