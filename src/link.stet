// What traffic costs on the sender's link.

// With its IPv6 and UDP headers, this is the 1,280 bytes that any link carries in one packet.
pub const max_datagram_size = 1232

// Bytes a second, up to a gigabit.
pub type Rate = Int where 0 <= it <= 125_000_000
