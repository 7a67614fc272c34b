// One take, and what the studio knows about it.
import server/store
import ./audio { Format, Frames }
import ./refusal { Refusal }

pub type Take {
  pub readonly format: Format,
  pub readonly length: Frames? = none,  // This is none while the take is live.
}

pub Take is store.Row

pub fn Take.new(format: Format) -> Take { Take { format } }

pub fn Take.end(edit self, length: Frames) {
  if @length is some(known) and known != length { fail Refusal.wrong_length }
  if length > audio.max_blocks * @format.block_frames() { fail Refusal.wrong_length }
  @length = length
}
