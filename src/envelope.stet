// The signed wrapping of every datagram, which says who sent it and stops it from being replayed.
// A sender's address proves nothing over UDP, and may change in the middle of a session.
import settings { Secret }
import sha256

const header_size = 1 + 8 + 8
const tag_size = 16
pub const overhead = header_size + tag_size

const min_key_size = 16
const reply_mark: u8 = 'R'

pub table Role | mark: u8 {
  sender       | 'S'
  producer     | 'P'
}

// An epoch is drawn at random for each run of the server. Within it, each role numbers its
// requests.
pub data Stamp { epoch: u64, sequence: u64 }

pub type Keyring { sender: Secret, producer: Secret }

// A datagram whose tag was right. Only `Keyring.open` makes one.
pub type Signed {
  pub readonly role: Role,
  pub readonly stamp: Stamp,
  pub readonly body: List<u8>,
  tag: List<u8>,
}

pub fn Keyring.from_settings() -> Keyring {
  sender = checked_key("SENDER_KEY", settings.secret("SENDER_KEY"))
  producer = checked_key("PRODUCER_KEY", settings.secret("PRODUCER_KEY"))
  if sha256.constant_time_eq(sender.expose(), producer.expose()) {
    fail settings.invalid("PRODUCER_KEY", "has to differ from SENDER_KEY")
  }

  Keyring { sender, producer }
}

fn checked_key(name: Literal, take setting: Secret?) -> Secret {
  key = setting else fail settings.invalid(name, "isn't set")
  if key.expose().size < min_key_size {
    fail settings.invalid(name, "needs at least {min_key_size} bytes")
  }

  key
}

spec fn Keyring.tag_of(self, role: Role, message: [u8]) -> [u8] {
  key = if role is :sender { @sender } else { @producer }
  sha256.hmac_of(key.expose(), message)[..16]
}

fn Keyring.tag(self, role: Role, message: [u8]) -> List<u8> {
  claim result == @tag_of(role, message)

  key = match role {
    :sender => @sender.expose()
    :producer => @producer.expose()
  }

  if key.size < min_key_size { panic("the keys were checked at startup") }
  copy sha256.hmac(key, message).to_send()[..tag_size]
}

// Returns none unless the datagram was signed with the key of the role that it names.
pub fn Keyring.open(self, datagram: [u8]) -> Signed? {
  claim if result is some(signed) {
    end = datagram.size - 16
    end >= 17
      and datagram[0] == (if signed.role is :sender { 'S' } else { 'P' })
      and datagram.be64(1) == signed.stamp.epoch
      and datagram.be64(9) == signed.stamp.sequence
      and datagram[17..end] == signed.body
      and datagram[end..] == @tag_of(signed.role, datagram[..end])
  }

  if datagram.size < overhead { return none }
  message = datagram[..datagram.size - tag_size]
  tag = datagram[message.size..]
  role = try Role.all.first_where(role => role.mark == message[0])
  if not sha256.constant_time_eq(@tag(role, message), tag) { return none }

  stamp = Stamp { epoch: try message.be64(1), sequence: try message.be64(9) }
  Signed { role, stamp, body: copy message[header_size..], tag: copy tag }
}

// A reply's tag covers its request's tag, so it can't pass for the reply to another request.
pub fn Keyring.seal_reply(self, request: Signed, stamp: Stamp, body: [u8]) -> List<u8> {
  claim result.size == 17 + body.size + 16 and result[17..17 + body.size] == body

  message = concat([[reply_mark], stamp.epoch.be_bytes(), stamp.sequence.be_bytes(), body])
  message + @tag(request.role, message + request.tag)
}

// Lets a request through only once, and never after a later one from the same role.
pub type ReplayFilter { pub readonly epoch: u64, sender: u64 = 0, producer: u64 = 0 }

pub fn ReplayFilter.new(epoch: u64) -> ReplayFilter { ReplayFilter { epoch } }

pub fn ReplayFilter.latest(self, role: Role) -> Stamp {
  Stamp {
    epoch: @epoch,
    sequence: match role {
      :sender => @sender
      :producer => @producer
    },
  }
}

pub fn ReplayFilter.admit(edit self, role: Role, stamp: Stamp) -> Bool {
  claim result == (stamp.epoch == @epoch and stamp.sequence > old @latest(role).sequence)
  claim every other: Role {
    @latest(other) == if result and other == role { stamp } else { (old self).latest(other) }
  }

  if stamp.epoch != @epoch or stamp.sequence <= @latest(role).sequence { return false }
  match role {
    :sender => @sender = stamp.sequence
    :producer => @producer = stamp.sequence
  }

  true
}
