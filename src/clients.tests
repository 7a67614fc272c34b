// A sender and a producer for scenes. They follow PROTOCOL.md, and share no code with the server.
import sha256
import server/scenarios { udp_connect_to, write_bytes }
import ./singer { Voice }

pub const sender_key = "the-sender's-own-key"
pub const producer_key = "the-producer's-own-key"

pub type Client { name: Text, mark: u8, key: Text, epoch: u64 = 0, sequence: u64 = 0 }

pub fn sender(name: Str = "sender") -> Client { Client { name, mark: 'S', key: sender_key } }

pub fn producer(name: Str = "producer") -> Client { Client { name, mark: 'P', key: producer_key } }

pub fn forger(mark: u8, key: Str) -> Client { Client { name: "forger", mark, key } }

fn Client.tag(self, message: [u8]) -> List<u8> { copy sha256.hmac_bytes(@key, message)[..16] }

pub fn Client.seal(edit self, body: [u8]) -> List<u8> {
  @sequence += 1
  @seal_with(@sequence, body)
}

pub fn Client.seal_with(self, sequence: u64, body: [u8]) -> List<u8> {
  message = concat([[@mark], @epoch.be_bytes(), sequence.be_bytes(), body])
  message + @tag(message)
}

// Sends a datagram, and returns the next one that arrives, or nothing.
pub fn Client.exchange(self, datagram: [u8], timeout: Duration = 1s) -> List<u8> {
  udp_connect_to(@name, 8090)
  write_bytes(@name, datagram, timeout).bytes()
}

// Returns the body of the reply, which is empty if the server doesn't answer.
pub fn Client.ask_for_bytes(edit self, request: Str) -> List<u8> {
  loop {
    datagram = @seal(request)
    var reply = @exchange(datagram)
    while not reply.is_empty() and not @is_reply_to(datagram, reply) { reply = @exchange([]) }
    if reply.is_empty() { return [] }

    @epoch = reply.be64(1) else panic("a reply has an epoch")
    @sequence = reply.be64(9) else panic("a reply has a sequence number")
    body = reply[17..reply.size - 16]
    if not body.is_empty() { return copy body }
  }
}

fn Client.is_reply_to(self, request: [u8], reply: [u8]) -> Bool {
  expect reply[0] == 'R' and reply.size <= 1232
  reply.last_items(16) == @tag(concat([reply[..reply.size - 16], request.last_items(16)]))
}

pub fn Client.ask(edit self, request: Str) -> Text { @ask_for_bytes(request).utf8_lossy() }

pub fn Client.expect_ok(edit self, requests: [Str]) {
  for request in requests { expect "{request}: {@ask(request)}" == "{request}: ok" }
}

// Sends audio, which gets no reply, and allows time for it to be saved.
pub fn Client.send(edit self, body: [u8]) { _ = @exchange(@seal(body), timeout: 30ms) }

pub fn Client.sing(edit self, layer: Str, take_id: Int, blocks: [Int], voice: Voice = Voice {}) {
  for block in blocks { @send(voice.piece(layer, take_id, block)) }
}

// Begins a mono take, sings the upper bits of the blocks that are `heard` live, and ends it. By
// default it has four blocks, and all are heard.
pub fn Client.record(
  edit self,
  take_id: Int,
  frames: Int = 1500,
  heard: List<Int>? = none,
  voice: Voice = Voice {},
) {
  @expect_ok(["begin {take_id} 48000 1 {voice.live_bits} 100000"])
  @sing("upper", take_id, heard else List.filled_by(frames.ceil_div(384), block => block), voice)
  @expect_ok(["end {take_id} {frames}"])
}

// Polls, and returns each piece that's requested, as its layer, take and block.
pub fn Client.poll(edit self, capacity: Int) -> List<(Text, Int, Int)> {
  reply = @ask("poll {capacity}")
  var pieces = List<(Text, Int, Int)>()
  for line in (reply.strip_prefix("ok\n") else "").lines() {
    words = line.replace("-", " ")
    [layer, take_id, start, end] = words.words().list()[..] else panic("a run has three words")
    for block in number(start)..number(end) { pieces.push((layer, number(take_id), block)) }
  }

  pieces
}

fn number(word: Str) -> Int { word.to_int() else panic("it isn't a number") }
