// Parses the requests that PROTOCOL.md describes.
import ./audio { BlockNumber, Channels, Format, Frames, Layer, LayerBits, SampleRate, TakeId }
import ./blocks { Half, Piece }
import ./envelope { Role }
import ./link { Rate }
import ./passages { Cut, Name, Priority }
import ./spans { Position, Span }

// A request that changes what's saved.
pub type Command =
  | begin(take_id: TakeId, format: Format, reserve: Rate)
  | end(take_id: TakeId, length: Frames)
  | lost(take_id: TakeId, blocks: Span)
  | found(take_id: TakeId)
  | passage(name: Name, priority: Priority, cuts: List<Cut>)
  | drop(name: Name)
  | reject(take_id: TakeId, frames: Span)
  | trim(take_id: TakeId)

pub type Query =
  | listen(take_id: TakeId, block: BlockNumber)
  | takes(after: Int)
  | master(name: Name, revision: Int, from: Position)
  | audition(name: Name, revision: Int, from: Position)
  | cuts(name: Name)
  | left(name: Name?)
  | report(after: Text)
  | erasable(take_id: TakeId, from: Position)
  | wanted(take_id: TakeId)

pub type Request = command(Command) | query(Query) | poll(capacity: Rate)

pub fn Request.is_open_to(self, role: Role) -> Bool {
  match self {
    :command(:begin(_, _, _) | :end(_, _) | :lost(_, _) | :found(_)) => role is :sender
    :poll(_) | :query(:erasable(_, _) | :wanted(_)) => role is :sender
    :command(:passage(_, _, _) | :drop(_) | :reject(_, _) | :trim(_)) => role is :producer
    :query(:listen(_, _) | :master(_, _, _) | :audition(_, _, _)) => role is :producer
    :query(:report(_) | :cuts(_) | :left(some(_))) => role is :producer
    :query(:takes(_) | :left(none)) => true
  }
}

pub fn parse(body: [u8]) -> Request? {
  // A rejection can't be taken back, so nothing else may be read as one, or as a different one.
  claim if result is some(:command(:reject(take_id, frames))) {
    body.word_list() is [verb, id, range]
      and verb == "reject"
      and id.parse_digits(10) == take_id
      and range.cut('-') is (start, some(end))
      and start.parse_digits(10) == frames.start
      and end.parse_digits(10) == frames.end
  }

  claim if result is some(:command(:trim(take_id))) {
    body.word_list() is [verb, id] and verb == "trim" and id.parse_digits(10) == take_id
  }

  words = (try body.utf8()).words().list()
  match words {
    ["begin", id, rate, channels, live_bits, reserve] => {
      format = Format {
        rate: try SampleRate.of(try number(rate)),
        channels: try Channels.of(try number(channels)),
        live_bits: try LayerBits.of(try number(live_bits)),
      }

      :command(:begin(try parse_take_id(id), format, try Rate.of(try number(reserve))))
    }
    ["end", id, length] => :command(:end(try parse_take_id(id), try parse_frames(length)))
    ["lost", id, range] => {
      (start, end) = try parse_range(range)
      :command(:lost(try parse_take_id(id), Span { start, end }))
    }
    ["found", id] => :command(:found(try parse_take_id(id)))
    ["poll", capacity] => :poll(try Rate.of(try number(capacity)))
    ["passage", name, priority, ..] => :command(
      :passage(try Name.of(name), try Priority.of(try number(priority)), try parse_cuts(words[3..]))
    )
    ["drop", name] => :command(:drop(try Name.of(name)))
    ["reject", id, range] => {
      (start, end) = try parse_range(range)
      :command(:reject(try parse_take_id(id), Span { start, end }))
    }
    ["trim", id] => :command(:trim(try parse_take_id(id)))
    ["erasable", id, from] => :query(:erasable(try parse_take_id(id), try parse_position(from)))
    ["wanted", id] => :query(:wanted(try parse_take_id(id)))
    ["takes"] => :query(:takes(0))
    ["takes", after] => :query(:takes(try number(after)))
    ["report"] => :query(:report(""))
    ["report", after] => :query(:report(after))
    ["cuts", name] => :query(:cuts(try Name.of(name)))
    ["left"] => :query(:left(none))
    ["left", name] => :query(:left(try Name.of(name)))
    ["master", name, revision, from] =>
      :query(:master(try Name.of(name), try number(revision), try parse_position(from)))
    ["audition", name, revision, from] =>
      :query(:audition(try Name.of(name), try number(revision), try parse_position(from)))
    ["listen", id, block] => :query(:listen(try parse_take_id(id), try parse_block(block)))
    else => none
  }
}

// Whether it's meant as a piece, even if it's a bad one.
pub fn is_piece(body: [u8]) -> Bool {
  body.words().first() is some(word) and Layer.all.any(layer => word == layer.name)
}

pub fn parse_piece(body: [u8]) -> Piece? {
  (header, packed) = body.cut('\n')
  [layer, id, block, checksum] = (try header.utf8()).words().list()[..] else return none
  half = Half {
    layer: try Layer.from_name(layer),
    checksum: try u32.of(try number(checksum)),
    packed: copy try packed,
  }

  Piece { take_id: try parse_take_id(id), block: try parse_block(block), half }
}

// Parses words such as `1:0-9600 ~240 2:9600-48000`, where ~240 is a crossfade.
fn parse_cuts(words: [Str]) -> List<Cut>? {
  var cuts = List<Cut>(), fade: Frames? = none
  for word in words {
    if fade is none and word.strip_prefix("~") is some(digits) {
      fade = try parse_frames(digits)
      continue
    }

    (id, range) = word.cut(':')
    (start, end) = try parse_range(try range)
    cuts.push(Cut { take_id: try parse_take_id(id), start, end, fade: fade.take() else 0 })
  }

  if fade is none { cuts } else { none }
}

// Parses START-END, which can't be empty.
fn parse_range(word: Str) -> (Frames, Frames)? {
  (first, second) = word.cut('-')
  start = try parse_frames(first)
  end = try parse_frames(try second)
  if start < end { (start, end) } else { none }
}

fn number(word: Str) -> Int? { word.parse_digits(10) }

fn parse_take_id(word: Str) -> TakeId? { TakeId.of(try number(word)) }

fn parse_frames(word: Str) -> Frames? { Frames.of(try number(word)) }

fn parse_block(word: Str) -> BlockNumber? { BlockNumber.of(try number(word)) }

fn parse_position(word: Str) -> Position? { Position.of(try number(word)) }
