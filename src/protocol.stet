// Parses the requests that PROTOCOL.md describes.
import ./audio { BlockNumber, Channels, Format, Frames, Layer, LayerBits, SampleRate, TakeId }
import ./blocks { Half, Piece }
import ./envelope { Role }
import ./link { Rate }

// A request that changes what's saved.
pub type Command =
  | begin(take_id: TakeId, format: Format, reserve: Rate)
  | end(take_id: TakeId, length: Frames)

pub type Query = | listen(take_id: TakeId, block: BlockNumber)

pub type Request = command(Command) | query(Query)

// Who may make this request.
pub fn Request.role(self) -> Role {
  match self {
    :command(:begin(_, _, _) | :end(_, _)) => :sender
    :query(:listen(_, _)) => :producer
  }
}

pub fn parse(body: [u8]) -> Request? {
  match (try body.utf8()).words().list() {
    ["begin", id, rate, channels, live_bits, reserve] => {
      format = Format {
        rate: try SampleRate.of(try number(rate)),
        channels: try Channels.of(try number(channels)),
        live_bits: try LayerBits.of(try number(live_bits)),
      }

      :command(:begin(try parse_take_id(id), format, try Rate.of(try number(reserve))))
    }
    ["end", id, length] => :command(:end(try parse_take_id(id), try parse_frames(length)))
    ["listen", id, block] => :query(:listen(try parse_take_id(id), try parse_block(block)))
    else => none
  }
}

pub fn parse_piece(body: [u8]) -> Piece? {
  (header, packed) = body.cut('\n')
  [layer, id, block, checksum] = (try header.utf8()).words().list()[..] else return none
  half = Half {
    layer: try Layer.from_name(layer),
    checksum: try u32.of(try number(checksum)),
    packed: copy try packed,
  }

  Piece { take_id: try parse_take_id(id), block: try parse_block(block), half }
}

fn number(word: Str) -> Int? { word.parse_digits(10) }

fn parse_take_id(word: Str) -> TakeId? { TakeId.of(try number(word)) }

fn parse_frames(word: Str) -> Frames? { Frames.of(try number(word)) }

fn parse_block(word: Str) -> BlockNumber? { BlockNumber.of(try number(word)) }
