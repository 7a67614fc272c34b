# The protocol
There are two roles, the *sender* at the singer's end and the *producer*. Both send UDP datagrams of at most 1,232 bytes to the server, which only ever answers, so either can be behind a NAT or change its address.

## The envelope
| Bytes | Field |
|-|-|
| 1 | `S` from the sender, `P` from the producer, or `R` in a reply |
| 8 | epoch, big-endian |
| 8 | sequence number, big-endian |
| any | body |
| 16 | tag: the start of the HMAC-SHA-256 of all the above, under the role's key. For a reply, it's of all the above followed by the request's tag |

A datagram with a wrong tag is ignored. Nothing is encrypted.

A request needs the server's epoch, which changes at each start, and a higher sequence number than its role has used. Otherwise it's *stale*: it isn't carried out, and its reply has an empty body. Every reply carries the epoch and the role's highest sequence number. So a client starts with an epoch of 0, and after an empty reply it adopts the epoch and asks again with a higher number.

If no reply comes, ask again with a new sequence number. Every request is safe to repeat.

A client may have several requests on their way at once. They're answered in the order that they arrive, so one that's overtaken is stale. Keep to a few dozen, since they share the server's socket with the live take.

**A client must never reuse a number or go back,** even in a later run. Otherwise a stranger can answer it with a recorded reply, or an old request that arrives late can undo a new one. So use the time in nanoseconds since 1970, or one more than the highest number that you've sent or seen in a reply, whichever is greater.

## Audio
A sample is 24 bits in two's complement, and a *frame* has one for each channel. A take is divided into *blocks* of 384 samples, with its channels interleaved and its last block padded with zeros. Blocks and frames count from 0, and a take has at most 1,048,576 blocks, which is 2 h 19 min in mono at 48 kHz.

A block has two *layers*. `upper` is the top LIVE_BITS of each sample, and `lower` is the rest. One layer of one block is a *piece*, which the sender sends as this body:

    LAYER TAKE BLOCK CHECKSUM
    the layer's bits, packed with the highest first

CHECKSUM is the CRC-32 of the whole block as a WAV file has it, with three bytes for each sample and the lowest first. A block is *exact* once both layers are stored and together match it.

**The first piece stored for a block stands.** Until the block is exact, a later piece *disagrees* if it has another checksum, repeats the stored layer with other bits, or completes samples that don't match the checksum. It's dropped, and the block counts as lost, just as if the sender had said `lost`. The right piece still makes the block exact, whenever it comes. Pieces for an exact block are ignored.

A piece is also dropped if the studio's disk has damaged what's stored for its block. That block counts as lost too, until it can be read again.

A piece gets no reply, even if it's malformed. It needs the right epoch, but any sequence number will do.

## Capacity
Rates are in bytes a second, on the sender's uplink. A piece counts as its packed bits and 111 bytes more, which covers its first line, the envelope, UDP and IPv6.

Between takes, the *reserve* is 4,000, which is for up to 30 of the sender's requests a second. A take names its own reserve, which has to cover that and its live stream too. For mono at 48 kHz with 12 live bits, that's at least 89,875. It holds until `end`, however long the sender is silent, and across a restart.

Each poll earns the capacity beyond the reserve, for the time since the last poll, and the server requests only as many pieces as have been earned. During a take it earns no more than 1,250,000, so that old material can't swamp the server. It saves up at most 100 ms and one packet, and starts from nothing when the reserve changes. A piece that hasn't come after a second is requested again.

So a sender should:
- poll every 50 to 100 ms, during takes too, which also tells it of a new epoch
- send the pieces that are requested, and always put a live piece ahead of them. One poll may request more than the link can queue, so spread them out at its capacity
- keep each block's checksum from when it was sung, and say `lost` in place of sending a block that no longer matches it
- drop all earlier requests when it sends `begin`, and wait for `ok` before it polls again or sends the take

## Requests
A body is words and decimal numbers, separated by spaces. A reply's first line is one of these:
- `ok`. Any change is on disk. If there's more to say, it follows a newline.
- `refused REASON`. Nothing changed. src/refusal.stet explains the reasons.
- `down`. The disk is full or failing, and a change may or may not have been saved. `begin` and `poll` also get this for as long as the store turns all audio away. Try again later.

### The sender's
| Request | Meaning |
|-|-|
| `begin TAKE RATE CHANNELS LIVE_BITS RESERVE` | Starts a take. The sender numbers them, from 1 to 9999, and one is live at a time. RATE is 8000 to 192000, CHANNELS is 1 or 2, and LIVE_BITS is 1 to 23. RESERVE is the bytes a second to set aside for it. |
| `end TAKE FRAMES` | Ends a take, and gives its length. |
| `poll CAPACITY` | Asks what to send, and says what the link can carry now, up to 125,000,000. The reply has up to 40 lines of `LAYER TAKE START-END`, in blocks, with the most urgent first. |
| `lost TAKE START-END` | Says that the sender can't supply those blocks, as when its copy no longer matches its checksum. They aren't requested again. |
| `found TAKE` | Withdraws every `lost` for that take, including those that came of a piece that disagreed, or of damage. |
| `wanted TAKE` | Gives the number of blocks of an ended take that the server still wants: those that aren't exact, wholly rejected or lost. At 0, whatever can't be erased is lost. |
| `erasable TAKE BLOCK` | Lists the next 64 runs of blocks that the sender may erase, as lines of `START-END`, from the first that ends after BLOCK, which can be the last END of the page before. Each of those blocks is exact and on disk, or has had every frame rejected. The permission is never withdrawn. |

### The producer's
| Request | Meaning |
|-|-|
| `listen TAKE BLOCK` | Gets the best that the studio has of a block, even during the take. The reply has a line that says `missing`, `rough` or `exact`, and then the samples as a WAV file has them. |
| `passage NAME PRIORITY CUTS` | Adds a passage to the list, or replaces it. NAME is up to 32 visible ASCII characters. PRIORITY is 0 to 9999, and lower numbers are collected first. The list holds 256 passages. |
| `drop NAME` | Takes a passage off the list. That doesn't reject its material. |
| `reject TAKE START-END` | Gives up frames of an ended take for good. It's refused if a listed passage needs any of them, and no later passage can use them. A take can have 1,024 separate runs of rejected frames. |
| `trim TAKE` | Rejects every frame of an ended take that no listed passage needs, just as `reject` would, and all at once or not at all. It keeps the cuts, and what their crossfades need beyond them. It goes by the whole list as it stands then, so a later change to the list rejects nothing until the next `trim`, which may be this one asked again. It's refused as `unused` if no listed passage has a cut from that take, and as `too_many` if the take would be left with more than 1,024 runs of rejected frames. |
| `report [AFTER]` | Lists the next 12 passages by name, as lines of `NAME PROGRESS PRIORITY REVISION RATE CHANNELS FRAMES`. PROGRESS is `collecting`, `finished`, or `stuck` if something that it needs counts as lost. REVISION changes when the cuts do. |
| `cuts NAME` | Gives a passage's CUTS on one line, leaving out any `~0`. |
| `left NAME` | Says how much of a passage is still to come, as one line of `MISSING ROUGH LOST BYTES AHEAD`. The first three count the blocks that it needs and that aren't exact, each once. LOST count as lost. Of the others, MISSING lack their upper bits and ROUGH have them. BYTES is what the layers that those two kinds lack would cost, as capacity is counted, whether or not they've been requested. AHEAD is the same cost for the passages that are collected before this one, with each block once, leaving out the blocks that this one needs too. |
| `master NAME REVISION FRAME` | Gets the next 384 samples of a finished passage, or as many as are left, from that frame on and as a WAV file has them. Crossfades are linear. |
| `audition NAME REVISION FRAME` | Gets the frames that `master` would, from the best that's stored now, so it's never refused as `unfinished`. A rough block sounds as it does in `listen`, and one without its upper bits is silence. The samples always follow a line that says `missing`, `rough` or `exact`, for the worst of the blocks that they're made from, on both sides of any crossfade. |

CUTS is up to 32 words of the form `TAKE:START-END`, in frames of takes that have ended and have the same rate and channels. No range includes its END. A word `~N` between two cuts is a crossfade that reaches N frames to each side of their join. So `1:0-9600 ~240 2:9600-48000` needs take 1 up to frame 9840, and take 2 from frame 9360.

### For both
| Request | Meaning |
|-|-|
| `takes [AFTER]` | Lists the next 20 takes, as lines of `TAKE PROGRESS RATE CHANNELS LIVE_BITS FRAMES AUDIBLE EXACT`. PROGRESS is `live`, `collecting`, `stuck`, or `finished` once every frame is exact or rejected. For a live take, FRAMES is how far it has got. AUDIBLE counts the blocks that have their upper bits, and EXACT those that are exact. |
| `left` | Gives the same line as `left NAME`, for all that's kept of the takes that have ended. AHEAD is 0. |
