# Reviews

## 2027-01-09, at 563efe6
Four bugs, all seen through client/studio.py. I found none in the server by itself.

### Bugs, worst first
Each starts on a new server, and the files are mono at 48 kHz.

1. **`send` says that a file may be erased when its header is unfinished and its audio wasn't sent.**
   - Input: `send 2000000 take.wav`, where the `data` chunk gives its size as 0 and 96,000 frames follow, as a recorder leaves a file when it crashes.
   - Right: send the audio, or refuse the file. SPEC.md allows erasure only for stored or rejected material.
   - Seen: `take N may be erased`, exit 0 and no warning. `takes` has it `finished` with 0 frames. With a size of 24,000 frames in the header, it said the same with a quarter of the audio stored.
2. **A WAV file with 24-bit samples in four bytes each is stored as noise, and called exact.**
   - Input: `send 2000000 tone.wav`, with 48,000 frames of a 440 Hz tone. The header has format 1, 24 bits and a block align of 4, which is ALSA's S24_LE layout. The samples begin 0, 230256, 459748.
   - Right: a take of those 48,000 samples, or a refusal, as for other layouts that the client can't read. SPEC.md has kept takes exact before they're erased.
   - Seen: `take 1 may be erased` and exit 0. `takes` gives `1 finished 48000 1 12 64000 167 167`. `hear 1` prints `0-64000 exact`, and its samples begin 0, -8163328, -1835005.
3. **After an interrupted take, a new take waits minutes on an idle link.**
   - Input: `send 130000 long.wav`, of three minutes, killed just after the take ends. Then `send 130000 short.wav`, of one second, with no passage listed.
   - Right: about the 2 seconds that it takes on a new server. This run can supply nothing of take 1, and SPEC.md has spare capacity used to collect what's kept.
   - Seen: `take 2 may be erased` came after 124 seconds, which is as long as sending take 1's lower bits would have taken. None were sent, and after 10 seconds take 2 had no exact block. At that rate, an hour's take would hold up the next for 40 minutes.
4. **On a far or lossy link, collecting takes up to four times what README.md says.**
   - Input: `send 130000 take.wav`, of 30 seconds, through test/far_link.py, and `left` as the take ends.
   - Right: README.md says that the singer must stay for about BYTES + AHEAD over the capacity beyond the reserve, which is 20 to 23 seconds here. A remote singer on a poor link is whom SPEC.md is for.
   - Seen: the times below until `finished`. The relay limits no rate, so the spare capacity went unused.

     | Round trip | Loss each way | Seconds |
     |-|-|-|
     | none | none | 21 |
     | 100 ms | 2% | 34 |
     | 200 ms | 2% | 56 |
     | 300 ms | none | 72 |
     | 300 ms | 2% | 80 |
     | 40 ms | 10% | 78 |

### For the owner to decide
README.md or NOTES.md allows each of these. I tried them, and they could hurt a user.

- **Should a `send` that sings nothing cut an interrupted take short?** I killed `send` 2 seconds into a 10-second file. `send 130000 typo.wav` then failed for want of that file, but had already ended the take at 94,464 frames, for good. `resume` with the whole file printed `may be erased`, with no word of the 8 seconds that the studio doesn't have.
- **Should a second `send` be refused while the first is still collecting?** It's a natural way to sing the next take. Both takes became `stuck`, and both commands were still waiting, with no warning, 45 seconds later. Killing them and resuming both takes mended it.
- **Should audio that the studio's disk has damaged still be erasable?** With 4 kB of a stored file overwritten, `report` said `finished` and `erasable` listed the whole take, even after `master` had failed on it. `wanted` gave 0, so the sender's good copy is never asked for. The log names the damage, but the client says that the server is down or the key is wrong.
- **Should the producer be able to end a take whose sender never comes back?** Until it's ended, it can be heard but not cut, so it can't be in a master.
- **Should the sender be able to replace a wrong first piece?** Its block stayed `stuck` after both right pieces came. And a block with nothing stored became exact and erasable from a wrong copy.
- **NOTES.md's question about `trim` and crossfades** is still open. Keeping both sides is what SPEC.md needs for a passage to finish.

### Tried, and found right
- 1,440 drawn `passage`, `reject` and `trim` requests on the built server, against a model of my own, with kills between rounds. They had mono and stereo, 1 to 23 live bits, one-frame takes, full-scale samples and odd names. Every acceptance, `erasable` and master agreed.
- Live takes at 192 kHz stereo, beside the collection of a million-block take with 50,000 gaps, and beside bursts of the smallest pieces. No live piece was lost, and no poll took over 32 ms.
- A second server on the same data folder, a folder reached through a link, a copy of an idle server's folder, a journal cut in half, and a folder replaced while in use. Each worked, or was refused with a clear message.

### What's called proved
In a scratch copy, I made three slips at once, and `stet prove` still passed all 138 claims. The program has none of them.
- `begin` ends the take that's live, which releases its reserve. README.md called that proved impossible.
- `drop` removes a second passage too, whose audio a trim would then reject.
- The producer may `poll`, and so use up the sender's allowance.
