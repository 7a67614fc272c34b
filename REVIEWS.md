# Reviews

## 2027-01-09, at 563efe6
Four bugs, all seen through client/studio.py. I found none in the server by itself.

### Bugs, worst first
Each starts on a new server, and the files are mono at 48 kHz.

1. **`send` says that a file may be erased when its header is unfinished and its audio wasn't sent.**
   - Input: `send 2000000 take.wav`, where the `data` chunk gives its size as 0 and 96,000 frames follow, as a recorder leaves a file when it crashes.
   - Right: send the audio, or refuse the file. SPEC.md allows erasure only for stored or rejected material.
   - Seen: `take N may be erased`, exit 0 and no warning. `takes` has it `finished` with 0 frames. With a size of 24,000 frames in the header, it said the same with a quarter of the audio stored.
2. **A WAV file with 24-bit samples in four bytes each is stored as noise, and called exact.**
   - Input: `send 2000000 tone.wav`, with 48,000 frames of a 440 Hz tone. The header has format 1, 24 bits and a block align of 4, which is ALSA's S24_LE layout. The samples begin 0, 230256, 459748.
   - Right: a take of those 48,000 samples, or a refusal, as for other layouts that the client can't read. SPEC.md has kept takes exact before they're erased.
   - Seen: `take 1 may be erased` and exit 0. `takes` gives `1 finished 48000 1 12 64000 167 167`. `hear 1` prints `0-64000 exact`, and its samples begin 0, -8163328, -1835005.
3. **After an interrupted take, a new take waits minutes on an idle link.**
   - Input: `send 130000 long.wav`, of three minutes, killed just after the take ends. Then `send 130000 short.wav`, of one second, with no passage listed.
   - Right: about the 2 seconds that it takes on a new server. This run can supply nothing of take 1, and SPEC.md has spare capacity used to collect what's kept.
   - Seen: `take 2 may be erased` came after 124 seconds, which is as long as sending take 1's lower bits would have taken. None were sent, and after 10 seconds take 2 had no exact block. At that rate, an hour's take would hold up the next for 40 minutes.
4. **On a far or lossy link, collecting takes up to four times what README.md says.**
   - Input: `send 130000 take.wav`, of 30 seconds, through test/far_link.py, and `left` as the take ends.
   - Right: README.md says that the singer must stay for about BYTES + AHEAD over the capacity beyond the reserve, which is 20 to 23 seconds here. A remote singer on a poor link is whom SPEC.md is for.
   - Seen: the times below until `finished`. The relay limits no rate, so the spare capacity went unused.

     | Round trip | Loss each way | Seconds |
     |-|-|-|
     | none | none | 21 |
     | 100 ms | 2% | 34 |
     | 200 ms | 2% | 56 |
     | 300 ms | none | 72 |
     | 300 ms | 2% | 80 |
     | 40 ms | 10% | 78 |

### For the owner to decide
README.md or NOTES.md allows each of these. I tried them, and they could hurt a user.

- **Should a `send` that sings nothing cut an interrupted take short?** I killed `send` 2 seconds into a 10-second file. `send 130000 typo.wav` then failed for want of that file, but had already ended the take at 94,464 frames, for good. `resume` with the whole file printed `may be erased`, with no word of the 8 seconds that the studio doesn't have.
- **Should a second `send` be refused while the first is still collecting?** It's a natural way to sing the next take. Both takes became `stuck`, and both commands were still waiting, with no warning, 45 seconds later. Killing them and resuming both takes mended it.
- **Should audio that the studio's disk has damaged still be erasable?** With 4 kB of a stored file overwritten, `report` said `finished` and `erasable` listed the whole take, even after `master` had failed on it. `wanted` gave 0, so the sender's good copy is never asked for. The log names the damage, but the client says that the server is down or the key is wrong.
- **Should the producer be able to end a take whose sender never comes back?** Until it's ended, it can be heard but not cut, so it can't be in a master.
- **Should the sender be able to replace a wrong first piece?** Its block stayed `stuck` after both right pieces came. And a block with nothing stored became exact and erasable from a wrong copy.
- **NOTES.md's question about `trim` and crossfades** is still open. Keeping both sides is what SPEC.md needs for a passage to finish.

### Tried, and found right
- 1,440 drawn `passage`, `reject` and `trim` requests on the built server, against a model of my own, with kills between rounds. They had mono and stereo, 1 to 23 live bits, one-frame takes, full-scale samples and odd names. Every acceptance, `erasable` and master agreed.
- Live takes at 192 kHz stereo, beside the collection of a million-block take with 50,000 gaps, and beside bursts of the smallest pieces. No live piece was lost, and no poll took over 32 ms.
- A second server on the same data folder, a folder reached through a link, a copy of an idle server's folder, a journal cut in half, and a folder replaced while in use. Each worked, or was refused with a clear message.

### What's called proved
In a scratch copy, I made three slips at once, and `stet prove` still passed all 138 claims. The program has none of them.
- `begin` ends the take that's live, which releases its reserve. README.md called that proved impossible.
- `drop` removes a second passage too, whose audio a trim would then reject.
- The producer may `poll`, and so use up the sender's allowance.

## 2027-01-09, second review, at 2923c4e
Four more bugs: one in the server, and three seen through client/studio.py. I looked where the first review didn't, and didn't try its bugs again.

### Bugs, worst first
Each starts on a new server, and the files are mono at 48 kHz unless it says otherwise.

1. **Damage to an old take's rough audio makes the server panic, even in the middle of another take.**
   - Input: `send 1500000 a.wav b.wav`. a.wav is 40 seconds of 192 kHz stereo, which is enough to reach a file in data/store, and b.wav is 60 seconds. As take 2 begins, overwrite 4 kB in the middle of the largest data/store/*.table with zeros. Take 1's blocks there have only their upper bits.
   - Right: the server keeps running, and goes on recording take 2. NOTES.md says that damaged audio makes `listen`, `audition` and `master` say `down`, and its rule 1 keeps old material from harming the live take.
   - Seen: 7 seconds later, the server exited with 101 and `Panic at std/runtime.stet:200 "the task gave up"`, from `State.receive` (src/state.stet:142). The log named no damaged file. Take 2 stopped at 353,280 frames, and `send` exited with 1.
   - A restart doesn't help. With the same damage done while the server was stopped, `resume 5000000 1=a.wav` killed it again after each of two starts, within 2 seconds. So the take can't be collected, though the sender has all of it. An undamaged copy of that folder finished in 6 seconds.
2. **A moment without a network stops a live take.**
   - Input: `send 500000 a.wav b.wav`, of 20 seconds and 1. Two seconds in, `sendto` fails with ENETUNREACH for a moment, as when Wi-Fi drops or the sender's address changes. I simulated that with a preloaded library, and left the client as it is.
   - Right: those pieces are lost and collected later, and the take goes on. PROTOCOL.md lets the sender change its address, and README.md has `send` bear 30 seconds of silence.
   - Seen: after a break of 200 ms or of 1 s, `send` had exited with 1, with take 1 left live and b.wav never sung. After a break of 12 ms, in three runs of three, it printed a traceback, ended take 1 with 18 seconds still to play, and began take 2 at once. The rest of take 1 never went out live. It was collected later, and `send` exited with 0.
3. **Old material costs the live take audio on a link that has just the capacity that was named.**
   - Input: `send 500000 a.wav b.wav`, of 30 seconds each, through a relay that carries 500,000 bytes a second, headers included, and drops what arrives once 50 ms is queued. The round trip is 100 ms, and nothing else is lost.
   - Right: no live piece is lost, since the take needs under a fifth of that link. SPEC.md says that requests for old material never use the live take's capacity, and PROTOCOL.md has the sender put a live piece ahead of them. README.md says that the server can't enforce that, but this sender is the project's own.
   - Seen: take 2 lost 26 of its 3,750 live pieces, and 29 in a second run, which is about one dropout a second. Take 1 lost none, and nor did b.wav when it was sung alone. At 250,000 with that queue, or 130,000 with one of 20 ms, take 2 lost 1 or 2. At 250,000 with a queue of 100 ms, or 500,000 with one of 500 ms, it lost none, but live pieces waited up to 67 ms.
4. **While one producer's client is saving, another gives up and blames the server or the key.**
   - Input: `hear 1 h.wav` of a ten-minute take, over a 40 ms round trip. A second later, `ask report` over a 100 ms round trip. Neither link loses anything.
   - Right: the report, at the latest when `hear` ends. README.md says that the slower client "may be kept waiting until it has finished".
   - Seen: after 30 seconds, `the server is down or unreachable, or the key is wrong`, and exit 1. `hear` went on, and took 75 seconds in all. By itself, that `ask` takes 0.3 seconds.

### For the owner to decide
Nothing rules these out. I tried them, and they could hurt a user.

- **Should `resume` say `may be erased` of a file that isn't that take?** Take 1 was finished, and take 2 was interrupted. `resume 2000000 1=two.wav`, with the wrong number, printed `take 1 may be erased` and exited with 0. No block of two.wav matched take 1's record, and it was the only whole copy of take 2.
- **Should `send` check that the file is still what it read?** I replaced a 3-second file with a 10-second one while it was being sung. It printed `may be erased`, though the studio had none of the file that was then there.
- **Should `send` warn when the live stream doesn't fit the capacity, or send fewer live bits?** A 48 kHz stereo file needs 175,750. On a link of 130,000, as in README.md's example, it lost 23% of its live pieces without a word. With a capacity of 4000, `send` sang a one-second take, and was still waiting in silence at 15 seconds. With 1000000000, it began a take, printed `refused malformed`, and left that take live.
- **Should a save that fails leave the earlier file?** With a limit on file size standing in for a full disk, `master` over a good master exited with 1, and left 100,000 of its 288,044 bytes, under a header that gave 0 frames.

The first review's bug 4 also shows on a link with a short queue and no other loss. Sending 25 seconds of audio at 250,000 took 92 seconds in all, with a 50 ms queue and a 100 ms round trip. The link could have carried it in about 30.

### Tried, and found right
- Killing and stopping the server while it collected a 150,000-block take. Each start took under 0.1 s, and every seventh block that had been erasable, and the last 500, were still exact and right.
- Eight copies of the data folder, made by `cp -a` during a fast collection. Each started, with the finished take intact in every 50th block.
- Writes that failed for 4 seconds of a live take, and a read that took 12 seconds during a collection. Both takes finished.
- Damage to audio that's already exact, followed by six new takes of 100,000 blocks. All finished. The log named the file, and warned that writes will stop in the end, which I didn't reach.
- A data folder written by the build at 0935be1, which has the first saved layout. It opened, could be trimmed, and gave the same master.
- The same file sung twice, through a symbolic link.
