# Notes

## Rules that must always hold
1. Fetching old material never takes capacity that's reserved for the live take, and that reserve lasts until that take ends. Nor does collecting old material, damaged or not, or hearing or asking, cost the live take any audio, in the sender's uplink or in the server. README.md's limits say where the shortest uplink queue has fallen short of that.
2. A passage is called finished only when every sample in it is exact, on both sides of each crossfade: the take that fades out and the take that fades in.
3. The sender is only told to erase what's exact and synced to the studio's disk, or what the producer rejected. For a file, that means every sample in it, as it was when read. A permission to erase is never taken back, even if the disk damages that audio later.
4. A rejection is final, and never takes anything that a listed passage needs.
5. Audio is exact only if it matches its checksum. What's stored is only ever replaced by the exact block that it's part of, and that never changes, whatever arrives later.
6. Everything that's kept becomes exact in the end, and the producer's list comes first. The exception is a block that counts as lost, because the sender said `lost` or sent a piece that disagrees with the first one stored, or because the studio's disk has damaged it.
7. Only the sender can supply audio, and only the producer can choose, reject or hear it.
8. `resume` never sends a block that differs from what was sung. Takes have no identity beyond their numbers, so this rests on each data folder having its own keys, which is up to whoever runs the studio.
9. Whatever an audition calls `exact` is, sample for sample, what that revision's master has or will have.
10. Hearing and asking change nothing that's stored or requested.
11. A saved file never mixes two edits.
12. A trim happens whole or not at all, even if the server is killed. It changes no other take, and no audio that's stored.
13. A break in the network of under 30 seconds never ends a take early.

## Other rules
### The server
- A take whose sender never comes back stays live.
- A take's lost packets are requested only once it has ended, and only then can any of it be rejected.
- Passages with the same priority are collected in the order of their names. What no passage uses comes last, by its take's number. Within each of those, dropouts are requested before lower bits.
- A trim's limit of 1,024 runs goes by what the take would be left with, so earlier rejections that it joins up count as one.
- Audio that arrives as the server stops, or faster than it can be saved, is dropped and requested later. So is a piece whose block can't be read in time.
- Pieces that disagree get at most one line of the log a second. It names up to eight blocks, and then says `and more`. Each piece for a damaged block gets a line of its own.
- If the studio's disk damages audio that's exact, `listen`, `audition` and `master` say `down` for it.
- A block that seemed damaged and can be read again stops counting as lost, even if the sender had said `lost` too.
- `begin` and `poll` get `down` whenever the store turns audio away, whether a file is damaged or the disk fails to sync, and even during a take. A full disk doesn't make `poll` say `down`.
- An announcement may quote and escape a name that has punctuation, as in `finished: "it's", revision 4`. After a restart, every finished passage is announced again.

### The client
- A 24-bit file whose samples take four bytes each is refused. If a file was cut short within a frame, that part of a frame doesn't count as audio.
- If `send` can't save a take's record, it warns and sings the take anyway.
- `send` waits for a take of its own that's stuck, until it's found or rejected.
- To `resume`, a file can't be checked if its take's record is missing or damaged, or doesn't fit the take, or if the file has another rate or number of channels. Any other file is checked block by block and supplies what it can, even if no block matches or `send` would refuse it for holding more audio than its header says.
- `resume` refuses a take that's named twice.
- The 32 seconds that a command waits for an answer apply to looking up the server's name too, unless it's told that there's no such name. They also apply to each part of the audio for `master`, `audition` and `hear`, which write nothing if they give up.
- A passage that's too long for a WAV file, at 4 GiB, is refused before any is fetched.
- `audition` and `hear` save each part as it was when it was fetched, and print their lines once the file is saved. A take with no frames gives an empty WAV file and no lines.
