# Notes

## Open questions
- **Should audio that the disk damages after it's exact stop being erasable?** Rule 15 would say so, but rule 3 never takes a permission back, and the server doesn't read exact audio again. So it stays erasable, and README.md tells the studio to have the singer keep every file once the log names damage.

## Rules that must always hold
1. Fetching old material never takes capacity that's reserved for the live take. That reserve lasts until that take ends. Nor does collecting old material, damaged or not, cost the live take any audio, in the sender's uplink or in the server.
2. A passage is called finished only when every sample in it is exact, on both sides of each crossfade.
3. The sender is only told to erase what's safe on the studio's disk, or what the producer rejected. Neither a rejection nor a permission to erase is ever taken back.
4. Nothing that a listed passage needs is ever rejected.
5. Audio is exact only if it matches its checksum, and then never changes, whatever arrives later.
6. Everything that's kept becomes exact in the end, and the producer's list comes first. The exception is a block that counts as lost, because the sender said `lost` or sent a piece that disagrees with the first one stored, or because the studio's disk has damaged it.
7. Only the sender can supply audio, and only the producer can choose, reject or hear it.
8. Audio that the studio has stored is only ever replaced by the exact block that it's part of.
9. `resume` never sends a block that differs from what was sung.
10. Each data folder has its own keys. Takes have no identity beyond their numbers, so rule 9 rests on this, and it's up to whoever runs the studio.
11. Whatever an audition calls `exact` is, sample for sample, what that revision's master has or will have.
12. Hearing and asking change nothing that's stored or requested, and never cost the live take any audio.
13. A saved file never mixes two edits.
14. A trim happens whole or not at all, even if the server is killed. It changes no other take, and no audio that's stored.
15. The singer is told that a file may be erased only if every sample in it, as it was when read, is exact at the studio or was rejected.
16. A break in the network of under 30 seconds never ends a take early.

## Other rules
- Capacity beyond the reserve is used during a take, up to ten megabits a second. The sender names each take's reserve, and one that reserves its whole link is asked for nothing until the take ends.
- A passage is a named series of cuts from one or more takes, joined by crossfades. "Both sides" of a crossfade are the take that fades out and the take that fades in.
- All that isn't rejected is kept, and what no passage uses is collected last. A rejection is final.
- `trim` rejects all of an ended take that no listed passage needs at that moment, just as `reject` would, so it keeps what a crossfade needs beyond its cuts. It's refused if no listed passage has a cut from that take.
- A trim's limit of 1,024 runs goes by what the take would be left with, so earlier rejections that it joins up count as one.
- Only the sender ends a take. If it never comes back, the take stays live.
- "Stored" means synced to disk, and exact audio isn't read back. If the studio's disk damages that later, `listen`, `audition` and `master` say `down`, but `report` still says `finished` and the sender may still erase it.
- A take's lost packets are requested only once it has ended, and only then can it be cut or rejected.
- Passages with the same priority are collected in the order of their names. After the list, takes go by number.
- Within a passage, and again within all that no passage uses, dropouts are requested before lower bits.
- Rejected audio that has already arrived stays at the studio. It can be heard, but not used in a passage.
- Audio that arrives as the server stops, or faster than it can be saved, is dropped and requested later.
- Pieces that disagree get at most one line of the log a second. It names up to eight blocks, and then says `and more`.
- Each piece for a damaged block gets a line of the log. One whose block can't be read in time is only dropped, and is requested again.
- A block that seemed damaged and can be read again stops counting as lost, even if the sender had said `lost` too.
- `begin` and `poll` get `down` whenever the store turns audio away, whether a file is damaged or the disk fails to sync, and even during a take. A full disk doesn't make `poll` say `down`.
- An announcement may quote and escape a name that has punctuation, as in `finished: "it's", revision 4`.
- After a restart, every finished passage is announced again.
- A 24-bit file whose samples take four bytes each is refused. If a file was cut short within a frame, that part of a frame doesn't count as audio.
- If `send` can't save a take's record, it warns and sings the take anyway.
- To `resume`, a file can't be checked if its take's record is missing or damaged, or doesn't fit the take, or if the file has another rate or number of channels. Any other file is checked block by block, even if no block matches. So one that may hold more audio than its header says, which `send` would refuse, supplies what it can, and is to be kept.
- `resume` refuses a take that's named twice.
- `send` waits for a take of its own that's stuck, until it's found or rejected. Only `resume` gives up.
- A command gives up after 32 seconds without an answer, so that it can ask again after a break of 30. That includes looking up the server's name, unless it's told that there's no such name.
- The client's `master`, `audition` and `hear` give up, and write nothing, if any part of the audio doesn't come in that time. A passage that's too long for a WAV file, at 4 GiB, is refused before any is fetched.
- `audition` and `hear` save each part as it was when it was fetched, and print their lines once the file is saved. A take with no frames gives an empty WAV file and no lines.
