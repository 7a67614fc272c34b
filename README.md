# Live Take to Perfect Master

A UDP server for recording a singer whose connection can't carry full quality in real time. The sender transmits the upper bits of each 24-bit sample live, and keeps the whole recording. The server then uses the link's spare capacity to collect lost packets and lower bits, starting with the passages on the producer's list. It reports when each passage is exact, serves its master, and tells the sender what it may erase.

One server records one sender. [PROTOCOL.md](PROTOCOL.md) has the datagrams and the limits. They're signed but not encrypted, so use a tunnel if the audio has to stay private.

## Running it
Each role has its own key, of at least 16 bytes. Each data folder must have its own keys.

    stet build
    export SENDER_KEY=$(python3 -c 'import secrets; print(secrets.token_hex())')
    export PRODUCER_KEY=$(python3 -c 'import secrets; print(secrets.token_hex())')
    tmp/main --listen 127.0.0.1:9000 --data data &

Once the sender erases a take, the data folder has the only copy, so back it up.

A long, lossy take is hard on the disk, because every save rewrites that take's whole list of gaps, up to 50 times a second. In mono at 48 kHz with 5% of the live pieces lost, the server was measured writing about 1.2 MB/s after five minutes, 7 MB/s after an hour and 16 MB/s after two hours. With about 20% missing, it was 27 MB/s after two hours. The live audio itself is 72 kB/s.

client/studio.py is a small client for both roles. This makes two 24-bit WAV files of three seconds, in mono at 48 kHz, and sings them over a link of 130,000 bytes a second, where the raw audio alone would need 144,000. It then joins them with a crossfade, gives up the rest of the first, and saves the master.

    example/tones.py
    client/studio.py 127.0.0.1:9000 send 130000 first.wav second.wav
    client/studio.py 127.0.0.1:9000 ask 'passage verse 1 1:0-48000 ~480 2:48000-144000'
    client/studio.py 127.0.0.1:9000 ask 'trim 1'
    client/studio.py 127.0.0.1:9000 ask report
    client/studio.py 127.0.0.1:9000 master verse verse.wav

`send` returns when all of its takes may be erased. Make the producer's requests while it's still running to have the verse collected first. The server prints `finished: verse, revision 1` within a second of its becoming exact.

**Which files are sung.** A recorder that crashes can leave more audio in a file than its header says. So whatever follows the audio has to be whole chunks that aren't audio, such as `LIST`: each with a printable name other than `data`, and within the size that the header gives for the file. A header that gives more audio than there is does no harm, and the file is sung to its end. `send` reads all of its files first. If it refuses one or can't read it, it names that file, exits with 1 and changes nothing at the studio.

**What the uplink needs.** Name no more than the capacity that it really has, counting 48 bytes of headers for each datagram. The client spreads old material out at that rate, and holds it back while it reckons that 4 ms is queued. So old material costs the live take nothing if the uplink can queue at least 20 ms, or 2,600 bytes if that's more, as it is below 130,000 bytes a second. Old material takes under half of that queue. The client can't see other traffic on the link.

**If the network goes away,** every command treats what it can't send as lost, and gives up only once it has heard nothing for over 30 seconds. A live take goes on in time, and what was missed is collected later.

## Giving up the rest of a take
`reject 1 48480-144000` gives up those frames of take 1. Once the edit is settled, `trim 1` gives up all of it that no listed passage needs, which is everything but the cuts and both sides of their crossfades. Either is final, so list every passage that you want from a take before you trim it. A take that no passage uses is refused as `unused`, and only `reject` can throw it away.

## Hearing before it's exact
The producer can hear whatever the studio has, and ask how much is still to come.

    client/studio.py 127.0.0.1:9000 hear 2 second-so-far.wav
    client/studio.py 127.0.0.1:9000 audition verse verse-so-far.wav
    client/studio.py 127.0.0.1:9000 ask 'cuts verse'
    client/studio.py 127.0.0.1:9000 ask 'left verse'

- `hear` saves a take, with any rejected audio that has arrived. Missing blocks are silence in their places, so the file's frame numbers are the ones to cut by. A live take goes as far as it had got when the command began.
- `audition` saves a listed passage, finished or not.
- Both print a line such as `384-768 rough` for each run of frames that's `missing`, `rough` or `exact`. That goes by the worst block in each 384 samples. They exit with 0, however rough the audio is.
- If the take or passage doesn't exist, or the passage's cuts change or it's dropped before all is fetched, these two and `master` say so and exit with 1. They then write no file, and leave an existing one as it was.
- `left` gives `MISSING ROUGH LOST BYTES AHEAD`. The singer must stay connected for about BYTES + AHEAD, divided by the link's capacity beyond the reserve, in seconds. With no name, it covers all that's kept of the takes that have ended.

`hear`, `audition` and `master` keep 64 requests on their way at once, and carry on through a restart of the server. Over a 100 ms round trip that loses 2% each way, ten seconds of 48 kHz stereo took under five. They hold the audio in memory until they have it all, which is 1.2 GB for the longest take, and up to twice that for `master`.

All of the producer's clients share one series of sequence numbers. So while one is saving, another that has a slower link or clock may be kept waiting until it has finished.

## Resuming
If `send` is interrupted, or hears nothing for 30 seconds, `resume` supplies its takes from their files, and begins no new one.

    client/studio.py 127.0.0.1:9000 resume 130000 1=first.wav 2=second.wav

- A named take that's still live is ended at the full length of the file that was being sung. One that has ended keeps its length. So resume before the next `send`, which ends a live take where it had got to.
- Whatever was lost of a named take is requested again. Only blocks that are as they were sung are sent, and it says `lost` for the rest, and for other takes' blocks. Another live take is left alone.
- If a take doesn't exist, or its file can't be read or checked, it says which, and exits with 1 before changing anything.
- As each take is finished, it prints `take N may be erased`, but only if the file's audio is just what was sung and the take reaches its end. Otherwise it prints `take N is finished, but keep FILE`, as it does of a file that may hold more than its header says.
- If only lost blocks remain, it prints `take N is stuck` for each such take. It exits when all its takes are done, with 0 if every file may be erased, and otherwise with 1.

**The record.** Before each take begins, `send` saves its format, its length and each block's SHA-256, which come to 3% of the audio's size. They're in `~/.local/state/live-take/ID/TAKE@HOST:PORT`, or under `$XDG_STATE_HOME` if that's set. ID is derived from the sender's key. `resume` uses the take's record for the server's address, or else the take's only record, so the files may be moved, and so may the server. Records are never removed, and you can delete one once its take may be erased. A take with no record can't be resumed.

The record can't detect:
- damage that the file already had when `send` read it
- that it's of another take with the same key, number and format, and at least as many blocks. That can happen if a key is used for a second data folder, or if two senders run at once. Takes have no other identity, which is why each data folder must have its own keys.

It also can't repair anything.

## When the sender's copy is damaged
The server can't know which of two pieces is right, so the first piece stored for a block stands. A later one that disagrees with it is dropped, and the log names its take and block. The block then counts as lost: it isn't requested, and what needs it is `stuck`, until the sender says `found` or sends the right piece. Like `lost`, that's an exception to "everything that's kept becomes exact". It has two limits:

- **A wrong first piece leaves its block stuck,** since the right ones disagree with it. All that the producer can do is cut around it and reject it.
- **A block with nothing stored has only the sender's word.** If its live piece never arrived, a damaged copy with a fresh checksum becomes exact and erasable, with no warning.

## When the studio's disk is damaged
The server stays up, and goes on recording and collecting. A piece for a block whose stored audio can't be read is dropped. The log names its take and block, and the store's file that's at fault. That block counts as lost, so what needs it is `stuck`, and the sender keeps its file. In case the read failed only for a while, the server tries it again after a second, and then after twice as long each time. If it works, the block is collected after all. A restart ends those tries, and `resume` begins them again.

**That doesn't last.** The store can't merge a damaged file with newer ones, so in the end it takes no more audio, even after a restart. With each take being collected during the next, that came about 350,000 blocks after the damage, which is 47 minutes in mono at 48 kHz and 6 in stereo at 192 kHz. It depends on what's being saved, so it may come sooner. Ten seconds after the first piece that it can't save, the server starts to answer `begin` and `poll` with `down`, so `send` and `resume` give up. The producer can still hear and save whatever can be read. And if the damage is to the index at the end of a file, the server won't start again until that's mended.

So when the log says that a file is damaged, act before the next take:
1. Have the singer keep every file. Audio that was exact before the damage still counts as erasable, though it may no longer be readable.
2. Stop the server, copy the file of that name from a backup into the data folder's store/, and start it again. Then `resume` any take that's stuck or was interrupted.
3. If no backup has that file, leave the server running while you save every master and take that you can. Then start a new data folder on a sound disk, with new keys, and send the singer's files again.

## What's proved
These rules are about the server, and the bytes of its replies. Each reply is true of what was saved when the request had its turn.

- **Old material stays out of the reserve.** Every piece that `poll` asks for is paid for, headers included, out of the capacity beyond the reserve. At most 100 ms of that and one packet can be saved up, and a poll that finds a new reserve starts from nothing. During a take, old material gets at most 1,250,000 bytes a second, and nothing if the reserve takes the whole link.
- **The reserve is the live take's.** It's what that take's `begin` named, it's enough for that take's stream, and it holds for as long as the take is live. Only one take is live at a time. That another `begin` is refused, and doesn't end that take, is only tested.
- **Finished means exact.** `report` calls a passage `finished` if and only if all of its cuts, and both sides of each crossfade, are stored as exact. Only such a passage is announced, or has its master served. `takes` calls a take `finished` if and only if it has ended, and every frame is stored as exact or was rejected.
- **Only what's stored or rejected may be erased.** Every frame in the blocks that `erasable` lists is stored as exact, or was rejected. A reply of under 64 lines leaves out no exact or wholly rejected block, from the one that was asked for on. A block that may be erased stays so.
- **Only the producer's `reject` and `trim` reject anything.** `reject` takes just the frames that it names. A rejection is final, and never takes a frame that a listed passage needs.
- **A trim keeps just what the list needs.** It rejects every frame of its take, but for those in a listed passage's cuts or on either side of a crossfade. It always leaves some of that take. It's saved as one change, and alters no other take, no stored audio and nothing on the list.
- **Exact means checked.** A block is saved as exact only if both of its layers were sent, each with the CRC-32 of the samples that are saved. `listen` says `exact` of just those blocks, and gives those samples.
- **Stored audio is never removed.** A layer is only ever replaced by the exact block that it's part of, which has its checksum and every one of its bits. An exact block never changes.
- **A master follows its cuts.** Each of its frames comes from the right frames of the right takes, blended linearly in a crossfade. A cut's two crossfades don't overlap, and the first cut has none before it. That `master` reads only exact blocks is checked on every call.
- **What an audition calls `exact` is what the master has, or will have.** Such a reply, and every reply to `master`, is of the revision that was asked for, and has 384 samples or all that are left. Those samples never change, and a passage whose cuts change gets a revision that's never been used.
- **Who may do what.** A request is carried out only if it's signed with its role's key, in this epoch and with a new sequence number. Only the producer can change the list or hear audio. Only the sender can begin or end a take, or say `lost` or `found`. A piece is accepted only if the sender signed it in this epoch, and no request stores audio.
- **Asking changes nothing.** A request that only asks saves nothing, and only `poll` alters what has been requested.
- **A change is answered with `ok`** only after the store has accepted it.
- **No sum or index in src/ can fail,** short of counting to 2^63. A few stated assumptions, such as that a listed passage's takes exist, are checked as the server runs.

All of these share two limits:
- **They take the sender's word for what was sung.** A take is the length and the samples that the sender gave. So `exact`, `finished` and `erasable` don't show that the studio has all of the sender's file, or that the client read it rightly. Nor can the server check the link's capacity, or make the sender put live pieces ahead of those that it has already asked for.
- **They trust the store's library and the disk.** A new server's data is consistent, and every change keeps it so (src/state_rules.stet). But `finished` and `erasable` go by what was saved, and don't read the audio back, so they won't notice a data folder that's been damaged or edited.

## What's only tested
- That all kept material does become exact, and in the producer's order. A server that never requested anything would keep all the rules above. Over generated sessions, the replies to every change and to `poll`, `report`, `takes`, `wanted`, `left`, `audition` and `erasable` are compared with a frame-by-frame model (src/model.tests).
- That a piece that disagrees is logged and makes its block count as lost, and that the right one still makes it exact. The model gets damaged pieces too.
- That damage on the studio's disk doesn't stop the server or cost the live take any audio, and makes just the blocks that can't be read count as lost, and only for as long as it lasts (test/damaged_disk.py and slow/damaged_take.py). That the server says `down` once it can save no audio, and that a file from a backup mends it (slow/damage_stops_saving.py).
- That old material doesn't cost the live take any audio inside the server, on a slow disk (src/server.tests) or a fast link (slow/fast_link.py).
- That it doesn't on the sender's uplink either, with a queue of 50 ms (test/short_queue.py) or the shortest that's allowed (slow/shortest_queue.py). How much of the queue it takes is measured on drawn links (test/short_queue_drawn.py).
- That hearing and asking don't either, behind a slow disk (src/scenes/reserve.tests) or at full speed in a studio with half a million gaps (slow/busy_producer.py).
- The replies to `cuts` and `left`, and the samples of an audition that's `rough` or `missing`. That it says the right one of those, and does say `exact` when it could.
- That a valid request is accepted, and which reason a refusal gives. Which role may make the requests that neither change nor play anything, such as `poll` and `report`.
- That `passage` and `drop` leave the other passages on the list, which a later `trim` relies on. That `drop`, `lost` and `found` do what they say.
- Which lines a page of `report` or `takes` has, and the rest of each line, such as `stuck`. That a finished passage does get announced, and in what words.
- That the layers join to the very samples that were sung.
- A trim's limit of 1,024 runs, and that a trim that's refused or interrupted leaves nothing half done.
- Parsing, apart from `reject` and `trim`. So the proofs take a poll's capacity, a take's reserve and length, and a passage's cuts as the parser read them.
- That each role's key comes from the right setting, that each start has a new epoch, that the queues between tasks pass on what they're given and nothing else, and that a reply has the right stamp, tag and address.
- That a reply stays true through a crash, a power failure or a full or failing disk. Those are simulated.
- The built server, over a link that loses, repeats and reorders datagrams (test/session.py), and at its limits (test/limits.py and test/trim.py). slow/longest_take.py collects a take of 2 h 19 min, which took under three minutes on loopback and about 160 MB of the server's memory. Saving it took 25 seconds in each of the three ways.
- All of the client, including its command line (test/files.py), recorded replies, late requests and noise (test/hostile_link.py), breaks in the network (test/breaks.py and test/breaks_drawn.py), `hear` and `audition` (test/hearing.py), saving from far away without mixing two edits (test/far_producer.py), and `resume` (test/resume.py). That it never sends a block that differs from what was sung, or lets a file go that the studio hasn't got, is tested on drawn interruptions and damage (test/resume_drawn.py), and that `send` sings all of a file or refuses it on drawn files (test/files_drawn.py).
