# Live Take to Perfect Master

This is a UDP server for a studio that records a remote singer whose connection can't carry full quality in real time. The singer's end sends only the upper bits of each 24-bit sample live, so that the studio can hear the take as it's sung, and it keeps the whole recording. The server then uses the link's spare capacity to collect the lost packets and the lower bits, starting with the passages that the producer has chosen. It reports when each passage is exact, serves its master, and tells the singer what may be erased.

There are two roles, and client/studio.py is a small client for both. The *sender* is at the singer's end, and the *producer* chooses and hears the audio. One server records one sender.

## A first session
You need `stet`, and Python 3.10 or later. Run these commands in one shell, from the top of the checkout. First build the server, give each role a key, and start it.

    stet build
    export SENDER_KEY=$(python3 -c 'import secrets; print(secrets.token_hex())')
    export PRODUCER_KEY=$(python3 -c 'import secrets; print(secrets.token_hex())')
    tmp/main --listen 127.0.0.1:9000 --data data &

The server warns that it has no data yet and knows of no backup. Next, make first.wav and second.wav, which are three seconds of tone each, and sing them as takes 1 and 2. The link is said to carry 130,000 bytes a second, where the raw audio alone would need 144,000.

    example/tones.py
    client/studio.py 127.0.0.1:9000 send 130000 first.wav second.wav

`send` plays each file in real time, and then supplies the rest. After about ten seconds it has printed `take 1 may be erased` and `take 2 may be erased`, and it exits. Now, as the producer, list a passage that joins the two takes with a crossfade, check that it's finished, and save its master as verse.wav.

    client/studio.py 127.0.0.1:9000 ask 'passage verse 1 1:0-48000 ~480 2:48000-144000'
    client/studio.py 127.0.0.1:9000 ask report
    client/studio.py 127.0.0.1:9000 master verse verse.wav

A *passage* is a named series of cuts from takes that have ended. This one is called `verse`, and has priority 1, where lower numbers are collected first. It has the first 48,000 frames of take 1, then a crossfade that reaches 480 frames to each side of the join, and then the rest of take 2.

A *frame* is one sample for each channel, and a take is divided into *blocks* of 384 samples. Each block has two *layers*, its upper bits and its lower bits, and each of those travels as one *piece*. A block is *missing* until its upper bits arrive, *rough* once they have, and *exact* when it has all 24.

In a real session, the producer lists passages while `send` is still running, so that they're collected first. The server prints `finished: verse, revision 1` within a second of the verse becoming exact.

The examples below carry on with this session. When you've finished, stop the server with `kill %1`.

## Hearing before it's exact
The producer can hear whatever the studio has, and ask how much is still to come.

    client/studio.py 127.0.0.1:9000 hear 2 second-so-far.wav
    client/studio.py 127.0.0.1:9000 audition verse verse-so-far.wav
    client/studio.py 127.0.0.1:9000 ask 'cuts verse'
    client/studio.py 127.0.0.1:9000 ask 'left verse'

- `hear` saves a take, with any rejected audio that has arrived. Missing blocks are silence in their places, so the file's frame numbers are the ones to cut by. A live take goes as far as it had got when the command began.
- `audition` saves a listed passage, whether or not it's finished.
- Both print a line such as `384-768 rough` for each run of frames that's `missing`, `rough` or `exact`. That goes by the worst block in each 384 samples. They exit with 0, however rough the audio is.
- If the take or passage doesn't exist, or the passage's cuts change or it's dropped before all is fetched, these two and `master` say so and exit with 1. In those cases they write no file, and leave an existing one as it was.
- `cuts` gives the passage's cuts as they were listed.
- `left` gives `MISSING ROUGH LOST BYTES AHEAD`. The first three count blocks, BYTES is what's still to be sent for this passage, and AHEAD is what will be sent for others first. With no name, it covers all that's kept of the takes that have ended.

On a near, clean link, the singer must stay connected for about (BYTES + AHEAD) / (CAPACITY - 4000) seconds after the last take, where CAPACITY is what `send` was given. On a far or lossy link it takes much longer, as [Limits](#limits) says.

`hear`, `audition` and `master` carry on through a restart of the server. Over a 100 ms round trip that loses 2% each way, ten seconds of 48 kHz stereo took under five to save. They hold the audio in memory until they have it all, which is 1.2 GB for the longest take, and up to twice that for `master`.

## Giving up the rest of a take
The server keeps and collects everything that the producer hasn't rejected. Once the edit is settled, `trim` rejects all of a take that no listed passage needs, which is everything but the cuts and both sides of their crossfades.

    client/studio.py 127.0.0.1:9000 ask 'trim 1'

To give up just some frames, ask `reject 1 48480-144000`. Either is final, and no later passage can use those frames, so list every passage that you want from a take before you trim it. If no passage uses a take, `trim` is refused as `unused`, and only `reject` can throw it away.

## Resuming
If `send` is interrupted or gives up, `resume` supplies its takes from their files, and begins no new one.

    client/studio.py 127.0.0.1:9000 resume 130000 1=first.wav 2=second.wav

- A named take that's still live is ended at the full length of the file that was being sung. One that has ended keeps its length. So resume before the next `send`, which ends a live take where it had got to.
- Whatever was lost of a named take is requested again. `resume` sends only the blocks that are as they were sung. It says that the rest are *lost*, as it does of other takes' blocks, and the server then stops asking for them. Another live take is left alone.
- If a take doesn't exist, or its file can't be read or checked, it says which, and exits with 1 before changing anything.
- As each take is finished, it prints `take N may be erased`, but only if the file's audio is just what was sung and the take reaches its end. Otherwise it prints `take N is finished, but keep FILE`, as it does of a file that may hold more than its header says.
- A take or a passage that needs a lost block is *stuck*. If only lost blocks remain, it prints `take N is stuck` for each such take. It exits when all its takes are done, with 0 if every file may be erased, and otherwise with 1.

`resume` checks each file against a *record*. Before each take begins, `send` saves its format, its length and each block's SHA-256, which come to 3% of the audio's size. They're in `~/.local/state/live-take/ID/TAKE@HOST:PORT`, or under `$XDG_STATE_HOME` if that's set. ID is derived from the sender's key. `resume` uses the take's record for the server's address, or else the take's only record, so the files may be moved, and so may the server. Records are never removed, and you can delete one once its take may be erased. A take with no record can't be resumed.

## Setting up a real studio
**Keys.** Each role has its own key, of at least 16 bytes, and each data folder must have its own keys. The datagrams are signed but not encrypted, so use a tunnel if the audio has to stay private. [PROTOCOL.md](PROTOCOL.md) describes them, with every request and its limits.

**The disk.** Once the singer erases a take, the data folder has the only copy, so back it up. A long, lossy take is hard on the disk, because every save rewrites that take's whole list of gaps, up to 50 times a second. In mono at 48 kHz with 5% of the live pieces lost, the server was measured writing about 1.2 MB/s after five minutes, 7 MB/s after an hour and 16 MB/s after two hours. With about 20% missing, it was 27 MB/s after two hours. The live audio itself is 72 kB/s.

**The files.** `send` takes 24-bit WAV files, in mono or stereo at 8 to 192 kHz. It reads all of them first, and `may be erased` is about each file as it was then. If it refuses one or can't read it, it names that file, exits with 1 and changes nothing at the studio. A recorder that crashes can leave more audio in a file than its header says. So whatever follows the audio has to be whole chunks that aren't audio, such as `LIST`: each with a printable name other than `data`, and within the size that the header gives for the file. A header that gives more audio than there is does no harm, and the file is sung to its end.

**The uplink.** Name no more than the capacity that it really has, counting 48 bytes of headers for each datagram. Each take has a *reserve* for its live stream, which at 48 kHz is 89,875 bytes a second in mono and 175,750 in stereo. Old material uses only what's beyond that. The client spreads it out, and holds it back while it reckons that 4 ms is queued, though it can't see other traffic on the link. The uplink should be able to queue at least 20 ms, or 2,600 bytes if that's more, as it is below 130,000 bytes a second. Old material is meant to take under half of that shortest queue, but at the highest rates the live take may need a longer one.

**Breaks in the network.** Every command treats what it can't send as lost, and gives up once a request has waited 32 seconds for its answer. During a shorter break a live take goes on in time, and what was missed is collected later.

## Limits
- **The time worked out from `left` holds only on a near, clean link.** Where it came to 21 seconds, collecting took 33 over a 100 ms round trip and 79 over 300 ms, with 2% loss.
- **An interrupted take that isn't resumed holds up the next one's collection.** After a one-minute take, at a capacity of 130,000, the delay was 43 seconds.
- **A second `send` while the first is collecting leaves both takes stuck.** Give all the files to one `send`, or wait for it to finish. If it has happened, stop both and resume both takes.
- **A producer's client that's kept waiting by another's save gives up after 32 seconds,** and blames the server or the key. All of the producer's clients share one series of sequence numbers, so one that's saving can shut out another that has a slower link or clock.
- **`send` doesn't check its capacity.** At 4000 it waits in silence, and at 1000000000 it fails and leaves its take live.
- **A save that fails while it's writing spoils an earlier file of that name.** That goes for `master`, `audition` and `hear`.
- **The shortest queue can be too short at the highest rates.** slow/shortest_queue.py's last link, with 192 kHz stereo, lost 7 of 10,000 live pieces once, and none in 16 more runs.

## What's proved
The compiler proves these rules for every input. They're about the server and the bytes of its replies, in the terms of [PROTOCOL.md](PROTOCOL.md). Each reply is true of what was saved when the request had its turn.

- **Old material stays out of the reserve.** Every piece that `poll` asks for is paid for, headers included, out of the capacity beyond the reserve. At most 100 ms of that and one packet can be saved up, and a poll that finds a new reserve starts from nothing. During a take, old material gets at most 1,250,000 bytes a second, and nothing if the reserve takes the whole link.
- **The reserve is the live take's.** It's what that take's `begin` named, it's enough for that take's stream, and it holds for as long as the take is live. Only one take is live at a time. That another `begin` is refused, and doesn't end that take, is only tested.
- **Finished means exact.** `report` calls a passage `finished` if and only if all of its cuts, and both sides of each crossfade, are stored as exact. Only such a passage is announced, or has its master served. `takes` calls a take `finished` if and only if it has ended, and every frame is stored as exact or was rejected.
- **Only what's stored or rejected may be erased.** Every frame in the blocks that `erasable` lists is stored as exact, or was rejected. A reply of under 64 lines leaves out no exact or wholly rejected block, from the one that was asked for on. A block that may be erased stays so.
- **Only the producer's `reject` and `trim` reject anything.** `reject` takes just the frames that it names. A rejection is final, and never takes a frame that a listed passage needs.
- **A trim keeps just what the list needs.** It rejects every frame of its take, but for those in a listed passage's cuts or on either side of a crossfade. It always leaves some of that take. It's saved as one change, and alters no other take, no stored audio and nothing on the list.
- **Exact means checked.** A block is saved as exact only if both of its layers were sent, each with the CRC-32 of the samples that are saved. `listen` says `exact` of just those blocks, and gives those samples.
- **Stored audio is never removed.** A layer is only ever replaced by the exact block that it's part of, which has its checksum and every one of its bits. An exact block never changes.
- **A master follows its cuts.** Each of its frames comes from the right frames of the right takes, blended linearly in a crossfade. A cut's two crossfades don't overlap, and the first cut has none before it. That `master` reads only exact blocks is checked on every call.
- **What an audition calls `exact` is what the master has, or will have.** Such a reply, and every reply to `master`, is of the revision that was asked for, and has 384 samples or all that are left. Those samples never change, and a passage whose cuts change gets a revision that's never been used.
- **Who may do what.** A request is carried out only if it's signed with its role's key, in this epoch and with a new sequence number. Only the producer can change the list or hear audio. Only the sender can begin or end a take, or say `lost` or `found`. A piece is accepted only if the sender signed it in this epoch, and no request stores audio.
- **Asking changes nothing.** A request that only asks saves nothing, and only `poll` alters what has been requested.
- **A change is answered with `ok`** only after the store has accepted it.
- **No sum or index in src/ can fail,** short of counting to 2^63. A few stated assumptions, such as that a listed passage's takes exist, are checked as the server runs.

All of these rest on two things.
- **They take the sender's word for what was sung.** A take is the length and the samples that the sender gave. So `exact`, `finished` and `erasable` don't show that the studio has all of the sender's file, or that the client read it rightly. Nor can the server check the link's capacity, or make the sender put live pieces ahead of those that it has already asked for.
- **They trust the store's library and the disk.** A new server's data is consistent, and every change keeps it so (src/state_rules.stet). But `finished` and `erasable` go by what was saved, and don't read the audio back, so they won't notice a data folder that's been damaged or edited.

## What's only tested
The scenes in src/scenes/ run the server on a simulated network, disk and clock. The scripts in test/ and slow/ run the built server and the client.

- **Kept material becomes exact, in the producer's order,** unless it counts as lost. A server that never requested anything would keep all the rules above. Over generated sessions, the replies to every change and to `poll`, `report`, `takes`, `wanted`, `left`, `audition` and `erasable` are compared with a frame-by-frame model (src/model.tests).
- **The layers join to the very samples that were sung.** A piece that disagrees with the one that's stored is logged and makes its block count as lost, and the right one still makes it exact. The model gets damaged pieces too.
- **Old material costs the live take no audio inside the server,** on a slow disk (src/server.tests) or a fast link (slow/fast_link.py). Nor do hearing and asking, behind a slow disk (src/scenes/reserve.tests) or at full speed in a studio with half a million gaps (slow/busy_producer.py).
- **Old material leaves room for the live take on the sender's uplink.** No live piece is lost with a queue of 50 ms (test/short_queue.py). slow/shortest_queue.py expects the same of the shortest queue, and has failed once, as [Limits](#limits) says. How much of the queue old material takes is measured on drawn links (test/short_queue_drawn.py).
- **A reply stays true through a crash, a power failure or a full or failing disk.** Those are simulated.
- **Damage on the studio's disk doesn't stop the server or cost the live take any audio,** until the store takes no more. It makes just the blocks that can't be read count as lost, and only for as long as it lasts (test/damaged_disk.py and slow/damaged_take.py). The server says `down` once it can save no audio, and a file from a backup mends it (slow/damage_stops_saving.py).
- **A valid request is accepted, and a refusal gives the right reason.** Which role may make the requests that neither change nor play anything, such as `poll` and `report`, is only tested too.
- **Requests are parsed rightly.** That's proved only of `reject` and `trim`, so the proofs take a poll's capacity, a take's reserve and length, and a passage's cuts as the parser read them.
- **`drop`, `lost` and `found` do what they say.** `passage` and `drop` leave the other passages on the list, which a later `trim` relies on. A trim keeps to its limit of 1,024 runs, and one that's refused or interrupted leaves nothing half done.
- **The rest of each reply is right.** That covers `cuts`, `left` and `wanted`, which lines a page of `report` or `takes` has, and the rest of each line, such as `stuck`. An audition says `exact` when it could, and otherwise gives the right one of `rough` and `missing`, with the right samples. A finished passage does get announced, in the words shown above.
- **The server's parts are joined up rightly.** Each role's key comes from the right setting, each start has a new epoch, the queues between tasks pass on what they're given and nothing else, and a reply has the right stamp, tag and address.
- **The built server works** over a link that loses, repeats and reorders datagrams (test/session.py), at its limits (test/limits.py and test/trim.py), and on an earlier version's data (test/older_data.py). slow/longest_take.py collects a take of 2 h 19 min, which took under three minutes on loopback and about 160 MB of the server's memory. Saving it took 25 seconds in each of the three ways.
- **All of the client is only tested.** The tests cover the examples above (test/readme.py), its command line and files (test/command_line.py and test/files.py), recorded replies, late requests and noise (test/hostile_link.py), breaks in the network (test/breaks.py and test/breaks_drawn.py), `hear` and `audition` (test/hearing.py), saving from far away without mixing two edits (test/far_producer.py), and `resume` (test/resume.py). Over drawn interruptions and damage, it never sends a block that differs from what was sung, or lets a file go that the studio hasn't got (test/resume_drawn.py). Over drawn files, `send` sings all of a file or refuses it (test/files_drawn.py).

`stet prove --thorough` checks the proofs, and `stet test --thorough --scripts` runs all the tests but those in slow/. Each of those says at its top how to run it.

## Rare troubles
### When the sender's copy is damaged
The server can't know which of two pieces is right, so the first piece stored for a block stands. A later one that disagrees with it is dropped, and the log names its take and block. The block then counts as lost: it isn't requested, and what needs it is `stuck`, until the sender says `found` or sends the right piece. Like `lost`, that's an exception to "everything that's kept becomes exact". There are two catches.

- **A wrong first piece leaves its block stuck,** since the right ones disagree with it. All that the producer can do is cut around it and reject it.
- **A block with nothing stored has only the sender's word.** If its live piece never arrived, a damaged copy with a fresh checksum becomes exact and erasable, with no warning.

A take's record keeps `resume` from sending a damaged block, but it can't repair anything. It can't detect damage that the file already had when `send` read it. Nor can it tell that it's of another take with the same key, number and format, and at least as many blocks. That can happen if a key is used for a second data folder, or if two senders run at once. Takes have no other identity, which is why each data folder must have its own keys.

### When the studio's disk is damaged
The server stays up, and goes on recording and collecting. A piece for a block whose stored audio can't be read is dropped. The log names its take and block, and the store's file that's at fault. That block counts as lost, so what needs it is `stuck`, and the sender keeps its file. In case the read failed only for a while, the server tries it again after a second, and then after twice as long each time. If it works, the block is collected after all. A restart ends those tries, and `resume` begins them again.

**That doesn't last.** The store can't merge a damaged file with newer ones, so in the end it takes no more audio, even after a restart. With each take being collected during the next, that came about 350,000 blocks after the damage, which is 47 minutes in mono at 48 kHz and 6 in stereo at 192 kHz. It depends on what's being saved, so it may come sooner. Ten seconds after the first piece that it can't save, the server starts to answer `begin` and `poll` with `down`, so `send` and `resume` give up. The producer can still hear and save whatever can be read. And if the damage is to the index at the end of a file, the server won't start again until that's mended.

So when the log says that a file is damaged, act before the next take:
1. Have the singer keep every file. Audio that was exact before the damage still counts as erasable, though it may no longer be readable.
2. Stop the server, copy the file of that name from a backup into the data folder's store/, and start it again. Then `resume` any take that's stuck or was interrupted.
3. If no backup has that file, leave the server running while you save every master and take that you can. Then start a new data folder on a sound disk, with new keys, and send the singer's files again.
