# Live Take to Perfect Master

A UDP server for recording a singer whose connection can't carry full quality in real time. The sender transmits the upper bits of each 24-bit sample live, and keeps the whole recording. The server then uses the link's spare capacity to collect lost packets and lower bits, starting with the passages on the producer's list. It reports when each passage is exact, serves its master, and tells the sender what it may erase.

One server records one sender. [PROTOCOL.md](PROTOCOL.md) has the datagrams and the limits. They're signed but not encrypted, so use a tunnel if the audio has to stay private.

## Running it
Each role has its own key, of at least 16 bytes.

    stet build
    export SENDER_KEY=$(python3 -c 'import secrets; print(secrets.token_hex())')
    export PRODUCER_KEY=$(python3 -c 'import secrets; print(secrets.token_hex())')
    tmp/main --listen 127.0.0.1:9000 --data data &

Once the sender erases a take, the data folder has the only copy, so back it up.

client/studio.py is a small client for both roles. Given two 24-bit WAV files of three seconds or more, in mono at 48 kHz, this sings them over a link of 130,000 bytes a second, where the raw audio alone would need 144,000. It then joins them with a crossfade, gives up the rest of the first, and saves the master.

    client/studio.py 127.0.0.1:9000 send 130000 first.wav second.wav
    client/studio.py 127.0.0.1:9000 ask 'passage verse 1 1:0-48000 ~480 2:48000-144000'
    client/studio.py 127.0.0.1:9000 ask 'reject 1 48480-144000'
    client/studio.py 127.0.0.1:9000 ask report
    client/studio.py 127.0.0.1:9000 master verse verse.wav

`send` returns when all of its takes may be erased. Make the producer's requests while it's still running to have the verse collected first. The server prints `finished: verse, revision 1` within a second of its becoming exact.

## What's proved
- **The reserve.** Every piece that a poll requests is paid for, headers included, out of the capacity beyond the live take's reserve. At most 100 ms of that and one packet can be saved up, and nothing is carried over when the reserve changes. If the reserve takes the whole link, nothing is requested.
- **Finished means exact.** A passage counts as finished only if every frame of its cuts, and of both sides of each crossfade, is in a block that's stored as exact. Only then is its master rendered, and each frame's mix draws on no other frames.
- **Erasure.** Every frame in an erasable block is stored as exact, or is marked as rejected. A rejection marks just the frames that it names.
- **No change to the saved data** rejects a frame that a listed passage needs, or alters or removes an exact block.
- **Two layers make an exact block** only if one is upper and one is lower, and the result matches the CRC-32 sent with each.
- **No sum or index in src/ can fail.** A few stated assumptions, such as that a listed passage's takes exist, are checked at run time.

The proofs rely on the store's library doing what it says.

## What's only tested
- That all kept material does become exact, finished and erasable, and in the producer's order. The order and the answers are compared with a frame-by-frame model.
- That the layers join to the very samples that were sung, and that a master has the right ones.
- That each request calls the right one of the proved functions and passes on its answer, so that only `reject` rejects anything.
- Parsing, signatures, replays, and which role may do what.
- That a reply stays true through a crash, a power failure or a full or failing disk. Those are simulated.
- The built server, over a link that loses, repeats and reorders datagrams (test/session.py), and at its limits (test/limits.py). slow/longest_take.py collects a take of 2 h 19 min, which took under three minutes on loopback and about 160 MB of memory.

The server takes the sender's word for its link's capacity, and can't make it give the live stream priority.
