# Reviews

## 2027-01-09, of 0c30d02

I ran the built server on the loopback address, with curl 7.88 and scripted boards. The settings
were the defaults unless a case gives others. I found two bugs.

These all worked: 25 pairs of block sizes from 8 to 65,464, with empty files and exact multiples; a
4.4 GB file; the largest and smallest `--buffer`; 8, 50 and 512 boards on one upload; a board that
came 160 s late; addressed uploads over IPv4 and IPv6; odd lists, and one at the size limit; 20,000
random datagrams from a stranger; and a second server on the same port. Stopping the server partway
gave the board no short block.

### Bug 1: a board that keeps asking, and never answers, stops the others indefinitely

**Input.** Board A, at 127.0.0.2, asks for `k` and answers at once. Board B, at 127.0.0.3, asks for
`k` from a new port every 2 s, and acknowledges nothing. That's how a loader that retries looks if
it can't hear the server, as with a one-way link or a firewall that blocks the transfer ports.
Upload 1,000,000 bytes as `k`, with `curl --tftp-blksize 1428`.

**Right answer.** A is held up for about 3 s, and then finishes. NOTES.md's rule 6 is "One slow or
dead board doesn't stop the others", with no exceptions, and README.md says that `--patience` is how
long a board may keep others waiting "in all".

**What it did.** A stopped after block 510 for 93 s, and curl waited too. They went on only because
I stopped B after 90 s. Meanwhile the log said 45 times that B "fell too far behind the others".

It also stalled until I stopped the bad boards with one that asked every second, with two that each
asked every 5 s, 2.5 s apart, and with one that asked every 5 s under `--patience 10s`. A took 3.2 s
if B asked only once, or from one port, or every 5 s with the default patience.

### Bug 2: one loss in 2,000 still gets a board dropped from a 10 MB kernel, in large upload blocks

**Input.** A and B wait for `k`, and read in blocks of 512. Each takes a random 2 to 10 ms to
acknowledge a block. B misses the first copy of blocks 2,000, 4,000 and so on. Upload 10,000,000
bytes with `curl --tftp-blksize 65464`.

**Right answer.** Both finish. It's the ticket's own file size and rate of loss, under its "Must
hold" 1, which is rule 12. README.md's exception is for "a very large file", of "some hundreds of
megabytes". It warns that a slower link uses more patience, but not that the upload's block size
does, and it recommends `--tftp-blksize`.

**What it did.** B was told that it "fell too far behind the others" in six runs of six, at about
block 16,100 or 18,000 of 19,532. It was the same in three runs of three with a steady 10 ms. A
finished. B finished too without the losses, or with upload blocks of 1,428, or with a steady 5 ms.

### For the owner to decide

README.md or NOTES.md allows each of these, but they could hurt. I saw them all.

1. **A board that keeps its port when it's reset can boot the wrong bytes.** One that had agreed to
   blocks of 100 and asked again after 0.5 s finished with 100 bytes of a 5,000-byte file, with no
   warning.
2. **A board that's reset can get the upload for anyone in place of its own.** With both `k` and
   `k@127.0.0.6` uploaded, that board was reset partway through its own 1 MB file, and was then sent
   the other. The same happens if it's reset after finishing its own. NOTES.md gives only that second
   case, and rule 4 could be read as ruling out the first.
3. **A board that repeats a lost acknowledgment itself is dropped from a 10 MB kernel.** Mine did so
   after 0.5 s, for one block in 2,000, and otherwise answered at once. It was dropped at block
   14,000. One that waits for the server's resend gets that time back.
4. **"Some hundreds of megabytes" is about 27 MB on an unsteady link.** With bug 2's boards and
   upload blocks of 1,428, B was dropped at block 52,000 of a 30 MB file. Without the losses, it
   finished.
5. **A board that loses one block in 50 is never dropped, and sets the others' pace.** A good board
   took 106 s over 3 MB.
6. **A pipe that pauses for 25 s ends its upload, and curl isn't told.** The board got an error, and
   curl was still waiting when I stopped it at 120 s. A slow build that's piped to curl could do that.
7. **curl's upload fails if the options arrive twice,** or if block 65,536 is lost once with
   `--tftp-no-options`, when curl hangs too. The board got an error both times.
8. **A laptop that reuses its port can succeed with nothing stored.** A scripted one whose request
   was lost had its single block acknowledged by its previous upload, which had the same bytes.
9. **With `--host 0.0.0.0`, the answer can come from another address.** A request to 127.0.0.77 was
   answered from 127.0.0.1.
10. **An upload can take over twice `--buffer` in memory.** The server used 265 MB with a full buffer
    of 100 MB, and 2.1 GB with one of 1 GiB.
