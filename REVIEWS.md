# Reviews

## 2027-01-09, of 0c30d02

I ran the built server on the loopback address, with curl 7.88 and scripted boards. The settings
were the defaults unless a case gives others. I found two bugs.

These all worked: 25 pairs of block sizes from 8 to 65,464, with empty files and exact multiples; a
4.4 GB file; the largest and smallest `--buffer`; 8, 50 and 512 boards on one upload; a board that
came 160 s late; addressed uploads over IPv4 and IPv6; odd lists, and one at the size limit; 20,000
random datagrams from a stranger; and a second server on the same port. Stopping the server partway
gave the board no short block.

### Bug 1: a board that keeps asking, and never answers, stops the others indefinitely

**Input.** Board A, at 127.0.0.2, asks for `k` and answers at once. Board B, at 127.0.0.3, asks for
`k` from a new port every 2 s, and acknowledges nothing. That's how a loader that retries looks if
it can't hear the server, as with a one-way link or a firewall that blocks the transfer ports.
Upload 1,000,000 bytes as `k`, with `curl --tftp-blksize 1428`.

**Right answer.** A is held up for about 3 s, and then finishes. NOTES.md's rule 6 is "One slow or
dead board doesn't stop the others", with no exceptions, and README.md says that `--patience` is how
long a board may keep others waiting "in all".

**What it did.** A stopped after block 510 for 93 s, and curl waited too. They went on only because
I stopped B after 90 s. Meanwhile the log said 45 times that B "fell too far behind the others".

It also stalled until I stopped the bad boards with one that asked every second, with two that each
asked every 5 s, 2.5 s apart, and with one that asked every 5 s under `--patience 10s`. A took 3.2 s
if B asked only once, or from one port, or every 5 s with the default patience.

### Bug 2: one loss in 2,000 still gets a board dropped from a 10 MB kernel, in large upload blocks

**Input.** A and B wait for `k`, and read in blocks of 512. Each takes a random 2 to 10 ms to
acknowledge a block. B misses the first copy of blocks 2,000, 4,000 and so on. Upload 10,000,000
bytes with `curl --tftp-blksize 65464`.

**Right answer.** Both finish. It's the ticket's own file size and rate of loss, under its "Must
hold" 1, which is rule 12. README.md's exception is for "a very large file", of "some hundreds of
megabytes". It warns that a slower link uses more patience, but not that the upload's block size
does, and it recommends `--tftp-blksize`.

**What it did.** B was told that it "fell too far behind the others" in six runs of six, at about
block 16,100 or 18,000 of 19,532. It was the same in three runs of three with a steady 10 ms. A
finished. B finished too without the losses, or with upload blocks of 1,428, or with a steady 5 ms.

### For the owner to decide

README.md or NOTES.md allows each of these, but they could hurt. I saw them all.

1. **A board that keeps its port when it's reset can boot the wrong bytes.** One that had agreed to
   blocks of 100 and asked again after 0.5 s finished with 100 bytes of a 5,000-byte file, with no
   warning.
2. **A board that's reset can get the upload for anyone in place of its own.** With both `k` and
   `k@127.0.0.6` uploaded, that board was reset partway through its own 1 MB file, and was then sent
   the other. The same happens if it's reset after finishing its own. NOTES.md gives only that second
   case, and rule 4 could be read as ruling out the first.
3. **A board that repeats a lost acknowledgment itself is dropped from a 10 MB kernel.** Mine did so
   after 0.5 s, for one block in 2,000, and otherwise answered at once. It was dropped at block
   14,000. One that waits for the server's resend gets that time back.
4. **"Some hundreds of megabytes" is about 27 MB on an unsteady link.** With bug 2's boards and
   upload blocks of 1,428, B was dropped at block 52,000 of a 30 MB file. Without the losses, it
   finished.
5. **A board that loses one block in 50 is never dropped, and sets the others' pace.** A good board
   took 106 s over 3 MB.
6. **A pipe that pauses for 25 s ends its upload, and curl isn't told.** The board got an error, and
   curl was still waiting when I stopped it at 120 s. A slow build that's piped to curl could do that.
7. **curl's upload fails if the options arrive twice,** or if block 65,536 is lost once with
   `--tftp-no-options`, when curl hangs too. The board got an error both times.
8. **A laptop that reuses its port can succeed with nothing stored.** A scripted one whose request
   was lost had its single block acknowledged by its previous upload, which had the same bytes.
9. **With `--host 0.0.0.0`, the answer can come from another address.** A request to 127.0.0.77 was
   answered from 127.0.0.1.
10. **An upload can take over twice `--buffer` in memory.** The server used 265 MB with a full buffer
    of 100 MB, and 2.1 GB with one of 1 GiB.

## 2027-01-09, of b2a6e4c

The code is the same as in the review above, so I looked elsewhere: at what happens between one
transfer and the next, and at curl on a link that reorders packets. I ran the built server on the
loopback address, with curl 7.88 and scripted boards, and with the default settings unless a case
gives others. I found four more bugs, numbered on from those two, with the worst first.

These all worked: three curl boards on one upload of up to 1 GB; equally quick boards with buffers
down to 1,024 bytes; a board that joined while a dead one held the beginning; pausing the server for
25 s partway; empty and oversized requests; control characters in names, which the log escapes; odd
times on the command line; and a low soft limit on open files. An idle server used no CPU.

I also ran 1,800 small files from curl to curl, over links that lost 4% of the packets, repeated 5%
and delayed 8% by up to 2.5 s. Of those, 1,769 arrived exactly, two showed bug 5, and five showed
bug 6. In the other 24, a curl failed or was still waiting after 45 s, and I didn't trace them all.

### Bug 3: a board that counts its ports can be given `config.txt` as its kernel

**Input.** A loader takes a new port for each request, counting from 2070 when it's switched on. It
asks for `config.txt` from 2070, 2071 and 2072, gets no answer, and is switched off for a minute.
Switch it on, and run README.md's script, with a `config.txt` of 700 bytes and a `kernel.img` of
2 MB. It reads `config.txt` from 2070 and 2071, and asks for `kernel.img` from 2072. That one request
is lost, and the loader waits a few seconds before it would ask again.

**Right answer.** It hears nothing, asks again and gets the kernel. Rule 4 is "A board gets only the
name that it asked for", with no exceptions. README.md warns of a board that keeps its port, but says
that one that picks a new port is safe. Its other advice, to keep the board off until its download
has ended, doesn't help, since no download had started.

**What it did.** The board finished `kernel.img` with the 700 bytes of `config.txt`, and no warning.
It was the same in 20 runs of 20 with the board off for just a moment, and with a loader that reads
`config.txt` once, in blocks of 1,468. It booted properly with random ports, without the loss, or if
it had asked only once before it was switched off.

### Bug 4: with nothing lost, a board that uses one port for a whole boot can mix two builds

**Input.** The list is `once config.txt` and `once kernel.img`. Eight boards, each at its own address,
wait for `config.txt`. Each acknowledges its last block, and then at once asks for `kernel.img` from
the same port. Upload `kernel.img` (100,000 bytes) and then `config.txt` (700 bytes). When all have
booted, reset them, and have them ask from new ports. Upload a second build in the same order.

**Right answer.** Each waits for the second `config.txt`. It has had the first, and its last
acknowledgment reached the server's machine before its next request. This is what README.md advises
under "Keeping two builds apart".

**What it did.** In 29 runs of 40, at least one board was sent the first `config.txt` again, and
booted the second kernel with it. The log said that its first download "was dropped for a new
request". The system counted no dropped datagrams. It depends on timing: it was 3 runs of 40 with
1 ms between the two packets, 1 of 40 with four boards, and none with one or two. In a tighter loop,
two boards had the file again once in 400 boots. It never happened with a new port for each file.

When such boards read an `again` file twice running, the second request sometimes got no answer
until it was sent again: 18 of 2,400 with eight boards, and 1 of 900 with three. Rule 8 says that a
board's latest request is never lost because of its older ones.

### Bug 5: curl as a board can finish with its first block twice

**Input.** Upload 100,000 bytes as `k`, and fetch it with plain `curl`. The first copy of the options
is delayed by 1.2 s, so that the server's resend overtakes it. curl's first acknowledgment of block 1
is lost.

**Right answer.** Exactly the uploaded bytes, or an error (SPEC.md, and rule 1). curl shares the
blame, but it's the board that README.md uses. Rule 1's only exceptions are those under Limits, where
late options are said to harm only an upload.

**What it did.** In five runs of five, curl exited with 0 and 100,512 bytes, which were the first 512
and then the whole file. The log said "finished". The file was right with either fault alone, or with
`--tftp-no-options`.

### Bug 6: curl's upload can succeed though the server never had the file

**Input.** Upload a file of 2,000 bytes with `curl --tftp-blksize 1428`, while a board waits for it.
The network delivers the options twice. Do the same with a `boot.list` of 2,000 bytes.

**Right answer.** It's stored, or curl fails. NOTES.md says that "the laptop's success means that the
server has had the whole file", and rule 10 says the same of a list. README.md knows of the doubled
options, but says that "the upload then fails", and its script relies on curl's exit code.

**What it did.** curl exited with 0 both times. The board got "the upload stopped before the file's
end" when the upload timed out. The list never took effect, and a name that it added was still "file
not found". It was the same for 1,429 and 2,855 bytes, and for 100,000 in blocks of 65,464. For 2,856
or 5,000 bytes, curl failed as README.md says. Options that came 1.2 s late also gave a false success,
for 1,024 bytes.

### For the owner to decide

These are allowed, or aren't ruled out, but they could hurt. I saw them all.

11. **Rebuilding a file while curl waits for a board gives that board parts of both builds.** I
    overwrote a 2 MB file in place. The board got 262,144 old bytes and then new ones, and everyone
    reported success. The server can't tell, but it makes curl wait, and README.md gives no warning.
12. **An equally quick board is dropped for having smaller blocks.** Two took 1 ms for each block, of
    512 and 1,468 bytes. The first was dropped 2.3 MB into a 10 MB file.
13. **A board that keeps asking, and never answers, keeps an old upload alive.** With one asking every
    5 s and `--keep 10s`, another board was still sent the file after 60 s.
14. **An upload whose curl you stop while it waits is still offered.** A board was given the
    dead `k@127.0.0.2` in place of a live `k`, and got an error after 19.5 s.
15. **256 small files that no board has read shut out every upload,** even a corrected copy of one of
    them, or a list. Uploading a whole boot folder could do that, for as long as `--keep`.
16. **curl hangs if an error doesn't reach it.** It was still waiting 160 s after a bad list's error
    was lost, and 100 s after the server got SIGTERM while it waited for a board.
17. **Two slips in a list are taken without a word.** `once kernel.img # the big one` lists a name
    with the comment in it, so `kernel.img` isn't found. `boot.list@127.0.0.02` is stored as an
    ordinary file, and changes no list.
