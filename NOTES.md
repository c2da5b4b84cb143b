# Notes

## Open questions

- **What if a board's latest request keeps up, and only then dies?** Its given-up requests may have
  used all of `--patience` by then. Until it has been silent for a while, it looks just like one
  that has lost a packet, which mustn't be dropped (rules 6 and 12), or like a second board at that
  address. So a transfer that has read its first buffer keeps a patience of its own, and rule 15
  gives way: such a board can cost the others twice `--patience`. Is that the right side to take?
- **Should curl ever be granted a block size?** Rule 16 has one gap, at any file size. If a stale
  copy of the options reaches curl just before its last block, and a stale acknowledgment of block 1
  follows before the server's error, curl reports success. Only granting nothing would close that,
  and you allowed that just for small files, so large ones keep their speed.

## Rules that must always hold

Rules 1, 4, 7, 10, 11, 12, 15 and 16 have only the exceptions that README.md gives as limits.

1. A board that finishes has exactly the bytes that I uploaded, even when the length is a multiple
   of its block size. It never takes a broken upload for a whole file. A block with bytes in it is
   acknowledged only once it's stored.
2. A duplicate acknowledgment never causes a resend.
3. A board joins an upload only while the file's beginning is still held.
4. A board gets only the name that it asked for, and never an upload that I addressed to another
   board. If there's one addressed to it, it gets that one.
5. However large the file is, the server holds no more of it than one buffer.
6. One slow or dead board doesn't stop the others, and a board that keeps up is never dropped.
7. An occasional lost packet, in either direction, never ends the upload of a laptop that's still
   there.
8. While the server has room, a board's latest request is never lost because of its older ones, or
   because of another address's.
9. A board is told that a file doesn't exist only if its list leaves that name out. It's never left
   waiting for such a name, and never starts to read one.
10. A list takes effect whole or not at all, and my upload of it succeeds only if it took effect.
11. However often a board reads a file, each read that finishes has exactly the bytes of one upload.
12. With the default settings, an occasional lost packet never gets a board dropped that otherwise
    keeps up, however long the file is.
13. A board never gets back more patience than it used on the packet that was sent again. What it
    used on packets that were sent once stays used.
14. A board whose last acknowledgment arrived before its next request has had that upload, and that
    request isn't lost.
15. Asking again never lets one board keep the others waiting for longer than `--patience` in all,
    on one upload.
16. curl's upload never succeeds without the whole file because the options came twice or late.

## Other rules

- An upload is addressed to a board by putting its IP address after the name, as in
  `kernel.img@192.168.1.50`.
- An upload stays for five minutes (`--keep`), if its beginning is still held, or until a newer one
  replaces it. A shorter `--keep` doesn't cut short the laptop's time to send a block again.
- A board gets each upload only once, unless its list says `again`, so one that's reset waits for
  the next build. Boards are told apart by IP address. If the server never hears a board's last
  acknowledgment, that board may get the same upload again.
- A board is too far behind when it's a whole buffer behind, and has kept faster boards waiting for
  `--patience` in all, less what it got back.
- Until a transfer has read its first buffer, to within a block from each side, and the file's
  beginning has gone, it's charged for all the time for which any transfer at its address has kept
  others waiting on that upload, less what it has got back itself. It isn't dropped for the others'
  share while a transfer that has patience left is holding up the upload anyway.
- A board that acknowledges a block or the options after a resend gets back the patience that it
  used since that packet's first sending. It gets nothing if its patience had run out by then, even
  if the server hadn't dropped it yet.
- What a board gets back comes out of an allowance of its own, for that transfer. That starts at
  10 s, and each packet that it acknowledges then adds 20 ms, up to 10 s. If the allowance is short,
  the board gets what's left of it. A loss that held nobody up takes nothing from it.
- Names match exactly, including case, except that slashes at the start are ignored. A request is
  ignored if it's malformed, is over 512 bytes, or has a name that isn't UTF-8.
- An `@` that isn't followed by a valid IP address is just a part of the name.
- A request is held with no time limit, even if its board has stopped asking. If that board is gone,
  it can hold up the others for `--patience` when the upload comes.
- A repeat from a waiting port is no new request, and counts as being heard. A port that asks for
  another name counts as a new request for that one. Transfers that are under way don't count
  toward the limit of eight, and a ninth request pushes out nothing else, even on a full server.
- An upload counts from its first block. It then replaces any with the same name and address, except
  for the boards that have started on that one.
- A board that has finished an upload addressed to it, and asks again, may get one for anyone,
  unless it may read its own again.
- The laptop's success means that the server has had the whole file, and not that a board has. A
  file that doesn't fit in the buffer makes it wait, and it gets an error if no board comes within
  `--keep`, if it's replaced, or if every board stops once the beginning has gone.
- A file's last block needs the room of a full one, even if it's empty. So a file of exactly the
  buffer's size doesn't fit, and one that's within a block of that may not.
- If an upload fails, its boards get an error, and have to ask again.
- A board is tried once a second, ten times, and is then given up without a message.
- When a board finishes an upload, its other transfers of that upload get no more resends, if it has
  never answered them and their requests were last heard before the finished one's. Such a transfer
  goes on as usual if any packet comes to its port from that board's, or its request is repeated.
  Otherwise it ends with no message, when its ten tries would have.
- The laptop is asked for a block ten times, at 0, 1 and 2 s and then each second from 13 s, and is
  given up without a message at 19.5 s. The silence is for a client that sends a lost block again
  only once it has heard nothing for a while, which may be up to 5 s. For such a client, a block
  that's lost once costs up to 7 s, and one that's lost twice running up to 12 s.
- A laptop that's given up gets an error after all if it had gone back to block 1 since it was asked
  for a later one, as curl does when the options come again.
- If the laptop repeats its request or its previous block during that silence, the next of those ten
  is brought forward, to no sooner than a second after the one before. Only a repeat of the file's
  last block is always answered at once, which is for at least four minutes, even if the upload has
  been replaced. Its buffer is held for that long.
- The file's last acknowledgment is sent twice more unasked, 1 s and 2 s after the first. Any
  request from that laptop's port stops those repeats, even one that's refused or is sent to the
  transfer's port, but not one that's ignored as malformed. If all three are lost, curl 7.88 asks
  again after 73 s. Boards don't wait for any of this.
- A block with the last one's number counts as a repeat only if it has the same bytes.
- A new request from a client's port ends its unfinished transfer of the same direction, with no
  error. A board's repeat of its request starts nothing, unless it has answered its transfer and
  then been silent for 2 s, which is taken for a reset. A laptop's repeat before its first block
  starts no second upload.
- Neither side's blocks may be over half of the buffer, nor the laptop's over 8,192 bytes. A client
  that asks for more is offered that.
- An upload that announces a size other than 0 fails unless it has exactly that size. A board that
  asks for the size is told it if it's known and isn't 0.
- A laptop that announces a size, as curl does, is told the options only if they change its block
  size, and only once, since curl 7.88 skips a block if it hears them twice. Otherwise it's asked
  with a plain acknowledgment, so if it missed the options, it sends blocks of 512 bytes. Its first
  block shows which size it's using.
- Such a laptop isn't granted a block size if it announces less than eight such blocks or 4,096
  bytes, which includes a pipe's 0, or if an upload that's still held had the same request from the
  same port.
- Block numbers go on from 65,535 to 0, so a file may be of any length. The second time that a
  laptop that announces a size is asked for block 0, it's sent an acknowledgment of 65,534, since
  curl would take one of 65,535 to mean that block 0 had arrived.
- If a file's last block is numbered 65,535 or 0, the empty blocks that curl sends after it are
  acknowledged, up to the one numbered 1, in any order. They add nothing to the file, or to the time
  for which it's held. The furthest one's acknowledgment is then the last, and has two repeats of
  its own. No other block past a file's end is acknowledged.
- Packets that a stranger sends to a transfer's port are ignored.
- With 512 boards, a new request pushes out the longest-silent waiting one of the address that has
  the most, and is refused only if all 512 are reading. With 256 uploads, a new one pushes out the
  oldest complete one that has no readers and has been delivered or can't be, or else is refused.
- SIGTERM stops the server at once, with exit code 0. Transfers that are under way are lost.

## Other rules for lists

- `boot.list` is the list for all boards, and `boot.list@192.168.1.50` is one board's own, which it
  goes by instead. No board is sent a list. One with no list that asks for `boot.list` just waits.
- A line is `once` or `again`, spaces or tabs, and a name. Blank lines and those that start with `#`
  are skipped, but even a comment has to be UTF-8. Lines end at a newline, and spaces, tabs and
  carriage returns at their ends are ignored.
- A list is refused if a line has another form, or its name was already listed, is empty, is
  `boot.list` or ends in an address. The error gives the first such line's number.
- A list is refused as soon as it's over 16,384 bytes or the buffer has no room for its next block,
  whatever its lines are. So is one that, once it has arrived, would give a 257th board its own.
- A list takes effect when its last block arrives, and stays until it's replaced or the server
  stops. One with no names removes the earlier one. Two that are arriving at once don't disturb
  each other, and the one that ends last stays.
- While a list is arriving, it counts among the 256 uploads, so it can be refused as any of them
  can. Once it's in effect, its transfer makes way as a delivered upload's does, and it stays.
- A name that's left out gets error 1 from the server's own port, once for each request. Like any
  new request, it ends that port's earlier one, whether waiting or reading. A request in text mode
  still gets error 4.
- A change of list applies at once to waiting requests. Transfers under way go on, and their
  requests' repeats aren't refused. A request that's taken for a reset goes by the new list.
- An `again` upload may be read for as long as a board that hasn't had it could join it. One
  finished read counts as having had it, and as its delivery. But while that board may read it
  again, it makes way for a 257th upload only if no other can.
