# Notes

## Rules that must always hold

Rules 1, 4, 6, 7, 10 and 11 have only the exceptions that README.md gives as limits.

1. Each read that a board finishes has exactly the bytes of one upload, however often it reads the
   file, and even when the length is a multiple of its block size. It never takes a broken upload
   for a whole file. A block with bytes in it is acknowledged only once it's stored.
2. A duplicate acknowledgment never causes a resend.
3. A board joins an upload only while the file's beginning is still held.
4. A board gets only the name that it asked for, and never an upload that I addressed to another
   board. If there's one addressed to it, it gets that one.
5. However large the file is, the server holds no more of it than one buffer.
6. One slow or dead board doesn't stop the others. Asking again never lets it keep them waiting for
   longer than `--patience` in all, on one upload, and it never gets back more than it used on a
   packet that was sent again. A board that keeps up is never dropped. With the default settings,
   that holds even if it loses an occasional packet, however long the file is.
7. An occasional lost packet, in either direction, never ends the upload of a laptop that's still
   there.
8. While the server has room, a board's latest request is never lost because of its older ones, or
   because of another address's. If its last acknowledgment arrived before that request, it has had
   that upload.
9. A board is told that a file doesn't exist only if its list leaves that name out. It's never left
   waiting for such a name, and never starts to read one.
10. A list takes effect whole or not at all, and my upload of it succeeds only if it took effect.
11. curl's upload never succeeds without the whole file because the options came twice or late.

## Other rules

### Requests

- Names match exactly, including case, except that slashes at the start are ignored. An `@` that
  isn't followed by a valid IP address is just a part of the name.
- A request is ignored if it's malformed, is over 512 bytes, or has a name that isn't UTF-8. One
  that isn't in binary mode gets error 4, whatever its name.
- A request is held with no time limit, even if its board has stopped asking. If that board is gone,
  it can hold up the others for `--patience` when the upload comes.
- A repeat from a waiting port is no new request, and counts as being heard. A port that asks for
  another name counts as a new request for that one. Transfers that are under way don't count
  toward the limit of eight.
- A new request from a client's port, even for a name that's left out, ends its waiting request or
  unfinished transfer of the same direction, with no error. A board's repeat of its request starts
  nothing, unless it has answered its transfer and then been silent for 2 s, which is taken for a
  reset. A laptop's repeat before its first block starts no second upload.
- With 512 boards, a new request pushes out the longest-silent waiting one of the address that has
  the most, and is refused only if all 512 are reading.
- SIGTERM stops the server at once, with exit code 0. Transfers that are under way are lost.

### Boards

- Boards are told apart by IP address. If the server never hears a board's last acknowledgment, that
  board may get the same upload again.
- A board that has finished an upload addressed to it, and asks again, may get one for anyone,
  unless it may read its own again.
- A board's blocks are half of the buffer at most, and one that asks for more is offered that. One
  that asks for the file's size is told it if it's known and isn't 0.
- A board is given up without a message, and so is a transfer whose resends have stopped, when its
  ten tries would have ended.
- A transfer has read its first buffer when it's within a block from each side of that, and the
  file's beginning has gone. Before then, it isn't dropped for its address's other transfers while
  one that has patience left is holding up the upload anyway.

### Uploads

- An upload counts from its first block. It then replaces any with the same name and address, except
  for the boards that have started on that one.
- The laptop's success means that the server has had the whole file, and not that a board has. A
  laptop that's kept waiting gets an error if no board comes within `--keep`, if its upload is
  replaced, or if every board stops once the beginning has gone.
- A file's last block needs the room of a full one, even if it's empty. So a file of exactly the
  buffer's size doesn't fit, and one that's within a block of that may not.
- An upload that announces a size other than 0 fails unless it has exactly that size.
- If an upload fails, its boards get an error, and have to ask again.
- With 256 uploads, a new one pushes out the oldest complete one that has no readers and has been
  delivered or can't be, or else is refused. One that a board may read `again` goes only if no other
  can.

### The laptop's packets

- The laptop is asked for a block ten times, at 0, 1 and 2 s and then each second from 13 s, and is
  given up at 19.5 s. The silence is for a client that sends a lost block again only once it has
  heard nothing for a while, which may be up to 5 s. For such a client, a block that's lost once
  costs up to 7 s, and one that's lost twice running up to 12 s.
- If the laptop repeats its request or its previous block during that silence, the next of those ten
  is brought forward, to no sooner than a second after the one before.
- A laptop is given up without a message, unless it had gone back to block 1 since it was asked for
  a later one, as curl does when the options come again.
- Only a repeat of the file's last block, with the same bytes, is always answered at once. That's
  for at least four minutes, even if the upload has been replaced, and its buffer is held that long.
- Any request from the laptop's port stops the repeats of its last acknowledgment, even one that's
  refused or is sent to the transfer's port, but not one that's ignored as malformed. If that
  acknowledgment and both repeats are lost, curl 7.88 asks again after 73 s.
- A laptop that announces a size, as curl does, is told the options only if they change its block
  size, and only once. Otherwise it's asked with a plain acknowledgment, so if it missed the
  options, it sends blocks of 512 bytes. Its first block shows which size it's using. It's granted
  no block size if an upload that's still held had the same request from the same port.
- The second time that such a laptop is asked for the block after 65,535, it's sent an
  acknowledgment of 65,534, since curl would take one of 65,535 to mean that block 0 had arrived.
- If a file's last block is numbered 65,535 or 0, the empty blocks that curl sends after it are
  acknowledged, up to the one numbered 1, in any order. They add nothing to the time for which the
  file is held. The furthest one's acknowledgment is then the last, and has two repeats of its own.

### Lists

- A line is `once` or `again`, spaces or tabs, and a name. Lines end at a newline, and spaces, tabs
  and carriage returns at their ends are ignored. Even a comment has to be UTF-8.
- A list is refused if a line has another form, or its name was already listed, is empty, is
  `boot.list` or ends in an address. The error gives the first such line's number.
- A list is refused as soon as it's too large or the buffer has no room for its next block, whatever
  its lines are. One that would give a 257th board its own is refused once it has arrived.
- Two lists that are arriving at once don't disturb each other, and the one that ends last stays.
- A list's transfer counts among the 256 uploads, so it can be refused as any of them can. Once the
  list is in effect, that transfer makes way as a delivered upload's does.
- A board with no list that asks for `boot.list` just waits.
- A name that's left out gets error 1 from the server's own port, once for each request. The repeats
  of a request whose transfer is under way aren't refused, unless one is taken for a reset.
- One finished read of an `again` upload counts as having had it, and as its delivery.
