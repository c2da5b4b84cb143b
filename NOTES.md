# Notes

## Open questions about the spec

- **How is an upload addressed to a board?** The spec doesn't say. Here the board's IP address goes
  after the name, as in `kernel.img@192.168.1.50`, and no other board gets that upload.
- **How long does an upload last?** Here it stays for five minutes, if its beginning is still held,
  or until a newer one replaces it.
- **May a board have the same upload twice?** Not here, so a board that's reset waits for the next
  build and doesn't boot the last one again. Boards are told apart by IP address. The price is that
  a loader that reads one file twice in a boot needs two uploads.
- **How far behind is too far?** Here it's a whole buffer, once that has kept faster boards waiting
  for a few seconds in all. Without those seconds, one lost packet would drop a healthy board.

## Rules that must always hold

1. A board that finishes has exactly the bytes that I uploaded, even when the length is a multiple
   of its block size. It never takes a broken upload for a whole file.
2. A duplicate acknowledgment never causes a resend.
3. A board joins an upload only while the file's beginning is still held.
4. A board gets only the name that it asked for, and never an upload that I addressed to another
   board. If there's one addressed to it, it gets that one.
5. However large the file is, the server holds no more of it than one buffer.
6. One slow or dead board doesn't stop the others, and a board that keeps up is never dropped.
