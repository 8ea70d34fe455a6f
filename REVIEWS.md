# Reviews

## 2027-01-08, at 2b27d9b

One bug, which loses no data and showed only well above a club's size.

### Bug: a single large rename can reset its connection at 256 MB

**Input.** Start a fresh broker with `STET_MEMORY=256M`, and pad every ring but `GD` to 32
characters. Jan sends `BIRD HEM - GD`, and `BIRD Jn COCK HEM` for 49,999 young. Then either:

- Els publishes 250 generations of brother and sister, and 40 arrivals of the last cock. 90 visitors
  each send `WATCH <the first hen> 0 AFTER 0`, with a 2 KB receive buffer, and don't read. After 15
  seconds, jan sends `RENAME HEM HEN`.
- Or, with no subscriber, els and piet each publish a family like jan's. Jan renames his hen five
  times, and waits two seconds after each.

**The right answer** is `OK` each time. The ticket and README.md say that a rename works at the
quota, all of this is within the limits, and README.md asks for only 256 MB. It warns of two such
renames at once, but here there's only ever one.

**What it did.** It reset jan's connection with no `ERR` or `BYE`, and logged `task stopped: Memory`.
With the visitors, all five tries failed. With three full lofts, the fourth rename failed, and so did
its retry. Each case was run twice, with the same result. The broker stayed up, and the child that I
looked up still named the ring from before.

With the same visitors, 9,999 young were renamed. The three full lofts passed at 384 MB, and at
256 MB with rings of 12 characters.

### For the owner to decide

README.md or NOTES.md allows each of these. I tried them, and each could hurt a user.

- **Another loft can block a rename,** as NOTES.md's open question says. After jan's
  `BIRD MUN - HEN` and els's `BIRD SOLD - MUN`, his `RENAME MUN MUM` gets `ERR not_yours that
  pedigree or arrival belongs to another loft`. MUN is his own, the reply doesn't name SOLD or els,
  and no command lists a bird's children. So he may not know whom to ask.
- **A rename to the wrong ring can't be undone by renaming back,** if that ring is already a parent.
  After `BIRD A1 - HEN`, `BIRD B2 - B1`, `RENAME A1 B1` and `RENAME B1 A1`, B2's dam is A1, with no
  warning. If B2 is another loft's, the rename back gets `not_yours`.
- **One stranger can keep every fancier out.** At 256 MB, 96 silent connections from one address,
  each with a watch, still held all the visitors' places after 70 seconds. The next fancier got
  `BYE full`. Lofts got in.
- **A flood can keep a loft out.** With those places taken, five of ten logins got `BYE full` just
  after a burst of 40 new connections. A loft that was already logged in kept working.
- **Followers are slow to come back all at once,** as after a restart, since each starts afresh. With
  10,000 birds in 25 generations and 20,000 arrivals, 250 `FOLLOW … AFTER 0` on 50 connections from
  one address took 84 seconds to reach the newest arrival. One alone took 0.3 seconds.

### Tried, with nothing wrong

- 268,000 random requests from three lofts, with 16,800 accepted renames, against a model that was
  written for this review. 4,000 followers' lists were compared, with their shares and paths. Some
  followers stalled for 40 seconds at a time, in runs long enough for the history to be cleared.
- 25 kills during renames of a bird with 3,000 young. None left half a rename or lost a confirmed one.
- Each saved file cut in half, removed, or with two bytes changed. The broker refused to start, or
  still had the 3,000 young and their arrivals. A folder behind a link works, a second broker on the
  same folder is refused, and a write gets `ERR down` once the folder has been replaced.
- The years 0 and 9999, a leap second, a microsecond's flight, huge numbers, malformed fractions, a
  1,000-digit denominator, bytes that aren't text, lines of 1,024 and 1,025 bytes, and a notice
  while a request is half sent.
