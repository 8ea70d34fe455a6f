# Reviews

## 2027-01-08, at 2b27d9b

One bug, which loses no data and showed only well above a club's size.

### Bug: a single large rename can reset its connection at 256 MB

**Input.** Start a fresh broker with `STET_MEMORY=256M`, and pad every ring but `GD` to 32
characters. Jan sends `BIRD HEM - GD`, and `BIRD Jn COCK HEM` for 49,999 young. Then either:

- Els publishes 250 generations of brother and sister, and 40 arrivals of the last cock. 90 visitors
  each send `WATCH <the first hen> 0 AFTER 0`, with a 2 KB receive buffer, and don't read. After 15
  seconds, jan sends `RENAME HEM HEN`.
- Or, with no subscriber, els and piet each publish a family like jan's. Jan renames his hen five
  times, and waits two seconds after each.

**The right answer** is `OK` each time. The ticket and README.md say that a rename works at the
quota, all of this is within the limits, and README.md asks for only 256 MB. It warns of two such
renames at once, but here there's only ever one.

**What it did.** It reset jan's connection with no `ERR` or `BYE`, and logged `task stopped: Memory`.
With the visitors, all five tries failed. With three full lofts, the fourth rename failed, and so did
its retry. Each case was run twice, with the same result. The broker stayed up, and the child that I
looked up still named the ring from before.

With the same visitors, 9,999 young were renamed. The three full lofts passed at 384 MB, and at
256 MB with rings of 12 characters.

### For the owner to decide

README.md or NOTES.md allows each of these. I tried them, and each could hurt a user.

- **Another loft can block a rename,** as NOTES.md's open question says. After jan's
  `BIRD MUN - HEN` and els's `BIRD SOLD - MUN`, his `RENAME MUN MUM` gets `ERR not_yours that
  pedigree or arrival belongs to another loft`. MUN is his own, the reply doesn't name SOLD or els,
  and no command lists a bird's children. So he may not know whom to ask.
- **A rename to the wrong ring can't be undone by renaming back,** if that ring is already a parent.
  After `BIRD A1 - HEN`, `BIRD B2 - B1`, `RENAME A1 B1` and `RENAME B1 A1`, B2's dam is A1, with no
  warning. If B2 is another loft's, the rename back gets `not_yours`.
- **One stranger can keep every fancier out.** At 256 MB, 96 silent connections from one address,
  each with a watch, still held all the visitors' places after 70 seconds. The next fancier got
  `BYE full`. Lofts got in.
- **A flood can keep a loft out.** With those places taken, five of ten logins got `BYE full` just
  after a burst of 40 new connections. A loft that was already logged in kept working.
- **Followers are slow to come back all at once,** as after a restart, since each starts afresh. With
  10,000 birds in 25 generations and 20,000 arrivals, 250 `FOLLOW … AFTER 0` on 50 connections from
  one address took 84 seconds to reach the newest arrival. One alone took 0.3 seconds.

### Tried, with nothing wrong

- 268,000 random requests from three lofts, with 16,800 accepted renames, against a model that was
  written for this review. 4,000 followers' lists were compared, with their shares and paths. Some
  followers stalled for 40 seconds at a time, in runs long enough for the history to be cleared.
- 25 kills during renames of a bird with 3,000 young. None left half a rename or lost a confirmed one.
- Each saved file cut in half, removed, or with two bytes changed. The broker refused to start, or
  still had the 3,000 young and their arrivals. A folder behind a link works, a second broker on the
  same folder is refused, and a write gets `ERR down` once the folder has been replaced.
- The years 0 and 9999, a leap second, a microsecond's flight, huge numbers, malformed fractions, a
  1,000-digit denominator, bytes that aren't text, lines of 1,024 and 1,025 bytes, and a notice
  while a request is half sent.

## 2027-01-08, a second review, at ca1875a

One new bug. It loses no data, but a stranger can cause it at a club's size.

### Bug: connections that have closed keep their visitors' places

**Input.** Start a broker with `STET_MEMORY=256M`. Jan publishes 10,000 birds, in 25 generations of
400, each with a random sire and dam from the generation before. He publishes 20,000 arrivals of
random birds of the last four generations. Then a stranger does this 96 times: he connects, sends
100 lines of `WATCH NOBODY 0 AFTER 0` in one write, and closes the socket without reading. That's a
full close, and not just of the sending side. No pedigree names NOBODY. All 96 take him 3
milliseconds. A fancier then connects once a minute, and sends `WATCH X 0`.

**The right answer** is `OK watch=1 after=20000`, at least from his second try, since nobody else is
connected. README.md says that a connection stops being a visitor when it ends, and rule 9 in
NOTES.md says that a place that's given up can always be taken again. README.md warns of a flood
only "while it lasts".

**What it did.** The fancier got `BYE full` at every try for 21 minutes, until I stopped the broker.
It kept a core busy for all that time. Lofts could still log in. Unlike the stranger in the first
review, this one holds no connection, so there's nothing left to cut off.

- With only 10 watches on each of 95 connections, and every `OK` read before they closed, it lasted
  5 minutes. The other place was a fan's, who still got his notices.
- At 2 GB, 766 such connections did the same for the 90 seconds that I looked. A fan at the same
  address, as all are behind a TLS tunnel, waited 3 seconds for each notice, and not 1 millisecond.
- One closed connection with 100 `FOLLOW NOBODY 0 AFTER 0` used 40 seconds of processor time.

### For the owner to decide

I tried each of these, and each could hurt a user.

- **Sending a swap of two rings again undoes it.** Jan sends `RENAME A T`, `RENAME B A` and
  `RENAME T B` together, and loses his connection before he reads the replies. If he sends them
  again, as README.md says to after no reply, all three get `OK`, and the pedigrees are mixed up again.
- **A loft can't take back what another reports of its bird.** Els's arrival for jan's bird goes to
  the fans, and his `WITHDRAW` gets `not_yours`. NOTES.md allows this.
- **After an older copy of the folder is restored, arrivals' numbers are used again.** A fan who had
  got as far as 3 goes on with `AFTER 3`, and misses the new 2 and 3, with no warning. README.md says
  nothing of backups.
- **A slow reader is cut off as one who reads nothing.** In a long catch-up, a steady 2 KB a second
  got a reset, and 4 KB didn't. That's the server library's way, but NOTES.md says "reads nothing".
- **Many watches sent together get no reply for a long time.** With the club above and no other
  client, the first `OK` for 100 `WATCH NOBODY 0 AFTER 0` took 21 seconds. For 10 it took 0.2.

### Tried, with nothing wrong

- A million arrivals from one loft at 256 MB. The next got `over_quota`, and a repeat, a correction
  and a withdrawal worked. After a kill, `WATCH` and `FOLLOW` each gave the right ones, in order, in
  about 4 seconds.
- Each of that store's six table files cut in half, removed, or with one bit changed. The broker
  refused to start, or a catch-up was complete, or it ended with `ERR down` between two notices.
- Writes that fail, by a limit on file size. Each got `ERR down` and left nothing behind. Writing
  worked again once the limit was lifted, and a follower got the retried arrival once.
- Pedigrees until 256 MB was full, at about 930,000. New ones and arrivals then got `ERR down`, and
  the broker started again after a kill.
- Folders with 100,000 arrivals from killed builds of 8e082ac and 485e8c3, with 15 more kills as
  this build started. The notices were the same, and a rename worked. The old builds then refused them.
- SIGTERM, SIGINT, SIGHUP and SIGKILL while ten connections published. No confirmed arrival was lost.
- A limit of 1,024 open files. Visitors got 336 places of 448, and lofts got the rest.
- A race day with 250 followers, timed on a busy machine: 1,000 young, their arrivals, late pedigrees
  and a rename each delayed the next notice by at most 11 seconds, and 2,000 corrections by 27.
- A flight across the end of summer time, a repeat in another offset, times before 1970, offsets that
  leave the years 0 to 9999, CRLF, tabs, a byte order mark, and odd or repeated tokens in `LOFTS`.
