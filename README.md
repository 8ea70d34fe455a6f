# Pigeon Bloodline Race Feed

This broker tells a pigeon fancier how the descendants of his best birds are flying in other
people's lofts. The lofts publish their pedigrees and arrival times over TCP. The fancier subscribes
by naming an ancestor or a pair, and the least share of descent that interests him. He's then sent
each matching arrival, with the bird's speed, its exact share and the family paths behind that share.

## Try it

Build the broker, and start it with one loft, called janssens:

    stet build
    LOFTS=janssens:replace-me-0123456789 tmp/main --listen 127.0.0.1:7400 --data data

It's ready once it prints `listening on 127.0.0.1:7400`. For now, you can ignore its messages about
`DATA_THERE` and `BACKUP_SENT`.

Any program that sends lines over TCP can be a client, and this example needs only bash. In a second
terminal, connect as a fancier, and watch the hen BE19-101 with a minimum share of 1/4:

    exec 3<>/dev/tcp/127.0.0.1/7400
    echo 'WATCH BE19-101 1/4' >&3
    head -n 1 <&3

The broker confirms the watch:

    OK watch=1 after=0

In the same terminal, open another connection as the loft. Publish a bird that has that hen on both
sides of its pedigree, and then its arrival:

    exec 4<>/dev/tcp/127.0.0.1/7400
    echo 'LOGIN replace-me-0123456789' >&4
    echo 'BIRD BE21-201 BE18-100 BE19-101' >&4
    echo 'BIRD BE22-301 - BE19-101' >&4
    echo 'BIRD BE23-401 - BE22-301' >&4
    echo 'BIRD BE25-501 BE21-201 BE23-401' >&4
    echo 'ARRIVAL BE25-501 Bourges 2026-05-30T07:00:00+02:00 2026-05-30T13:10:30+02:00 480250' >&4

Now read what the fancier has been sent:

    head -n 4 <&3

The bird flew about 1,296 metres a minute. It has 1/4 of the hen through its sire and 1/8 through its
dam, which makes 3/8:

    MATCH watch=1 arrival=1 bird=BE25-501 loft=janssens race=Bourges arrived=2026-05-30T11:10:30.000Z metres=480250 speed=1296.221 share=3/8 paths=2
    PATH 1/4 BE25-501 sire BE21-201 dam BE19-101
    PATH 1/8 BE25-501 dam BE23-401 dam BE22-301 dam BE19-101
    END

Ctrl-C stops the broker. It has saved these birds in the folder `data`, so remove that before you run
the example again, or start a real club there.

## Running it for a club

`--listen` gives the address that lofts and fanciers connect to. The broker speaks plain TCP, so over
the Internet, put a TLS tunnel in front of it. `--data` names the folder for the pedigrees and
arrivals, which is `data` by default.

`LOFTS` lists who may publish, as `name:token` pairs with commas between them. Make each token from
16 random bytes.

`KEEPER=name` makes one of those lofts the keeper of the studbook, who can give a pedigree to another
loft and withdraw any arrival. If it's unset or empty, there's no keeper. The broker doesn't start
unless the name is in `LOFTS`, with the same case.

### The messages at a first start

- **`DATA_THERE`.** The broker warns that the folder has no data, and starts empty. That's right the
  first time. Set `DATA_THERE=1` for every later start. If the folder is then mistyped or its disk
  isn't mounted, the broker refuses to start, instead of serving an empty studbook.
- **`BACKUP_SENT`.** The broker makes no backups by itself, and says at each start that it knows of
  none. If you make them with the tool from `stet deploy backup`, set `BACKUP_SENT` to the folder in
  which that writes its receipt. If you copy the folder yourself, or need no backup,
  `BACKUP_SENT=none` turns the message off.

### Restoring a copy of the data

To make a copy by hand, stop the broker and copy the whole data folder. To restore one, stop the
broker and start it on the copy. Whatever was published after the copy was made is then gone, until
the lofts publish it again.

**After an older copy is restored, tell every fancier to start afresh.** The lost arrivals' numbers
are used again, and the broker gives no warning of that, so one who goes on from his last number can
miss arrivals. He should throw away his list and his numbers, and subscribe again with `AFTER 0`.

### Size and memory

The broker takes about 500 connections for each GB of its memory limit, and tells any more
`BYE full`. That limit is the machine's or the container's, unless you set one, as in
`STET_MEMORY=2G`. Give it at least 256 MB, or it may have no room to trace the largest pedigrees.

It's made for a club's studbook, of about 10,000 birds. A much larger one is slow: with 50,000
interrelated birds, publishing them all takes 3 minutes, and an arrival takes 3 seconds to reach 500
watches. Subscribers' long catch-ups can delay other notices too.

## The protocol

A request is one line of words, and gets one line back: `OK …`, or `ERR name explanation`.
[src/refusal.stet](src/refusal.stet) lists the refusals. A refused request changes nothing.

| Request | What it does | Reply |
|-|-|-|
| `LOGIN token` | Lets the connection publish as a loft | `OK loft=…` |
| `BIRD ring sire dam` | Publishes or corrects a pedigree. `-` is an unknown parent | `OK` |
| `RENAME old new` | Moves one of the loft's pedigrees to a new ring, which the bird's children then name | `OK` |
| `ASSIGN ring loft` | Gives a bird's pedigree to that loft. Only the keeper may | `OK` |
| `ARRIVAL ring race released arrived metres` | Publishes an arrival. Times are RFC 3339 | `OK arrival=… speed=…` |
| `CORRECT arrival race arrived metres` | Replaces those three in one of the loft's own arrivals, and puts it back if it's withdrawn | `OK arrival=… speed=…` |
| `WITHDRAW arrival` | Makes an arrival match no watch. Its loft or the keeper may | `OK` |
| `PEDIGREE ring` | Looks up a bird's parents | `OK sire=… dam=… loft=…` |
| `WATCH ring[+ring] minimum [AFTER arrival]` | Subscribes to an ancestor or a pair | `OK watch=… after=…` |
| `FOLLOW ring[+ring] minimum [AFTER arrival]` | Makes a watch that's also sent every correction | `OK watch=… after=…` |
| `UNWATCH watch` | Ends one of the connection's watches | `OK` |

- **Shares.** A minimum is any fraction from 0 to 1, and a share that equals it matches. `0` asks for
  every descendant. A pair's share adds up the lines to either bird, and each line ends at the first
  of them that it meets.
- **Notices** run from `MATCH` to `END`, and can come between any two replies. The speed is in metres
  a minute. The 64 paths with the largest shares are listed. If there are others, a line such as
  `MORE 3/8 paths=192` gives their total share and their number.
- **Requests that are sent together** get their replies in order, without waiting for catch-ups to
  end. A watch's `OK` comes before its first notice, and a client who keeps sending still gets his
  notices.
- **Publish the pedigree first,** and then the arrival. `WATCH` looks at each arrival once, as it
  and the pedigrees stand then, so it misses a bird whose pedigree comes later. `FOLLOW` doesn't.
- **A wrong arrival.** `CORRECT` keeps its number, bird, loft and release. For a wrong ring or
  release, withdraw it and publish another. A repeated `ARRIVAL` is compared with the arrival as it
  now stands, and gets `ERR withdrawn` if that's withdrawn.
- **A pedigree with the wrong loft.** Only the loft that has a pedigree can correct it, and at first
  that's the one that published it. The keeper can `ASSIGN` it to any loft in `LOFTS`, even from one
  that has left. It then counts against the new loft's quota, and not the old one's.
- **Catching up.** A watch lasts as long as its connection. To go on where a `WATCH` left off, pass
  `AFTER` the number of the last arrival that it got whole, or else its `after`. Keep a number for
  each watch, since one can be ahead of another. `AFTER 0` starts from the first arrival.
- **Closing only your sending side,** as at the end of a pipe, gets you every reply and all the
  matches so far, however long that takes. The broker then closes. Meanwhile it may send the line
  `WAIT`, which means that your catch-up isn't over. That comes only after a second with nothing
  sent, never inside a notice, and never while your sending side is open.
- **Closing the connection** frees its place and ends its work within 15 seconds, though a write
  that's under way is finished. Later requests may not be carried out, so a loft should read its
  replies first.
- **Retries.** A write gets `OK` once it's on disk. After `ERR down` or no reply, connect and send it
  again. A repeated arrival keeps its number, and isn't sent out twice. But never repeat a run of
  requests with a `RENAME` among them. Send a rename alone, and repeat only it, as described below.
- **Limits.** A line has up to 1,024 bytes, and a connection up to 100 watches. A loft can have
  50,000 pedigrees and a million arrivals. No line of descent can go back over 250 generations.

## Mending a mistyped ring

`RENAME old new` moves the old ring's pedigree to the new ring, with the same parents and loft. The
bird's children name the new ring in place of the old, on the same side. It happens whole or not at
all, and works at the quota.

- The old ring then has no pedigree, and any loft may publish one for it.
- The new ring may already have arrivals.
- Arrivals keep the rings that they were published with, and watches keep the rings that they name.

**Check the new ring first.** If pedigrees already name it as a parent, the rename joins the two
birds' young, and renaming back doesn't part them. Say that A2's dam is A1, and B2's is B1. After
`RENAME A1 B1` and `RENAME B1 A1`, both have A1. Only correcting B2 with `BIRD` puts that right.

**Send a `RENAME` alone,** once every earlier request has its reply, and wait for its own. After no
reply or `ERR down`, send just that one again. It gets `ERR no_pedigree` if the first was saved.

The broker can't tell several requests that are sent again from new ones. `RENAME A T`, `RENAME B A`
and `RENAME T B` swap two rings, and sending all three again swaps them back, with three more `OK`s.

A rename gets the first of these refusals that applies:

| Refusal | If |
|-|-|
| `bad_arguments`, `bad_ring` | it isn't given two rings |
| `same_bird` | the two are the same, ignoring case |
| `login_needed` | the connection hasn't logged in |
| `no_pedigree` | the old ring has none |
| `not_yours` | another loft has it. The keeper gets this too |
| `ring_taken` | the new ring has a pedigree, whoever has that |
| `not_yours` | another loft has the pedigree of one of the bird's children |
| `own_ancestor` | the new ring is among the bird's ancestors |
| `same_bird` | a child has the new ring as its other parent |
| `too_deep` | it would make a line of over 250 generations |
| `no_memory` | the broker runs out of memory as it checks or saves it |

**A rename never changes another loft's pedigree.** If one names the old ring, the refusal says
whom to ask:

    ERR not_yours the pedigree of its child SOLD belongs to els

Ask that loft to correct it to the new ring, or the keeper to `ASSIGN` it to you, and then rename.
Of several such children, it names the first, in the ASCII order of their upper-case rings.

Renaming a bird with 49,999 young takes about a second, while other requests wait. At 256 MB, one
that large can get `no_memory` if the lofts are full or many subscribers aren't reading.

**After `ERR no_memory`,** nothing has changed and your connection is still open. Send the rename
again when the broker is quieter. If it's still refused, ask whoever runs the broker to restart it
with more memory. `STET_MEMORY=512M` has room for the largest rename with three full lofts.

## Following

`FOLLOW` keeps a fancier's list true, for all the arrivals numbered above its `after`. An arrival is
on the list from its `MATCH` until its `DROP`. When an arrival is corrected or withdrawn, or any loft
publishes, corrects or renames the pedigree of its bird or of an ancestor, the watch is sent:

| If the arrival | It gets |
|-|-|
| now matches, and isn't on the list | the usual `MATCH` notice |
| is on the list and still matches, but its notice differs | the whole notice, with `UPDATE` for `MATCH` |
| is on the list, and no longer matches | the one line `DROP watch=… arrival=…` |

- These can come in any order of arrival numbers, but never inside another notice. Changes that the
  watch hasn't caught up with may be merged, so one that's undone at once may send nothing.
- A follower who closes his sending side gets the changes so far before he's disconnected.
- **After losing your connection, start your list afresh.** Empty it, and follow again with `AFTER`
  your old `after`, and not the last arrival that you got.

The broker stores no lists. It keeps on disk what each change replaced, and clears that away every
minute once no follower needs it, so it grows while one stays behind. A correction that affects most
of a long list takes about twice as long to send as the list did.

## Room for the lofts

Anyone may subscribe, but visitors may hold only three quarters of the connections, rounded down.
At 256 MB, that's 96 of 128.

- A connection becomes a visitor with its first request, even a refused one, unless that is `LOGIN`.
  It stops being one when it logs in or ends. If the visitors' places are all taken, that request
  gets only `BYE full`, and the connection closes. So a loft should send `LOGIN` first.
- A loft may take any free place, and may watch. No subscriber is dropped to make room, but a
  connection that hasn't yet sent a whole line may be.
- **A flood of new connections can still keep a loft out while it lasts,** even from one address.
  Each holds a place before its first line, during a failed login, and for some seconds after it's
  turned away if it goes on sending. A loft that connects then may get `BYE full`, or be closed or
  reset before its login is read, and has to try again. A flood closes no connection that has logged
  in, so on a race day, log in early and stay connected.

## What is proved

`stet prove` shows that the rules below hold for every input. They're about what the broker does with
a request once it has understood it.

The proofs assume that the storage library works as documented, and that this broker wrote the saved
data. They cover the requests that finish, so they don't rule out a crash or running out of memory.

### Shares, paths and speeds

- A bird's share is exactly the watched bloodline's part of its full pedigree, with every line
  counted and nothing for an unknown parent. It's never more than the whole.
- The number of paths is exact. Each listed path follows the published pedigrees to a watched bird,
  is spelled out rightly, and has its share halved at each step. None is listed twice.
- The listed paths are the 64 largest, or all that there are, with the largest first. They and the
  rest add up to the number of paths, and to all of the share.
- The speed is the distance over the time, to the nearest millimetre a minute.

### What a fancier hears of

- Each time the broker looks through further arrivals for a `WATCH`, it picks every one that reaches
  the minimum and isn't withdrawn, once each and in order, and no other. It always gets further if
  there are more.
- A share is compared with a minimum exactly, and a bird with no share never matches.
- Each notice is made from the saved arrival, with that bird's share and paths.
- The broker remembers exactly how the pedigrees and arrivals stood at each earlier moment, until it
  clears that history away. When it compares an arrival at two moments for a `FOLLOW`, it's right
  about whether that matched before, and whether it did afterwards.

### Pedigrees

- No change makes a bird its own ancestor, or makes a line of over 250 generations. A pedigree is
  refused for either reason only if it would.
- Only a rename takes a pedigree from its ring, and only that or publishing changes its parents.
  Neither changes one that belongs to another loft, and publishing changes only that bird's.
- A rename puts the new ring wherever the old one stood in the pedigrees, and changes no other parent
  and no loft. Every bird still has each line of descent that it had, under the new ring.
- Given enough memory, a rename is refused only for a reason in the table above, and then changes
  nothing. If the refusal names a child, that's the bird's first child that another loft has, and the
  loft that's named is the one that has it.
- Only an `ASSIGN` from the keeper's connection gives a pedigree to another loft. It moves just that
  bird's, to the loft that was named, which is one of the club's, and changes no parents.

### Arrivals

- No change loses or renumbers an arrival, or alters its bird, loft or release, and the numbers have
  no gaps. A repeat gets its old number and changes nothing. It's refused if the arrival is
  withdrawn, or now has another race, arrival time or distance.
- Only a correction or a withdrawal alters an arrival, and it alters just the one. Only its own
  loft's connection can correct it, and only that or the keeper's can withdraw it. Neither takes a
  number or is refused for the quota, and one that leaves the arrival as it is changes nothing.

### Lofts and visitors

- A pedigree or an arrival that breaks no rule is accepted, and a refused one changes nothing.
- Publishing and assigning take no loft past its quotas, and are refused for one only if the loft
  has used it up.
- A connection changes nothing until it has passed the token check for a loft. It then publishes and
  renames under that loft's name and no other.
- No request but `LOGIN` is carried out unless the connection has logged in or holds a visitor's
  place. One that has logged in holds none.
- The visitors' places that are held never pass three quarters of the connections, and one is refused
  only if it would. Giving one up frees just that one.

## What is checked as it runs

For every notice, the broker checks that it lists no more paths, and no more of a share, than the bird
has. If that ever failed, it would end the one connection instead of sending the notice.

## What is only tested

Everything else rests on tests, which `stet test --scripts` runs. They check the following.

### Requests and replies

- A line is read rightly, its rings, times and numbers are passed on, and the answer is printed and
  sent. Whole generated sessions are compared with a slow model that follows every line of descent.
- A request that breaks several rules gets the first refusal that applies.
- `LOFTS` and `KEEPER` are read rightly, and the keeper and the lofts are recognized.
- Only a loft's own token passes its check. A token is never sent back, logged or saved.
- The quotas are exactly 50,000 pedigrees and a million arrivals, and a rename leaves a loft's count
  as it was.

### Watching and following

- A watch starts where it was asked to, and goes on from where it got to, so that it misses nothing.
  That holds when a connection's watches are far apart, the fancier is slow, or lofts publish at once.
- A follower's list ends up as a new `WATCH` would give it, whenever the changes come. Each `MATCH`,
  `UPDATE` and `DROP` fits his list and changes it, and the history that he needs is kept.
- A connection's catch-ups don't hold up its replies or its other watches for long, and its requests
  don't hold up its notices.

### Saved data

- Confirmed writes survive crashes and power failures, and can be sent again after them.
- No crash leaves half a rename, and no fancier sees half of one.
- Arrivals that an older broker saved can be corrected, withdrawn and followed, and its pedigrees can
  be renamed.
- The machine's other users can't open the saved files.

### Connections and memory

- A closed connection soon gives up its place and its work, even on a busy broker, and lofts can have
  every connection that visitors don't hold.
- A connection keeps to its limits, is closed when it should be, as after a failed login or in a
  shutdown, and is sent `WAIT` only as described above.
- There's memory for the deepest pedigree, the widest that one loft can publish, a catch-up over many
  families, subscribers who don't read, followers with long lists, and the largest rename. These
  aren't tested all together.
- A rename gets `no_memory` when memory runs out, and has then changed nothing.
