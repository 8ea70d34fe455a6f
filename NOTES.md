# Notes

## Open questions
None.

## Rules that must always hold
1. A share is exact. Each parent gives half, an ancestor on both sides counts through both, and an unknown parent gives nothing. No share is more than the whole.
2. No bird is ever its own ancestor.
3. A change happens whole or not at all, even in a crash, and nobody sees half of one. One that's refused has changed nothing, whatever the reason.
4. With `WATCH`, I hear of every arrival that reaches my minimum share and isn't withdrawn, once and in order, and of no other.
5. The family paths that I'm sent are real, and they account for all of the share.
6. The speed is the distance flown over the time that it took.
7. What the broker has confirmed survives a crash, and sending it again doesn't count it twice. For a `RENAME`, that holds if I send it alone, once every earlier request has its reply, wait for its own, and after no reply send just that one again.
8. Only the loft that has a pedigree can change its parents. Only the keeper's `ASSIGN` moves it to another loft, which changes no bird's parents, and takes no loft past its quota.
9. After a rename, my bird and my young from it still have every line of descent that they had, under the new ring.
10. No arrival is lost or renumbered, or changes its bird, loft or release. Mine is altered only by my loft's `CORRECT`, or by my loft's or the keeper's `WITHDRAW`.
11. With `FOLLOW`, once changes stop and I've read what's sent, my list is exactly what a new `WATCH` from the same `after` would give me. I never get a `MATCH` for an arrival that's on it, or an `UPDATE` or `DROP` for one that isn't.
12. Followers, reading or not, can't use up the broker's memory, however long their lists.
13. Visitors never hold more than three quarters of the connections. A connection that has closed soon holds no place and costs no more work, and a place that's given up can always be taken again.
14. If I close only my sending side and keep reading, I get every match so far.

## Other rules
- A ring, a race and a loft's name are each 1 to 32 ASCII letters, digits and `-_./`, and start with a letter or a digit. The broker doesn't start if a loft has any other name.
- Commands and rings ignore case, and rings are shown in upper case. Any other difference in spelling makes another bird. Lofts' names match exactly, with their case.
- Pedigrees can come in any order. A parent, a watched bird or an arriving bird needn't have one.
- Assigning a pedigree to the loft that has it is `OK` and changes nothing, even at the quota, so long as that loft is still in `LOFTS`. Apart from `ASSIGN` and `WITHDRAW`, the keeper is a loft like any other.
- `ASSIGN` gets the first of these refusals that applies: `bad_arguments`, `bad_ring`, `login_needed`, `not_keeper`, `no_pedigree`, `no_loft`, `over_quota`.
- Only `RENAME` gets `no_memory`. Any other write that runs out of memory gets `ERR down`, and so does a rename if the broker can't be sure that it wasn't saved.
- The 250 generations count across lofts, so one loft's pedigrees can get another's refused as `too_deep`. The keeper deals with a loft that abuses that.
- A correction replaces both parents. Another loft may repeat a pedigree as it stands, which changes nothing.
- A bird's sire and dam have to differ, as do the two birds of a pair. Sexes aren't checked otherwise.
- A watched bird's own arrival matches, with a share of 1.
- A follower who is behind is first brought up to the moment when he began to catch up, and then gets what has changed since. So a slow one can get a `MATCH` for an arrival that has just been withdrawn, and its `DROP` later.
- Any loft may report an arrival, under its own name. If two lofts report one flight, both are sent.
- A loft has one arrival for each bird and release time. Unless that's withdrawn, a second gets `conflict` if its race, time or distance differs. One that's malformed or too early gets that refusal first.
- A loft may undo the keeper's withdrawal by correcting the arrival.
- `CORRECT` and `WITHDRAW` take no number and don't change the loft's count, so both work at the quota, and a withdrawn arrival still counts against it.
- `CORRECT` and `WITHDRAW` get the first of these refusals that applies: `bad_arguments`, `bad_number`, `bad_race`, `bad_time`, `bad_distance`, `login_needed`, `no_arrival`, `not_yours`, `too_early`.
- A bird has to arrive after its release, and fly 1 to 20,040,000 whole metres. Otherwise the loft is believed, even about a date in the future or an unlikely speed.
- Times are kept to the microsecond and sent in UTC. A speed has three decimals, with a half rounded up, and the night's hours count like any others.
- Arrivals are numbered and sent in the order that they were published, and not of their times. A bird that matches two watches is sent for each.
- There's no limit on one address's connections, so one client can hold all the visitors' places.
- An unknown command, an empty line, a failed login or `ERR down` closes the connection. A login's token is all the rest of its line, so one with a word too few or too many has failed.
- A connection with no watch is closed after a minute of silence, or a day if it's logged in.
- A line that's begun has to end within 30 seconds, even on a connection with a watch. One that never ends isn't run.
- When the broker ends a connection for its own reasons, it says `BYE idle`, `BYE too_long`, `BYE full` or `BYE shutdown`.
- While notices are backed up, a subscriber is disconnected if he reads nothing for a minute, or reads very slowly. In a long catch-up, a reader at 1 or 2 KB a second is cut off, and one at 4 KB isn't. He can catch up later.
- A shutdown ends a catch-up between two notices, with `BYE shutdown`. A subscriber who can't take what's already being sent within two seconds is cut off without it.
