# Notes

## Open questions
None.

## Rules that must always hold
1. A share is exact. Each parent gives half, an ancestor on both sides counts through both, and an unknown parent gives nothing. No share is more than the whole.
2. No bird is ever its own ancestor, and a refused correction changes nothing.
3. With `WATCH`, I hear of every arrival that reaches my minimum share and isn't withdrawn, once and in order, and of no other.
4. The family paths that I'm sent are real, and they account for all of the share.
5. The speed is the distance flown over the time that it took.
6. Only the loft that has a pedigree can change its parents.
7. What the broker has confirmed survives a crash, and sending it again doesn't count it twice. For a `RENAME`, that holds if I send it alone, once every earlier request has its reply, wait for its own, and after no reply send just that one again.
8. Only the keeper's `ASSIGN` moves a pedigree to another loft. It changes no bird's parents, and takes no loft past its quota.
9. Visitors never hold more than three quarters of the connections, and a place that's given up can always be taken again.
10. No arrival is lost or renumbered, or changes its bird, loft or release. Only `CORRECT` and `WITHDRAW` alter one.
11. Only my loft can correct my arrival, and only my loft or the keeper can withdraw it.
12. With `FOLLOW`, once changes stop and I've read what's sent, my list is exactly what a new `WATCH` from the same `after` would give me. I never get a `MATCH` for an arrival that's on it, or an `UPDATE` or `DROP` for one that isn't.
13. Followers, reading or not, can't use up the broker's memory, however long their lists.
14. A rename happens whole or not at all, even in a crash, and nobody sees half of one.
15. After a rename, my bird and my young from it still have every line of descent that they had, under the new ring.
16. A connection that has closed soon holds no place, and costs no more work.
17. If I close only my sending side and keep reading, I get every match so far.
18. A refused rename has changed nothing, whatever the reason.

## Other rules
- A ring, a race and a loft's name are each 1 to 32 ASCII letters, digits and `-_./`, and start with a letter or a digit. The broker doesn't start if a loft has any other name.
- Commands and rings ignore case, and rings are shown in upper case. Any other difference in spelling makes another bird. Lofts' names match exactly, with their case.
- Pedigrees can come in any order. A parent, a watched bird or an arriving bird needn't have one.
- A pedigree belongs to the loft that first published it, until the keeper assigns it to another. It counts against the quota of the loft that has it.
- Assigning a pedigree to the loft that has it is `OK` and changes nothing, even at the quota, so long as that loft is still in `LOFTS`. Apart from `ASSIGN` and `WITHDRAW`, the keeper is a loft like any other.
- `ASSIGN` gets the first of these refusals that applies: `bad_arguments`, `bad_ring`, `login_needed`, `not_keeper`, `no_pedigree`, `no_loft`, `over_quota`.
- After the refusals up to `ring_taken`, `RENAME` gets the first of these that applies: `not_yours` if another loft has a child's pedigree, `own_ancestor` if the new ring is among the bird's ancestors, `same_bird` if a child's other parent is the new ring, `too_deep` if it would join two lines into one of over 250 generations.
- Only `RENAME` gets `no_memory`. Any other write that runs out of memory gets `ERR down`, and so does a rename if the broker can't be sure that it wasn't saved.
- The 250 generations count across lofts, so one loft's pedigrees can get another's refused as `too_deep`. The keeper deals with a loft that abuses that.
- A correction replaces both parents. Another loft may repeat a pedigree as it stands, which changes nothing.
- A bird's sire and dam have to differ, as do the two birds of a pair. Sexes aren't checked otherwise.
- A pair's child has a share of 1, and a child of just one of them has 1/2. The watched bird's own arrival matches at 1.
- For `WATCH`, the arrival and the pedigrees count as they stand when it's sent. What was already sent, or passed over, isn't sent again unless he asks for it.
- A follower who is behind is first brought up to the moment when he began to catch up, and then gets what has changed since. So a slow one can get a `MATCH` for an arrival that has just been withdrawn, and its `DROP` later.
- Any loft may report an arrival, under its own name. If two lofts report one flight, both are sent.
- A loft has one arrival for each bird and release time. A second is compared with it as it now stands, and gets `withdrawn` if it's withdrawn, or else `conflict` if the race, time or distance differs. One that's malformed or too early gets that refusal first.
- A loft may undo the keeper's withdrawal by correcting the arrival.
- `CORRECT` and `WITHDRAW` take no number and don't change the loft's count, so both work at the quota, and a withdrawn arrival still counts against it.
- They get the first of these refusals that applies: `bad_arguments`, `bad_number`, `bad_race`, `bad_time`, `bad_distance`, `login_needed`, `no_arrival`, `not_yours`, `too_early`.
- A bird has to arrive after its release, and fly 1 to 20,040,000 whole metres. Otherwise the loft is believed, even about a date in the future or an unlikely speed.
- Times are kept to the microsecond and sent in UTC. A speed has three decimals, with a half rounded up, and the night's hours count like any others.
- Arrivals are numbered and sent in the order that they were published, and not of their times. A bird that matches two watches is sent for each.
- The studbook is a club's, of about 10,000 birds. A much larger one may be slow.
- A loft may take any free place, so there's no limit on one address's connections.
- An unknown command, an empty line, a failed login or `ERR down` closes the connection. A login's token is all the rest of its line, so one with a word too few or too many has failed.
- A connection with no watch is closed after a minute of silence, or a day if it's logged in.
- A line that's begun has to end within 30 seconds, even on a connection with a watch. One that never ends isn't run.
- When the broker ends a connection for its own reasons, it says `BYE idle`, `BYE too_long`, `BYE full` or `BYE shutdown`.
- A subscriber who reads nothing for a minute while notices are backed up is disconnected, and can catch up later.
- A shutdown ends a catch-up between two notices, with `BYE shutdown`. A subscriber who can't take what's already being sent within two seconds is cut off without it.
