# Notes

## Open questions
- **What is the share of a pair?** Here it's the sum of the lines that lead to either bird, so the pair's child has 1, and a child of just one of them has 1/2. A line ends at the first of the two that it meets. Otherwise the child of a cock and his own daughter would have 5/4 of that pair. The spec could also mean only the birds that descend from both, or from their mating.
- **Does the watched bird's own arrival match?** Here it does, with a share of 1.
- **Which pedigree counts when one is corrected?** The one that stands when the arrival is sent to the subscriber. What was already sent, or passed over, isn't sent again unless he asks for it. So if a loft publishes an arrival just before the bird's pedigree, a live watch misses it without warning. The alternative is to send earlier arrivals when a pedigree makes them match.
- **Who may correct a pedigree?** Only the loft that first published it, and there's no way yet to hand one over. So a loft that gets in first with another's bird, even by a typing mistake, keeps it for good. The alternative is to give each loft its own rings, or let you reassign one.
- **Should one loft's pedigrees be able to block another's?** Here they can. A loft that hangs 249 made-up generations on another's bird gets that bird's new ancestors or chicks refused as `too_deep`, and only it can undo that.
- **Who may report an arrival?** Any loft, under its own name, since birds are sold. If two lofts report one flight, subscribers get both.
- **Can an arrival be corrected?** No. The spec speaks only of correcting pedigrees. So a mistyped distance stays, with its wrong speed, and an arrival that's sent again with a corrected release time is a second one.
- **Who may subscribe?** Anyone who can connect, since race results are public. So a stranger's watches can fill every connection and lock the lofts out, or delay notices by seconds with long catch-ups. The limits on one Internet address don't help behind a tunnel, where all clients share one. The alternative is tokens for subscribers, or a port of their own for lofts.
- **How large will the studbook be?** Each new pedigree, and each arrival for each watch, goes through all of the bird's ancestors. With 10,000 interrelated birds, publishing them all takes 8 seconds. With 50,000 it takes 3 minutes, and an arrival takes 3 seconds to reach 500 watches. Going faster would mean saving each bird's depth, and caching shares.

## Rules that must always hold
1. A share is exact. Each parent gives half, an ancestor on both sides counts through both, and an unknown parent gives nothing. No share is more than the whole.
2. No bird is ever its own ancestor, and a refused correction changes nothing.
3. I hear of every arrival that reaches my minimum share, once and in order, and of no other.
4. The family paths that I'm sent are real, and they account for all of the share.
5. The speed is the distance flown over the time that it took.
6. No other loft can change a pedigree that I published.
7. What the broker has confirmed survives a crash, and sending it again doesn't count it twice.

## Other rules
- A ring, a race and a loft's name are each 1 to 32 ASCII letters, digits and `-_./`, and start with a letter or a digit. The broker doesn't start if a loft has any other name.
- Commands and rings ignore case, and rings are shown in upper case. Any other difference in spelling makes another bird.
- Pedigrees can come in any order. A parent, a watched bird or an arriving bird needn't have one.
- A correction replaces both parents. Another loft may repeat a pedigree as it stands, which changes nothing.
- A bird's sire and dam have to differ, as do the two birds of a pair. Sexes aren't checked otherwise.
- A loft has one arrival for each bird and release time. A second with another race, time or distance is refused.
- A bird has to arrive after its release, and fly 1 to 20,040,000 whole metres. Otherwise the loft is believed, even about a date in the future or an unlikely speed.
- Times are kept to the microsecond and sent in UTC. A speed has three decimals, with a half rounded up, and the night's hours count like any others.
- Arrivals are numbered and sent in the order that they were published, and not of their times. A bird that matches two watches is sent for each.
- An unknown command, an empty line, a failed login or `ERR down` closes the connection. A login's token is all the rest of its line, so one with a word too few or too many has failed.
- A connection with no watch is closed after a minute of silence, or a day if it's logged in.
- A line that's begun has to end within 30 seconds, even on a connection with a watch. One that never ends isn't run.
- When the broker ends a connection for its own reasons, it says `BYE idle`, `BYE too_long`, `BYE full` or `BYE shutdown`.
- A subscriber who reads nothing for a minute while notices are backed up is disconnected, and can catch up later.
- A subscriber who closes his sending side gets the matches so far, and is then disconnected.
- A shutdown ends a catch-up between two notices, with `BYE shutdown`. A subscriber who can't take what's already being sent within two seconds is cut off without it.
