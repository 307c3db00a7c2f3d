# Reviews

## 2027-01-08, after `stop` was added (04ff8ec)

**No bug found.** Tried on the built server:
- **Answers.** About 16,000 drawn networks, half with plans, against a model in exact fractions:
  flows, overloads, isolated areas, order and verdicts. Flows on 24 networks of the largest size,
  with extreme powers and reactances, were within 2 watts of a 60-digit solution. On 55,000 more,
  with limits within a watt of the flows, new trouble always came first.
- **Stops.** About 15,000, at once or just after `started`, had the right counts and verdict. Also
  a stop sent twice, by a stranger, a byte at a time, with no newline, while behind with reading,
  and behind a stream of what-ifs. Eight other sweeps had the same results as one that ran alone.
- **The room.** 100 consoles sweeping, stopping, asking and loading at once; 97 slow snapshots at
  once, beside which a what-if took 0.11 s at most; a full room; a shutdown while busy; a restart.
- **Input.** Some 50 spellings of a study's number, nulls, repeated fields, odd names, deep nesting,
  lists that fill a request, and requests of 1 MiB and of one byte more.

For the owner to decide. Each was seen, and breaks no stated rule:
1. **A slow snapshot replaces one that was sent after it.** One console sent a mesh of 1,000 lines,
   with one reactance of 0.000001 and the rest 1,000,000, which takes over 2 s to load. A second
   later, another sent a small network. That became snapshot 26, and the earlier one became 27, so
   the room was left with the older network. A console with no study running isn't told.
2. **A sweep that's stopped before anything fails is `incomplete`,** as NOTES.md's open question
   says. A console that looks only for `insecure` would take that for a pass.
3. **A planned what-if whose `line` is null is of the intact network.** On the ticket's ring, where
   every loss fails, `{"type":"what_if","line":null,"plan":{}}` gets `"passed":true`. If a console
   sent that null by mistake, the only sign is that the result has no `lost`.
4. **A `stop` doesn't help a console that has fallen behind, until it reads again.** One that sent
   it and then read nothing for 75 s was dropped, with no verdict and no `closing`.
5. **"Differ only by rounding" can mean kilowatts,** in a sweep's order. With powers near
   1,000,000 MW, a loss that adds -1.881018 MW came before one that adds -1.874579 MW.

Already settled by the owner: four consoles asking what-ifs without a pause kept a sweep from
checking anything in 10 s.

## 2027-01-08, a second look (34a4ac4)

**One bug: a console that reads slowly, but never stops reading, is dropped and loses its results.**
- **Input.** Load the ticket's ring of 500 stations, as a one-line request in `ring.json`. Start eight
  sweeps, and read ten messages a second, which is about 1.8 KB:

  ```bash
  exec 3<>/dev/tcp/127.0.0.1/7400
  cat ring.json >&3
  for i in {1..8}; do echo '{"type":"sweep"}' >&3; done
  while read -r line <&3; do echo "$line"; sleep 0.1; done
  ```
- **The right answer** is 8,000 results and eight verdicts. NOTES.md says that a console that falls
  behind "has its sweeps paused, and loses no results", and is dropped if it "reads nothing for a
  minute". This one reads something every tenth of a second.
- **What it did.** In five runs of five, the connection was reset. The console had 1,300 to 2,000
  messages, over 137 to 199 s, and no verdict or `closing`. The server logged nothing.
- **How far it goes.** At 20 messages a second, two runs of six were dropped. One run each at 50 and
  at 100 finished. A console that had closed its sending side was dropped too. So was a single
  sweep, with the ring's limits at 80, when it was read at one result every 15 s. A single sweep of
  the ring as it stands was never dropped.

Also tried on the built server, with no bug found:
- **Long use.** Over 1,200 rounds on one connection, each of a largest snapshot, eight planned sweeps,
  a what-if and four stops, stayed near 25 MB. 24,000 connections, closed or reset in mid-study or
  mid-request, left no seat, file or work behind. 14,000 what-ifs sent at once came back in order.
- **Shapes.** 56 wheels, ladders, lattices, chains, cliques, double hubs and bundles of 1,000 parallel
  lines, half with reactances from both extremes. Flows were within 2 watts of an 80-digit solution.
- **Figures.** 32 spellings of a demand and a reactance, such as huge exponents and 900,000 digits.
  No demand was rounded or wrapped. One in quotes is accepted, though a reactance in quotes isn't.
- **Endings.** SIGTERM and SIGINT, with 84 consoles in seven states, gave each its `closing`. A late
  reader had every reply ahead of a `not_json` or a `too_long`. In a full room, no console lost its
  seat while its first snapshot was loading.

For the owner to decide:
1. **Consoles that have gone can keep the room full for minutes.** One that closes normally while its
   planned sweep is getting ready keeps its seat and its turns until there's a result to send it.
   After 99 did that with eight sweeps each, on a mesh of 1,000 lines, a newcomer was told `full`
   for 56 s. With one sweep each and reactances from both extremes, it was still told so after five
   minutes, on a busy machine. NOTES.md says that a console that disconnects loses its studies, but
   not when, and such a close looks the same as closing only the sending side.
