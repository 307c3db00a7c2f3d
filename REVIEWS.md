# Reviews

## 2027-01-08, after `stop` was added (04ff8ec)

**No bug found.** Tried on the built server:
- **Answers.** About 16,000 drawn networks, half with plans, against a model in exact fractions:
  flows, overloads, isolated areas, order and verdicts. Flows on 24 networks of the largest size,
  with extreme powers and reactances, were within 2 watts of a 60-digit solution. On 55,000 more,
  with limits within a watt of the flows, new trouble always came first.
- **Stops.** About 15,000, at once or just after `started`, had the right counts and verdict. Also
  a stop sent twice, by a stranger, a byte at a time, with no newline, while behind with reading,
  and behind a stream of what-ifs. Eight other sweeps had the same results as one that ran alone.
- **The room.** 100 consoles sweeping, stopping, asking and loading at once; 97 slow snapshots at
  once, beside which a what-if took 0.11 s at most; a full room; a shutdown while busy; a restart.
- **Input.** Some 50 spellings of a study's number, nulls, repeated fields, odd names, deep nesting,
  lists that fill a request, and requests of 1 MiB and of one byte more.

For the owner to decide. Each was seen, and breaks no stated rule:
1. **A slow snapshot replaces one that was sent after it.** One console sent a mesh of 1,000 lines,
   with one reactance of 0.000001 and the rest 1,000,000, which takes over 2 s to load. A second
   later, another sent a small network. That became snapshot 26, and the earlier one became 27, so
   the room was left with the older network. A console with no study running isn't told.
2. **A sweep that's stopped before anything fails is `incomplete`,** as NOTES.md's open question
   says. A console that looks only for `insecure` would take that for a pass.
3. **A planned what-if whose `line` is null is of the intact network.** On the ticket's ring, where
   every loss fails, `{"type":"what_if","line":null,"plan":{}}` gets `"passed":true`. If a console
   sent that null by mistake, the only sign is that the result has no `lost`.
4. **A `stop` doesn't help a console that has fallen behind, until it reads again.** One that sent
   it and then read nothing for 75 s was dropped, with no verdict and no `closing`.
5. **"Differ only by rounding" can mean kilowatts,** in a sweep's order. With powers near
   1,000,000 MW, a loss that adds -1.881018 MW came before one that adds -1.874579 MW.

Already settled by the owner: four consoles asking what-ifs without a pause kept a sweep from
checking anything in 10 s.
