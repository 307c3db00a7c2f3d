# Notes

## Open questions
None.

## Rules that must always hold
1. I'm told "secure" only after every failure that I listed has been checked and has passed.
2. When a failure splits the network, I'm told exactly which stations are cut off.
3. The flows that I'm shown balance at every station, to within the tolerance of 0.001 MW.
4. Flow divides according to reactance, and I'm told of every line that's over its limit.
5. Once a new snapshot is loaded, my unfinished studies end as superseded, and say nothing more.
6. My what-if goes ahead of every sweep's remaining work, even if that holds sweeps up for good.
7. A sweep checks likely trouble first. After the splits, it checks the losses that add an overload,
   or make one worse, before those that don't.
8. If I close my sending side and go on reading, every request that I sent gets its one reply, even
   a last one with no newline. A `closing` ends my connection, as it does any other.
9. Each check that finishes is handed to its study.
10. My plan changes my one study and nothing else. The snapshot, its number and the results of every
    other study are as if I had never sent it.
11. With a plan, I'm told the same overloads, stations cut off and verdict as if I had loaded a
    snapshot with those figures and without the open lines.
12. A plan is applied to the snapshot whose number its study carries.
13. Every `answer`, `started`, `checked` and `verdict` of a study with a plan says that it's
    planned, and no other message does.
14. Getting a planned sweep ready doesn't hold up anyone's what-if, even on the largest network.
15. After its verdict, a stopped sweep says nothing more, and the verdict's counts match the results
    that I was sent.
16. My `stop` ends my one sweep and nothing else. Every other study, mine or anyone's, has the
    results that it would have had.
17. The room's network is never replaced by a snapshot that was read before it.
18. If I keep reading at the pace that README.md states, I get every result and every verdict, even
    after closing my sending side.
19. The sweeps of a console that has closed its connection don't keep me out of the room for more
    than five seconds.

## Other rules
- Consoles share one network, so a snapshot from any of them replaces it for all.
- In a split, the side without the slack station is cut off, even if it's the larger. It goes dark,
  even if it has generators of its own.
- Every split fails, even one that cuts off no demand.
- The slack station covers any difference between generation and demand, without limit.
- A network that's overloaded while intact is never secure, even if every listed failure passes.
- Flows are rounded to the watt before they're compared with limits. A line may carry exactly its
  limit, and a limit of 0 means that it may carry nothing.
- Lines may run in parallel, but not from a station to itself. Names are compared byte for byte.
- A field that the protocol doesn't have is an error, so a misspelled demand isn't taken for 0.
- A sweep checks a repeated line once, and goes on to its end after a failure has failed.
- A snapshot can take as long to load as to sweep, where reactances differ by many powers of ten, or
  where rounding leaves it in doubt whether its losses add an overload.
- A snapshot with a flaw is a `bad_network`, even if it's stale too.
- Sweeps take turns, one failure at a time. A planned sweep is `started` at once, and spends its
  first turns on putting its failures in order. At worst, that takes as long as checking them.
- A planned sweep can be stopped before it's ready. Its `intact_passed` is still the planned
  network's, so that network is solved first. If the sweep ends meanwhile, it's an `unknown_study`.
- A `stop` goes by its `study`'s value, so 3.0 is study 3. A whole number that's negative or huge is
  an `unknown_study`, and one in quotes is a `bad_request`.
- Even a snapshot that's the same as the last supersedes unfinished studies. Results from before it
  are still delivered, ahead of the `superseded`, and carry their own snapshot's number.
- A console's next request is read only once its what-if has been answered or superseded.
- An answer comes after any results that were already on their way to that console.
- A console that falls behind with its reading can still write 1 MiB of requests, which are taken up
  once it reads again.
- A console is dropped after an hour with no request, no study running and nothing on its way to it,
  or if it takes a minute over one request.
- In a full room, a console that has never sent a request may lose its seat to a newcomer after some
  seconds. Otherwise the newcomer is turned away.
- A console that disconnects loses its studies, and the snapshot stays. One that closes only its
  sending side hears its sweeps out.
- A shutdown doesn't wait for sweeps. Each console that's reading gets a `closing` instead.
