# Notes

## Open questions
None.

## Rules that must always hold
1. I'm told "secure" only after every failure that I listed has been checked and has passed.
2. When a failure splits the network, I'm told exactly which stations are cut off.
3. The flows that I'm shown balance at every station, to within the tolerance of 0.001 MW.
4. Flow divides according to reactance, and I'm told of every line that's over its limit.
5. The room's network is never replaced by a snapshot that was read before it. Once a new one is
   loaded, my unfinished studies end as superseded, and say nothing more.
6. My what-if goes ahead of every sweep's remaining work, including that of getting a planned one
   ready on the largest network, even if that holds sweeps up for good.
7. A sweep checks likely trouble first. After the splits, it checks the losses that add an overload,
   or make one worse, before those that don't.
8. If I keep reading at the pace that README.md states, I get one reply to every request, and every
   result and verdict that's worked out for my running studies. That holds after I close my sending
   side, even for a last request with no newline. A `closing` ends my connection either way.
9. With a plan, I'm told the same overloads, stations cut off and verdict as if I had loaded the
   snapshot whose number the study carries, with those figures and without the open lines. Every
   `answer`, `started`, `checked` and `verdict` of that study says that it's planned, and no other
   message does.
10. My plan or my `stop` affects my one study and nothing else. The snapshot, its number and the
    results of every other study, mine or anyone's, are as if I had never sent it.
11. After its verdict, a stopped sweep says nothing more, and the verdict's counts match the results
    that I was sent.
12. The sweeps of a console that has closed its connection don't keep me out of the room for more
    than five seconds.

## Other rules
Networks and results:
- In a split, the side without the slack station goes dark, even if it's the larger or has
  generators of its own. The slack station's own output has no limit.
- Flows are rounded to the watt before they're compared with limits. A line may carry exactly its
  limit, and a limit of 0 means that it may carry nothing.
- Lines may run in parallel, and a lone station is a network. Names are compared byte for byte.
- A power in quotes is accepted, though a reactance in quotes is a `bad_request`.
- A snapshot with a flaw is a `bad_network`, even if it's stale too.
- Even a snapshot that's the same as the last supersedes unfinished studies. A console with no study
  running isn't told of it. A snapshot stays when the console that sent it leaves.
- Loading a snapshot, or getting a planned sweep ready, can take as long as a sweep, where
  reactances differ by many powers of ten, or where rounding leaves it in doubt whether losses add
  an overload.

Studies:
- A sweep checks a repeated line once, and goes on to its end after a failure has failed.
- Sweeps take turns, one failure at a time. A planned sweep is `started` at once, and spends its
  first turns on putting its failures in order.
- With powers near 1,000,000 MW, the rounding that a sweep's order allows can be some kilowatts.
- A plan with several flaws is refused for the first of these: opening an unknown line, opening a
  line that's to be lost, a split, and a bad station. An unknown line to lose comes after them all.
- A planned sweep can be stopped before it's ready. Its `intact_passed` is still the planned
  network's, so that network is solved first. If the sweep ends meanwhile, it's an `unknown_study`.
- A `stop` goes by its `study`'s value, so 3.0 is study 3. A whole number that's negative or huge is
  an `unknown_study`, and one in quotes is a `bad_request`.

Connections:
- A request may end in a carriage return and a newline, and a blank line gets no reply.
- A console's next request is read only once its what-if has been answered or superseded.
- An `answer` or a `superseded` comes after any results that were already on their way, and those
  carry their own snapshot's number.
- A console that falls behind with its reading can still write 1 MiB of requests, which are taken up
  once it reads again.
- In a full room, a console that has never sent a request may lose its seat to a newcomer after some
  seconds. Otherwise the newcomer is turned away.
