# Notes

## Open questions
SPEC.md leaves these open. Each is followed by what the server does today.

- **Do consoles share one network?** Yes. The server is one control room, so a snapshot from any
  console replaces the network for all of them. Nobody signs in.
- **Which side of a split is "cut off"?** The side without the slack station, which each snapshot
  names, even if that side is the larger. It goes dark, even if it has generators of its own.
- **What if generation and demand differ?** The slack station makes up the difference, without
  limit, and the results say by how much.
- **Who states the tolerance?** The server does. It's 0.001 MW.
- **Can a network be secure if it's overloaded before any line is lost?** No, even if every listed
  failure passes.
- **Does a split pass if it cuts off only stations with no demand?** No. Every split fails.
- **May what-ifs hold sweeps up for good?** Yes, as a few consoles that ask without a pause do.
  Sweeps could instead be given a small share of the turns.
- **Is a new overload more trouble than one that was there already?** No. Only the worst line
  counts, so beside a large standing overload, a loss that adds a smaller one may be checked last.
  The order could instead go by how much worse each line gets.
- **Does a console keep its seat before its first request?** Not if all 100 are taken. After some
  seconds a newcomer can have it, and is otherwise turned away. It could be turned away always.
- **Is a last request with no newline a request?** No. It's ignored, and gets no reply. It could
  instead be answered, or refused with an error.

## Rules that must always hold
1. I'm told "secure" only after every failure that I listed has been checked and has passed.
2. When a failure splits the network, I'm told exactly which stations are cut off.
3. The flows that I'm shown balance at every station, to within 0.001 MW.
4. Flow divides according to reactance, and I'm told of every line that's over its limit.
5. Once a new snapshot is loaded, my unfinished studies end as superseded, and say nothing more.
6. My what-if goes ahead of every sweep's remaining work.
7. A sweep checks likely trouble first.

## Other rules
- Flows are rounded to the watt before they're compared with limits. A line may carry exactly its
  limit, and a limit of 0 means that it may carry nothing.
- Lines may run in parallel, but not from a station to itself. Names are compared byte for byte.
- A field that the protocol doesn't have is an error, so a misspelled demand isn't taken for 0.
- A sweep checks a repeated line once, and goes on to its end after a failure has failed.
- Where reactances differ by many powers of ten, a snapshot can take as long to load as to sweep.
- Sweeps take turns, one failure at a time.
- Even a snapshot that's the same as the last supersedes unfinished studies. Results from before it
  are still delivered, ahead of the `superseded`, and carry their own snapshot's number.
- A console's next request is read only once its what-if has been answered or superseded.
- An answer comes after any results that were already on their way to that console.
- A console that falls behind with its reading has its sweeps paused, and loses no results. It's
  dropped if it then reads nothing for a minute. It can still write 1 MiB of requests, which are
  taken up once it reads again.
- A console is also dropped after an hour with no request and no study running, or if it takes a
  minute over one request.
- A console that disconnects loses its studies, and the snapshot stays. One that closes only its
  sending side hears its sweeps out.
- A shutdown doesn't wait for sweeps. Each console that's reading gets a `closing` instead.
