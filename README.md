# Next Line Failure Studies

A grid study server for control room trainees. A console sends it a network over TCP, and asks what
the loss of any one line would do. A **sweep** tests many lines in the background, likely trouble
first, and streams the overloads and isolated areas that it finds. A **what-if** tests one line, and
overtakes every sweep. All consoles share one network, and a new **snapshot** of it supersedes every
unfinished study. A study can carry a **plan**, to try a remedy without changing that network, and a
console can **stop** a sweep that has told it enough. Flows come from the linear (DC) model, where
they divide according to reactance.

## Running it

    stet build
    tmp/main --listen 127.0.0.1:7400

It saves nothing and has no sign-in, so listen only where you trust every caller.

**What-ifs always go first, even if that holds sweeps up for good.** A few consoles that ask without
a pause stop every sweep in the room for as long as they keep asking.

Here a dam feeds a town over a ring with one weak line, and a farm hangs off the town. In bash:

```bash
exec 3<>/dev/tcp/127.0.0.1/7400
{ tr -d '\n' <<'END'; echo; } >&3
{"type": "snapshot", "slack": "dam",
 "stations": [
  {"name": "dam", "generation_mw": 96}, {"name": "mill"},
  {"name": "town", "demand_mw": 90}, {"name": "farm", "demand_mw": 6}],
 "lines": [
  {"name": "dam-mill", "from": "dam", "to": "mill", "reactance": 0.1, "limit_mw": 100},
  {"name": "mill-town", "from": "mill", "to": "town", "reactance": 0.1, "limit_mw": 50},
  {"name": "dam-town", "from": "dam", "to": "town", "reactance": 0.1, "limit_mw": 100},
  {"name": "town-farm", "from": "town", "to": "farm", "reactance": 0.2, "limit_mw": 10}]}
END
echo '{"type": "sweep"}' >&3
head -n 7 <&3
```

After the `loaded` line, which has the intact network's flows, that prints:

```json
{"type":"started","study":1,"snapshot":1,"listed":4}
{"type":"checked","study":1,"snapshot":1,"result":{"lost":"town-farm","passed":false,"overloads":[],"isolated":{"stations":["farm"],"generation_mw":0.000000,"demand_mw":6.000000},"slack_mw":-6.000000}}
{"type":"checked","study":1,"snapshot":1,"result":{"lost":"dam-town","passed":false,"overloads":[{"line":"mill-town","flow_mw":96.000000,"limit_mw":50.000000}],"slack_mw":0.000000}}
{"type":"checked","study":1,"snapshot":1,"result":{"lost":"dam-mill","passed":true,"overloads":[],"slack_mw":0.000000}}
{"type":"checked","study":1,"snapshot":1,"result":{"lost":"mill-town","passed":true,"overloads":[],"slack_mw":0.000000}}
{"type":"verdict","study":1,"snapshot":1,"verdict":"insecure","checked":4,"failed":2,"intact_passed":true}
```

## Protocol

Each message is a JSON object on a line of its own, with a `type`. Every request gets one reply, in
order, and a sweep's messages may come between replies. When a console closes its sending side,
whatever it sent after its last newline is treated just as if a newline had followed. A request that
a timeout or a shutdown cuts short isn't carried out.

A `plan`, or a sweep's `lines`, counts as left out if it's null. Any other null is a `bad_request`,
so a line or a figure that a console failed to fill in isn't passed over.

| Request | Its fields | Reply |
|-|-|-|
| `snapshot` | `slack`, `stations` and `lines`, as above | `loaded`, with the snapshot's number, `tolerance_mw` and the intact network's `result` |
| `what_if` | `line`, the name of the one to lose, and optionally a `plan` | `answer`, with a `result` |
| `sweep` | `lines`, a list of names. Leave it out to test every line. It may have a `plan` too | `started`. Then comes a `checked` for each line, and a `verdict` of `secure` or `insecure` |
| `stop` | `study`, the number of one of this console's running sweeps | That sweep's `verdict`, with `"stopped":true` |

| The server may also send | When |
|-|-|
| `superseded` | A new snapshot, `by_snapshot`, ended this `study`. It takes the place of an `answer` or a `verdict` |
| `abandoned` | A fault in the server ended this `study`. It takes their place too |
| `error` | A request was refused, and changed nothing. It has a `message`, and a `code`: `bad_request`, `bad_network`, `stale_snapshot`, `no_snapshot`, `unknown_line`, `empty_sweep`, `too_many_sweeps`, `bad_plan`, `plan_splits` or `unknown_study` |
| `closing` | The connection is ending. The `reason` is `not_json`, `too_long`, `idle`, `full` or `shutdown` |

| A `result` has | Meaning |
|-|-|
| `lost` | The line that failed, unless the network is intact |
| `passed` | No station is cut off, and no line is over its limit |
| `overloads` | The lines over their limits. A positive `flow_mw` runs from the line's `from` to its `to` |
| `isolated` | After a split, the stations with no route to the slack station, and their total generation and demand |
| `slack_mw` | What the slack station generates beyond its `generation_mw`, to match the connected demand |
| `flows` | Every line's flow. A sweep leaves this out |

A sweep starts with the lines whose loss splits the network, by the demand that's cut off. The rest
follow by the most overload that they add to any one remaining line, largest first. What a loss adds
to a line is the size of its flow after the loss, minus the larger of its limit and the size of its
intact flow, and may be negative. Losses whose figures are equal, or differ only by rounding, may
come in either order, but one that adds even a watt comes before one that adds nothing. A result
still lists the overloads that were there before, and fails for them.

**Snapshots that overlap.** Of two snapshots, the newer is the one that the server read later. A
snapshot counts as read when the server takes it up, after its console's earlier requests, and once
that console reads again if it has fallen behind. So **a snapshot that has waited on its own
connection can replace one that another console sent meanwhile.**

A newer snapshot doesn't wait for an older one that's slow to load. If the older is ready first, both
load. If the newer has already been loaded, the older is a `stale_snapshot`, so it takes no number
and supersedes no study. A snapshot that's refused makes no other stale.

**Plans.** A `plan` holds for its one study, which is of the current snapshot with the plan applied:

```json
{"type":"sweep","plan":{"stations":[{"name":"town","generation_mw":46}],"open":["mill-town"]}}
```

- Either field may be left out or empty. Each of the `stations`, which may include the slack, can
  give a `generation_mw`, a `demand_mw` or both, in place of the snapshot's. The lines in `open` are
  switched out, and stay in `flows` at 0. A repeated one counts once.
- Every rule about results and their order goes by the planned network, and "intact" means with the
  plan applied and nothing lost. A what-if with a plan may leave out `line` to see that. A sweep
  with no `lines` lists every line that isn't open.
- Each `answer`, `started`, `checked` and `verdict` of the study has `"planned":true`, even if the
  plan is empty. A study with no plan has no such field.
- The `error` is `plan_splits` if the open lines alone cut stations off, and its `stations` lists
  them in the snapshot's order. It's `bad_plan` if a station is unknown or listed twice, or if the
  study asks for the loss of an open line. Opening a line that doesn't exist is an `unknown_line`.
- In the room, it's a study like any other. What-ifs overtake a planned sweep even while it's
  getting ready.

**Stopping.** `{"type":"stop","study":3}` ends that sweep, planned or not, without waiting for the
rest of its work, and frees its place among the console's eight.

- Results that were on their way come first. The verdict's `checked` and `failed` count the results
  that were sent, and nothing follows it. A sweep that runs to its end has no `stopped` field.
- **A stopped sweep is never `secure`,** since it has failures left to check. It's `insecure` if one
  of its results or the intact network failed, and otherwise `incomplete`.
- Any other number is an `unknown_study`. So a sweep that finishes just ahead of its `stop` gives
  its ordinary verdict, and then that error.

**Slow readers.** A console that falls behind has its sweeps paused, and loses nothing, even if it
has closed its sending side. It holds up no other console, and a shutdown still takes at most four
seconds. It's dropped, with no `closing`, only after **an hour** in which the server has seen it
read nothing. The server sees reading only in steps of some hundreds of KB, so the slowest pace
that's safe is **ten messages a second, or 1 KB a second** if that's less.

**Leaving.** Within five seconds of a console's close reaching the server, its sweeps have ended and
its seat is free. If one of its requests is still being worked on, count from that reply. A console
that closes only its sending side hears its sweeps out. To tell the two apart, the server may then
send **spaces ahead of a message,** about one a second, and each line is still one JSON object. A
console that vanishes without closing can keep its seat for up to **an hour** after the server last
wrote to it. TCP usually gives it up sooner, in 3 to 30 minutes with Linux's defaults.

**Limits.** A network has up to 500 stations and 1,000 lines, and has to be connected. Names have 1
to 64 bytes. Powers and limits are 0 to 1,000,000 MW, with up to six decimal places. Reactances are
0.000001 to 1,000,000, in any one unit. A request is at most 1 MiB. There can be 100 consoles, each
with 8 sweeps. On the largest network, a what-if took about 10 ms and a whole sweep 6 seconds.
Each planned sweep has its own copy of the network, so a room full of them took about 430 MB.

## What's proved, checked and tested

One **worker** does the studies, a **job** at a time, such as checking one failure. Each message then
waits in its console's **outbox** to be sent. The proofs start at a request that has been read and
handed on, and end at the outbox. They don't rule out a panic.

**That the flows are the true ones is only tested.** The proofs about overloads, passing and `secure`
go by the flows that the server worked out.

Proved, for every input:
- **The network** that's loaded is the one that was described, and no name in it is used twice.
  It's refused as split only if it is. A study with no plan is of that network.
- **The network is only replaced by a newer one.** A snapshot takes its place in the order before
  it's checked or solved. If it has no flaw, it's loaded exactly when it's newer than the room's,
  and otherwise changes nothing.
- **A planned study** is of the snapshot whose number it carries, with the plan's figures and without
  its open lines. Below, that's the study's network. Its `answer`, `started`, `checked` and
  `verdict` are marked as planned, and no other study's are.
- **A plan changes nothing else.** Starting a study, or getting a planned sweep ready, leaves the
  snapshot, its number and every other study as they were. A refused study changes nothing.
- **A plan is refused** exactly when it names a station or a line that isn't there, lists a station
  twice, opens a line that's to be lost, or cuts a station off.
- **A study is of what was asked.** A what-if is of the line with exactly that name. A sweep is of
  the listed lines, or all of them, and checks none twice. Either one is accepted if there's a
  snapshot that has those lines, unless its plan is refused, the sweep is empty or the console
  already has eight.
- **Secure** is a sweep's verdict only if each listed name has a passing result on the study's
  network, and the intact network passes too. It's insecure only if one of those failed.
- **A stop** is accepted exactly when it's for a running sweep of that console. It ends that
  sweep, and puts one verdict last in that console's outbox. It changes nothing else, and a refused
  stop changes nothing.
- **A stopped sweep's verdict** counts its results so far, and says whether its intact network
  passes. It's `insecure` if any of those failed, and otherwise `incomplete`, so it's never `secure`.
  A sweep that runs to its end is neither `stopped` nor `incomplete`.
- **A result passes** exactly when every station has a route to the slack station, and every flow
  that was worked out is within its line's limit.
- **A result names** the lost line, exactly the stations with no such route, and exactly the lines
  over their limits, with their flows. Nothing flows among those stations or on the lost line.
- **`loaded` and `answer` show every line's flow,** and those are the numbers that passed the
  balance check below, whose tolerance is the one that `loaded` states. An open line is shown in its
  place, at 0.
- **No result is lost.** The worker gives each job's result to its study, or else abandons the study.
  If the study is still running, that result and any verdict go into the outbox of the console that
  asked, and no other. Writing a message as JSON leaves nothing out.
- **Loading a snapshot, and starting or abandoning a study,** lose no waiting message, and add no
  result or verdict. A console's joining, reading and leaving touch no other's outbox or studies.
- **Loading a snapshot** leaves no older study running, and puts a `superseded` in the outbox for
  each.
- **A late result is dropped** if its study has been stopped or superseded, or has otherwise ended.
- **The next job** is the oldest what-if, while any is waiting. There's always a job for the worker
  while a console with an empty outbox has a study left.
- **A sweep checks every split** before any failure that leaves the network whole.

Checked on every call:
- Flows balance at each connected station to within **0.001 MW**, in exact arithmetic. It's proved
  that no result can be made without passing that check, but only tested that the solver passes it.
- A study takes a result only for its own network, and for the line that it's waiting for. A
  planned sweep takes a step of preparation only for its own network and lines.
- A sweep that's stopped before it's ready takes `intact_passed` only from its own intact network.

If one of those checks failed, the study would be `abandoned`, or for a snapshot or a stop the
connection would be dropped.

Only tested:
- That flows divide according to reactance, so that the overloads are the true ones. Small networks
  are compared with a model based on Kirchhoff's theorem, and one of the largest size with flows
  that are known in advance.
- The order among the splits, and among the other failures, including that new trouble comes first.
  It's compared with full checks of drawn networks.
- That sweeps take turns, and that a planned one gets ready, in steps that are too short to hold up
  a what-if.
- That a plan's messages match those that follow the loading of its network, down to each flow and
  the order of a sweep. They're compared on drawn networks and plans.
- That a stop doesn't wait for the worker, or hold up a what-if, and that its verdict's counts match
  the results that reach the console.
- An isolated area's total generation and demand.
- Reading requests, including nulls, a `stop`'s number and a last request with no newline, and what
  an `error` says, such as the stations in a `plan_splits`.
- That each request that has been read is handed on, and that the change it makes is kept. So where
  a rule above says that a request is accepted, it's only tested that nothing refuses it earlier.
- That snapshots take their places in the order that they were read.
- That a request is read promptly while a sweep is streaming, even to a slow console. A what-if can
  only overtake once it has been read.
- That messages get from the outbox to the console once and in order, and that nothing else is sent
  as a result or a verdict.
- That the worker wakes and takes the next job, keeps the state that a result was handed to, and
  abandons a study only after a panic.
- Timeouts, the limits on connections, freeing the seat of a console that has gone, and shutdown.
- That a slow reader gets everything. On real sockets that takes seven minutes, so it's run by hand,
  with `PROGRAM=tmp/main PORT=7400 stet run slow/reading.stet`.
