# Next Line Failure Studies

This server tells control room trainees whether losing any one power line would overload the others,
or cut stations off. A trainee's program, called a **console**, connects over TCP and sends a
**snapshot** of a network. It can then ask for two kinds of **study**:

- A **sweep** tests the loss of many lines in the background, likely trouble first. It streams each
  result, and ends with a verdict on whether the network is secure.
- A **what-if** tests the loss of one line, and overtakes every sweep.

Either kind can carry a **plan**, which tries out a remedy without changing the network. All
consoles share one network, so a new snapshot from any of them ends every unfinished study. Flows
come from the linear (DC) model, in which they divide according to each line's reactance.

## Running a sweep

Build the server and start it:

    stet build
    tmp/main --listen 127.0.0.1:7400

It saves nothing and has no sign-in, so listen only where you trust every caller.

In this example, a dam feeds a town over a ring with one weak line, and a farm hangs off the town.
The dam is the **slack** station, which makes up any difference between generation and demand. Paste
this into bash, in a second terminal:

```bash
exec 3<>/dev/tcp/127.0.0.1/7400
{ tr -d '\n' <<'END'; echo; } >&3
{"type": "snapshot", "slack": "dam",
 "stations": [
  {"name": "dam", "generation_mw": 96}, {"name": "mill"},
  {"name": "town", "demand_mw": 90}, {"name": "farm", "demand_mw": 6}],
 "lines": [
  {"name": "dam-mill", "from": "dam", "to": "mill", "reactance": 0.1, "limit_mw": 100},
  {"name": "mill-town", "from": "mill", "to": "town", "reactance": 0.1, "limit_mw": 50},
  {"name": "dam-town", "from": "dam", "to": "town", "reactance": 0.1, "limit_mw": 100},
  {"name": "town-farm", "from": "town", "to": "farm", "reactance": 0.2, "limit_mw": 10}]}
END
echo '{"type": "sweep"}' >&3
head -n 7 <&3
```

After the `loaded` line, which has the intact network's flows, that prints:

```json
{"type":"started","study":1,"snapshot":1,"listed":4}
{"type":"checked","study":1,"snapshot":1,"result":{"lost":"town-farm","passed":false,"overloads":[],"isolated":{"stations":["farm"],"generation_mw":0.000000,"demand_mw":6.000000},"slack_mw":-6.000000}}
{"type":"checked","study":1,"snapshot":1,"result":{"lost":"dam-town","passed":false,"overloads":[{"line":"mill-town","flow_mw":96.000000,"limit_mw":50.000000}],"slack_mw":0.000000}}
{"type":"checked","study":1,"snapshot":1,"result":{"lost":"dam-mill","passed":true,"overloads":[],"slack_mw":0.000000}}
{"type":"checked","study":1,"snapshot":1,"result":{"lost":"mill-town","passed":true,"overloads":[],"slack_mw":0.000000}}
{"type":"verdict","study":1,"snapshot":1,"verdict":"insecure","checked":4,"failed":2,"intact_passed":true}
```

The network is insecure for two reasons. Losing `town-farm` cuts off the farm, and losing `dam-town`
puts 96 MW on a line whose limit is 50.

## What's proved, and what's only tested

**That the flows are the true ones is only tested,** so what's proved about overloads goes by the
flows that the server worked out. The proofs start once a request has been read and handed on, and
end when a message is queued for its console. They don't rule out a panic.

These rules are proved for every input:

- **A sweep is secure** only if every listed failure has been checked and has passed, and the intact
  network passes too. It's insecure only if one of those failed. A stopped sweep is never secure.
- **A result passes** exactly when no station is cut off and no line is over its limit. It names
  exactly the stations that are cut off, and exactly the lines that are overloaded.
- **A study is of what was asked,** which is the named lines of the snapshot whose number it
  carries, with its plan applied. It's refused only for a reason that the protocol gives.
- **A plan or a stop affects only its own study,** and a refused study or stop changes nothing.
- **A snapshot** is loaded as it was described, and replaces only an older one. Every unfinished
  study is then superseded, and gives no more results.
- **No result is lost.** Each one that's worked out for a running study is queued for the console
  that asked, or else that console is told that the study was abandoned.
- **Waiting what-ifs go first,** oldest first, and a sweep checks every split before its other
  losses.

One rule is checked on every call: **flows balance** at each connected station to within 0.001 MW.
It's proved that no result can be made without passing that check, but only tested that the solver
passes it. The server also checks that each piece of work belongs to the study that gets it. If a
check fails, the study is `abandoned`, or for a snapshot or a stop, the connection is dropped.

Everything else is only tested, including:

- **The flows,** against a model based on Kirchhoff's theorem and against one network of the largest
  size whose flows are known, and an isolated area's totals.
- **The rest of a sweep's order,** and that a plan gives the same flows and order as loading its
  network would.
- **Reading requests** and handing them on, telling which snapshot was read first, and what each
  error says.
- **The running of the server:** that it takes up the work that's next, keeps the changes that
  requests and results make, and abandons a study only after a panic.
- **Delivering messages** once and in order, so that a verdict's counts match what the console got.
- **Timing.** That covers sweeps taking turns, prompt what-ifs and stops, the timeouts, the seats in
  the room, slow readers and shutdown.

`stet prove --thorough` checks the proofs, and `stet test --thorough --scripts` runs the tests. One
more test takes seven minutes, so it's run by hand, with
`PROGRAM=tmp/main PORT=7400 stet run slow/reading.stet`.

## Protocol

Each message is a JSON object on a line of its own, with a `type`. Every request gets one reply, in
order, and a sweep's messages may come between replies.

| Request | Its fields | Reply |
|-|-|-|
| `snapshot` | `slack`, `stations` and `lines`, as above. A station's generation or demand is 0 if it's left out | `loaded`, with the snapshot's number, `tolerance_mw` and the intact network's `result` |
| `what_if` | `line`, the name of the one to lose, and optionally a `plan` | `answer`, with a `result` |
| `sweep` | `lines`, a list of names. Leave it out to test every line. It may have a `plan` too | `started`. Then comes a `checked` for each line, and a `verdict` of `secure` or `insecure` |
| `stop` | `study`, the number of one of this console's running sweeps | That sweep's `verdict`, with `"stopped":true` |

A `plan`, or a sweep's `lines`, counts as left out if it's null. Any other null is a `bad_request`,
so a line or a figure that a console failed to fill in isn't passed over.

| A `result` has | Meaning |
|-|-|
| `lost` | The line that failed, unless the network is intact |
| `passed` | No station is cut off, and no line is over its limit |
| `overloads` | The lines over their limits. A positive `flow_mw` runs from the line's `from` to its `to` |
| `isolated` | After a split, the stations with no route to the slack station, and their total generation and demand |
| `slack_mw` | What the slack station generates beyond its `generation_mw`, to match the connected demand |
| `flows` | Every line's flow. A sweep leaves this out |

| The server may also send | When |
|-|-|
| `superseded` | A new snapshot, `by_snapshot`, ended this `study`. It takes the place of an `answer` or a `verdict` |
| `abandoned` | A fault in the server ended this `study`. It takes their place too |
| `error` | A request was refused, and changed nothing. It has a `message`, and a `code` from the table below |
| `closing` | The connection is ending. The `reason` is `not_json`, `too_long`, `idle`, `full` or `shutdown` |

| An error's `code` | When |
|-|-|
| `bad_request` | The JSON isn't a request, or a field is missing, unknown, repeated or outside its limits |
| `bad_network` | A snapshot is too large or isn't connected, repeats a name, names an unknown station, or has a line from a station to itself |
| `stale_snapshot` | A newer snapshot has already been loaded |
| `no_snapshot` | A study was asked for before any snapshot was loaded |
| `unknown_line` | A study or its plan names a line that the network doesn't have |
| `empty_sweep` | A sweep has no line to test |
| `too_many_sweeps` | This console already has eight sweeps running |
| `bad_plan` | A plan has an unknown station or lists one twice, or opens a line whose loss is asked for |
| `plan_splits` | A plan's open lines alone cut stations off. The error's `stations` lists them in the snapshot's order |
| `unknown_study` | A `stop` isn't for one of this console's running sweeps |

### Snapshots

Of two snapshots, the newer is the one that the server read later. A snapshot counts as read when
the server takes it up, after its console's earlier requests, and once that console reads again if
it has fallen behind. So **a snapshot that has waited on its own connection can replace one that
another console sent meanwhile.**

A newer snapshot doesn't wait for an older one that's slow to load. If the older is ready first,
both load. If the newer has already been loaded, the older is a `stale_snapshot`, so it takes no
number and supersedes no study. A snapshot that's refused makes no other stale.

### The order of work

**What-ifs always go first, even if that holds sweeps up for good.** A few consoles that ask without
a pause stop every sweep in the room for as long as they keep asking.

A sweep starts with the lines whose loss splits the network, by the demand that's cut off. The rest
follow by the most overload that they add to any one remaining line, largest first. What a loss adds
to a line is the size of its flow after the loss, minus the larger of its limit and the size of its
intact flow, and may be negative. Losses whose figures are equal, or differ only by rounding, may
come in either order, but one that adds even a watt comes before one that adds nothing. A result
still lists the overloads that were there before, and fails for them.

### Plans

A `plan` holds for its one study, which is of the current snapshot with the plan applied:

```json
{"type":"sweep","plan":{"stations":[{"name":"town","generation_mw":46}],"open":["mill-town"]}}
```

- Either field may be left out or empty. Each of the `stations`, which may include the slack, can
  give a `generation_mw`, a `demand_mw` or both, in place of the snapshot's. The lines in `open` are
  switched out, and stay in `flows` at 0. A repeated one counts once.
- Every rule about results and their order goes by the planned network, and "intact" means with the
  plan applied and nothing lost. A what-if with a plan may leave out `line` to see that. A sweep
  with no `lines` lists every line that isn't open.
- Each `answer`, `started`, `checked` and `verdict` of the study has `"planned":true`, even if the
  plan is empty. A study with no plan has no such field.
- In the room, it's a study like any other. What-ifs overtake a planned sweep even while it's
  getting ready.

### Stopping a sweep

`{"type":"stop","study":3}` ends that sweep, planned or not, without waiting for the rest of its
work, and frees its place among the console's eight.

- Results that were on their way come first. The verdict's `checked` and `failed` count the results
  that were sent, and nothing follows it. A sweep that runs to its end has no `stopped` field.
- **A stopped sweep is never `secure`,** since it has failures left to check. It's `insecure` if one
  of its results or the intact network failed, and otherwise `incomplete`.
- A sweep that finishes just ahead of its `stop` gives its ordinary verdict, and then an
  `unknown_study`.

### Connections

A console that **falls behind** with its reading has its sweeps paused, and loses nothing, even if
it has closed its sending side. It holds up no other console. It's dropped, with no `closing`, only
after an hour in which the server has seen it read nothing. The server sees reading only in steps of
some hundreds of KB, so the slowest pace that's safe is ten messages a second, or 1 KB a second if
that's less.

A console that **closes only its sending side** hears its sweeps out, and whatever it sent after its
last newline is treated just as if a newline had followed. To find out whether it's still there, the
server may send spaces ahead of a message, about one a second. Each line is still one JSON object.

A console that **closes its connection** has its sweeps ended and its seat freed within five seconds
of the close reaching the server. If one of its requests is still being worked on, count from that
reply. One that vanishes without closing can keep its seat for up to an hour after the server last
wrote to it. TCP usually gives it up sooner, in 3 to 30 minutes with Linux's defaults.

A **shutdown** doesn't wait for sweeps, and takes at most four seconds. Each console that's reading
gets a `closing`. A request that a shutdown or a timeout cuts short isn't carried out.

### Limits

| What | Limit |
|-|-|
| A network | Up to 500 stations and 1,000 lines, all connected |
| A name | 1 to 64 bytes |
| A power or a line's limit | 0 to 1,000,000 MW, with up to six decimal places |
| A reactance | 0.000001 to 1,000,000, in any one unit |
| A request | 1 MiB, and a minute to arrive |
| Consoles | 100, each with up to 8 sweeps |
| An idle console | An hour with no request, no study running and nothing on its way to it |

On the largest network, a what-if took about 10 ms and a whole sweep 6 seconds. Each planned sweep
has its own copy of the network, so a room full of them took about 430 MB.
