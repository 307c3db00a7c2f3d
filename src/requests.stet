// What each request does, once it has been read. Its reply goes into the console's outbox.
import cores
import shared_state
import server/listener
import ./outage
import ./protocol { Request }
import ./refusals { Refusal }
import ./snapshot
import ./state { Shared, State }
import ./study { ConsoleId }

// This fails with a Refusal, which the caller has to pass on, or else because of a shutdown.
pub fn handle_request(console: ConsoleId, request: Request) {
  // The state gets the whole request, just as it was read.
  claim before State.load(_, _, sender, loaded, _) {
    sender == console and request is :snapshot(sent) and loaded.intact.grid.matches(sent)
  }

  claim before State.ask(_, _, sender, asked) {
    sender == console and request is :what_if(sent) and asked == sent
  }

  claim before State.start_sweep(_, _, sender, asked) {
    sender == console and request is :sweep(sent) and asked == sent
  }

  claim before State.keep_intact(_, sender, id, _) {
    sender == console and request is :stop(sent) and sent.id() == id
  }

  claim before State.stop(_, _, sender, id) {
    sender == console and request is :stop(sent) and sent.id() == id
  }

  // A snapshot takes its place in the order before any time is spent on it.
  claim before snapshot.prepare(_) { State.note_arrival returned _ }
  claim before State.load(_, _, _, _, arrival) {
    any State.note_arrival(_) returned noted { noted == arrival }
  }

  // No request is dropped: it's carried out, or else this fails.
  claim if succeeds {
    match request {
      :snapshot(_) => State.load returned _
      :what_if(_) => State.ask returned _
      :sweep(_) => State.start_sweep returned _
      :stop(_) => State.stop returned _
    }
  }

  match request {
    :snapshot(description) => {
      arrival = shared_state.change(Shared, (state, _) => state.note_arrival())
      computed = cores.compute(() => snapshot.prepare(description)) catch flaw {
        fail refusals.bad_network(flaw)
      }

      prepared = computed else fail listener.EndReason.draining  // A shutdown canceled it.
      shared_state.change(Shared, (state, tx) => state.load(edit tx, console, prepared, arrival))
    }
    :what_if(asked) =>
      shared_state.change(Shared, (state, tx) => state.ask(edit tx, console, asked))
    :sweep(asked) =>
      shared_state.change(Shared, (state, tx) => state.start_sweep(edit tx, console, asked))
    :stop(asked) => {
      id = asked.id() else fail refusals.unknown_study()
      solve_before_stop(console, id)
      shared_state.change(Shared, (state, tx) => state.stop(edit tx, console, id))
    }
  }
}

// This isn't left to the worker, since what-ifs can keep that busy for good.
fn solve_before_stop(console: ConsoleId, id: Int) {
  grid = shared_state.read(Shared, state => state.network_to_solve(console, id)) else return
  intact = cores.compute(() => Frozen.of(outage.check(grid, none)))
    else fail listener.EndReason.draining  // A shutdown canceled it.
  shared_state.change(Shared, (state, _) => state.keep_intact(console, id, intact))
}

pub fn refuse(console: ConsoleId, refusal: Refusal) {
  shared_state.change(Shared, (state, tx) => state.post(edit tx, console, :error(refusal)))
}
