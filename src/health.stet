// Whether members can play, as /healthz tells a monitor. Every move is saved through this module,
// so it sees each one that fails.
import error
import serving
import server/http { Request, Response, SignedIn }
import server/saved_state
import ./state { State, database }

// This is kept in memory, since it's needed just when nothing can be saved.
type FailedSaves { latest: MonotonicTime = MonotonicTime.distant_past() }

fn FailedSaves.add(edit self, at: MonotonicTime) { @latest = max(@latest, at) }

fn FailedSaves.any_since(self, start: MonotonicTime) -> Bool { @latest > start }

locked port Failures = FailedSaves { add, any_since }
default Failures = FailedSaves {}

pub fn is_ok() -> Bool {
  not Failures.any_since(Clock.monotonic() - 1m)
    and not database.state().has_season_due_before(Clock.now() - 1m)
}

pub inline fn save_move(
  request: Request,
  caller: SignedIn<Text>,
  move: saved_state.Edit<State, Response>,
) -> Response {
  database.write(request, caller, move) catch e {
    if e.status >= 500 and not is_accounts_own_limit(request, e) { Failures.add(Clock.monotonic()) }
    fail e
  }
}

// The store also refuses writes once less than 16 MiB of memory is left, which is 4096 pages of
// 4 KiB. Under a limit of 64 MiB or less, that comes no later than the 75% below. Stet's manuals
// don't give this figure, but it's where the built server starts to refuse under such a limit.
const spare_pages = 4096

// Once memory is 70% full, the store refuses new idempotency keys from an account that has a
// thousand. It gives the same error as when it refuses everyone, at 75%, so only the memory tells
// them apart. The last percent is for what the refused move itself took.
fn is_accounts_own_limit(request: Request, e: error.Error) -> Bool {
  e.cause is :no_memory
    and request.header("idempotency-key") is not none
    and not serving.lasts_past(74, pages: 0)
    and not serving.lasts_past(100, pages: spare_pages)
}
