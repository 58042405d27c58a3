// Every time limit, and the sums that have to fit what NOTES.md and README.md promise. The sums
// count waits, and what's left over is for the work itself.

// One save makes a burst of events, and a pause keeps its middle from flashing up as a note.
// Nothing relies on the save being over by then.
pub const settle_time = 50ms

// Linux doesn't report every change, such as one that another machine makes on a network share.
pub const recheck_interval = 2s

// Opening a file that another program has a lease on blocks the whole process, signals and all. So
// it counts as held up after this long.
pub const lease_wait = 50ms

// A refresh that's held up starts over after this pause, until the run's patience is used up.
pub const retry_pause = 1ms
pub const watcher_patience = 1s
pub const once_patience = 1m  // By default, Linux ends a lease 45 seconds after asking for it back.

// The limits on two tries at saving the notice that withdraws the instructions. The file is removed
// after the first, so the driver is safe by then.
pub const notice_wait = 500ms
pub const second_notice_wait = 4s

// How long a run may go on after a signal.
pub const shutdown_grace = 5s

const until_next_look = recheck_interval + settle_time

// A refresh opens fewer than 20 files, and a lease on each could end just in time.
const last_try = retry_pause + lease_wait * 20

// A manifest is put back, and the end of a lease is noticed, within three seconds.
expect until_next_look < 3s

// A watcher that's held up withdraws the instructions within five seconds of a change.
expect until_next_look + watcher_patience + last_try + notice_wait < 5s

// A signal leaves time for the open that it came during, and both tries at the notice.
expect lease_wait + notice_wait + second_notice_wait < shutdown_grace
