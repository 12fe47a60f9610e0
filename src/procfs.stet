// Reads what Linux says about a process in /proc.
import codec
import error
import io
import unix
import ./amounts { Amounts, Limit, Limits, Usage, max_usage, ms_per_second }

const ms_per_tick = 10  // USER_HZ, which doesn't depend on how the kernel was built.

// One look at a process.
// - `usage`: its highest address space so far, one more than its highest open descriptor, and its
//   processor time. Those are what the limits bind. Once it has exited, only the time is left.
// - `resident_peak`: the most bytes that it has had in RAM so far.
// - `table_size`: the size of its table of descriptors, which doubles as needed and never shrinks.
pub data Snapshot {
  is_running: Bool = true,
  usage: Usage = Amounts.zero(),
  resident_peak: Size = 0,
  open_files: Size = 0,
  table_size: Size = 0,
  limits: Limits = Limits {},
  children: List<Int> = [],
}

// Returns none if the process is gone. Fails if it's there but can't be read, as when it's set-uid.
pub fn snapshot(pid: Int) -> Snapshot? {
  read_process(pid) catch io.Error(e) {
    if io.exists("/proc/{pid}") { fail e }
    none
  }
}

fn read_process(pid: Int) -> Snapshot? {
  var found = Snapshot { is_running: false }

  // Each thread has its own children, and the first thread may exit before the others.
  for name in io.list_names("/proc/{pid}/task") {
    thread: Path = "/proc/{pid}/task/{name}"
    found.add_thread(thread) catch io.Error(e) {
      if is_running(thread) { fail e }
    }
  }

  // A process can be reaped between the opening and the reading of this file, which is then empty.
  limits = io.read("/proc/{pid}/limits")
  if limits.is_empty() { return none }
  found.limits = parse_limits(limits)
  found.usage.cpu = parse_cpu(io.read("/proc/{pid}/stat"))
  found
}

fn Snapshot.add_thread(edit self, thread: Path) {
  for word in io.read("{thread}/children").words() { @children.push(number(word)) }
  if @is_running { return }  // The threads share everything else.

  status = io.read("{thread}/status")
  kilobytes = field(status, "VmPeak:") else return
  descriptors = io.list_names("{thread}/fd").map(name => number(name))

  @usage.memory = scaled(number(kilobytes), 1024)
  @usage.files = scaled((descriptors.max() else -1) + 1, 1)
  @resident_peak = scaled(number(field(status, "VmHWM:") else fail unexpected()), 1024)
  @open_files = descriptors.size
  @table_size = number(field(status, "FDSize:") else fail unexpected())
  @is_running = true
}

// A thread that's exiting has given up its address space.
fn is_running(thread: Path) -> Bool {
  status = io.read("{thread}/status") catch _ { return false }
  field(status, "VmPeak:") is not none
}

fn unexpected() -> error.Error { error.other("/proc has something unexpected") }

fn number(digits: [u8]) -> Size {
  Size.of(digits.parse_digits(10) else fail unexpected()) else fail unexpected()
}

fn scaled(count: Int, unit: Int) -> Int {
  if count > max_usage / unit { fail unexpected() }
  count * unit
}

// Returns the first word after the label that starts a line.
fn field(contents: [u8], label: Str) -> [u8]? {
  for line in contents.split('\n') {
    if line.strip_prefix(label) is some(rest) { return rest.words().first() }
  }

  none
}

// Returns a field of a stat file, numbered as in proc(5).
fn stat_field(stat: [u8], position: Int) -> [u8] {
  // The second is the program's name, in parentheses, which may hold any byte.
  (_, some(rest)) = stat.cut_last(')') else fail unexpected()
  rest.words().get(position - 3) else fail unexpected()
}

// The kernel rounds the time down to a tick, so this adds one.
fn parse_cpu(stat: [u8]) -> Int {
  (user, kernel) = (stat_field(stat, 14), stat_field(stat, 15))
  scaled(number(user) + number(kernel) + 1, ms_per_tick)
}

pub fn group(pid: Int) -> Int { number(stat_field(io.read("/proc/{pid}/stat"), 5)) }

// Returns how long after boot the process started, or none if it has exited or is hidden.
pub fn start_ticks(pid: Int) -> Size? {
  process: Path = "/proc/{pid}"
  if not is_running(process) { return none }
  number(stat_field(io.read("{process}/stat"), 22)) catch e {
    if is_running(process) { fail e }
    none
  }
}

pub fn input_offset(pid: Int) -> Size {
  number(field(io.read("/proc/{pid}/fdinfo/0"), "pos:") else fail unexpected())
}

pub fn pending_signals(pid: Int) -> List<unix.SignalKind> { signal_set(pid, "ShdPnd:") }
pub fn ignored_signals(pid: Int) -> List<unix.SignalKind> { signal_set(pid, "SigIgn:") }

// A status file shows a set in hex, with signal 1 as its lowest bit.
fn signal_set(pid: Int, label: Str) -> List<unix.SignalKind> {
  status = io.read("/proc/{pid}/status")
  digits = field(status, label) else fail unexpected()
  bits = codec.from_hex(digits)?.be64(0) else fail unexpected()
  unix.SignalKind.all.filter(signal => ((bits >> (signal.number - 1)) & 1) == 1)
}

pub fn parse_limits(contents: [u8]) -> Limits {
  Limits {
    memory: soft_limit(contents, "Max address space", 1),
    files: soft_limit(contents, "Max open files", 1),
    cpu: soft_limit(contents, "Max cpu time", ms_per_second),
  }
}

// A limit that's too high for any run to reach is as good as none.
fn soft_limit(contents: [u8], label: Str, unit: Int) -> Limit? {
  word = field(contents, label) else fail unexpected()
  if word == "unlimited".bytes { return none }
  count = word.to_u64() else fail unexpected()
  Limit.of(i128(count) * unit)
}
