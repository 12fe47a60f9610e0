// Amounts of the three resources, and limits on them.
import json { Json }

pub table Resource | title: Str {
  memory           | "address space"
  files            | "descriptors"
  cpu              | "processor time"
}

pub Resource is Json

pub const mebibyte = 1 << 20
pub const ms_per_second = 1000

// A process's table of descriptors starts at this size, and doubles as needed.
pub const smallest_table = 64

// How long a job has to save its work between SIGXCPU and SIGKILL, in seconds of processor time.
pub const cpu_grace = 5

// The most that a run can use: a pebibyte, or 35,000 years. It leaves room to add any margin.
pub const max_usage = 1 << 50

pub type Amount = Int where 0 <= it <= 1 << 62

// These have no defaults, which would stand in for a number that's left out of a file.
pub data Amounts { memory: Amount, files: Amount, cpu: Amount }

pub Amounts is Json {
  memory as "memory_bytes"
  cpu as "cpu_ms"
}

// What a run used, as opposed to what it may be given.
pub type Usage = Amounts where it.memory <= max_usage, it.files <= max_usage, it.cpu <= max_usage

pub fn Amounts.zero() -> Amounts { Amounts { memory: 0, files: 0, cpu: 0 } }

pub fn Amounts.get(self, resource: Resource) -> Amount {
  match resource {
    :memory => @memory
    :files => @files
    :cpu => @cpu
  }
}

// The least that's enough for both.
pub fn Amounts.join(self, other: Amounts) -> Amounts {
  Amounts {
    memory: max(@memory, other.memory),
    files: max(@files, other.files),
    cpu: max(@cpu, other.cpu),
  }
}

pub fn Amounts.fits_in(self, room: Amounts) -> Bool {
  @memory <= room.memory and @files <= room.files and @cpu <= room.cpu
}

// The least that's enough for each of them.
pub fn join_all(all: [Amounts]) -> Amounts {
  claim every each in all { each.fits_in(result) }

  var joined = Amounts.zero()
  for each in all { joined = joined.join(each) }
  joined
}

pub type Limit = Int where 0 <= it < max_usage

// None means that there's no limit.
pub data Limits { memory: Limit? = none, files: Limit? = none, cpu: Limit? = none }

pub Limits is Json {
  memory as "memory_bytes"
  cpu as "cpu_ms"
}

pub fn Limits.get(self, resource: Resource) -> Limit? {
  match resource {
    :memory => @memory
    :files => @files
    :cpu => @cpu
  }
}

// Takes each limit that's missing from `fallback`.
pub fn Limits.or_else(self, fallback: Limits) -> Limits {
  Limits {
    memory: @memory else fallback.memory,
    files: @files else fallback.files,
    cpu: @cpu else fallback.cpu,
  }
}

// For limits that were hit, where none means that there was no such limit.
pub fn Limits.highest(self, other: Limits) -> Limits {
  Limits {
    memory: higher(@memory, other.memory),
    files: higher(@files, other.files),
    cpu: higher(@cpu, other.cpu),
  }
}

fn higher(first: Limit?, second: Limit?) -> Limit? {
  if first is some(one) and second is some(other) { max(one, other) } else { first else second }
}

// Shows an amount to a person. It rounds up, so that a peak never looks smaller than it was.
pub fn Resource.show(self, amount: Amount) -> Text {
  match self {
    :memory => "{hundredths(amount, mebibyte)}M"
    :files => "{amount}"
    :cpu => "{hundredths(amount, ms_per_second)}s"
  }
}

fn hundredths(amount: Amount, unit: Int) -> Text {
  fraction = (amount % unit * 100).ceil_div(unit)
  "{amount / unit + fraction / 100}.{(fraction % 100).zero_pad(2)}".without_trailing_zeros()
}

expect Resource.memory.show(8192 * mebibyte) == "8192M"
expect Resource.memory.show(mebibyte + 1) == "1.01M"
expect Resource.memory.show(2 * mebibyte - 1) == "2M"
expect Resource.cpu.show(10_500) == "10.5s"
expect Resource.cpu.show(0) == "0s"
