// Ways for a test to make its fake disk fail.
import io
import system { FakeDisk }
import ./block { Damaged }
import ./helpers { Files, put_back }
import ./store { Unavailable }

with Fs, Disk, FileInfo, FileControl = FakeDisk.new()

// A `failed_call` may also be one that opens or reads.
pub type Fault = power_cut | failed_change | failed_call | failed_sync

// Runs `work` with a fault after `step` steps of its kind, and returns whether it finished. `seed`
// chooses which unsynced writes a power cut keeps, and `garbles` lets it leave garbage in the
// others.
pub fn with_fault(
  fault: Fault,
  step: Int,
  seed: Int = 0,
  garbles: Bool = true,
  work: fn() fails io.Error | Damaged | Unavailable,
) -> Bool {
  Disk.garbles_torn_writes = garbles
  match fault {
    :power_cut => Disk.power_loss_after = step
    :failed_change => Disk.failing_changes = [step]
    :failed_call => Disk.failing_calls = [step]
    :failed_sync => Disk.syncs_before_failure = step
  }

  has_finished = {
    work()
    true
  } catch io.Error(_) {
    false
  }

  (Disk.failing_changes, Disk.failing_calls, Disk.syncs_before_failure) = ([], [], none)
  if fault == :power_cut { Disk.restart(seed) }
  has_finished
}

// A checkpoint syncs `staging`. Its rename then syncs that file again, and the folder.
const syncs_up_to_rename = 3

// Runs `work`, whose first syncs are a checkpoint's, with a disk error that leaves that checkpoint
// whole and still to be copied.
pub fn fail_after_rename(work: fn() fails io.Error | Damaged | Unavailable) {
  expect not with_fault(:failed_sync, syncs_up_to_rename, work: work)
  expect io.exists("book/checkpoint")
}

// A plain test and a scene reach their fake disks in different ways, so each has one of these.
pub trait Snapshots {
  take_after(self, changes: Int)

  // All of the snapshot's files, by path, or none if it hasn't been taken.
  files(self) -> Files?
}

pub data PlainDisk {}

pub PlainDisk is Snapshots {
  fn take_after(self, changes: Int) { Disk.snapshot_at = changes }
  fn files(self) -> Files? {
    if Disk.has_snapshot() { Disk.at_snapshot().files } else { none }
  }
}

// Runs `work`, and then leaves a folder as a kill would have, after `step` changes to the disk.
// Returns false if it made no more than that.
pub fn kill_at<E>(disk: any Snapshots, folder: Str, step: Int, work: fn() fails E) -> Bool {
  disk.take_after(step)
  work()
  left = disk.files() else return false
  var files = Map<Text, List<u8>>()
  for path, contents in left {
    if path.strip_prefix("{folder}/") is some(name) { files[name] = contents }
  }

  put_back("./{folder}", files)
  true
}
