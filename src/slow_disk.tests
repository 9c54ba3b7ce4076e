// A disk whose reads take time, so that a test can edit a file in the middle of a reading.
import system { OpenFile }
import tasks

// A file's first read gets its bytes after `delay`, and returns after as long again. If it
// `crawls`, each read gets ten bytes and takes 10ms, so 3,000 bytes can stand for a large file.
pub data SlowDisk { delay: Duration = 0s, crawls: Bool = false }

pub SlowDisk is system.Disk {
  forward open, open_like, open_to_change, open_above, save_target, draft, draft_in_turn
  forward draft_like, create_to_replace, publish, copy_range, read_at, write_at, sync
  forward sync_yielding, resize, reserve, truncate_and_reopen, size, stat_file, lock, is_locked
  forward sync_parent, unlink, keep_open, free_space, close, real_path

  fn read_at_yielding(self, file: OpenFile, at: Int, edit into: [u8]) -> Disk.read_at_yielding {
    if @crawls {
      _ = tasks.sleep(10ms)
      return Disk.read_at_yielding(file, at, edit into[..min(into.size, 10)])
    }

    if at > 0 { return Disk.read_at_yielding(file, at, edit into) }
    _ = tasks.sleep(@delay)
    result = Disk.read_at_yielding(file, at, edit into)
    _ = tasks.sleep(@delay)
    result
  }
}
