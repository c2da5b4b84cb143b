// A board's last acknowledgment and its next request come to different sockets, and either one's
// task may run first. So before a request is handled, the transfers that bear on it are asked to
// hear whatever has reached them. These are the ones that haven't yet.
import tasks
import ./hub { Transfer }
import ./relay { DownloadId }

pub const cleared = tasks.Notify.new()

pub type Backlog { downloads: Set<DownloadId> = Set() }

pub fn Backlog.new() -> Backlog { Backlog {} }

pub fn Backlog.add(edit self, transfer: Transfer) {
  :download(id) = transfer.direction else return
  @downloads.add(id)
  transfer.news().wake_all()
}

pub fn Backlog.has(self, transfer: Transfer) -> Bool {
  transfer.direction is :download(id) and @downloads.has(id)
}

pub fn Backlog.remove(edit self, transfer: Transfer) {
  if transfer.direction is :download(id) and @downloads.swap_remove(id) and @is_empty() {
    cleared.wake_all()
  }
}

pub fn Backlog.is_empty(self) -> Bool { @downloads.is_empty() }
