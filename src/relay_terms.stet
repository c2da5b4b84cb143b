// The terms that the relay's claims are written in. The server runs none of this.
part of relay

// The rule for when a board may join, in terms that the code doesn't share.
pub spec fn Relay.is_open(self) -> Bool {
  @upload.blocks_done >= 1
    and @upload.phase is :inviting | :paused | :complete(_)
    and @window.start == 0
    and not (@is_replaced or @is_expired)
}

// Whether nothing has changed but one board's transfer.
pub spec fn Relay.differs_only_in(self, before: Relay, id: DownloadId) -> Bool {
  identical(self, Relay { ..before, downloads: @downloads }) and every other: DownloadId {
    other == id or @downloads.get(other) == before.downloads.get(other)
  }
}

// These define the drop rule's terms without the code's helpers, so that a slip in one of
// those is caught.
spec fn Relay.has_nothing_for(self, download: Download) -> Bool {
  download.phase is not :ended(_)
    and not @window.is_complete
    and @window.uploaded.size < download.position + download.block_size
}

spec fn Relay.is_stalled(self) -> Bool {
  @upload.phase is :paused and any _, download in @downloads { @has_nothing_for(download) }
}

// Whether a board is waiting for data, and one more block would leave this one over a buffer
// behind.
spec fn Relay.is_held_up_by(self, download: Download) -> Bool {
  @is_stalled()
    and download.phase is not :ended(_)
    and @window.uploaded.size + @upload.block_size - download.position > @settings.buffer
}

spec fn Relay.is_counting_down(self, download: Download, now: MonotonicTime) -> Bool {
  download.patience.used.is_running()
    and @holdups.by(download.address).is_running()
    and not @has_run_out(download, now)
}

spec fn Relay.is_held_up_from(self, board: Addr) -> Bool {
  any _, download in @downloads { download.address == board and @is_held_up_by(download) }
}

// Until a transfer has read its first buffer, to within a block from each side, and the beginning
// has gone, it answers for all of its address's transfers, less what it has got back itself.
spec fn Relay.time_charged(self, download: Download, now: MonotonicTime) -> Duration {
  has_kept_up = @window.start > 0
    and download.position + download.block_size + @upload.block_size > @settings.buffer
  in_all = @holdups.by(download.address).total(now) - download.patience.refund.given_back
  if has_kept_up {
    download.patience.used.total(now)
  } else {
    max(download.patience.used.total(now), in_all)
  }
}

spec fn Relay.has_run_out(self, download: Download, now: MonotonicTime) -> Bool {
  @time_charged(download, now) >= @settings.patience
}

spec fn Relay.is_in_time(
  self,
  download: Download,
  until: MonotonicTime,
  now: MonotonicTime,
) -> Bool {
  until <= now + (@settings.patience - download.patience.used.total(now))
    and (@has_run_out(download, now)
      or until <= now + (@settings.patience - @time_charged(download, now)))
}

spec fn Relay.is_held_up_with_patience(self, now: MonotonicTime) -> Bool {
  any _, download in @downloads { @is_held_up_by(download) and not @has_run_out(download, now) }
}

// What the drop rule does to one board.
spec fn Relay.is_judged(self, before: Download, after: Download, now: MonotonicTime) -> Bool {
  is_dropped = @is_held_up_by(before)
    and (before.patience.used.total(now) >= @settings.patience
      or not @is_held_up_with_patience(now))
  after.phase == (if is_dropped { :ended(:failed(:fell_behind)) } else { before.phase })
    and after.patience.used.is_running() == @is_held_up_by(before)
    and after.patience.used.total(now) == before.patience.used.total(now)
    and after.block_size == before.block_size
    and after.position == before.position
    and after.retry == before.retry
    and after.patience.refund == before.patience.refund
    and after.address == before.address
}
