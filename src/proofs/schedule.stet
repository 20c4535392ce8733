// Why booking one more job keeps what's true of the jobs above it.

part of schedule

proof fn waiting_is_needed(booked: [Booking], next: Booking, follows: [Follow], gap: Int) {
  require wastes_no_minute(booked, follows, gap)
  require every shorter in 0..next.delay {
    if allows_delay(next.job, shorter) {
      is_blocked(booked, next.job, shorter, gap)
        or follows_too_soon(booked, next.job, shorter, follows)
    }
  }

  claim wastes_no_minute(booked + [next], follows, gap)
}
