// Why booking one more job keeps what's true of the jobs above it.

part of schedule

proof fn waiting_is_needed(booked: [Booking], next: Booking, follows: [Follow], gap: Int) {
  require wastes_no_minute(booked, follows, gap)
  require every shorter in 0..next.delay {
    is_blocked(booked, next.job, shorter, gap)
      or follows_too_soon(booked, next.job, shorter, follows)
  }

  claim wastes_no_minute(booked + [next], follows, gap)

  prove every i in 0..booked.size {
    every above in 0..i {
      every shorter in 0..booked[i].delay {
        holds_up(booked + [next], above, i, shorter, follows, gap)
          == holds_up(booked, above, i, shorter, follows, gap)
      }
    }
  }

  prove every shorter in 0..next.delay {
    any above in 0..booked.size {
      holds_up(booked + [next], above, booked.size, shorter, follows, gap)
    }
  } by {
    prove every above, other in booked {
      if jobs_clash(other.job, other.delay, next.job, shorter, gap) {
        holds_up(booked + [next], above, booked.size, shorter, follows, gap)
      }
    }

    prove every follow in follows {
      if follow.follower == booked.size
          and follow.leader < booked.size
          and too_soon(
            booked[follow.leader].job,
            booked[follow.leader].delay,
            next.job,
            shorter,
            follow.minutes,
          ) {
        holds_up(booked + [next], follow.leader, booked.size, shorter, follows, gap)
      }
    }
  }
}

proof fn order_is_kept(booked: [Booking], next: Booking, plan: Plan) {
  require booked.size < plan.jobs.size, next.job == plan.jobs[booked.size]
  require every i, booking in booked { booking.job == plan.jobs[i] }
  require only_fixed_jobs_are_too_soon(booked, plan.follows)
  require next.job.priority is :fixed
    or not follows_too_soon(booked, next.job, next.delay, plan.follows)
  claim only_fixed_jobs_are_too_soon(booked + [next], plan.follows)
}
