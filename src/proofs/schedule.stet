// The terms in which the search describes its progress, while only some of the jobs are booked.

part of schedule

spec fn is_blocked(booked: [Booking], job: Job, delay: Int, gap: Int) -> Bool {
  any other in booked { jobs_clash(other.job, other.delay, job, delay, gap) }
}

// No booked job is on the road from this minute on, so the search has to end.
spec fn last_finish(booked: [Booking]) -> Int {
  claim every other in booked { other.job.finish().minute + other.delay <= result }

  last = booked.last() else return 0
  max(last_finish(booked[..booked.size - 1]), last.job.finish().minute + last.delay)
}

// With this delay, the next job to be booked would follow one of its leaders too soon.
spec fn follows_too_soon(booked: [Booking], job: Job, delay: Int, follows: [Follow]) -> Bool {
  any follow in follows {
    follow.follower == booked.size
      and follow.leader < booked.size
      and too_soon(
        booked[follow.leader].job,
        booked[follow.leader].delay,
        job,
        delay,
        follow.minutes,
      )
  }
}
