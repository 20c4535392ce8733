import ./model { SmallFollows, SmallJobs, SmallUnit, Tiny }
import ./waiting { waits_for }

fn delays(gap: Meters, jobs: [Job]) -> List<Int> {
  revise(Plan.new(gap, jobs)).map(booking => booking.delay)
}

// A job that stays at the start of the road. Rank 0 is fixed.
fn standing(rank: Int, from: Int, to: Int) -> Job {
  model.job("standing", rank, 10, [(from, 0), (to, 0)])
}

test "a job takes the first opening that fits it, and passes one that doesn't" {
  fixed = [standing(0, 0, 10), standing(0, 19, 30), standing(0, 40, 50)]
  expect delays(0, fixed + [standing(1, 0, 9)]) == [0, 0, 0, 10]
  expect delays(0, fixed + [standing(1, 0, 10)]) == [0, 0, 0, 30]
  expect delays(0, fixed + [standing(1, 0, 11)]) == [0, 0, 0, 50]
}

test "a job clears the ones above it as they're revised, and not as they were planned" {
  expect delays(0, [standing(1, 0, 10), standing(2, 0, 10), standing(3, 10, 20)]) == [0, 10, 10]
  expect delays(0, [standing(1, 15, 30), standing(2, 0, 20), standing(3, 0, 15)]) == [0, 30, 0]
}

test "a pause holds up the crew behind" {
  behind = model.job("behind", 2, 10, [(10, 0), (110, 1000)])
  steady = model.job("ahead", 1, 10, [(0, 0), (100, 1000)])
  pausing = model.job("ahead", 1, 10, [(0, 0), (50, 500), (80, 500), (130, 1000)])
  expect delays(40, [steady, behind]) == [0, 0]
  expect delays(40, [pausing, behind]) == [0, 25]
}

test "fixed jobs stay where they are, even when they clash" {
  expect delays(0, [standing(0, 0, 10), standing(0, 5, 15), standing(1, 0, 1)]) == [0, 0, 15]
}

test "delays may add up to more than any number in the plan" {
  longest = standing(1, 0, 1_000_000_000)
  expect delays(0, [longest, longest, longest]) == [0, 1_000_000_000, 2_000_000_000]
}

test "a job waits for what's in its way a minute sooner, and not for what it passed before" {
  fixed = [
    model.job("early", 0, 10, [(0, 0), (9, 0)]),
    model.job("late", 0, 10, [(5, 0), (10, 0)]),
    model.job("elsewhere", 0, 10, [(0, 10), (10, 10)]),
    model.job("last", 0, 10, [(9, 0), (10, 0)]),
  ]

  bookings = revise(Plan.new(0, fixed + [standing(1, 0, 5)]))
  expect bookings[4].delay == 10 and waits_for(bookings, 4, [], 0) == ["late", "last"]
  expect waits_for(bookings, 1, [], 0).is_empty()
}

test "the revised plan is the model's" (small_jobs: SmallJobs, gap: Tiny) {
  jobs = model.jobs(small_jobs)
  expect revise(Plan.new(gap, jobs)) == model.revise(jobs, gap)
}

fn plan_with(gap: Meters, jobs: [Job], follows: [Follow]) -> Plan {
  var plan = Plan.new(gap, jobs)
  for follow in follows { plan.add_follow(follow) }
  plan
}

fn delays_with(jobs: [Job], follow: Follow) -> List<Int> {
  revise(plan_with(0, jobs, [follow])).map(booking => booking.delay)
}

test "a follower keeps behind its leader as that was delayed, even if it would fit ahead" {
  jobs = [standing(0, 20, 30), standing(1, 20, 30), standing(2, 0, 5)]
  expect delays(0, jobs) == [0, 10, 0]
  expect delays_with(jobs, Follow { follower: 2, leader: 1, minutes: 7 }) == [0, 10, 47]
}

test "a job that's clear as planned may clash once it's behind its leader, and then waits longer" {
  jobs = [standing(0, 40, 60), standing(1, 0, 10), standing(2, 10, 20)]
  expect delays_with(jobs, Follow { follower: 2, leader: 1, minutes: 20 }) == [0, 0, 20]
  expect delays_with(jobs, Follow { follower: 2, leader: 1, minutes: 21 }) == [0, 0, 50]
}

test "a fixed job's follow line moves nobody" {
  jobs = [standing(0, 0, 10), standing(1, 10, 20)]
  expect delays_with(jobs, Follow { follower: 0, leader: 1, minutes: 5 }) == [0, 0]
}

fn expect_the_models_delays(jobs: [Job], lines: SmallFollows, gap: Tiny) {
  follows = model.follows(jobs, lines)
  bookings = revise(plan_with(gap, jobs, follows))
  expect bookings == model.revise(jobs, gap, follows)
  for index, booking in bookings {
    if booking.delay == 0 { continue }
    sooner = Booking { ..booking, delay: booking.delay - booking.job.delay_unit }
    expect waits_for(bookings, index, follows, gap)
      == model.in_the_way(bookings[..index], sooner, follows, gap)
  }
}

test "with follow lines, the delays and what they wait for are the model's" (
  small_jobs: SmallJobs,
  lines: SmallFollows,
  gap: Tiny,
) {
  expect_the_models_delays(model.jobs(small_jobs), lines, gap)
}

fn rounding(job: Job, delay_unit: Int) -> Job { Job { ..job, delay_unit } }

test "a delay is rounded up, whenever the job starts, and a multiple stays as it is" {
  (needed, rounded) = each((0, 0), (1, 1440), (1279, 1440), (1440, 1440), (1441, 2880))
  expect delays(0, [standing(0, 0, 7 + needed), rounding(standing(1, 7, 20), 1440)]) == [0, rounded]
}

test "a job isn't rounded into a clash, but goes on to the first multiple that's clear" {
  fixed = [
    model.job("first", 0, 10, [(0, 0), (10, 0)]),
    model.job("second", 0, 10, [(65, 0), (70, 0)]),
    model.job("third", 0, 10, [(115, 0), (121, 0)]),
  ]

  expect delays(0, fixed + [standing(1, 0, 10)]) == [0, 0, 0, 10]
  bookings = revise(Plan.new(0, fixed + [rounding(standing(1, 0, 10), 60)]))
  expect bookings[3].delay == 180 and waits_for(bookings, 3, [], 0) == ["third"]
}

test "a follower's delay is rounded too, and may then bring a clash" {
  jobs = [standing(0, 65, 70), standing(1, 0, 10), rounding(standing(2, 10, 20), 25)]
  (minutes, delay) = each((0, 0), (1, 25), (25, 25), (26, 75))
  expect delays_with(jobs, Follow { follower: 2, leader: 1, minutes }) == [0, 0, delay]
}

test "with rounding, the delays and what they wait for are the model's" (
  small_jobs: SmallJobs,
  units: [SmallUnit; 6],
  lines: SmallFollows,
  gap: Tiny,
) {
  expect_the_models_delays(model.rounded(model.jobs(small_jobs), units), lines, gap)
}
