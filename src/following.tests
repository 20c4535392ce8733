import ./booking { Booking }
import ./geometry { max_number }
import ./model { Small, SmallJob, crew }

test "exactly the minutes are enough, and the follower needn't wait for its leader to finish" {
  paver = crew(100, [(0, 0), (100, 1000)]).job

  // Its front is 10 m ahead, which is a minute's work.
  marker = crew(10, [(0, 0), (100, 1000)]).job
  expect least_delay(paver, 0, marker, 45) == 46
  expect meters_too_soon(paver, 0, marker, 46, 45) is none
  expect meters_too_soon(paver, 0, marker, 45, 45) == Span { first: 0, last: 1009 }
  expect least_delay(paver, 7, marker, 45) == 53
}

test "a crew that's too soon by a sliver of a minute, on a sliver of road, waits a whole minute" {
  leader = crew(1, [(0, 0), (1, max_number)]).job
  standing = crew(1, [(0, 0), (1, 0)]).job
  expect least_delay(leader, 0, standing, 0) == 1

  // The follower starts on the first meter, and is only too soon for a thousandth of the second.
  slower = crew(1, [(0, 0), (1, 3)]).job
  expect meters_too_soon(slower, 0, crew(1, [(0, 0), (1000, 3)]).job, 0, 0)
    == Span { first: 0, last: 1 }
}

test "crews that only touch end to end share no road" {
  paver = crew(100, [(0, 0), (60, 400)]).job
  touching = crew(10, [(0, 500), (30, 900)]).job
  expect not share_road(paver, touching) and not share_road(touching, paver)
  expect least_delay(paver, 0, touching, 60) == 0
  expect share_road(paver, crew(10, [(0, 499), (30, 900)]).job)
}

test "a pause only holds up the road that the leader stands on" {
  leader = crew(10, [(0, 0), (10, 100), (50, 100), (60, 200)]).job

  // It stops just short of the leader's pause, or a meter into it.
  expect least_delay(leader, 0, crew(10, [(0, 0), (9, 90)]).job, 0) == 1
  expect least_delay(leader, 0, crew(10, [(0, 0), (9, 91)]).job, 0) == 42
}

test "the largest numbers are exact" {
  most = max_number
  up = crew(most, [(0, 0), (most, most)]).job
  down = crew(most, [(0, most), (most - 1, 1)]).job
  expect least_delay(up, 1000 * most, down, most) == 1002 * most
  expect meters_too_soon(up, 1000 * most, down, 1002 * most - 1, most)
    == Span { first: most - 1, last: 2 * most - 1 }
}

test "how much too soon a crew is, and where, are the model's" (
  a: SmallJob,
  leader_delay: Small,
  b: SmallJob,
  minutes: Small,
) {
  [leader, job] = model.jobs([a, b]) else panic("there are two jobs")
  ahead = Booking { job: leader, delay: leader_delay }
  expect share_road(leader, job) == model.share_road(leader, job)

  least = least_delay(leader, leader_delay, job, minutes)
  expect least == model.minutes_too_soon(ahead, Booking { job, delay: 0 }, minutes)
  for delay in 0..=least + 1 {
    expect meters_too_soon(leader, leader_delay, job, delay, minutes)
        .map(meters => (meters.first, meters.last + 1))
      == model.place_too_soon(ahead, Booking { job, delay }, minutes)
  }
}
