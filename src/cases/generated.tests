// The command's whole output on small generated plans, compared with the slow model's.

import server/scenarios { CommandResult, run_command }
import ../main { with_tool }
import ../model { SmallFollows, SmallJobs, SmallUnit, Tiny }
import ../plan { Follow, Job }
import ../report_model { expected_report }

fn expect_the_models_report(jobs: [Job], follows: [Follow], gap: Int, as_planned: Bool) {
  (exit_code, stdout) = expected_report(jobs, follows, gap, as_planned, width: 20, height: 12)
  with_tool(() => {
    options = "--width 20 --height 12" + if as_planned { " --as-planned" } else { "" }
    expect run_command(options, input: model.plan_text(jobs, gap, follows))
      == CommandResult { exit_code, stdout }
  })
}

test "the whole report and the exit code are the model's" (
  small_jobs: SmallJobs,
  gap: Tiny,
  as_planned: Bool,
) with scenarios {
  expect_the_models_report(model.jobs(small_jobs), [], gap, as_planned)
}

test "with follow lines, the whole report and the exit code are the model's" (
  small_jobs: SmallJobs,
  lines: SmallFollows,
  gap: Tiny,
  as_planned: Bool,
) with scenarios {
  jobs = model.jobs(small_jobs)
  expect_the_models_report(jobs, model.follows(jobs, lines), gap, as_planned)
}

test "with round lines, the whole report and the exit code are the model's" (
  small_jobs: SmallJobs,
  units: [SmallUnit; 6],
  lines: SmallFollows,
  gap: Tiny,
  as_planned: Bool,
) with scenarios {
  jobs = model.rounded(model.jobs(small_jobs), units)
  expect_the_models_report(jobs, model.follows(jobs, lines), gap, as_planned)
}

test "with commas and quotes in names, the whole report and the exit code are the model's" (
  small_jobs: SmallJobs,
  lines: SmallFollows,
  gap: Tiny,
) with scenarios {
  names = [`a, b`, `"a"`, `a`, `b"`, `"a, b"`, `6",9"`]
  var jobs = model.jobs(small_jobs)
  for index in 0..jobs.size { jobs[index].name = names[index] }
  expect_the_models_report(jobs, model.follows(jobs, lines), gap, false)
}
