// A row with no build is taken for build 1, but only while its group has no fix, and no sign-in in
// its file or its fleet is on a later build. Otherwise it's refused, since a guess could lose its
// failure: a fix would set that aside, or an earlier pass would stand as its retest.
import ./device { Build }
import ./file_rows { Report }
import ./problem { Problem, problem_at }
import ./rollout { Group, Rollout }

// The build that a report's sign-ins ran on. `latest` comes from `latest_build`.
pub fn build_of(report: Report, group: Group, latest: Build) -> Build fails Problem {
  if report.build is some(given) { return given }
  if group.fixed_in is some(fix) {
    fail problem_at(report.line, "give the build, as this combination was fixed in build {fix}.")
  }

  if latest > 1 {
    fail problem_at(
      report.line,
      "give the build, as other sign-ins ran on build {latest}, and these could be from before or after them.",
    )
  }

  1
}

// The highest build of any sign-in in a fleet or its file, whether or not it's set aside.
pub fn latest_build(rollout: Rollout, reports: [Report]) -> Build {
  claim every _, device in rollout.devices { device.latest_build <= result }
  claim every report in reports { (report.build else 1) <= result }

  builds = rollout.devices.map((_, device) => device.latest_build)
    + reports.filter_map(report => report.build)
  builds.max() else 1
}
