// What one device has done, build by build. It keeps every trial, whichever of them count.

pub const max_build = 10_000_000

// A version of the update. Later ones have higher numbers.
pub type Build = Int where 1 <= it <= max_build

// What one device did, in one sign-in or in many.
pub data Trial { sign_ins: Int, failures: Int } where sign_ins >= 1 and 0 <= failures <= sign_ins

// The two latest builds are kept so that a report takes no longer for a device with many builds.
pub type Device {
  pub readonly group: Size,
  pub readonly trials: Map<Build, Trial>,
  pub readonly latest_build: Build,
  pub readonly latest_failure: Build?,
}
  claim @trials.has(@latest_build)
  claim if @latest_failure is some(build) {
    @trials.get(build) is some(trial) and trial.failures > 0
  }
  claim every build, trial in @trials {
    build <= @latest_build and (trial.failures == 0 or build <= (@latest_failure else 0))
  }

pub fn Device.new(group: Size, build: Build, trial: Trial) -> Device {
  claim result.group == group
  claim every first: Build {
    result.sign_ins_since(first) == if build >= first { trial.sign_ins } else { 0 }
  }

  claim every any_build: Build {
    result.trials.get(any_build) == if any_build == build { some(trial) } else { none }
  }

  var trials = Map<Build, Trial>()
  trials[build] = trial
  latest_failure: Build? = if trial.failures > 0 { build } else { none }
  Device { group, trials, latest_build: build, latest_failure }
}

pub fn Device.add(edit self, build: Build, trial: Trial) {
  claim @group == old @group
  claim every first: Build {
    @sign_ins_since(first)
      == (old self).sign_ins_since(first) + if build >= first { trial.sign_ins } else { 0 }
  }

  // These sign-ins are added to its earlier ones on that build, and no other build's change.
  spec earlier = (old @trials).get(build)
  claim @trials.get(build) is some(total)
    and total.sign_ins == (earlier?.sign_ins else 0) + trial.sign_ins
    and total.failures == (earlier?.failures else 0) + trial.failures
  claim every other: Build {
    other == build or @trials.get(other) == (old @trials).get(other)
  }

  @trials[build] = if @trials.get(build) is some(known) { known.plus(trial) } else { trial }
  @latest_build = max(@latest_build, build)
  if trial.failures > 0 { @latest_failure = max(@latest_failure else build, build) }
}

pub fn Device.has_tried_since(self, first: Build) -> Bool {
  claim result == any build, _ in @trials { build >= first }

  @latest_build >= first
}

pub fn Device.has_failed_since(self, first: Build) -> Bool {
  claim result == any build, trial in @trials { build >= first and trial.failures != 0 }

  @latest_failure is some(build) and build >= first
}

pub spec fn Device.sign_ins_since(self, first: Build) -> Int {
  claim (result == 0) == not @has_tried_since(first)

  @trials.entry_list().sum(it => if it.key >= first { it.value.sign_ins } else { 0 })
}

pub spec fn Device.failures_since(self, first: Build) -> Int {
  @trials.entry_list().sum(it => if it.key >= first { it.value.failures } else { 0 })
}

// Its trials on that build and later ones, added up.
pub fn Device.total_since(self, first: Build) -> Trial {
  require @has_tried_since(first)
  claim result.sign_ins == @sign_ins_since(first) and result.failures == @failures_since(first)
  claim (result.failures > 0) == @has_failed_since(first)

  trials = @trials.entry_list()
  Trial {
    sign_ins: trials.sum(it => if it.key >= first { it.value.sign_ins } else { 0 }),
    failures: trials.sum(it => if it.key >= first { it.value.failures } else { 0 }),
  }
}

fn Trial.plus(self, other: Trial) -> Trial {
  Trial { sign_ins: @sign_ins + other.sign_ins, failures: @failures + other.failures }
}
