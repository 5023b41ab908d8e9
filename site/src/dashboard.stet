// What the page has open, and everything that follows from it.
import ./evidence { Confidence }
import ./samples { Sample }
import ./tally { Tally }

pub var rollout = Sample.city.pilot()
pub var confidence = Confidence.usual

pub live groups = @rollout.groups.map(group => evidence.assess(group, @confidence))
pub live fleet = Tally.of(@groups)
