// The town that's open, and what follows from its clues.
import ./dated
import ./findings { review }
import ./sample

pub var town = sample.copperwick()
pub live findings = review(@town)
pub live buildings = dated.along_street(@town, @findings.ranges)
