// Decides what becomes of one run of the calculation.
import json { Json }
import ./edits { Kind, Sighting, Version }
import ./history { History }

pub type Verdict =
  | current  // the edits so far can be ignored
  | restart  // abandon this attempt, and start another
  | stale    // let it finish, since no restart is left

pub Verdict is Json

pub type Attempt {
  pub readonly restarts_left: Size,
  pub readonly inputs: List<History>,  // in the watcher's order
}

pub spec fn Attempt.starts_from(self, versions: [Version]) -> Bool {
  @inputs.size == versions.size and every at, version in versions { @inputs[at].first == version }
}

pub fn Attempt.new(versions: [Version], restarts_left: Size) -> Attempt {
  claim result.restarts_left == restarts_left
  claim result.starts_from(versions)
  claim result.verdict() is :current

  Attempt { restarts_left, inputs: versions.map(version => History.new(version)) }
}

// Makes a place for a file that was added during the attempt, and so has no starting version.
pub fn Attempt.make_room(edit self, input: Size) {
  claim @restarts_left == old @restarts_left and @verdict() == (old self).verdict()
  claim @inputs.size == max(old @inputs.size, input + 1)
  claim every at, history in @inputs {
    if at < old @inputs.size {
      identical(history, (old @inputs)[at])
    } else {
      history.first is none
    }
  }

  while @inputs.size <= input { @inputs.push(History.new(none)) }
}

pub fn Attempt.record(edit self, input: Size, sighting: Sighting) -> Kind {
  require input < @inputs.size
  claim @restarts_left == old @restarts_left and @inputs.size == old @inputs.size

  claim (@verdict() is :current) == ((old self).verdict() is :current and not result.is_meaningful)

  // The sighting joins that input's history, and nothing is forgotten.
  claim @inputs[input].sightings == (old @inputs)[input].sightings + [sighting]
  claim @inputs[input].first == (old @inputs)[input].first
  claim every other in 0..@inputs.size {
    other == input or identical(@inputs[other], (old @inputs)[other])
  }

  // A change counts, and nothing that's seen later can undo it.
  claim if not history.agrees((old @inputs)[input].first, sighting) { @verdict() is not :current }
  claim if (old self).verdict() is not :current { @verdict() == (old self).verdict() }

  // Touches and comment edits that were read cause no restart, and make nothing stale.
  claim if history.agrees((old @inputs)[input].first, sighting) and sighting.missed is :nothing {
    @verdict() == (old self).verdict()
  }

  @inputs[input].record(sighting)
}

pub fn Attempt.verdict(self) -> Verdict {
  claim (result is :current) == every input in @inputs { not input.has_changed }
  claim if result is not :current { (result is :restart) == (@restarts_left > 0) }

  if not @inputs.any(input => input.has_changed) { return :current }
  if @restarts_left > 0 { :restart } else { :stale }
}
