// What was seen of one input during one attempt.
import json { Json }
import ./edits { Kind, Sighting, Version }

pub data Edit is Json { seen: Moment, kind: Kind, version: Version? }

pub type History {
  pub readonly first: Version?,         // none for a file that was added during the attempt
  pub readonly edits: List<Edit> = [],  // all but the touches
  pub readonly has_changed: Bool = false,
  latest: Version?,
  pub readonly sightings: ProofOnly<List<Sighting>> = proof_only([]),
}
  // An unchanged input meant the same every time that it was seen, and not just the last time.
  claim @has_changed or every sighting in @sightings { agrees(@first, sighting) }
  claim @has_changed or @latest?.meaning == @first?.meaning
  claim @has_changed == @edits.any(each => each.kind.is_meaningful)

  // Every version that was seen is listed.
  claim @latest is none or (@latest is some(latest) and is_listed(@first, @edits, latest))
  claim every sighting in @sightings {
    if sighting.version is some(seen) { is_listed(@first, @edits, seen) }
  }

pub spec fn agrees(first: Version?, sighting: Sighting) -> Bool {
  sighting.version is some(seen)
    and first is some(start)
    and seen.meaning == start.meaning
    and sighting.missed is not :anything
    and not sighting.has_joined
}

spec fn is_same(a: Version, b: Version) -> Bool { a.sha256 == b.sha256 and a.file == b.file }

pub spec fn is_listed(first: Version?, listed: [Edit], version: Version) -> Bool {
  (first is some(start) and is_same(start, version))
    or any each in listed { each.version is some(other) and is_same(other, version) }
}

pub fn History.new(first: Version?) -> History {
  claim result.first == first and not result.has_changed

  History { first, latest: first }
}

pub fn History.record(edit self, sighting: Sighting) -> Kind {
  claim @sightings == old @sightings + [sighting] and @first == old @first
  claim @has_changed == (old @has_changed or result.is_meaningful)

  // Touches and comment edits that were read leave an input unchanged.
  claim if not old @has_changed and agrees(@first, sighting) and sighting.missed is :nothing {
    not @has_changed
  }

  kind = edits.classify(@latest, sighting)
  if kind is not :touched {
    @edits.push(Edit { seen: sighting.at, kind, version: sighting.version })
  }

  if kind.is_meaningful { @has_changed = true }
  @latest = sighting.version
  @sightings = proof_only(@sightings + [sighting])
  kind
}
