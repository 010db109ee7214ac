// A path is a chain of clear segments, each of which starts where the one before it ends.

import ./arm { distance }
import ./segment { Segment }
import ./simulator { Reading }

pub type Path { pub readonly segments: List<Segment> } where segments.size >= 1

// One of the answers that show a path to be clear.
pub data Place { segment: Size, probe: Size }

pub fn Path.of(take segments: List<Segment>) -> Path {
  require segments.size >= 1

  Path { segments }
}

pub fn Path.reading_at(self, place: Place) -> read Reading {
  @segments[place.segment].probes[place.probe].reading
}

pub fn Path.waypoints(self) -> List<List<F64>> {
  var waypoints: List<List<F64>> = [@segments[0].start().angles]
  for segment in @segments { waypoints.push(segment.end().angles) }
  waypoints
}

pub fn Path.length(self) -> F64 {
  var length = 0.0
  for segment in @segments {
    length += distance(segment.start().angles, segment.end().angles)
  }

  length
}

// Returns the first of the answers with the least clearance.
pub fn Path.tightest(self) -> Place {
  var tightest = Place { segment: 0, probe: 0 }
  for segment_index, segment in @segments {
    for probe_index, probe in segment.probes {
      if probe.reading.clearance < @reading_at(tightest).clearance {
        tightest = Place { segment: segment_index, probe: probe_index }
      }
    }
  }

  tightest
}
