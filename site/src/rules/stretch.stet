// A stretch of the track.
must not panic

import ./track { Place }

// Its ends are in centimeters. It includes the west one, and leaves out the east.
pub data TrackStretch { west: Int, east: Int }

pub fn TrackStretch.has(self, place: Place) -> Bool {
  claim result == (10 * @west <= place < 10 * @east)

  @west <= place / 10 < @east
}
