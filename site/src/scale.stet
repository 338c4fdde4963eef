// A Shepard scale, which is to the ear what the stairs are to the eye. Each note is a stack of
// octaves whose top fades out as its bottom fades in, so every note is higher than the last, and
// yet the scale comes back to where it began.
import math { tau }

const major_scale: List<Int> = [0, 2, 4, 5, 7, 9, 11]
const octaves = 6
const lowest_pitch = 55.0

// The frequency is in hertz, and the loudness goes from 0 to 1.
pub data Partial { frequency: F64, loudness: F64 }

pub fn note(height: Int) -> List<Partial> {
  share_of_octave = F64(major_scale[height.floor_mod(major_scale.size)]) / 12.0
  List.filled_by(octaves, octave => {
    above_lowest = F64(octave) + share_of_octave
    Partial {
      frequency: lowest_pitch * (2.0).pow(above_lowest),
      loudness: (1.0 - (tau * above_lowest / F64(octaves)).cos()) / 2.0,
    }
  })
}

test "each note is higher than the last, and as loud, and the eighth is the first again" {
  for height in 1..7 {
    for i, partial in note(height) { expect partial.frequency > note(height - 1)[i].frequency }
    var loudness = 0.0
    for partial in note(height) { loudness += partial.loudness }
    expect (loudness - 3.0).abs() < 0.001
  }

  expect note(7) == note(0)
}
