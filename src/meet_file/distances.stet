// Checks that the file's narrows and splits lie on the course.

import ../course { Course }
import ../mistake { Mistake }
import ../traffic { Narrow }
import ../units { Length, Unit }

pub fn check_on_course(what: Str, point: Length, course: Course) {
  if not (0 < point.millimeters <= course.length) {
    fail Mistake {
      message: "{what} at {point}, but that has to be after the start and no later than the finish at {course.finish()}",
    }
  }
}

pub fn check_narrow(narrow: Narrow, course: Course) {
  check_on_course("a narrow stretch ends", narrow.to, course)
  if not (0 <= narrow.from.millimeters < narrow.to.millimeters) {
    fail Mistake { message: "a narrow stretch can't run from {narrow.from} to {narrow.to}" }
  }
}

// Unless the file lists them, there's a split at each whole unit. The finish is always shown, so it
// isn't one of them.
pub fn read_splits(given: List<Length>?, unit: Unit, course: Course) -> List<Length> {
  listed = given else return List.filled_by((course.length - 1) / unit.millimeters, at => {
    Length { millimeters: (at + 1) * unit.millimeters, written: "{at + 1} {unit.name}" }
  })

  for split in listed { check_on_course("there's a split", split, course) }
  var splits = listed.filter(split => split.millimeters < course.length)
  splits.sort_by(split => split.millimeters)
  splits.dedup_by(split => split.millimeters)
  splits
}
