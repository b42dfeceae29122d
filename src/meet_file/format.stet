// The meet file's fields, as README.md describes them. Decoding checks each value by itself.

import json { Json }
import scan
import ../course { Point, Wind }
import ../days { Variation }
import ../mistake { Mistake }
import ../names { Name }
import ../scoring { Rules }
import ../traffic { Narrow }
import ../trials { Trial }
import ../units { Length, Unit }

pub data MeetFile {
  our_team: Name,
  course: CourseEntry,
  wind: Wind?,
  scoring: Rules,
  variation: Variation = Variation {},
  teams: List<TeamEntry>,
  plans: List<PlanEntry>,
  unit: Unit = :mi,
  splits: List<Length>?,
}

pub MeetFile is Json

pub data CourseEntry { profile: List<Point>, narrows: List<Narrow> = [] }
pub data TeamEntry { name: Name, runners: List<RunnerEntry> }
pub data RunnerEntry { name: Name?, trials: List<Trial> }
pub data PlanEntry { name: Name, rests: List<Name> = [], packs: List<PackEntry> = [] }
pub data PackEntry { runners: List<Name>?, pacer: Name?, until: Length }

pub fn decode(text: Str) -> MeetFile {
  json.decode_strict<MeetFile>(text) catch e {
    message = "{e}"
    offset = e.offset else fail Mistake { message }
    line = "line {scan.position(text, offset).line}"

    // Some of the library's messages give the line already.
    fail Mistake { message: if message.contains(line) { message } else { "{line}: {message}" } }
  }
}
