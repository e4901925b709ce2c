// What's kept in a job's folder, so that a later run can carry on from where this one stops.
import io
import json { Json }
import ./desk { Desk }

// The two are saved together, so each text that comes in is acted on exactly once.
pub data Progress {
  desk: Desk,
  last_text: Int,  // the gateway's id for the last text that the desk has heard
}

pub Progress is Json { is_saved = true }

pub data Damaged { why: Text }

// Returns none if the job hasn't begun.
pub fn load(folder: Path) -> Progress? {
  saved = io.read("{folder}/job.json") catch io.Error { reason: :missing, .. } { return none }
  json.decode_saved<Progress>(saved) catch e {
    // Which build saved the file has nothing to do with the damage.
    fail Damaged { why: "{e}".trim_suffix(", so it can't be upgraded from its old version") }
  }
}

pub fn save(folder: Path, progress: Progress) {
  claim if succeeds { io.save returned _ }
  claim before io.save(_, contents) { contents == json.encode(progress).bytes }

  io.save("{folder}/job.json", json.encode(progress))
}
