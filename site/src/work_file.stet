// All the work as a file, which any browser can open.
import json { Json }
import ./work { Workpaper }

// The field's name tells one of these files from any other JSON.
data WorkFile { face_to_face_work: Workpaper }
WorkFile is Json { is_saved = true }

pub fn write(paper: Workpaper) -> Text { json.encode(WorkFile { face_to_face_work: paper }) }

// It's none for any other file, and for one with fields that this version would lose.
pub fn read(text: Str) -> Workpaper? {
  file = json.decode_saved<WorkFile>(text) catch _ { return none }
  file.face_to_face_work
}
