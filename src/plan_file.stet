// Reads a plan from its file, and keeps that file up to date.
import io
import json
import sha256
import ./editor { Editor }
import ./plan { Plan }

// The screen is frozen while a save waits for another program's.
const max_wait = 1s

type Digest = [u8; 32]

pub type PlanFile {
  // The editor's revision that was last saved.
  revision: Int = 0,
  // What the file may hold if nobody else has changed it. A save that failed may still have
  // replaced it, so there can be several.
  own_contents: Set<Digest> = Set(),
}

// Another program, or another copy of this one, has changed the file since this one last used it.
pub data ChangedElsewhere {}

// A file that isn't there yet is an empty plan.
pub fn open(path: Path) -> (Plan, PlanFile) {
  bytes = io.read(path) catch io.Error { reason: :missing, .. } { return (Plan.new(), PlanFile {}) }
  (json.decode_saved<Plan>(bytes), PlanFile { own_contents: Set.of([sha256.sha256(bytes)]) })
}

pub fn PlanFile.exists(self) -> Bool { not @own_contents.is_empty() }

pub fn PlanFile.is_behind(self, editor: Editor) -> Bool { @revision != editor.revision }

// Saves the plan if it has changed. Only with `is_forced` does that replace someone else's change.
pub fn PlanFile.save(edit self, path: Path, editor: Editor, is_forced: Bool = false) {
  // A plan only counts as saved once it's written, so a save that fails is tried again.
  claim @revision == if succeeds { editor.revision } else { old @revision }
  claim if succeeds and old @revision != editor.revision { io.update returned _ }

  if not @is_behind(editor) { return }

  bytes = (json.encode(editor.plan.value) + "\n").into_bytes()
  digest = sha256.sha256(bytes)
  io.update(path, wait: max_wait, found => {
    is_foreign = found is some(contents) and not @own_contents.has(sha256.sha256(contents))
    if is_foreign and not is_forced { fail ChangedElsewhere {} }
    @own_contents.add(digest)
    copy bytes
  })

  @revision = editor.revision
  @own_contents = Set.of([digest])
}
