// Reads a plan from its file, and keeps that file up to date.
import io
import json
import sha256
import ./editor { Editor }
import ./plan { Plan }

// The screen is frozen while a save waits for another program's.
const max_wait = 1s

type Digest = [u8; 32]

pub type PlanFile {
  // The editor's revision that was last saved.
  revision: Int = 0,
  // What the file may hold if nobody else has changed it. A save that failed may still have
  // replaced it, so there can be several.
  own_contents: Set<Digest> = Set(),
}

// Another program, or another copy of this one, has changed the file since this one last used it.
pub data ChangedElsewhere {}

// A file that isn't there yet is an empty plan.
pub fn open(path: Path) -> (Plan, PlanFile) {
  bytes = io.read(path) catch io.Error { reason: :missing, .. } { return (Plan.new(), PlanFile {}) }
  (json.decode_saved<Plan>(bytes), PlanFile { own_contents: Set.of([sha256.sha256(bytes)]) })
}

pub fn PlanFile.exists(self) -> Bool { not @own_contents.is_empty() }

pub fn PlanFile.is_behind(self, editor: Editor) -> Bool { @revision != editor.revision }

fn contents_for(plan: Plan) -> List<u8> { (json.encode(plan) + "\n").into_bytes() }

// Saves the plan. Only with `is_forced` does that replace someone else's change.
pub fn PlanFile.save(edit self, path: Path, editor: Editor, is_forced: Bool = false) {
  // A plan only counts as saved once it's written, so a save that fails is tried again.
  claim @revision == if succeeds { editor.revision } else { old @revision }
  claim if succeeds { io.update returned _ }

  bytes = contents_for(editor.layout.plan.value)
  digest = sha256.sha256(bytes)
  io.update(path, wait: max_wait, found => {
    is_foreign = found is some(contents) and not @own_contents.has(sha256.sha256(contents))
    if is_foreign and not is_forced { fail ChangedElsewhere {} }
    @own_contents.add(digest)
    copy bytes
  })

  @revision = editor.revision
  @own_contents = Set.of([digest])
}

// If the plan has changed at all since it was opened, this makes sure that the file holds it, or
// fails. Something else may have replaced or deleted the file since the last save.
pub fn PlanFile.save_on_leaving(edit self, path: Path, editor: Editor) {
  if @is_behind(editor) { return @save(path, editor) }
  if editor.revision == 0 { return }

  // A save brings back a file that's gone, and refuses a pipe, on which a read would wait forever.
  if io.stat(path)?.kind != :file { return @save(path, editor) }

  // This only reads, so that a full disk is no failure if the plan is already there.
  if io.read(path) != contents_for(editor.layout.plan.value) { fail ChangedElsewhere {} }
}
