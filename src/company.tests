// The people and the routine that most scenes start with, and the calls that they make.
import calls { Edit, Seen }
import server/scenarios { TestClient, kill, main_host, remove_file, start, write_file }
import ../share/counts { Count, Span }
import ../share/renumbering { Recut }
import ../share/seen_changes { SeenChanges }
import ./account { choreographer }
import ./casting
import ./main { play }
import ./people { invited }
import ./progress { Record }
import ./recuts
import ./requests
import ./roles { Role }
import ./routines { Outline, Setup }
import ./sections { Section }
import ./shots { Shot }
import ./sign_offs { SignOff }
import ./state { Details }
import ./steps
import ./take_backs
import ./undos

pub data Member { client: TestClient, id: Text, name: Text }

// Cleo is the choreographer and Ash is her assistant. Ann and Bo are cast in Finale, which has 64
// counts at 120 a minute. `page` is its address.
pub data Company {
  cleo: TestClient,
  ash: Member,
  ann: Member,
  bo: Member,
  finale: Text,
  page: Text,
}

pub fn hired(name: Str, job: Role = :dancer) -> Member {
  (client, id) = invited(name, job)
  Member { client, id, name }
}

pub fn assemble() -> Company {
  (cleo, ash, ann, bo) = (choreographer(), hired("ash", :assistant), hired("ann"), hired("bo"))
  setup = Setup { details: Details { title: "Finale", tempo: 120 }, length: 64 }
  finale = cleo.send(Server.routines.add(setup))
  cleo.send(Server.casting.add(finale, [bo.id, ann.id]))
  Company { cleo, ash, ann, bo, page: "/routines/{finale}", finale }
}

pub fn rehearse(scene: fn(Company)) { play(() => scene(assemble())) }

// Finale has Verse from count 1 and Chorus from 33.
pub fn with_sections(scene: fn(Company)) {
  rehearse(it => {
    for (name, first) in [("Verse", 1), ("Chorus", 33)] { it.add_section(name, first) }
    scene(it)
  })
}

// ## What the company does

// For a screen that opened at this revision. It has no stamp, so a restore wouldn't stop it.
pub fn at_revision(revision: Size) -> SeenChanges { SeenChanges { opened_revision: revision } }

pub fn passing(span: Span, revision: Size, note: Str = "") -> SignOff {
  SignOff { watched: span, passed: [span], seen: at_revision(revision), note }
}

// Ash signs the dancers off, from a screen that's up to date.
pub fn Company.clear(self, dancers: [Member], span: Span) {
  seen_take_back = @cleo.send(Server.take_backs.list(@finale)).first()?.id else ""
  sign_off = SignOff { ..passing(span, @revision()), seen_take_back }
  @ash.client.send(Server.sign_offs.give(@finale, dancers.map(dancer => dancer.id), sign_off))
}

pub fn Company.change(self, span: Span) {
  @cleo.send(Server.steps.change(@finale, span, "New arms", @seen()))
}

pub fn Company.recut(self, recut: Recut) {
  @cleo.send(Server.recuts.make(@finale, recut, "New edit of the music", @seen()))
}

pub fn Company.take_back(self, dancer: Member, span: Span) {
  @cleo.send(Server.take_backs.make(@finale, dancer.id, span, "Lift is unsafe", @seen()))
}

// Ash undoes the dancer's newest take-back.
pub fn Company.undo(self, dancer: Member) {
  @ash.client.send(Server.undos.make(@finale, dancer.id, @newest_take_back(dancer)))
}

// Returns the request's id.
pub fn Company.ask(self, dancer: Member, span: Span) -> Text {
  dancer.client.send(Server.requests.ask(@finale, span, "", @seen()))
  (dancer.client.send(Server.requests.waiting()).last() else panic("it isn't listed")).id
}

pub fn Company.add_section(self, name: Str, first: Count) {
  @cleo.send(Server.sections.add(@finale, Section { name, first, steps: "" }, @seen()))
}

pub fn Company.edit_finale(self, alter: fn(edit Setup)) {
  shown = @outline()
  was = Setup { details: shown.details, length: shown.length }
  var now = copy was
  alter(edit now)
  _ = @cleo.send(Server.routines.update(@finale, Edit.of(was, now), @seen()))
}

pub fn Company.resize_to(self, length: Count) {
  @edit_finale((edit setup) => setup.length = length)
}

// ## What the server says

pub fn Company.outline(self) -> Outline { @cleo.send(Server.routines.one(@finale)) }

// As in "64: Verse 1–32, Chorus 33–64".
pub fn Company.layout(self) -> Text {
  shown = @outline()
  "{shown.length}: {shown.sections.map(it => "{it.section.name} {it.span.numbers()}").join(", ")}"
}

pub fn Company.revision(self) -> Size { @cleo.send(Server.steps.changes(@finale)).size }

pub fn Company.seen(self) -> SeenChanges { at_revision(@revision()) }

pub fn Company.newest_take_back(self, dancer: Member) -> Seen<Text> {
  listed = @cleo.send(Server.take_backs.list(@finale))
  Seen.of(listed.first_where(it => it.dancer_id == dancer.id)?.id else "")
}

pub fn Company.has_undo(self, dancer: Member) -> Bool {
  @ash.client.send(Server.progress.of_dancer(@finale, dancer.id)).undoable_id is not none
}

pub fn Company.record(self, dancer: Member) -> Record {
  dancer.client.send(Server.progress.of_dancer(@finale, dancer.id))
}

pub fn Company.cleared(self, dancer: Member) -> List<Span> { @record(dancer).progress.cleared }

pub fn Company.shot_for_two(self) -> Span? {
  @cleo.send(Server.shots.plan(@finale, Shot { needed: 2 })).span
}

// ## Backups

// A copy of the stopped server's files, by their paths.
pub data Backup { files: Map<Text, List<u8>> }

fn files_on_disk() -> Map<Text, List<u8>> { main_host().edit_disk((edit disk) => copy disk.files) }

pub fn back_up() -> Backup {
  kill()
  backup = Backup { files: files_on_disk() }
  start([])
  backup
}

pub fn Backup.restore(self) {
  kill()
  for path in files_on_disk().keys() { remove_file(path) }
  for path, contents in @files { write_file(path, contents) }
  start([])
}
