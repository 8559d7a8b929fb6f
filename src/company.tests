// The people and the routine that most scenes start with.
import calls { Seen }
import test_tabs { BrowserTab, role }
import server/scenarios { TestClient, kill, main_host, remove_file, start, write_file }
import ../share/counts { Span }
import ../share/renumbering { Recut }
import ./account { choreographer }
import ./casting
import ./main { play }
import ./people { invited }
import ./progress { Record }
import ./recuts
import ./roles { Role }
import ./routines { Setup }
import ./sign_offs { SignOff }
import ./state { Details }
import ./steps

pub data Member { client: TestClient, id: Text }

// Cleo is the choreographer and Ash is her assistant. Ann and Bo are cast in Finale, which has 64
// counts at 120 a minute. `page` is its address.
pub data Company {
  cleo: TestClient,
  ash: Member,
  ann: Member,
  bo: Member,
  finale: Text,
  page: Text,
}

pub fn hired(name: Str, job: Role = :dancer) -> Member {
  (client, id) = invited(name, job)
  Member { client, id }
}

pub fn assemble() -> Company {
  (cleo, ash, ann, bo) = (choreographer(), hired("ash", :assistant), hired("ann"), hired("bo"))
  setup = Setup { details: Details { title: "Finale", tempo: 120 }, length: 64 }
  finale = cleo.send(Server.routines.add(setup))
  cleo.send(Server.casting.add(finale, [bo.id, ann.id]))
  Company { cleo, ash, ann, bo, page: "/routines/{finale}", finale }
}

pub fn rehearse(scene: fn(Company)) { play(() => scene(assemble())) }

pub fn passing(span: Span, seen_revision: Size, note: Str = "") -> SignOff {
  SignOff { watched: span, passed: [span], seen_revision, note }
}

pub fn Company.revision(self) -> Size { @cleo.send(Server.steps.changes(@finale)).size }

// Ash signs the dancers off, from a screen that's up to date.
pub fn Company.clear(self, dancers: [Member], span: Span) {
  seen_take_back = @cleo.send(Server.sign_offs.take_backs(@finale)).first()?.id else ""
  sign_off = SignOff { ..passing(span, @revision()), seen_take_back }
  @ash.client.send(Server.sign_offs.give(@finale, dancers.map(dancer => dancer.id), sign_off))
}

pub fn Company.change(self, span: Span) {
  @cleo.send(Server.steps.change(@finale, span, "New arms", @revision()))
}

pub fn Company.recut(self, recut: Recut) {
  @cleo.send(Server.recuts.make(@finale, recut, "New edit of the music", @revision()))
}

pub fn Company.take_back(self, dancer: Member, span: Span) {
  @cleo.send(Server.sign_offs.take_back(@finale, dancer.id, span, "Lift is unsafe", @revision()))
}

pub fn Company.newest_take_back(self, dancer: Member) -> Seen<Text> {
  listed = @cleo.send(Server.sign_offs.take_backs(@finale))
  Seen.of(listed.first_where(it => it.dancer_id == dancer.id)?.id else "")
}

pub fn Company.has_undo(self, dancer: Member) -> Bool {
  @ash.client.send(Server.progress.of_dancer(@finale, dancer.id)).undoable_id is not none
}

// Ash undoes the dancer's newest take-back.
pub fn Company.undo(self, dancer: Member) {
  @ash.client.send(Server.sign_offs.undo(@finale, dancer.id, @newest_take_back(dancer)))
}

pub fn Company.record(self, dancer: Member) -> Record {
  dancer.client.send(Server.progress.of_dancer(@finale, dancer.id))
}

pub fn Company.cleared(self, dancer: Member) -> List<Span> { @record(dancer).progress.cleared }

// Chooses someone in a field that takes several people.
pub fn pick(tab: BrowserTab, field: Str, name: Str) {
  tab.type(field, name)
  tab.click(role(:option, name))
}

// A copy of the stopped server's files, by their paths.
pub data Backup { files: Map<Text, List<u8>> }

fn files_on_disk() -> Map<Text, List<u8>> { main_host().edit_disk((edit disk) => copy disk.files) }

pub fn back_up() -> Backup {
  kill()
  backup = Backup { files: files_on_disk() }
  start([])
  backup
}

pub fn Backup.restore(self) {
  kill()
  for path in files_on_disk().keys() { remove_file(path) }
  for path, contents in @files { write_file(path, contents) }
  start([])
}
