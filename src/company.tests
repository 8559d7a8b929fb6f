// The people and the routine that most scenes start with.
import test_tabs { BrowserTab, role }
import server/scenarios { TestClient }
import ./account { choreographer }
import ./casting
import ./main { play }
import ./people { invited }
import ./roles { Role }
import ./routines { Setup }
import ./state { Details }

pub data Member { client: TestClient, id: Text }

// Cleo is the choreographer and Ash is her assistant. Ann and Bo are cast in Finale, which has 64
// counts at 120 a minute. `page` is its address.
pub data Company {
  cleo: TestClient,
  ash: Member,
  ann: Member,
  bo: Member,
  finale: Text,
  page: Text,
}

pub fn hired(name: Str, job: Role = :dancer) -> Member {
  (client, id) = invited(name, job)
  Member { client, id }
}

pub fn rehearse(scene: fn(Company)) {
  play(() => {
    (cleo, ash, ann, bo) = (choreographer(), hired("ash", :assistant), hired("ann"), hired("bo"))
    finale = cleo.send(Server.routines.add(Setup {
      details: Details { title: "Finale", tempo: 120 },
      length: 64,
    }))

    cleo.send(Server.casting.add(finale, [bo.id, ann.id]))
    scene(Company { cleo, ash, ann, bo, page: "/routines/{finale}", finale })
  })
}

// Chooses someone in a field that takes several people.
pub fn pick(tab: BrowserTab, field: Str, name: Str) {
  tab.type(field, name)
  tab.click(role(:option, name))
}
