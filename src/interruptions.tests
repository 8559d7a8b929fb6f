// The things that can befall one of Ash's sign-off screens while it's open.
import test_tabs { BrowserTab, css }
import server/scenarios { becomes_true, kill, start, wait }
import ./account { sign_in_by_form }
import ./company { Company }
import ./people
import ./roles { Role }

pub type Interruption =
  | nothing
  | hidden
  | offline
  | server_down
  | restart_while_offline
  | signed_out  // Cleo disables his account, and enables it again.
  | demoted     // Cleo makes him a dancer by mistake, and puts that right.
  | reload
  | reload_after_hiding  // as a phone does by itself
  | back                 // He leaves by a link, and comes Back.
  | forward              // He leaves by Back, and comes Forward.
  | link(Text)           // He leaves by Back, and follows this link.

// `meanwhile` happens once the interruption has lasted that long, and just before the screen is
// back.
pub fn Interruption.befall(
  self,
  company: Company,
  tab: BrowserTab,
  lasting: Duration = 0s,
  meanwhile: fn(),
) {
  match self {
    :nothing | :reload => {}
    :hidden | :reload_after_hiding => tab.hide()
    :offline | :restart_while_offline => tab.set_network(:offline)
    :server_down => kill()
    :signed_out => for is_disabled in [true, false] {
      company.cleo.send(Server.people.set_disabled(company.ash.id, is_disabled))
    }
    :demoted => give_role(company, tab, :dancer)
    :back => tab.click("Account")
    :forward | :link(_) => tab.back()
  }

  if lasting > 0s { wait(lasting) }
  if self is :server_down { start([]) }
  meanwhile()
  match self {
    :nothing | :server_down => {}
    :hidden => tab.show()
    :offline => tab.set_network(:ok)
    :restart_while_offline => {
      kill()
      start([])
      tab.set_network(:ok)
    }
    :signed_out => {
      expect becomes_true(1m, () => tab.is_visible("Your session has ended."))
      sign_in_by_form(tab, "ash", "a-password")
    }
    :demoted => give_role(company, tab, :assistant)
    :reload => tab.reload()
    :reload_after_hiding => {
      tab.show()
      tab.reload()
    }
    :back => tab.back()
    :forward => tab.forward()
    :link(label) => tab.click(label)
  }
}

fn give_role(company: Company, tab: BrowserTab, job: Role) {
  company.cleo.send(Server.people.set_role(company.ash.id, job))
  wait(5s)
  expect tab.count(css(".sign-off")) == if job is :dancer { 0 } else { 1 }
}
