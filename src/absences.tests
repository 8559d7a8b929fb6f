import test_tabs { css, open_blank_tab }
import server/scenarios { wait }
import ../share/counts { Span }
import ./account { sign_in_by_form }
import ./company { rehearse }

with scenarios

// A scene starts on March 1, 2027, at 09:00 UTC.
test "a dancer is out until the day that they chose begins, where they are" with test_tabs {
  rehearse(it => {
    tab = open_blank_tab()
    tab.set_time_zone("America/Los_Angeles")
    tab.visit("/")
    sign_in_by_form(tab, "ann", "a-password")
    tab.click("I'm out today")
    expect tab.value("Back on") == "2027-03-02"
    tab.type("Back on", "2027-03-01")
    tab.click("Save")
    expect tab.is_visible("Choose a day after today.")
    tab.type("Back on", "2027-03-02")
    tab.click("Save")
    expect tab.is_visible("Out, back Mar 2")
    tab.close()

    wait(22h)
    expect it.ann.client.send(Server.absences.mine()) is not none
    wait(1h)
    expect it.ann.client.send(Server.absences.mine()) is none
  })
}

test "the cast list shows each dancer's counts, and lets an assistant mark them out"
    with test_tabs {
  rehearse(it => {
    it.clear([it.bo], Span(1, 24))
    it.change(Span(21, 32))
    tab = it.ash.client.open_tab("{it.page}/cast")
    expect tab.texts(css(".tally")) == ["0 of 64", "20 of 64"]
    tab.click("Mark bo out")
    tab.click("Save")
    expect tab.texts(css("tbody .status")) == ["In", "Out, back Mar 2"]
    tab.click("Mark bo in")
    expect tab.texts(css("tbody .status")) == ["In", "In"]
  })
}

test "a dancer can't mark another out or in" {
  rehearse(it => {
    expect it.ann.client.send(Server.absences.mark_out(it.bo.id, Clock.now() + 24h)) fails e
      and e.kind is :forbidden
    expect it.ann.client.send(Server.absences.mark_in(it.bo.id)) fails e and e.kind is :forbidden
  })
}
