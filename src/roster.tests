import test_tabs { css, open_tab }
import server/scenarios { TestClient, becomes_true, wait }
import ./account { join_by_form, joined }
import ./circles
import ./helpers { household }
import ./invitations
import ./main { play }

with scenarios

test "a friend follows the link, joins the site, and is let in" with test_tabs {
  play(() => {
    home = household()
    maya = home.parent.open_tab("/family/{home.id}/people")
    maya.click("Copy link")
    expect (maya.copied() else "").ends_with("/join/{home.code()}")

    bo = open_tab("/join/{home.code()}")
    expect bo.is_visible("You're invited to help The Riveras.")
    join_by_form(bo, "Bo")
    bo.click("Ask to join")
    expect bo.is_visible("Waiting for the family to let you in")

    wait(2s)
    maya.click("Let Bo in")
    expect maya.texts(css("#friends li strong")) == ["Bo"]
    expect maya.texts(css("#family li strong")) == ["Maya (you)"]
    expect becomes_true(5s, () => not bo.is_visible("Waiting for the family to let you in"))
  })
}

test "a parent lets their spouse in as family, and turns a stranger away" with test_tabs {
  play(() => {
    home = household()
    (luis, mal) = (home.newcomer("Luis"), home.newcomer("Mal"))
    maya = home.parent.open_tab("/family/{home.id}/people")
    expect maya.texts(css("#waiting li strong")) == ["Luis", "Mal"]
    for step in [
      "More for Luis",
      "Let in as family",
      "Yes, they're family",
      "More for Mal",
      "Turn away",
    ] {
      maya.click(step)
    }

    expect maya.texts(css("#family li strong")) == ["Luis", "Maya (you)"]
    expect luis.open_tab("/").address() == "/family/{home.id}"
    expect mal.send(Server.circles.mine()).is_empty()
  })
}

test "the family removes a friend, and replaces the link" with test_tabs {
  play(() => {
    home = household()
    (bo, old_code) = (home.let_in("Bo"), home.code())
    maya = home.parent.open_tab("/family/{home.id}/people")
    maya.click("Remove Bo")
    maya.click("Remove them")
    expect bo.send(Server.circles.mine()).is_empty()

    maya.click("Replace link")
    maya.click("Replace it")
    expect bo.send(Server.invitations.ask_to_join(old_code)) fails e
      and e.message.contains("Ask the family for a new one")
    home.ask_to_join(bo)
  })
}

test "only the family sees who is in the circle, lets people in or removes them" {
  play(() => {
    home = household()
    outsiders = [home.let_in("Bo"), home.newcomer("Cy"), joined("Mal")]
    cy = home.member("Cy")
    for outsider in outsiders {
      expect outsider.send(Server.roster.list(home.id)) fails e and e.kind is :not_found
      expect outsider.send(Server.roster.let_in(home.id, cy.id, true)) fails e
        and e.kind is :not_found
      expect outsider.send(Server.roster.remove(home.id, Seen.of(cy))) fails e
        and e.kind is :not_found
      expect outsider.send(Server.invitations.current_code(home.id)) fails e
        and e.kind is :not_found
      expect outsider.send(Server.invitations.replace_code(home.id)) fails e
        and e.kind is :not_found
    }
  })
}

test "a parent whose screen is behind can't turn away someone whom the other has let in" {
  play(() => {
    home = household()
    (luis, _) = (home.let_in("Luis", is_family: true), home.newcomer("Bo"))
    bo = home.member("Bo")
    home.parent.send(Server.roster.let_in(home.id, bo.id, false))
    expect luis.send(Server.roster.remove(home.id, Seen.of(bo))) fails e
      and e.code == "changed_elsewhere"
    expect luis.send(Server.roster.let_in(home.id, bo.id, true)) fails e
      and e.message == "They've been let in already."
  })
}

test "someone in the family can leave, unless they're the last" with test_tabs {
  play(() => {
    home = household()
    luis = home.let_in("Luis", is_family: true).open_tab("/family/{home.id}/people")
    luis.click("Leave this circle")
    luis.click("Leave")
    expect luis.address() == "/circles" and luis.count(css(".circle")) == 0

    maya = home.parent.open_tab("/family/{home.id}/people")
    expect maya.texts(css("#family li strong")) == ["Maya (you)"]
    expect not maya.is_visible("Leave this circle")
  })
}

test "the page has a way out of a circle for every standing" with test_tabs {
  play(() => {
    home = household()
    (person, screen, steps): (TestClient, Text, List<Text>) = match each(Standing.all) {
      :waiting => (home.newcomer("Bo"), "/circles", ["Never mind"])
      :friend => (home.let_in("Bo"), "/helping/{home.id}/offer", ["Leave this circle", "Leave"])
      :family => (
        home.let_in("Bo", is_family: true),
        "/family/{home.id}/people",
        ["Leave this circle", "Leave"],
      )
    }

    tab = person.open_tab(screen)
    for step in steps { tab.click(step) }
    expect person.send(Server.circles.mine()).is_empty()
  })
}

test "a friend and a parent are each told what leaving means for them" with test_tabs {
  play(() => {
    home = household()
    (is_family, screen, hint, detail) = each<(Bool, Text, Text, Text)>(
      (
        false,
        "/helping/{home.id}/offer",
        "Moving away? The family will see that you've left.",
        "Anything that you've said yes to will go to the next friend.",
      ),
      (
        true,
        "/family/{home.id}/people",
        "Stepping back? The circle goes on with the rest of the family.",
        "You'll stop seeing the board and getting its emails. To come back, you'd have to be let in again.",
      ),
    )
    tab = home.let_in("Bo", is_family: is_family).open_tab(screen)
    expect tab.is_visible(hint)
    tab.click("Leave this circle")
    expect tab.is_visible("Leave this circle?") and tab.is_visible(detail)
  })
}

test "a circle always keeps someone from the family" {
  play(() => {
    home = household()
    luis = home.let_in("Luis", is_family: true)
    home.leave(luis)
    home.ask_to_join(home.parent)
    expect home.leave(home.parent) fails e and e.kind is :invalid
    expect home.member("Maya").standing == :family
  })
}
