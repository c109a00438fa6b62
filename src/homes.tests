import test_tabs { css }
import server/scenarios { TestClient, move_clock }
import ./helpers { Household, household, march, mowing }
import ./helping
import ./main { play }

with scenarios

test "the family's directions go to the friend who says yes, and its countdown to nobody"
    with test_tabs {
  play(() => {
    home = household()
    maya = home.parent.open_tab("/family/{home.id}/home")
    maya.type("Address", "14 Alder Court")
    maya.type("Phone", "555-0142")
    maya.type("Good to know", "The gate code is 7731.")
    maya.type("Homecoming", "2027-04-10")
    maya.click("Save")
    maya.click("Board")
    expect maya.is_visible("40 days to homecoming")

    (bo, lawn) = (home.friend("Bo"), home.post(mowing()))
    home.accept(bo, lawn)
    tab = bo.open_tab("/")
    tab.click("Address and what to know")
    expect tab.texts(css("dd")) == ["14 Alder Court", "555-0142", "The gate code is 7731."]
    expect not tab.received_text().contains("2027-04-10")
    expect bo.send(Server.homes.ours(home.id)) fails e and e.kind is :not_found
    expect bo.send(Server.homes.change(home.id, Edit.of(Home {}, Home {}))) fails e
      and e.kind is :not_found
  })
}

fn knows_address(home: Household, friend: TestClient) -> Bool {
  friend.post_call(Server.helping.overview(home.id)).contains("Alder Court")
}

test "a friend has the address only from their yes until that day ends or it's called off" {
  play(() => {
    home = household()
    _ = home.parent.send(home.moving_to("14 Alder Court"))
    (bo, cy, lawn) = (home.friend("Bo"), home.friend("Cy"), home.post(mowing(march(1))))
    expect not knows_address(home, bo)
    home.accept(bo, lawn)
    move_clock(14h)
    expect knows_address(home, bo) and not knows_address(home, cy)
    match each(0..3) {
      0 => move_clock(1h)
      1 => home.cancel(lawn)
      else => home.back_out(bo, lawn)
    }

    expect not knows_address(home, bo)
  })
}
