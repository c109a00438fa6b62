// What the family sees of a repeat, and what they can change.
import test_tabs { css }
import server/scenarios
import ./helpers { april, carpool, march, pickup, pickups, skip_in_chicago }
import ./main { play }

with scenarios

// ## Asking

test "a parent asks once for every Tuesday, and a refusal keeps what they typed" with test_tabs {
  play(() => {
    pool = carpool()
    tab = pool.home.parent.open_tab("/")
    tab.click("Ask for help")
    tab.click("School pickup")
    tab.type("In a few words", "Pick up Sofia")
    tab.click("This repeats")
    tab.type("First day", "2027-03-03")
    tab.type("Time, if it matters", "15:05")
    tab.type("Anything a friend should know before saying yes", "She waits at the side door.")
    tab.type("Last day", "2027-03-08")
    tab.click("Find a friend")
    expect tab.is_visible("Choose at least one day of the week.")
    tab.click("Tue")
    tab.click("Find a friend")
    expect tab.is_visible("None of those days is still to come by then.")
    tab.type("Last day", "2028-04-01")
    tab.click("Find a friend")
    expect tab.is_visible("Choose a day within the next year.")
    expect tab.value("Last day") == "2028-04-01" and tab.is_checked("Tue")

    tab.type("First day", "2027-03-02")
    tab.type("Last day", "2027-03-30")
    tab.click("Find a friend")
    expect tab.texts(css(".pattern")) == ["Every Tuesday at 3:05 pm, through March 30"]
    expect tab.texts(css("#upcoming .when")) == ["Tomorrow, Mar 2 · 3:05 PM"]
    expect pool.home.postings()[0].request == pickup(march(2)) and pool.turns() == ["Al 3/2"]
  })
}

test "the form can ask for every other week, or go back to asking once" with test_tabs {
  play(() => {
    home = carpool(["Al"]).home
    tab = home.parent.open_tab("/family/{home.id}/ask")
    tab.click("School pickup")
    tab.type("In a few words", "Pick up Sofia")
    tab.type("Day", "2027-03-04")
    tab.click("This repeats")
    tab.click("Thu")
    tab.click("Mon")
    tab.type("How often", "Every other week")
    tab.type("Last day", "2027-04-01")
    if each(false, true) {
      tab.click("This repeats")
      tab.click("Find a friend")
      expect tab.count(css(".when")) == 1 and tab.count(css(".repeats, .pattern")) == 0
    } else {
      tab.click("Find a friend")
      expect tab.texts(css(".pattern")) == ["Every other Monday and Thursday, through April 1"]
      expect tab.count(css(".when")) == 2 and tab.count(css(".repeats")) == 2
    }
  })
}

// ## The board

test "the board shows each repeat once, until its last day ends" with test_tabs {
  play(() => {
    home = carpool([]).home
    from_april = Repeat {
      ..pickups(time.Date { year: 2028, month: 2, day: 1 }),
      request: pickup(april(5)),
    }

    _ = home.post_repeat(Repeat {
      ..from_april,
      weekdays: [:friday, :monday, :tuesday, :wednesday, :thursday],
    })

    tab = home.parent.open_tab("/")
    expect tab.is_visible("From April 5") and tab.count(css(".empty")) == 0
    expect tab.is_visible("Nothing is needed this week.")

    _ = home.post_repeat(pickups(march(10)))
    weekdays = "Every weekday at 3:05 pm, through February 1, 2028"
    skip_in_chicago(10, 23h + 59m)
    tab.reload()
    expect tab.texts(css(".pattern")) == [weekdays, "Every Tuesday at 3:05 pm, through March 10"]
    skip_in_chicago(11, 0h)
    tab.reload()
    expect tab.texts(css(".pattern")) == [weekdays]
  })
}
