import test_tabs { css }
import server/scenarios
import ./account { joined }
import ./helpers { household }
import ./main { play }

with scenarios

test "a friend makes an offer, and finds it as they left it" with test_tabs {
  play(() => {
    home = household()
    bo = home.let_in("Bo")
    tab = bo.open_tab("/helping/{home.id}/offer")
    expect tab.is_visible("A family with very few friends may be able to guess who was asked.")
    expect tab.has_text(css("hgroup"), "they may guess that it's full")
    for choice in ["Mowing and yard", "A meal", "Sun"] { tab.click(choice) }
    tab.type("Times a month", "3")
    tab.click("Save my offer")

    offer = bo.send(Server.offers.mine(home.id))
    expect offer.kinds == [:yard, :meal] and offer.monthly_limit == 3
    expect offer.weekdays.size == 6 and not offer.weekdays.has(:sunday)
    tab.visit("/helping/{home.id}/offer")
    expect tab.is_checked("A meal") and not tab.is_checked("Errands")
  })
}

test "a mistake in an offer is explained" with test_tabs {
  play(() => {
    home = household()
    tab = home.let_in("Bo").open_tab("/helping/{home.id}/offer")
    tab.type("Times a month", "0")
    tab.click("I'll be away, or need a break")
    tab.type("First day", "2027-03-20")
    tab.type("Last day", "2027-03-10")
    tab.click("Save my offer")
    expect tab.is_visible("Choose a number from 1 to 31.")
    expect tab.has_text(css("form"), "The last day can't come before the first.")
  })
}

test "only a friend in the circle can make an offer" {
  play(() => {
    home = household()
    offering = Server.offers.change(home.id, Edit.of(Offer {}, Offer { kinds: [:yard] }))
    for other in [copy home.parent, home.newcomer("Cy"), joined("Mal")] {
      expect other.send(offering) fails e and e.kind is :not_found
    }
  })
}
