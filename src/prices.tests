import test_tabs
import server/scenarios { anonymous }
import ./account { joined }
import ./main { play }

test "a new studio's price list is empty, and a visitor can't read it" with scenarios, test_tabs {
  play(() => {
    expect joined("ann").open_tab("/prices").is_visible("There are no sizes yet.")
    expect anonymous().send(Server.prices.list()) fails e and e.kind is :signed_out
  })
}
