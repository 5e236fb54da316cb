import test_tabs { css }
import server/scenarios { TestClient }
import ./account { joined, signed_in }
import ./helpers { add_wedding }
import ./main { play }

with scenarios

test "a photographer adds, edits and deletes a wedding" with test_tabs {
  play(() => {
    pat = signed_in("admin")
    _ = add_wedding(pat, "Cy & Di")
    tab = pat.open_tab("/")
    expect tab.is_visible("Set your prices")
    tab.click("Add a wedding")
    tab.type("The couple", "Ann & Bob")
    tab.type("Wedding day", "2027-06-05")
    tab.click("Add")
    expect tab.texts(css("hgroup > *")) == ["Ann & Bob", "June 5, 2027"]

    tab.click("Edit")
    tab.type("The couple", "Ann & Bo")
    tab.click("Save")
    tab.click("Weddings")
    expect tab.texts(css(".row-link")) == ["Ann & Bo", "Cy & Di"]

    tab.click("Cy & Di")
    tab.click("Delete")
    tab.click("Delete wedding")
    expect tab.texts(css(".row-link")) == ["Ann & Bo"]
  })
}

test "a customer can't list, add or open the studio's weddings" {
  play(() => {
    (id, mal) = (add_wedding(signed_in("admin"), "Ann & Bo"), joined("mal"))
    expect mal.send(Server.weddings.list()) fails e and e.kind is :forbidden
    expect mal.send(Server.weddings.heading(id)) fails e and e.kind is :forbidden
    expect add_wedding(mal, "Mal & Me") fails e and e.kind is :forbidden
  })
}
