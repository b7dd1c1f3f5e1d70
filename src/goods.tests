import test_tabs { css }
import server/scenarios
import ./account { signed_in }
import ./main { play }
import ./people { invited }

with scenarios

pub const salmon = Product { name: "Salmon", coldest: 0, warmest: 2, allowance: 120 }

test "only a quality lead sets goods" {
  play(() => {
    (lead, _) = invited("ines", :lead)
    id = lead.send(Server.goods.add(salmon))
    longer = Edit.of(salmon, Product { ..salmon, allowance: 500 })
    for other in [invited("dev").0, invited("omar", :dock).0, signed_in("admin")] {
      expect other.send(Server.goods.update(id, longer)) fails e and e.kind is :forbidden
      expect other.send(Server.goods.add(Product { ..salmon, name: "Cod" })) fails e
        and e.kind is :forbidden
    }

    expect lead.send(Server.goods.list()) == [ListedProduct { id, product: salmon, set_by: "ines" }]
  })
}

test "goods need a name of their own, and a range that's the right way up" {
  play(() => {
    (lead, _) = invited("ines", :lead)
    _ = lead.send(Server.goods.add(salmon))
    for name in ["SALMON", "S\u{200b}almon", "Sal mon"] {
      expect lead.send(Server.goods.add(Product { ..salmon, name })) fails e
        and e.message == "There are already goods with that name."
    }

    expect lead.send(Server.goods.add(Product { ..salmon, name: "Cod", coldest: 2 })) fails e
      and e.message == "The warmest temperature has to be above the coldest."
  })
}

test "goods that were saved as twins can still be changed, but others can't join them" {
  saved = state.with_twins()
  expect check_product(saved, "2", Product { ..salmon, name: "Seabass" }) succeeds
  expect check_product(saved, "3", Product { ..salmon, name: "Seabass" }) fails _
}

test "a lead adds goods and changes their allowance, which the dock can only read" with test_tabs {
  play(() => {
    tab = invited("Ines", :lead).0.open_tab("/goods")
    tab.click("Add goods")
    tab.type("Name", "Chicken")
    tab.type("Coldest (°C)", "-2")
    tab.type("Warmest (°C)", "4")
    tab.type("Allowance (minutes)", "120")
    tab.click("Save")
    tab.click("Change Chicken")
    tab.type("Allowance (minutes)", "90")
    tab.click("Save")

    dock = invited("Omar", :dock).0.open_tab("/goods")
    expect dock.texts(css("tbody tr > *")) == ["Chicken", "-2 to 4 °C", "1 h 30 min", "Ines", ""]
    expect not dock.is_visible("Add goods")
  })
}
