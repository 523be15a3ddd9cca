import test_tabs { css, open_tab }
import ./examples { Sketch, lunch }
import ./pages { enter, shares }

test "any bill comes back from a link as it was" (sketch: Sketch, names: List<Text>) {
  var sent = sketch.bill()
  for at, diner in copy sent.diners {
    name = bill.read_name(names.get(at) else "") else continue
    sent.title = name
    sent.rename_diner(diner.id, name) catch :name_is_taken(_) | :name_is_reserved(_) { continue }
  }

  sent.add_group("All", sent.diners.map(diner => diner.id))
  expect decode(codec.base64_url(json.encode(sent))) == sent
}

test "a link with enormous ids is drawn, and can be changed" with test_tabs {
  text = json.encode(lunch())
    .replace(`"id":6`, `"id":-9223372036854775808`)
    .replace(`"next_id":7`, `"next_id":9000000000000000000`)
  tab = open_tab("/#bill={codec.base64_url(text)}")
  enter(tab, "New diners", "Di")
  tab.click("Pick up Cake")
  tab.click("Serve Di")
  expect shares(tab) == ["$26.00", "$24.70", "$19.50", "$7.80"]
}

test "a link can't seat a second Mary Jo by doubling her space" {
  text = json.encode(lunch()).replace("Ana", "Mary Jo")
  expect read_bill(text) is not none
  expect read_bill(text.replace("Ben", "Mary  Jo")) is none
}

test "a link that has used up every id opens, and says why nothing can be added" with test_tabs {
  text = json.encode(lunch()).replace(`"next_id":7`, `"next_id":9223372036854775807`)
  tab = open_tab("/#bill={codec.base64_url(text)}")
  enter(tab, "New diners", "Di")
  expect tab.is_visible("Nothing more can be added to this bill. Start a new one from scratch.")
  expect shares(tab) == ["$26.00", "$24.70", "$27.30"]
}

test "a link can't excuse whoever is seated next from a treat" with test_tabs {
  var sent = lunch()
  sent.set_treat(sent.diners[2].id, true)
  text = json.encode(sent).replace(`true,"excused":[]`, `true,"excused":[7]`)
  tab = open_tab("/#bill={codec.base64_url(text)}")
  enter(tab, "New diners", "Di")
  expect shares(tab) == ["$35.10", "$33.80", "$0.00", "$9.10"]
}

// This was written before the name was reserved. Restaurant had the steak.
const with_restaurant = `{"currency":"dollar","tax":{"percent":0},"tip":{"percent":0},"diners":[`
  + `{"id":1,"name":"Restaurant","paid":0,"is_guest":false,"excused":[]},`
  + `{"id":2,"name":"Ben","paid":0,"is_guest":false,"excused":[]}],`
  + `"dishes":[{"id":3,"name":"Steak","price":3000,"shares":[[1,1]]}],"groups":[],"next_id":4}`

test "a diner who has a reserved name already is opened, treated and served" with test_tabs {
  (saved, name) =
    each(("Restaurant", "Restaurant"), ("unclaimed", "unclaimed"), ("Unclaimed ", "Unclaimed"))
  tab = open_tab("/#bill={codec.base64_url(with_restaurant.replace("Restaurant", saved))}")
  tab.reload()
  expect shares(tab) == ["$30.00", "$0.00"]
  expect pages.repayments(tab) == ["{name} > Restaurant $30.00"]
  tab.click("Edit {name}")
  tab.click("It's our treat")
  tab.click("Save")
  expect shares(tab) == ["$0.00", "$30.00"]
  tab.click("Pick up Steak")
  tab.click("Serve {name}")
  expect pages.slip(tab, "Ben").contains("Treating {name} $30.00")
  expect tab.stored(:local, "bill")?.contains(`"shares":[[1,2]]`) == true
}

test "a diner who has a reserved name can lose it or leave, but can't be given one" {
  var old_bill = read_bill(with_restaurant) else panic("the bill doesn't open")
  id = old_bill.diners[0].id
  expect old_bill.rename_diner(id, "Unclaimed") fails :name_is_reserved("Unclaimed")
  expect old_bill.rename_diner(id, "RESTAURANT") fails :name_is_reserved("Restaurant")
  old_bill.rename_diner(id, "Ana")
  expect old_bill.rename_diner(id, "Restaurant") fails :name_is_reserved("Restaurant")

  old_bill = read_bill(with_restaurant) else panic("the bill doesn't open")
  old_bill.remove_diner(id)
  expect old_bill.diners.map(diner => diner.name) == ["Ben"]
}
