const cars = Slot { question: "cars" }

fn year(car: ItemId) -> Slot { Slot { question: "year", about: [:item(car)] } }

fn three_cars() -> Sheet {
  var sheet = Sheet.new()
  for id, name in ["Fiat", "Saab", "Mini"] {
    sheet.add_item(cars, name)
    sheet.set_reply(year(id), :answered(:number(2000 + id)))
  }

  sheet
}

test "deleting the first car leaves the others with their own answers" {
  var sheet = three_cars()
  sheet.delete_item(cars, 0)
  expect sheet.entry(cars).items == [Item { id: 1, name: "Saab" }, Item { id: 2, name: "Mini" }]
  expect sheet.entry(year(0)).reply == :unanswered
  expect sheet.entry(year(1)).reply == :answered(:number(2001))
  expect sheet.entry(year(2)).reply == :answered(:number(2002))
}

test "a car that replaces the last one starts empty, even with the same name" {
  var sheet = three_cars()
  sheet.delete_item(cars, 2)
  sheet.add_item(cars, "Mini")
  expect sheet.entry(year(sheet.entry(cars).items[2].id)).reply == :unanswered
}

test "a renamed car keeps its answers" {
  var sheet = three_cars()
  sheet.rename_item(cars, 1, "Volvo")
  expect sheet.entry(cars).items.map(item => item.name) == ["Fiat", "Volvo", "Mini"]
  expect sheet.entry(year(1)).reply == :answered(:number(2001))
}

test "refusing a list keeps its items for later" {
  var sheet = three_cars()
  sheet.set_reply(cars, :refused)
  expect sheet.entry(cars).reply == :refused and sheet.entry(cars).items.size == 3
}

test "of two cars with the same name, only the one that's meant is renamed or deleted" {
  var sheet = three_cars()
  sheet.rename_item(cars, 2, "Fiat")
  sheet.rename_item(cars, 2, "Volvo")
  expect sheet.entry(cars).items.map(item => item.name) == ["Fiat", "Saab", "Volvo"]

  sheet.rename_item(cars, 1, "Fiat")
  sheet.delete_item(cars, 1)
  expect sheet.entry(cars).items == [Item { id: 0, name: "Fiat" }, Item { id: 2, name: "Volvo" }]
  expect sheet.entry(year(0)).reply == :answered(:number(2000))
}
