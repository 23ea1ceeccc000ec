import ./terms { Content, Part }

const march = 2027_03_01
const june = 2027_06_01
const oslo: BuyerId = 1
const steel: PartId = 1
const zinc: PartId = 2

fn some_of(part: PartId, quantity: Int) -> Content { :component(Amount { part, quantity }) }

fn steel_drawer() -> Item {
  var drawer = Item.new(Part { id: 9, source: :made, is_product: false })
  drawer.put(1, none, first_date, some_of(steel, 2))
  drawer
}

test "a recipe adds up each part's lines, even past 64 bits" {
  var drawer = steel_drawer()
  for line in [0, 2] {
    drawer.put(line, none, first_date, some_of(zinc, Int.max_value()))
  }

  expect recipe_of(drawer, none, march) == [(steel, 2), (zinc, 2 * i128(Int.max_value()))]
}

test "a variation with the same totals on other lines isn't another version" {
  var drawer = steel_drawer()
  drawer.put(1, oslo, march, some_of(steel, 1))
  drawer.put(2, oslo, march, some_of(steel, 1))
  expect of_item(drawer).values() == [Coverage.of(none, all_time)]
}

test "a buyer who goes back to the standard design has its version from then on" {
  var drawer = steel_drawer()
  drawer.put(1, none, march, some_of(zinc, 1))
  drawer.put(1, oslo, first_date, some_of(steel, 2))
  drawer.put(1, oslo, june, :standard)
  versions = of_item(drawer)
  expect versions.size == 2

  with_zinc = versions[[(zinc, 1)]]
  expect with_zinc.standard == Dates.of(Span { from: march, until: no_end })
  expect with_zinc.dates_of(oslo) == Dates.of(Span { from: june, until: no_end })
}
