import ./dates { Dates, all_time }
import ./terms { Content, Part }

const march = 2027_03_01
const june = 2027_06_01
const oslo: BuyerId = 1
const steel: PartId = 1
const zinc: PartId = 2

fn some_of(part: PartId, quantity: Int) -> Content { :component(Amount { part, quantity }) }

fn steel_drawer() -> Item {
  var drawer = Item.new(Part { id: 9, source: :made, is_product: false })
  drawer.put(1, none, first_date, some_of(steel, 2))
  drawer
}

fn holding(item: Item, part: PartId, quantity: Int) -> Coverage {
  var index = RecipeIndex.of(item)
  index.holding(item, [Amount { part, quantity }])
}

test "a recipe adds up each part's lines, even past 64 bits" {
  var drawer = steel_drawer()
  for line in [0, 2] {
    drawer.put(line, none, first_date, some_of(zinc, Int.max_value()))
  }

  recipe = Tally.of(drawer.components(none, march)).recipe()
  expect recipe.rows == [(steel, 2), (zinc, 2 * i128(Int.max_value()))]
}

test "a variation with the same totals on other lines has the same recipe" {
  var drawer = steel_drawer()
  drawer.put(1, oslo, march, some_of(steel, 1))
  drawer.put(2, oslo, march, some_of(steel, 1))
  expect holding(drawer, steel, 2) == Coverage.of(none, all_time)
  expect holding(drawer, steel, 1).is_empty()
}

test "a buyer who goes back to the standard design has its recipe from then on" {
  var drawer = steel_drawer()
  drawer.put(1, none, march, some_of(zinc, 1))
  drawer.put(1, oslo, first_date, some_of(steel, 2))
  drawer.put(1, oslo, june, :standard)
  with_steel = holding(drawer, steel, 2)
  expect with_steel.standard == Dates.of(Span { from: first_date, until: march })
  expect with_steel.dates_of(oslo) == Dates.of(Span { from: first_date, until: june })

  with_zinc = holding(drawer, zinc, 1)
  expect with_zinc.standard == Dates.of(Span { from: march, until: no_end })
  expect with_zinc.dates_of(oslo) == Dates.of(Span { from: june, until: no_end })
}

test "a variation can make up for a changeover on another line" {
  var drawer = steel_drawer()
  drawer.put(1, none, march, some_of(steel, 1))
  drawer.put(2, none, june, some_of(zinc, 1))
  drawer.put(2, oslo, first_date, some_of(steel, 1))
  with_two = holding(drawer, steel, 2)
  expect with_two.standard == Dates.of(Span { from: first_date, until: march })
  expect with_two.dates_of(oslo) == Dates.of(Span { from: march, until: no_end })
}
