import ../bom { Bom }
import ../core/terms { Loop, first_date, last_date }
import ./factory {
  bed, drawer, furniture, june, key, march, move, osaka, oslo, panel, put, screw_bag, some_of,
  wardrobe,
}

test "an assembly can't be its own component" {
  var bom = furniture()
  expect bom.apply([put(key(drawer, 9), some_of(drawer, 1))]) fails :contains_itself(found)
    and found == Loop { assembly: drawer, through: drawer, buyer: none, date: first_date }
}

test "a loop is refused even if it's deep, and only for one buyer on the last date" {
  var bom = furniture()
  expect bom.apply([
    put(key(screw_bag, 9, last_date, osaka), some_of(bed, 1)),
  ]) fails :contains_itself(found)
    and found == Loop { assembly: screw_bag, through: bed, buyer: osaka, date: last_date }
  expect bom.entries(screw_bag) == furniture().entries(screw_bag)
}

// Until March the drawer has a bag of screws, and from March the bag has a drawer.
fn reversed_in_march() -> Bom {
  var bom = furniture()
  bom.apply([
    put(key(screw_bag, 9, march), some_of(drawer, 1)),
    put(key(drawer, 2, march), :nothing),
  ])

  bom
}

test "two assemblies may swap places on one date" { expect reversed_in_march() succeeds }

test "moving a changeover so that they overlap for a day is refused" {
  var bom = reversed_in_march()
  expect bom.apply([move(key(drawer, 2, march), march + 1)]) fails :contains_itself(Loop {
    date: 2027_03_01,
    ..,
  })
}

test "erasing the entry that kept them apart is refused" {
  var bom = reversed_in_march()
  expect bom.apply([:erase(key(drawer, 2, march))]) fails :contains_itself(_)
}

test "a buyer who keeps the old design would have a loop" {
  var bom = reversed_in_march()
  expect bom.apply([
    put(key(drawer, 2, buyer: oslo), some_of(screw_bag, 1)),
  ]) fails :contains_itself(found)
    and found.buyer == oslo
    and found.date == march
}

test "two buyers may nest two assemblies in opposite ways, but one buyer may not" {
  var bom = furniture()
  bom.apply([
    put(key(wardrobe, 9, buyer: oslo), some_of(bed, 1)),
    put(key(bed, 9, buyer: osaka), some_of(wardrobe, 1)),
  ])

  expect bom.apply([put(key(bed, 9, june), some_of(wardrobe, 1))]) fails :contains_itself(found)
    and found.buyer == oslo
    and found.date == june
}

test "a buyer can't go back to a standard design that closes a loop" {
  var bom = furniture()
  bom.apply([
    put(key(bed, 2, buyer: oslo), some_of(panel, 1)),
    put(key(drawer, 9, buyer: oslo), some_of(bed, 1)),
  ])

  expect bom.apply([put(key(bed, 2, june, oslo), :standard)]) fails :contains_itself(_)
}
