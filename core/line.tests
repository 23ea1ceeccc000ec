import ./terms { first_date, last_date }

const steel = Amount { part: 1, quantity: 2 }
const zinc = Amount { part: 2, quantity: 2 }
const brass = Amount { part: 3, quantity: 1 }
const oslo: BuyerId = 1
const osaka: BuyerId = 2

fn steel_then_zinc() -> Line {
  var line = Line.new()
  line.put(none, 2027_03_01, :component(zinc))
  line.put(none, first_date, :component(steel))
  line
}

test "the new part applies on the changeover date, and the old one on the day before" {
  line = steel_then_zinc()
  expect line.on(oslo, first_date) == steel and line.on(oslo, 2027_02_28) == steel
  expect line.on(oslo, 2027_03_01) == zinc and line.on(oslo, last_date) == zinc
}

test "the standard design gets no buyer's variation" {
  var line = steel_then_zinc()
  line.put(oslo, first_date, :component(brass))
  expect line.on(none, 2027_02_28) == steel and line.on(none, 2027_03_01) == zinc
}

test "a line holds nothing before its first date" {
  var line = Line.new()
  line.put(none, 2027_03_01, :component(zinc))
  expect line.on(oslo, 2027_02_28) is none
}

test "a second changeover on the same date replaces the first" {
  var line = steel_then_zinc()
  line.put(none, 2027_03_01, :component(brass))
  expect line.on(oslo, 2027_03_01) == brass and line.standard.steps.size == 2
}

test "a variation outlasts a standard changeover, until the buyer goes back to the standard" {
  var line = steel_then_zinc()
  line.put(oslo, 2027_02_01, :component(brass))
  line.put(oslo, 2027_04_01, :nothing)
  line.put(oslo, 2027_05_01, :standard)
  expect line.on(oslo, 2027_01_31) == steel and line.on(oslo, 2027_03_01) == brass
  expect line.on(oslo, 2027_04_01) is none and line.on(oslo, 2027_05_01) == zinc
  expect line.on(osaka, 2027_02_01) == steel and line.on(osaka, 2027_04_01) == zinc
}

test "the old part carries on when its changeover is removed" {
  var line = steel_then_zinc()
  expect line.remove(none, 2027_03_02) is none and line.remove(oslo, 2027_03_01) is none
  expect line.remove(none, 2027_03_01) == :component(zinc)
  expect line.on(oslo, last_date) == steel
}

test "a line is empty once all that was put is removed" {
  var line = Line.new()
  line.put(oslo, 2027_02_01, :nothing)
  expect not line.is_empty()
  expect line.remove(oslo, 2027_02_01) == :nothing and line.is_empty()
}
