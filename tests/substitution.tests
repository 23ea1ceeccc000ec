import random
import ../bom { Bom }
import ../core/terms { BuyerId, Edit, PartId, first_date }
import ./factory {
  amount, bed, brass_for_oslo, brass_handle, drawer, furniture, handle_line, june, key, made, march,
  osaka, oslo, put, screw, screw_bag, some_of, steel_handle, today, wardrobe, zinc_from,
  zinc_handle,
}

test "a substitution reaches every line and variation, and later entries too" {
  var bom = furniture()
  bom.apply([
    put(key(drawer, handle_line, buyer: oslo), some_of(steel_handle, 2)),
    put(key(drawer, handle_line, buyer: osaka), some_of(brass_handle, 1)),
    put(key(bed, 9, june), some_of(steel_handle, 4)),
  ])

  edits = bom.substitution(steel_handle, zinc_handle, march)
  expect edits == [
    put(key(bed, 9, june), some_of(zinc_handle, 4)),
    zinc_from(march),
    put(key(drawer, handle_line, march, oslo), some_of(zinc_handle, 2)),
  ]

  expect bom.stranded_by(edits, today, [amount(steel_handle, 1)]).map(row => row.from) == [march]
}

test "a line that changes to a third part by that date is left alone" {
  var bom = furniture()
  bom.apply([put(key(drawer, handle_line, each(today, march)), some_of(brass_handle, 1))])
  expect bom.substitution(steel_handle, zinc_handle, march) == []
}

test "unknown parts and bad dates are refused" {
  bom = furniture()
  expect bom.substitution(99, zinc_handle, march) fails :unknown_part(99)
  expect bom.substitution(steel_handle, 99, march) fails :unknown_part(99)
  expect bom.substitution(steel_handle, zinc_handle, 0) fails :bad_date(0)
}

test "a substitution by a part that's made from the old one is refused as a loop" {
  var bom = furniture()
  edits = bom.substitution(screw, screw_bag, march)
  expect bom.apply(edits) fails :contains_itself(found)
    and found.assembly == screw_bag
    and found.through == screw_bag

  // Only the bag's own edit makes the loop. But the others would turn each screw into a whole bag,
  // so they aren't fit to apply until they're corrected, as in `change_to_bags`.
  others = edits.filter(it => it is :put(entry) and entry.key.assembly != screw_bag)
  expect bom.apply(others) succeeds
  expect bom.entries(bed).last()?.content == some_of(screw_bag, 6)
}

// Follows README.md's steps for changing screws to bags from March. Keep the two the same.
fn change_to_bags(edit bom: Bom) {
  needs = bom.needs(osaka, march, [amount(screw_bag, 1)], [])
  in_a_bag = Map.of(needs, need => (need.part, need.required))
  var kept = List<Edit>()
  for change in bom.substitution(screw, screw_bag, march) {
    if change is :put(entry)
        and not in_a_bag.has(entry.key.assembly)
        and entry.content is :component(loose)
        and loose.quantity % in_a_bag[screw] == 0 {
      kept.push(put(entry.key, some_of(screw_bag, loose.quantity / in_a_bag[screw])))
    }
  }

  bom.apply(kept)
}

fn in_a_wardrobe(bom: Bom, part: PartId, buyer: BuyerId, date: Int) -> Int {
  needs = bom.needs(buyer, date, [amount(wardrobe, 1)], [])
  needs.first_where(need => need.part == part)?.shortfall else 0
}

test "by README.md's steps, 16 loose screws become 2 bags" {
  var bom = brass_for_oslo()
  bom.apply([put(key(wardrobe, 2), some_of(screw, 16))])
  change_to_bags(edit bom)
  expect [screw_bag, screw].map(part => in_a_wardrobe(bom, part, osaka, march)) == [5, 40]
  expect [screw_bag, screw].map(part => in_a_wardrobe(bom, part, osaka, 2027_02_28)) == [3, 40]
  expect bom.entries(wardrobe).last()?.content == some_of(screw_bag, 2)
}

const packet: PartId = 30

test "README.md's steps never change how many screws anyone needs" (seed: u64) {
  var rng = random.new(seed), bom = furniture()
  bom.apply([made(packet), put(key(packet, 1), some_of(screw, 8))])
  if rng.below(2) == 0 {
    bom.apply([put(key(screw_bag, 1), some_of(packet, 1 + rng.below(2)))])
  }

  designs: List<BuyerId?> = [none, oslo]
  dates = [first_date, today, march, june]
  for _ in 0..12 {
    assembly = [wardrobe, drawer][rng.below(2)]
    at = key(assembly, 8 + rng.below(2), dates[rng.below(4)], designs[rng.below(2)])
    bom.apply([
      put(at, if rng.below(5) == 0 { :nothing } else { some_of(screw, 4 + 4 * rng.below(8)) }),
    ])
  }

  before = copy bom
  change_to_bags(edit bom)
  for buyer in [oslo, osaka] {
    for date in dates {
      expect in_a_wardrobe(bom, screw, buyer, date) == in_a_wardrobe(before, screw, buyer, date)
    }
  }
}
