import ../bom { Bom }
import ../core/terms { Edit, Entry, Part, Problem }
import ./factory {
  amount, bed, bought, brass_handle, drawer, furniture, handle_line, june, key, made, march, move,
  osaka, oslo, panel, put, screw, screw_bag, some_of, steel_handle, wardrobe, zinc_from,
  zinc_handle,
}

fn handles(bom: Bom) -> List<Entry> {
  bom.entries(drawer).filter(entry => entry.key.line == handle_line)
}

fn all_entries(bom: Bom) -> List<Entry> { bom.parts().flat_map(part => bom.entries(part.id)) }

test "entries are listed by buyer and then by date" {
  var bom = furniture()
  bom.apply([
    put(key(drawer, handle_line, march, osaka), :nothing),
    put(key(drawer, handle_line, june, oslo), :standard),
    put(key(drawer, handle_line, march, oslo), some_of(brass_handle, 2)),
    zinc_from(june),
  ])

  expect handles(bom) == [
    Entry { key: key(drawer, handle_line), content: some_of(steel_handle, 1) },
    Entry { key: key(drawer, handle_line, june), content: some_of(zinc_handle, 1) },
    Entry { key: key(drawer, handle_line, march, oslo), content: some_of(brass_handle, 2) },
    Entry { key: key(drawer, handle_line, june, oslo), content: :standard },
    Entry { key: key(drawer, handle_line, march, osaka), content: :nothing },
  ]
}

test "a changeover can be moved, even to its own date, and then erased" {
  var bom = furniture()
  bom.apply([zinc_from(march)])
  to = each(march, june)
  bom.apply([move(key(drawer, handle_line, march), to)])
  expect handles(bom)[1..]
    == [Entry { key: key(drawer, handle_line, to), content: some_of(zinc_handle, 1) }]

  bom.apply([:erase(key(drawer, handle_line, to))])
  expect all_entries(bom) == all_entries(furniture())
}

test "an assembly can be bought in once its lines are gone" {
  var bom = furniture()
  bom.apply([:erase(key(screw_bag, 1)), bought(screw_bag)])
  expect bom.parts().has(Part { id: screw_bag, source: :bought, is_product: false })
}

test "a refused edit says why, and takes the edits before it along" {
  changeover = key(drawer, handle_line, march)
  refusals: List<(Edit, Problem)> = [
    (put(key(drawer, 1, 2027_02_30), :nothing), :bad_date(2027_02_30)),
    (put(key(drawer, 1), some_of(panel, 0)), :bad_quantity(amount(panel, 0))),
    (put(key(drawer, 1), some_of(99, 1)), :unknown_part(99)),
    (put(key(99, 1), some_of(panel, 1)), :unknown_part(99)),
    (put(key(panel, 1), some_of(screw, 1)), :bought_with_lines(panel)),
    (bought(drawer), :bought_with_lines(drawer)),
    (put(key(drawer, 1), :standard), :needs_buyer(key(drawer, 1))),
    (:erase(key(drawer, 9)), :unknown_entry(key(drawer, 9))),
    (:erase(key(drawer, 1, march)), :unknown_entry(key(drawer, 1, march))),
    (:erase(key(drawer, 1, buyer: oslo)), :unknown_entry(key(drawer, 1, buyer: oslo))),
    (move(changeover, 0), :bad_date(0)),
    (move(key(drawer, handle_line), march), :date_taken(changeover)),
  ]

  (change, problem) = each(refusals)
  var bom = furniture()
  expect bom.apply([made(50), put(changeover, some_of(zinc_handle, 1)), change]) fails found
    and found == problem
  expect bom.parts() == furniture().parts() and all_entries(bom) == all_entries(furniture())
}

test "an unknown part has no entries to list" {
  expect furniture().entries(99) fails :unknown_part(99)
}

test "a part can be removed only once nothing names it" {
  var bom = furniture()
  expect bom.remove_part(drawer) fails :named_by(assembly) and assembly == wardrobe
  bom.remove_part(wardrobe)
  expect bom.remove_part(drawer) fails :named_by(assembly) and assembly == bed
  bom.apply([:erase(key(bed, 2))])
  bom.remove_part(drawer)
  expect bom.remove_part(drawer) fails :unknown_part(_)
  expect not bom.parts().any(part => part.id == drawer)
}
