// A small factory that the other tests share. Its wardrobe and bed both have drawers, and screws go
// into all three.

import ../bom { Bom }
import ../core/terms {
  Amount, BuyerId, Content, Edit, Entry, EntryKey, Lot, Mark, Need, Part, PartId, Plan, Reschedule,
  first_date,
}

pub const wardrobe: PartId = 1
pub const bed: PartId = 2
pub const drawer: PartId = 10
pub const screw_bag: PartId = 11
pub const panel: PartId = 20
pub const screw: PartId = 21
pub const steel_handle: PartId = 22
pub const zinc_handle: PartId = 23
pub const brass_handle: PartId = 24

pub const oslo: BuyerId = 1
pub const osaka: BuyerId = 2

pub const today = 2027_01_08

pub const january = 2027_01_01
pub const february = 2027_02_01
pub const march = 2027_03_01
pub const april = 2027_04_01
pub const may = 2027_05_01
pub const june = 2027_06_01
pub const july = 2027_07_01
pub const september = 2027_09_01

// The drawer's line for its handle.
pub const handle_line = 3

pub fn product(id: PartId) -> Edit { :define(Part { id, source: :made, is_product: true }) }
pub fn made(id: PartId) -> Edit { :define(Part { id, source: :made, is_product: false }) }
pub fn bought(id: PartId) -> Edit { :define(Part { id, source: :bought, is_product: false }) }

pub fn amount(part: PartId, quantity: Int) -> Amount { Amount { part, quantity } }
pub fn some_of(part: PartId, quantity: Int) -> Content { :component(amount(part, quantity)) }

pub fn key(
  assembly: PartId,
  line: Int,
  from: Int = first_date,
  buyer: BuyerId? = none,
) -> EntryKey {
  EntryKey { assembly, line, buyer, from }
}

pub fn put(key: EntryKey, content: Content) -> Edit { :put(Entry { key, content }) }
pub fn move(key: EntryKey, to: Int) -> Edit { :reschedule(Reschedule { key, to }) }

pub fn furniture() -> Bom {
  var bom = Bom.new()
  bom.apply([product(wardrobe), product(bed), made(drawer), made(screw_bag)])
  bom.apply([panel, screw, steel_handle, zinc_handle, brass_handle].map(id => bought(id)))
  bom.apply([
    put(key(wardrobe, 1), some_of(panel, 5)),
    put(key(wardrobe, 2), some_of(drawer, 3)),
    put(key(wardrobe, 3), some_of(screw_bag, 2)),
    put(key(bed, 1), some_of(panel, 4)),
    put(key(bed, 2), some_of(drawer, 2)),
    put(key(bed, 3), some_of(screw, 6)),
    put(key(drawer, 1), some_of(panel, 1)),
    put(key(drawer, 2), some_of(screw_bag, 1)),
    put(key(drawer, handle_line), some_of(steel_handle, 1)),
    put(key(screw_bag, 1), some_of(screw, 8)),
  ])

  bom
}

pub const steel_entry = key(drawer, handle_line)
pub const zinc_entry = key(drawer, handle_line, march)
pub const brass_entry = key(drawer, handle_line, june)

// Changes the standard drawer's handle to zinc.
pub fn zinc_from(date: Int) -> Edit { put(key(drawer, handle_line, date), some_of(zinc_handle, 1)) }

// Just a wardrobe of drawers, whose steel handle changes to zinc in March and to brass in June.
pub fn three_handles() -> Bom {
  var bom = Bom.new()
  bom.apply([product(wardrobe), made(drawer)])
  bom.apply([screw, steel_handle, zinc_handle, brass_handle].map(id => bought(id)))
  bom.apply([
    put(key(wardrobe, 1), some_of(drawer, 3)),
    put(steel_entry, some_of(steel_handle, 1)),
    zinc_from(march),
    put(brass_entry, some_of(brass_handle, 1)),
  ])

  bom
}

// Returns what has to be bought for a drawer, if Osaka orders it.
pub fn parts_of_a_drawer(bom: Bom, date: Int) -> List<PartId> {
  bom.needs(osaka, date, [amount(drawer, 1)], [])
    .filter(need => need.source is :bought)
    .map(need => need.part)
}

// Just a wardrobe of drawers, each with a handle and a bag of screws. Oslo's have brass handles.
pub fn brass_for_oslo() -> Bom {
  var bom = Bom.new()
  bom.apply([product(wardrobe), made(drawer), made(screw_bag)])
  bom.apply([screw, steel_handle, zinc_handle, brass_handle].map(id => bought(id)))
  bom.apply([
    put(key(wardrobe, 1), some_of(drawer, 3)),
    put(key(drawer, 2), some_of(screw_bag, 1)),
    put(steel_entry, some_of(steel_handle, 1)),
    put(key(drawer, handle_line, buyer: oslo), some_of(brass_handle, 2)),
    put(key(screw_bag, 1), some_of(screw, 8)),
  ])

  bom
}

// In a mark, this is the standard design.
pub const standard: BuyerId? = none

pub fn unmarked(part: PartId, quantity: Int) -> Lot { Lot { part, quantity, mark: none } }

pub fn marked(part: PartId, quantity: Int, buyer: BuyerId?, date: Int = january) -> Lot {
  Lot { part, quantity, mark: Mark { buyer, date } }
}

// Returns each row's part, what comes from stock, and what's made or bought.
pub fn rows(needs: [Need]) -> List<(PartId, Int, Int)> {
  needs.map(need => (need.part, need.from_stock, need.shortfall))
}

pub fn picks(plan: Plan) -> List<(Int, Bool, Int)> {
  plan.picks.map(pick => (pick.lot, pick.suits, pick.quantity))
}
