// The destination's memory, which starts empty and fills as pages arrive.
import ./memory { Address, Page, PageNumber }

pub type Slot = missing | clean(Page) | changed(Page)

pub type PageTable { pub readonly slots: List<Slot>, pub readonly missing_count: Size }
  claim @missing_count == @slots.count(slot => slot is :missing)

pub fn PageTable.new(page_count: Size) -> PageTable {
  claim result.slots.size == page_count and every slot in result.slots { slot is :missing }

  PageTable { slots: List.filled(page_count, Slot.missing), missing_count: page_count }
}

pub fn PageTable.has(self, page: PageNumber) -> Bool {
  claim result == (@slots.get(page) is some(:clean(_) | :changed(_)))

  page < @slots.size and @slots[page] is not :missing
}

pub fn PageTable.changed_count(self) -> Int { @slots.count(slot => slot is :changed(_)) }

// Returns false for a late copy of a page that's already here.
pub fn PageTable.install(edit self, page: PageNumber, contents: Page) -> Bool {
  require page < @slots.size

  claim result == not (old self).has(page)
  claim @slots
    == if result { (old @slots).with_item_at(page, :clean(contents)) } else { old @slots }

  // A late page never overwrites one that the destination has changed.
  claim every number, slot in old @slots {
    if slot is :changed(_) { @slots[number] == slot }
  }

  if @has(page) { return false }
  @slots[page] = :clean(contents)
  @missing_count -= 1
  true
}

// Returns none if the page hasn't arrived.
pub fn PageTable.read(self, address: Address) -> Int? {
  match @slots[address.page] {
    :missing => none
    :clean(contents) | :changed(contents) => contents[address.word]
  }
}

// Returns false if the page hasn't arrived. A write has to wait for it, since it only replaces one
// of the page's words.
pub fn PageTable.write(edit self, address: Address, value: Int) -> Bool {
  var contents = match @slots[address.page] {
    :missing => return false
    :clean(held) | :changed(held) => held
  }

  contents[address.word] = value
  @slots[address.page] = :changed(contents)
  true
}
