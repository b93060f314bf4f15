// The destination's memory, which starts empty and fills as pages arrive.
import ./events { Event }
import ./memory { Address, Page, PageNumber }
import ./versions { Version, Versions }

pub type Slot = missing | clean(Page) | changed(Page)

pub type PageTable {
  pub readonly slots: List<Slot>,
  pub readonly missing_count: Size,
  pub readonly versions: Versions = Versions(),  // the newest that's known, even of a missing page
}
  claim @missing_count == @slots.count(slot => slot is :missing)

pub fn PageTable.new(page_count: Size) -> PageTable {
  claim result.slots.size == page_count and every slot in result.slots { slot is :missing }
  claim every page: PageNumber { result.versions.of(page) == 0 }

  PageTable { slots: List.filled(page_count, Slot.missing), missing_count: page_count }
}

pub fn PageTable.has(self, page: PageNumber) -> Bool {
  claim result == (@slots.get(page) is some(:clean(_) | :changed(_)))

  page < @slots.size and @slots[page] is not :missing
}

pub fn PageTable.changed_count(self) -> Int { @slots.count(slot => slot is :changed(_)) }

// Whether a copy is no newer than the one that's here, or is known to be stale.
pub fn PageTable.is_late(self, page: PageNumber, version: Version) -> Bool {
  match @slots.get(page) {
    some(:changed(_)) => true
    some(:clean(_)) => version <= @versions.of(page)
    some(:missing) | none => version < @versions.of(page)
  }
}

// Returns false for a late copy.
pub fn PageTable.install(edit self, page: PageNumber, version: Version, contents: Page) -> Bool {
  require page < @slots.size

  claim result == not (old self).is_late(page, version)
  claim every other: PageNumber {
    @versions.of(other)
      == if result and other == page { version } else { (old @versions).of(other) }
  }

  claim @slots
    == if result { (old @slots).with_item_at(page, :clean(contents)) } else { old @slots }

  // A late page never overwrites one that the destination has changed.
  claim every number, slot in old @slots {
    if slot is :changed(_) { @slots[number] == slot }
  }

  if @is_late(page, version) { return false }
  if not @has(page) { @missing_count -= 1 }
  @slots[page] = :clean(contents)
  @versions.set(page, version)
  true
}

// Drops each copy that's older than the current version. Any such copy is late from now on.
pub fn PageTable.drop_stale(edit self, current: Versions, edit log: List<Event>) {
  claim @versions == current and @slots.size == old @slots.size
  claim every page, slot in old @slots {
    @slots[page]
      == if slot is :clean(_) and (old @versions).of(page) < current.of(page) {
        :missing
      } else {
        slot
      }
  }

  for page in 0..@slots.size {
    if @slots[page] is :clean(_) and @versions.of(page) < current.of(page) {
      @slots[page] = :missing
      @missing_count += 1
      log.push(:dropped(page))
    }
  }

  @versions = current
}

// Returns none if the page hasn't arrived.
pub fn PageTable.read(self, address: Address) -> Int? {
  match @slots[address.page] {
    :missing => none
    :clean(contents) | :changed(contents) => contents[address.word]
  }
}

// Returns false if the page hasn't arrived. A write has to wait for it, since it only replaces one
// of the page's words.
pub fn PageTable.write(edit self, address: Address, value: Int) -> Bool {
  var contents = match @slots[address.page] {
    :missing => return false
    :clean(held) | :changed(held) => held
  }

  contents[address.word] = value
  @slots[address.page] = :changed(contents)
  true
}
