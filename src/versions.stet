// Tells a page's copies apart, since the machine may write to it while it's being copied.
import ./memory { PageNumber }

// How many steps had run once the page was last written at the source, or 0 if it never was.
pub type Version = Size

// A version for each page. It takes no memory while they're all 0.
pub type Versions { by_page: List<Version> = [] }

pub fn Versions.new() -> Versions {
  claim every page: PageNumber { result.of(page) == 0 }

  Versions {}
}

pub fn Versions.of(self, page: PageNumber) -> Version { @by_page.get(page) else 0 }

pub fn Versions.set(edit self, page: PageNumber, version: Version) {
  claim every other: PageNumber {
    @of(other) == if other == page { version } else { (old self).of(other) }
  }

  if version == @of(page) { return }
  @by_page.grow_to(page + 1, 0)
  @by_page[page] = version
}

test "each page keeps its own version" {
  var versions = Versions()
  versions.set(5, 2)
  versions.set(1, 7)
  versions.set(5, 9)
  expect List.filled_by(7, page => Int(versions.of(page))) == [0, 7, 0, 0, 0, 9, 0]
}
