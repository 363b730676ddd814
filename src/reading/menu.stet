// What one kind of device lets a reader pick from. A label is what the device calls an entry.
import json { Json }
import /src/name { Name }
import ./look { Colors, Look, Spacing }

pub type MenuFontSize = Int where 1 <= it <= 10_000

pub data SizeEntry { label: Name, font_px: MenuFontSize }
pub data SpacingEntry { label: Name, spacing: Spacing }
pub data SchemeEntry { label: Name, colors: Colors }

pub type Sizes = List<SizeEntry>
  where 1 <= it.size <= 50 and has_no_repeats(it.map(entry => (entry.label, entry.font_px))),
    "must have 1 to 50 entries, and can't repeat a label or a size"

pub type Spacings = List<SpacingEntry>
  where it.size >= 1 and has_no_repeats(it.map(entry => (entry.label, Int(entry.spacing)))),
    "must have an entry, and can't repeat a label or a spacing"

pub type Schemes = List<SchemeEntry>
  where it.size >= 1 and has_no_repeats(it.map(entry => (entry.label, Int(entry.colors)))),
    "must have an entry, and can't repeat a label or a scheme"

// Each list is in the order that the library gave.
pub data Menu { name: Name, sizes: Sizes, spacings: Spacings, schemes: Schemes }

pub Menu is Json

pub fn Menu.spacing_for(self, look: Look) -> SpacingEntry? {
  @spacings.first_where(entry => entry.spacing == look.spacing)
}

pub fn Menu.scheme_for(self, look: Look) -> SchemeEntry? {
  @schemes.first_where(entry => entry.colors == look.colors)
}

// Whether it has both the spacing and the colors of `look`.
pub fn Menu.has_pair(self, look: Look) -> Bool {
  @spacing_for(look) is not none and @scheme_for(look) is not none
}

// Each entry is a label and a value.
fn has_no_repeats(entries: [(Name, Int)]) -> Bool {
  Set.of(entries.map(entry => entry.0)).size == entries.size
    and Set.of(entries.map(entry => entry.1)).size == entries.size
}
