// What a library calls a reader, a device, a menu or an entry on a menu.

pub type Name = Text
  where 1 <= it.char_count() <= 100 and not it.is_blank(), "must have 1 to 100 characters"
