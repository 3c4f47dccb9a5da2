// What a skipper can say in their register. A form shows the message that follows each `where`.

pub type Name = Text
  where not it.is_blank() and it.char_count() <= 80, "Enter a name of up to 80 characters."

pub type Marking = Text where it.char_count() <= 40, "Use at most 40 characters."

// `mark` is the fishing registration mark on the bow, such as N-45-V.
pub data Boat { name: Name, mark: Marking }
