// The one limit on a member's name, a topic's name and a motion's title.
pub type Name = Text where 1 <= it.char_count() <= 200
