const max_name_size = 16

// The name of a waiter or a hotel. Other players see it, so it can't hold anything that could pass
// for a message or move a terminal's cursor.
pub type Name = Text
  where 1 <= it.size <= max_name_size
    and it.bytes.all(byte => byte is 'a'..='z' | '0'..='9' | '-' | '_')
