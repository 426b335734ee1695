// The text that people type: a vessel, a container's label, a description or a note.

pub type ShortText = Text
  where not it.is_blank() and it.size <= 200, "must be 1 to 200 bytes of text"

// Two spellings name the same real container, or the same vessel, if they have the same key.
pub fn spelling_key(name: Str) -> Text { name.replace(" ", "").replace("-", "").upper_ascii() }

expect spelling_key(" msku 123456--5") == spelling_key("MSKU1234565")
expect spelling_key("-") == spelling_key("- -")
expect spelling_key(each("A_1", "A.1", "A\t1", "1A", "A11")) != spelling_key("A1")
expect spelling_key("é") != spelling_key("É")
