// The names that people type. A form shows the message that follows each `where`.

pub type UserName = Text
  where not it.is_blank() and it.char_count() <= 100, "Enter a name of up to 100 characters."

pub type ClassName = Text
  where not it.is_blank() and it.char_count() <= 20,
    "Enter a name such as 9A, of up to 20 characters."

pub type SubjectName = Text
  where not it.is_blank() and it.char_count() <= 40, "Enter a subject of up to 40 characters."

pub type Occasion = Text
  where not it.is_blank() and it.char_count() <= 60, "Name the occasion in up to 60 characters."

pub type NoteText = Text where it.char_count() <= 300, "Keep the note to 300 characters."

const digits = ascii_set("0123456789")

// A key to sort classes by, which puts 9B before 10A.
pub fn class_order(name: Str) -> (Int, Text) {
  standard = name.bytes[..name.bytes.skip(0, digits)].utf8()?.to_int()
  (standard else Int.max_value(), name.lower_ascii())
}

expect ["10A", "Library", "9b", "9A"].sorted_by(name => class_order(name))
  == ["9A", "9b", "10A", "Library"]
