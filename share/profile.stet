// What an owner tells the kennel about a pet. A form shows the message that follows each `where`.

pub table Species | label: Str {
  dog             | "Dog"
  cat             | "Cat"
  rabbit          | "Rabbit"
  other           | "Other"
}

pub type PetName = Text
  where not it.is_blank() and it.char_count() <= 40, "Enter a name of up to 40 characters."

pub type Breed = Text where it.char_count() <= 60, "Keep this to 60 characters."
pub type Note = Text where it.char_count() <= 500, "Keep the note to 500 characters."
pub type Phone = Text where is_phone_number(it), "Enter a phone number, such as 555 010 0199."

pub type ContactName = Text
  where not it.is_blank() and it.char_count() <= 100, "Enter a name of up to 100 characters."

// Whom to ring if the owner can't be reached.
pub data Backup { name: ContactName, phone: Phone }

pub data Profile {
  name: PetName,
  species: Species = :dog,
  breed: Breed = "",
  phone: Phone,
  care_notes: Note = "",
  backup: Backup? = none,
}

// The breed says more than the species does, if there is one.
pub fn Profile.kind(self) -> Text {
  if @breed.is_blank() { @species.label } else { @breed }
}

// Letters are refused, since the digits of "ext. 12" would be dialed as part of the number.
pub fn is_phone_number(text: Str) -> Bool {
  text.size <= 30
    and 5 <= text.bytes.count(byte => byte.is_digit()) <= 15
    and text.bytes.all(byte => byte is '0'..='9' | ' ' | '+' | '-' | '.' | '(' | ')')
}

expect is_phone_number("+1 (555) 010-0199")
expect not is_phone_number(each("", "call me", "12", "555 0199 ext. 12"))
