// Which of the hundred puzzles is meant, and the link that opens it.
import json { Json }
import ./streets { Street }

pub const codes_per_street = 25

pub type Number = Int where 1 <= it <= codes_per_street

pub data Address is Json { street: Street, number: Number }

pub const first = Address { street: :blossom, number: 1 }

// Returns the address that follows this one, which may be on the next street.
pub fn Address.next(self) -> Address? {
  if Number.of(@number + 1) is some(number) { return Address { street: @street, number } }
  Address { street: try Street.all.get(Int(@street) + 1), number: 1 }
}

pub fn Address.title(self) -> Text { "{@street.title}, No. {@number}" }

pub fn Address.link(self) -> Href { "?street={@street.name}&code={@number}" }

pub fn Address.read(street: Str, number: Str) -> Address? {
  Address { street: try Street.from_name(street), number: try Number.of(try number.to_int()) }
}

expect Address { street: :blossom, number: 25 }.next() == Address { street: :linden, number: 1 }
expect Address { street: :juniper, number: 25 }.next() is none
