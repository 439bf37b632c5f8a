// Numbers a caller's groups or nodes from 0, in the order that they're first seen, so that a
// ready-made rule can work with lists and needn't keep the caller's type.

pub type Numbering<Name: Key + Copy> { numbers: Map<Name, Size> }
  claim every at, entry in @numbers.entry_list() { entry.value == at }

pub fn Numbering.new() -> Numbering<Name> {
  claim result.names().size == 0

  Numbering { numbers: Map() }
}

pub fn Numbering.size(self) -> Size {
  claim result == @names().size

  @numbers.size
}

// A name that's new gets the next number.
pub fn Numbering.number(edit self, name: Name) -> Size {
  from name

  claim @extends(old self) and @gives(name, result)

  @numbers.get_or_insert(name, @numbers.size)
}

pub fn Numbering.number_each(edit self, listed: [Name]) -> List<Size> {
  from listed

  claim @extends(old self) and are_numbers_of(listed, result, @names())

  var numbers = List<Size>()
  for done, name in listed {
    // Importers prove this again for their own type of name, so it isn't left for them to find.
    invariant @extends(old self) and are_numbers_of(listed[..done], numbers, @names())

    numbers.push(@number(name))
  }

  numbers
}

// Calls `f` once with each name, in the order of their numbers.
pub fn Numbering.map<Name: Key + Copy, Value>(self, f: fn(Name) -> Value) -> List<Value> {
  @numbers.map((name, _) => f(name))
}

// The terms below are for claims, and are never compiled.

// The name that has each number.
pub spec fn Numbering.names(self) -> List<Name> { @numbers.keys() }

pub spec fn Numbering.gives(self, name: Name, number: Size) -> Bool {
  number < @names().size and @names()[number] == name
}

// Every name that had a number then still has the same one.
pub spec fn Numbering.extends(self, earlier: Numbering<Name>) -> Bool {
  earlier.names().size <= @names().size
    and every number, name in earlier.names() { @names()[number] == name }
}

pub spec fn are_numbers_of<Name: Key + Copy>(
  listed: [Name],
  numbers: [Size],
  names: [Name],
) -> Bool {
  numbers.size == listed.size
    and every at, number in numbers { number < names.size and names[number] == listed[at] }
}
