// The kinds of home and the features that the search form has tick boxes for, and sets of them.
import json { Json }

pub type Kind = flat | terraced | semi_detached | detached | bungalow | other
pub type Feature = garden | parking | balcony | step_free | chain_free

pub Kind is Json
pub Feature is Json

pub type Bit = Int where 0 <= it < 8

// A name's bit is its place in the order.
pub trait Name: Plain + Equal {
  const count: Bit

  bit(self) -> Bit uses nothing
    claim result < Self.count and Self.in_order().get(result) == self

  in_order() -> List<Self> uses nothing
}

pub Kind is Name {
  count = 6
  fn bit(self) -> Bit { Int(self) }
  fn in_order() -> List<Kind> { copy Kind.all }
}

pub Feature is Name {
  count = 5
  fn bit(self) -> Bit { Int(self) }
  fn in_order() -> List<Feature> { copy Feature.all }
}

// A set of names. It's a bare byte, so that a count can test many homes' sets in one instruction.
pub type Names<T: Name> = distinct u8 where u8(it) < 1 << T.count

pub type Kinds = Names<Kind>
pub type Features = Names<Feature>

// In JSON it's a list, which is written in order and with no repeats.
pub Names<T: Name> is StandIn {
  fn stand_in(self) -> List<T> { T.in_order().filter(name => @has(name)) }
  fn from_stand_in(take list: List<T>) -> Names<T>? { Names.from_list(list) }
}

pub fn Names.empty() -> Names<T> { Names<T>(0) }

pub fn Names.from_list(list: [T]) -> Names<T> {
  claim every name: T { result.has(name) == list.has(name) }

  var names = Names<T>.empty()
  for name in list { names.add(name) }

  names
}

pub fn Names.has(self, name: T) -> Bool { (self & only(name)) != 0 }

pub fn Names.is_empty(self) -> Bool { self == 0 }

// A reply gives an empty set as `null`.
pub fn Names.unless_empty(self) -> Names<T>? {
  if @is_empty() { none } else { self }
}

pub fn Names.has_all(self, others: Names<T>) -> Bool { (self & others) == others }

pub fn Names.has_any(self, others: Names<T>) -> Bool { (self & others) != 0 }

pub fn Names.toggled(self, name: T) -> Names<T> { self ^ only(name) }

pub fn Names.add(edit self, name: T) {
  claim every other: T { @has(other) == (other == name or (old self).has(other)) }
  claim not @is_empty()
  claim every others: Names<T> {
    @has_any(others) == ((old self).has_any(others) or others.has(name))
  }

  self |= only(name)
}

pub fn Names.add_all(edit self, others: Names<T>) {
  claim every name: T { @has(name) == ((old self).has(name) or others.has(name)) }

  self |= others
}

fn only<T: Name>(name: T) -> Names<T> { Names<T>(u8(1) << name.bit()) }
