// The royal flock, and who belongs with whom.
must not panic

import json { Json }

// The geese are listed by family: a pair of mates and then their gosling. The last two are single.
pub table Goose | title: Str {
  agatha        | "Agatha"
  barnaby       | "Barnaby"
  pip           | "Pip"
  clover        | "Clover"
  digby         | "Digby"
  moss          | "Moss"
  edith         | "Edith"
  fergus        | "Fergus"
  wren          | "Wren"
  gertrude      | "Gertrude"
  horace        | "Horace"
}

pub Goose is Json

pub const flock_size = 11

claim Goose.all.size == flock_size

pub fn Goose.mate(self) -> Goose? {
  match self {
    :agatha => :barnaby
    :barnaby => :agatha
    :clover => :digby
    :digby => :clover
    :edith => :fergus
    :fergus => :edith
    else => none
  }
}

// Mates choose each other, and nobody is its own mate.
claim every goose: Goose {
  if goose.mate() is some(mate) { mate != goose and mate.mate() == goose }
}

pub fn Goose.parents(self) -> (Goose, Goose)? {
  match self {
    :pip => (:agatha, :barnaby)
    :moss => (:clover, :digby)
    :wren => (:edith, :fergus)
    else => none
  }
}

pub fn Goose.is_gosling(self) -> Bool { @parents() is not none }

// The gosling that this goose is raising.
pub fn Goose.gosling(self) -> Goose? {
  Goose.all.first_where(young => young.parents() is some((a, b)) and (a == self or b == self))
}

expect Goose.digby.gosling() == :moss
expect Goose.horace.gosling() is none
expect Goose.all.filter(goose => goose.is_gosling()) == [:pip, :moss, :wren]
