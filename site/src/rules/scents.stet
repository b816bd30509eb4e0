// The five scents, and the sets that can be made of them.
import json { Json }

// `speed` is how far a cloud travels in a turn, in a room that's 1,000 wide. `keeps` is the
// percentage of its strength that it still has a turn later.
pub table Scent | speed: u16 | keeps: u8 {
  you           | 560        | 40
  me            | 460        | 52
  gift          | 340        | 62
  danger        | 620        | 55
  denial        | 190        | 80
}

// The fifth scent is called "not" everywhere but in the code, where that's a keyword.
pub fn Scent.word(self) -> Text {
  if self == :denial { "not" } else { @name }
}

// A set of scents. It can't hold an order, a repeat, a strength or a speaker, so none of those can
// affect what it means.
pub data Mix {
  you: Bool = false,
  me: Bool = false,
  gift: Bool = false,
  danger: Bool = false,
  denial: Bool = false,
}

pub Mix is Json

pub fn Mix.of(scents: [Scent]) -> Mix {
  claim every scent: Scent { result.has(scent) == scents.has(scent) }

  Mix {
    you: scents.has(:you),
    me: scents.has(:me),
    gift: scents.has(:gift),
    danger: scents.has(:danger),
    denial: scents.has(:denial),
  }
}

pub fn Mix.has(self, scent: Scent) -> Bool {
  match scent {
    :you => @you
    :me => @me
    :gift => @gift
    :danger => @danger
    :denial => @denial
  }
}

pub fn Mix.scents(self) -> List<Scent> { Scent.all.filter(scent => @has(scent)) }
pub fn Mix.size(self) -> Int { Scent.all.count(scent => @has(scent)) }
pub fn Mix.is_empty(self) -> Bool { self == Mix {} }

pub fn Mix.toggled(self, scent: Scent) -> Mix {
  Mix.of(Scent.all.filter(other => @has(other) != (other == scent)))
}

// Spells the set out, as in "me + danger + not".
pub fn Mix.spelling(self) -> Text { @scents().map(scent => scent.word()).join(" + ") }
