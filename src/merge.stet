// Compares each field in staging and in production with its baseline, which is its value when it
// was last promoted or settled. A field that's missing is none, so adding or removing one is a
// change too.
import json { Json }
import ./content { FieldName, Fields, LiveId, Value }

pub type Side = staging | production
pub Side is Json

// The side that a publisher chose for each conflict.
pub type Choices = Map<FieldName, Side>

pub type Change = unchanged | staging_only | production_only | same_in_both | conflict
pub Change is Json

// One record's fields, three times over. Staging's links have been translated.
pub data Comparison {
  baseline: read Fields<LiveId>,
  staged: read Fields<LiveId>,
  live: read Fields<LiveId>,
}

pub fn Comparison.change(self, name: FieldName) -> Change {
  claim (result is :conflict)
    == (@staged.get(name) != @baseline.get(name)
      and @live.get(name) != @baseline.get(name)
      and @staged.get(name) != @live.get(name))

  match (@staged.get(name) != @baseline.get(name), @live.get(name) != @baseline.get(name)) {
    (false, false) => :unchanged
    (true, false) => :staging_only
    (false, true) => :production_only
    (true, true) => if @staged.get(name) == @live.get(name) { :same_in_both } else { :conflict }
  }
}

// Leaves out a field that both sides have removed.
pub fn Comparison.names(self) -> List<FieldName> {
  claim every name: FieldName { result.has(name) == (@staged.has(name) or @live.has(name)) }

  @staged.keys() + @live.keys().filter(name => not @staged.has(name))
}

// Returns the fields whose three values aren't all equal, sorted by name.
pub fn Comparison.differing(self) -> List<FieldName> {
  claim every name: FieldName {
    result.has(name)
      == (@staged.get(name) != @baseline.get(name) or @live.get(name) != @baseline.get(name))
  }

  removed = @baseline.keys().filter(name => not @staged.has(name) and not @live.has(name))
  (@names().filter(name => @change(name) is not :unchanged) + removed).sorted()
}

pub fn Comparison.conflicts(self) -> List<FieldName> {
  claim every name: FieldName { result.has(name) == (@change(name) is :conflict) }

  @names().filter(name => @change(name) is :conflict)
}

fn Comparison.takes_staged(self, name: FieldName, choices: Choices) -> Bool {
  match @change(name) {
    :staging_only => true
    :conflict => choices.get(name) == :staging
    :unchanged | :production_only | :same_in_both => false
  }
}

// A conflict that has no choice keeps production's value.
pub fn Comparison.merged(self, choices: Choices) -> Fields<LiveId> {
  claim every name: FieldName {
    if @staged.get(name) == @baseline.get(name) {
      result.get(name) == @live.get(name)
    } else if @live.get(name) == @baseline.get(name) or choices.get(name) == :staging {
      result.get(name) == @staged.get(name)
    } else {
      result.get(name) == @live.get(name)
    }
  }

  mixed(@live, @staged, name => @takes_staged(name, choices))
}

// Copying back makes production's value this field's baseline.
pub fn Comparison.settles(self, name: FieldName, choices: Choices) -> Bool {
  match @change(name) {
    :production_only | :same_in_both => true
    :conflict => choices.has(name)
    :unchanged | :staging_only => false
  }
}

// Copying back gives staging production's value for this field.
pub fn Comparison.copies_back(self, name: FieldName, choices: Choices) -> Bool {
  match @change(name) {
    :production_only => true
    :conflict => choices.get(name) == :production
    :unchanged | :staging_only | :same_in_both => false
  }
}

// Returns `kept`, with some fields as they are in `other`, which may lack them.
pub fn mixed<Id: Copy + Equal>(
  kept: Fields<Id>,
  other: Fields<Id>,
  takes_other: fn(FieldName) -> Bool,
) -> Fields<Id> {
  claim every name: FieldName {
    result.get(name) == if takes_other(name) { other.get(name) } else { kept.get(name) }
  }

  var fields = kept.filter((name, _) => other.has(name) or not takes_other(name))
  for name, value in other {
    if takes_other(name) { fields[name] = value }
  }

  fields
}
