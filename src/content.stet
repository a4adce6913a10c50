// What a record holds. It's generic in the type of its links, so staging's content and production's
// are different types, and one can't be stored as the other.
import json { Json }

const staging_prefix = "stg_"
const live_prefix = "live_"
const id_digits = 32  // as many as `Tx.new_id` gives

pub type StagingId = distinct Text
  where has_id_form(Str(it), staging_prefix), "must be a staging id"

pub type LiveId = distinct Text where has_id_form(Str(it), live_prefix), "must be a live id"

pub fn new_live_id(digits: Str) -> LiveId { LiveId("{live_prefix}{digits}") }
pub fn new_staging_id(digits: Str) -> StagingId { StagingId("{staging_prefix}{digits}") }

fn has_id_form(text: Str, prefix: Str) -> Bool {
  text.strip_prefix(prefix) is some(digits) and digits.size == id_digits and starts_with_id(digits)
}

fn starts_with_id(text: Str) -> Bool {
  text.size >= id_digits and text.bytes[..id_digits].all(byte => byte is '0'..='9' | 'a'..='f')
}

fn mentions_staging_id(text: Str) -> Bool {
  (_, rest) = text.cut_text(staging_prefix)
  rest is some(after) and after.split_text(staging_prefix).any(part => starts_with_id(part))
}

// Only links are translated, so an id that was pasted into a URL would go live as it is.
pub type Prose = Text where not mentions_staging_id(it), "can't hold a staging id, so use a link"

pub type FieldName = Prose where 1 <= it.size <= 100, "must be a name of 1 to 100 bytes"

pub type Kind = page | form | menu
pub Kind is Json

pub data Link<Id> { link: Id, label: Prose? = none }

pub type Item<Id> = text(Prose) | link(Link<Id>)
pub Item<Id: Json> is Json { tag = :untagged }

// A list suits a menu's entries, or a paragraph that has links in it. It's compared as a whole.
pub type Value<Id> = text(Prose) | number(Int) | flag(Bool) | link(Link<Id>) | list(List<Item<Id>>)
pub Value<Id: Json> is Json { tag = :untagged }

pub type Fields<Id> = Map<FieldName, Value<Id>>

pub spec fn Value.links_to<Id: Equal>(self, target: Id) -> Bool {
  match self {
    :text(_) | :number(_) | :flag(_) => false
    :link(to) => to.link == target
    :list(items) => any item in items { item is :link(to) and to.link == target }
  }
}

pub spec fn has_link<Id: Equal>(fields: Fields<Id>, target: Id) -> Bool {
  opaque

  any name: FieldName { fields.get(name) is some(value) and value.links_to(target) }
}

// Returns the target of each link, with any repeats.
pub fn Value.links<Id: Copy + Equal>(self) -> List<Id> {
  claim every target: Id { result.has(target) == @links_to(target) }

  match self {
    :text(_) | :number(_) | :flag(_) => []
    :link(to) => [to.link]
    :list(items) => items.filter_map(item => if item is :link(to) { to.link } else { none })
  }
}

pub fn links_in<Id: Copy + Equal>(fields: Fields<Id>) -> List<Id> {
  claim every target: Id { result.has(target) == has_link(fields, target) }

  var targets = List<Id>()
  for _, value in fields {
    invariant every target: Id {
      targets.has(target) == any name: FieldName {
        not _rest.has(name) and fields.get(name) is some(done) and done.links_to(target)
      }
    }

    targets.append(value.links())
  }

  targets
}

// The two have the same fields, values, labels and lists, except that each link in `made` leads to
// a record that `matches` the target of the link in the same place in `source`.
pub spec fn is_translation<From, To>(
  source: Fields<From>,
  made: Fields<To>,
  matches: fn(From, To) -> Bool,
) -> Bool {
  every name: FieldName { is_same_field(source.get(name), made.get(name), matches) }
}

pub spec fn is_same_field<From, To>(
  source: Value<From>?,
  made: Value<To>?,
  matches: fn(From, To) -> Bool,
) -> Bool {
  match (source, made) {
    (none, none) => true
    (some(was), some(now)) => is_same_value(was, now, matches)
    else => false
  }
}

spec fn is_same_value<From, To>(
  source: Value<From>,
  made: Value<To>,
  matches: fn(From, To) -> Bool,
) -> Bool {
  match (source, made) {
    (:text(was), :text(now)) => was == now
    (:number(was), :number(now)) => was == now
    (:flag(was), :flag(now)) => was == now
    (:link(was), :link(now)) => matches(was.link, now.link) and was.label == now.label
    (:list(was), :list(now)) => was.size == now.size
      and every at in 0..was.size { is_same_item(was[at], now[at], matches) }
    else => false
  }
}

spec fn is_same_item<From, To>(
  source: Item<From>,
  made: Item<To>,
  matches: fn(From, To) -> Bool,
) -> Bool {
  match (source, made) {
    (:text(was), :text(now)) => was == now
    (:link(was), :link(now)) => matches(was.link, now.link) and was.label == now.label
    else => false
  }
}

// Returns the same content, with each link leading to its target's counterpart.
pub fn translated<From, To>(fields: Fields<From>, counterpart: fn(From) -> To) -> Fields<To> {
  Map.of_pairs(fields.map((name, value) => (name, value.translated(counterpart))))
}

fn Value.translated<Id, To>(self, counterpart: fn(Id) -> To) -> Value<To> {
  match self {
    :text(text) => :text(text)
    :number(number) => :number(number)
    :flag(flag) => :flag(flag)
    :link(to) => :link(Link { link: counterpart(to.link), label: to.label })
    :list(items) => :list(items.map(item => match item {
      :text(text) => Item<To>.text(text)
      :link(to) => :link(Link { link: counterpart(to.link), label: to.label })
    }))
  }
}

// New values for some fields. A null removes the field.
pub type Edits<Id> = Map<FieldName, Value<Id>?>

pub fn edited<Id: Copy>(fields: Fields<Id>, edits: Edits<Id>) -> Fields<Id> {
  var updated = fields.filter((name, _) => edits.get(name) is not some(none))
  for name, wanted in edits {
    if wanted is some(value) { updated[name] = value }
  }

  updated
}

// Each field and each item of a list counts for this much besides its text, so that a size says
// roughly how much memory the content takes.
const overhead = 100

pub fn size_of<Id>(fields: Fields<Id>) -> Int {
  var total = 0
  for name, value in fields { total += overhead + name.size + value.extra_size() }
  total
}

fn Value.extra_size(self) -> Int {
  match self {
    :number(_) | :flag(_) => 0
    :text(text) => text.size
    :link(to) => to.label_size()
    :list(items) => items.sum(item => match item {
      :text(text) => overhead + text.size
      :link(to) => overhead + to.label_size()
    })
  }
}

fn Link.label_size(self) -> Int { @label?.size else 0 }

expect Prose.of("see /pages/stg_0123456789abcdef0123456789abcdef/top") is none
expect Prose.of("stg_stg_0123456789abcdef0123456789abcdef") is none
expect Prose.of("stg_ is a prefix, and stg_0123 is too short") is not none
expect StagingId.of("[REDACTED]") is none
expect LiveId.of("stg_0123456789abcdef0123456789abcdef") is none
