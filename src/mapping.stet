// The old layout, the new layout, and where each new field gets its value.
import json { Json }
import ./room { Room, Width }
import ./steps { Step }

pub type Name = Text where not it.is_blank(), "can't be blank"

// The old fields follow each other with no gaps, so a field's position comes from the widths.
pub data OldField { name: Name, width: Width, is_key: Bool = false }

// A key can't be blank either.
pub type Role = key | required | optional

pub data NewField {
  name: Name,
  room: Room,
  role: Role = :required,
  source: Text? = none,
  chain: List<Step> = [],
}

pub data Mapping { title: Text, old_fields: List<OldField> = [], new_fields: List<NewField> = [] }
  where are_distinct(old_fields.map(field => field.name)), "two old fields have the same name",
    are_distinct(new_fields.map(field => field.name)), "two new fields have the same name",
    has_sources(old_fields, new_fields), "a source isn't one of the old fields"

pub Mapping is Json

fn are_distinct(names: [Text]) -> Bool { Set.of(names).size == names.size }

fn has_sources(old_fields: [OldField], new_fields: [NewField]) -> Bool {
  new_fields.all(field => field.source is none or old_fields.any(each => each.name == field.source))
}

// Returns the position of the old field that this one is filled from.
pub fn Mapping.source_index(self, field: NewField) -> Size? {
  claim every at, each in @old_fields { (result == at) == (field.source == each.name) }
  claim if result is some(at) { at < @old_fields.size }

  @old_fields.find_where(each => each.name == field.source)
}

pub fn Mapping.has_keys(self) -> Bool {
  @old_fields.any(field => field.is_key) and @new_fields.any(field => field.role is :key)
}

pub fn Mapping.old_length(self) -> Int { @old_fields.sum(field => field.width) }

// Whatever feeds the new key counts as part of the old one, so that a field that was marked wrongly
// can't hide a collision.
pub fn Mapping.is_in_old_key(self, field: OldField) -> Bool {
  field.is_key or @new_fields.any(each => each.role is :key and each.source == field.name)
}

// Changes or removes an old field. What it fed follows it, or is left with no source.
pub fn Mapping.replace_old_field(edit self, at: Size, replacement: OldField?) {
  var old_fields = copy @old_fields, new_fields = copy @new_fields
  for edit field in new_fields {
    if field.source == @old_fields[at].name { field.source = replacement?.name }
  }

  if replacement is some(field) { old_fields[at] = field } else { _ = old_fields.remove(at) }
  self = Mapping { title: @title, old_fields, new_fields }
}
