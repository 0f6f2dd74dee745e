// Product variants, each of which substitutes or omits some of the parts list's parts.
import ./assignments { Assignment }
import ./cells { BadCell }
import ./omissions
import ./parts { Contents, PartsLine }
import ./positions { Position, Tally }
import ./sheet { Format, Row, Sheet }

pub data Variant { name: Text, changes: List<Assignment> }

// The only variant when there's no file of them.
pub fn base() -> Variant { Variant { name: "base", changes: [] } }

pub spec fn Variant.touches(self, position: Position) -> Bool {
  any change in @changes { change.position == position }
}

// The variant's own lines ask for these contents, or else it's silent and the parts list does.
pub spec fn Variant.calls_for(
  self,
  lines: [PartsLine],
  position: Position,
  contents: Contents,
) -> Bool {
  if @touches(position) {
    any change in @changes { change.position == position and change.contents == contents }
  } else {
    any line in lines { line.positions.has(position) and line.contents == contents }
  }
}

// Two different parts, or a part and an omission, claim the position in this variant.
pub spec fn Variant.has_clash(self, lines: [PartsLine], position: Position) -> Bool {
  any one: Contents, other: Contents {
    one != other and @calls_for(lines, position, one) and @calls_for(lines, position, other)
  }
}

// `in_force` has the variant's changes, and what's listed for every other position, and no more.
pub spec fn Variant.leaves_in_force(self, listed: [Assignment], in_force: [Assignment]) -> Bool {
  is_all_asked_for = every each in in_force {
    @changes.has(each) or (listed.has(each) and not @touches(each.position))
  }

  is_all_asked_for
    and (every change in @changes { in_force.has(change) })
    and every each in listed { @touches(each.position) or in_force.has(each) }
}

// Returns the claims that hold in this variant. Its changes to a position replace all that the
// parts list says about it. They don't replace each other, so their order can't hide a conflict.
pub fn Variant.apply(self, listed: [Assignment]) -> List<Assignment> {
  claim @leaves_in_force(listed, result)

  changed = Set.of(@changes.map(change => change.position))
  listed.filter(each => not changed.has(each.position)) + @changes
}

const format = Format { required: [:variant, :positions, :part], optional: [:dnp, :fitted] }

// Returns the variants in the order in which they first appear.
pub fn read(text: Str) -> Sheet<Variant> {
  claim if succeeds { result.items.all_distinct(variant => variant.name) }
  claim if succeeds {
    result.items.sum(variant => variant.changes.size) <= 1_000_000
  }

  var by_name = Map<Text, Variant>(), tally = Tally()
  rows = sheet.open(text, format).parse_rows(row => {
    invariant every key, variant in by_name { key == variant.name.lower_ascii() }
    invariant by_name.values().sum(variant => variant.changes.size) <= tally.named

    name = parse_name(row.filled_cell(:variant))

    // On some disks, names that differ only in case would share one file.
    edit variant = by_name.get_or_insert(name.lower_ascii(), Variant { name, changes: [] })
    if variant.name != name {
      fail BadCell { reason: "the variants '{variant.name}' and '{name}' differ only in case" }
    }

    variant.changes.append(parse_changes(row, edit tally))
  })

  Sheet { items: by_name.values(), ignored: rows.ignored }
}

// The name becomes part of a file's name.
fn parse_name(text: Str) -> Str {
  is_name = text.get(0) is some('A'..='Z' | 'a'..='z' | '0'..='9')
    and text.bytes.all(c => c.is_letter() or c.is_digit() or c is '-' | '_' | '.')
  if not is_name {
    fail BadCell {
      reason: "a variant's name is letters and digits, then also - _ or ., not '{text}'",
    }
  }

  text
}

// A row with only a name declares a variant. It needs no mark, even in a fitted column.
fn only_declares(row: Row) -> Bool {
  is_unmarked = row.cell(:dnp).is_empty() and row.cell(:fitted).is_empty()
  row.cell(:positions).is_empty()
    and row.cell(:part).is_empty()
    and (is_unmarked or not omissions.is_marked_omitted(row))
}

fn parse_changes(row: Row, edit tally: Tally) -> List<Assignment> {
  claim if succeeds { result.size <= tally.named - (old tally).named }

  if only_declares(row) { return [] }

  changed = positions.expand(row.cell(:positions), edit tally)
  if changed.is_empty() { fail BadCell { reason: "the change names no position" } }

  assignments.assign(omissions.contents_of(row), changed, row.line)
}
