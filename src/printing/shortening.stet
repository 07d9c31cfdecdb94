// Shortens names to a width, without letting two of them look the same.
pub module

import names { appearance, earliest_alike }
import unicode
import ./spelling { Spelled, ellipsis, spell_out }

pub type Width = Int where 9 <= it <= 200

// Spells out each name, and shortens those that are too wide. A name stays whole if its short form
// would look the same as another in the result, since a reader couldn't tell them apart.
pub fn fit(names: [Str], width: Width) -> List<Spelled> {
  claim result.size == names.size

  // Each name is shortened, unless its short form looks like another's short or whole form.
  claim every at, name in names {
    result[at] == shorten(spell_out(name), width)
      or (result[at] == spell_out(name) and could_be_mistaken(names, at, width))
  }

  // Shortening never makes two names look the same.
  claim every at in 0..names.size {
    if has_lookalike(result, at) { result[at] == spell_out(names[at]) }
  }

  whole = names.map(name => spell_out(name))
  var fitted = whole.map(name => shorten(name, width))

  // A name that's made whole again may look like another's short form, so this can take rounds.
  loop {
    invariant fitted.size == names.size
    invariant every at, name in names {
      fitted[at] == shorten(spell_out(name), width)
        or (fitted[at] == spell_out(name) and could_be_mistaken(names, at, width))
    }

    restored = restore_lookalikes(fitted, whole)
    if restored == fitted { return fitted }
    fitted = restored
  }
}

spec fn look_alike(a: Spelled, b: Spelled) -> Bool { appearance(a.text) == appearance(b.text) }

spec fn could_be_mistaken(names: [Str], at: Size, width: Width) -> Bool {
  at < names.size and any other, name in names {
    other != at
      and (look_alike(shorten(spell_out(names[at]), width), shorten(spell_out(name), width))
        or look_alike(shorten(spell_out(names[at]), width), spell_out(name)))
  }
}

spec fn has_lookalike(names: [Spelled], at: Size) -> Bool {
  at < names.size and any other, name in names { other != at and look_alike(name, names[at]) }
}

// Gives each name that looks like another its whole form again.
fn restore_lookalikes(fitted: [Spelled], whole: [Spelled]) -> List<Spelled> {
  proved require whole.size == fitted.size
  claim result.size == fitted.size
  claim every at in 0..fitted.size {
    result[at] == if has_lookalike(fitted, at) { whole[at] } else { fitted[at] }
  }

  earliest = earliest_alike(fitted.map(name => name.text[..]))
  var restored = copy fitted
  for at, first in earliest {
    invariant restored.size == fitted.size
    invariant every other in 0..fitted.size {
      restored[other] == fitted[other]
        or (restored[other] == whole[other] and has_lookalike(fitted, other))
    }

    invariant every done in 0..at {
      if earliest[done] != done {
        restored[done] == whole[done] and restored[earliest[done]] == whole[earliest[done]]
      }
    }

    if first != at {
      restored[first] = whole[first]
      restored[at] = whole[at]
    }
  }

  restored
}

// Leaves out the middle of a name that's wider than `width`.
fn shorten(name: Spelled, width: Width) -> Spelled {
  claim if unicode.display_width(name.text) <= width { result == name }

  text = name.text
  if unicode.display_width(text) <= width { return name }

  room = width - ellipsis.size
  cuts = name.cut_points()
  beginning = cuts.partition_point(at => unicode.display_width(text[..at]) <= room.ceil_div(2))
  end = cuts.partition_point(at => unicode.display_width(text[at..]) > room / 2)
  name.elide(cuts[beginning - 1], cuts[end])
}
